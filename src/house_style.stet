// What the screens have in common: two styles of text, and the masthead.
import extra/tui { Frame, Style }

pub const faint = Style { dim: true }

// For headings, and other words that have to stand out. An underline would mean doubt (rule 8).
pub const strong = Style { bold: true }

pub const subtitle_column = 28

// Takes the top row.
pub fn draw_masthead(edit frame: Frame, subtitle: Str) {
  frame.put(1, 0, "TORN TICKER TAPE MYSTERY", strong)
  frame.put(subtitle_column, 0, subtitle, faint)
}
