// Reads the underlines back from a frame, whose text leaves them out.
import extra/tui { Frame }

pub data Glyph { mark: Char, is_underlined: Bool }

pub fn glyphs_on(frame: Frame, row: Int) -> List<Glyph> {
  frame.runs()[row].flat_map(run => {
    run.text.char_list().map(mark => Glyph { mark, is_underlined: run.style.underline })
  })
}

// Puts what's underlined in square brackets, which aren't in the tape's alphabet.
pub fn marked_up(glyphs: [Glyph]) -> Text {
  pieces = glyphs.map(glyph => if glyph.is_underlined { "[{glyph.mark}]" } else { "{glyph.mark}" })
  pieces.join("").replace("][", "")
}

pub fn marked_row(frame: Frame, row: Int) -> Text { marked_up(glyphs_on(frame, row)) }
