// Draws tape: a close-up of the bits under the reader, and a one-row overview of a whole scrap.
// Damage and doubt each have a shape as well as a color, so the game can be played without color.
import extra/tui { Frame, Style }
import ./code
import ./house_style { faint }
import ./scrap { Reading, Scrap, Trust }

const paper: tui.Color = :numbered(230)
const stain: tui.Color = :numbered(173)

pub const smudge_style = Style { color: stain }
pub const tear_style = Style { color: :red, bold: true }

pub table trust_style(trust: Trust) -> Style {
  :sure    => Style { color: :green, bold: true }
  :adrift  => Style { color: :yellow }
  :damaged => Style { color: :red }
}

// For a character that the reader printed. Digits, marks and spaces have no small form, so it's the
// underline that shows doubt on all of them.
pub fn letter_style(trust: Trust) -> Style {
  Style { ..trust_style(trust), underline: trust is not :sure }
}

// Only a sure letter is a capital.
pub fn letter_of(reading: Reading) -> Char {
  claim if reading.trust is :sure {
    result == Char(reading.symbol.letter)
  } else {
    result is not 'A'..='Z'
  }

  Char(
    if reading.trust is :sure { reading.symbol.letter } else { reading.symbol.letter.lower_ascii() }
  )
}

// In the close-up, each bit and each tear takes a column.
fn column_of(scrap: Scrap, bit: Size) -> Int { bit + scrap.tears.count(tear => tear.at <= bit) }

// Takes five rows, with the tape moved along so that `head` is in the middle.
pub fn draw_close_up(edit frame: Frame, top: Int, scrap: Scrap, head: Size, readings: [Reading]) {
  middle = frame.columns / 2
  frame.put(middle, top, "▼", Style { color: :cyan, bold: true })
  frame.put(middle + 2, top, "bit {head}", faint)
  draw_tape(edit frame, middle - column_of(scrap, head), top + 1, scrap, readings)
}

// Returns the bit that's drawn this many columns to the right of `head` in the close-up.
pub fn bit_beside(scrap: Scrap, head: Size, columns: Int) -> Size? {
  wanted = column_of(scrap, head) + columns
  for bit in 0..scrap.tape.size {
    if column_of(scrap, bit) == wanted { return bit }
  }

  none
}

// Takes three rows for the tape, and one for the letters under it.
pub fn draw_tape(edit frame: Frame, left: Int, top: Int, scrap: Scrap, readings: [Reading]) {
  for bit in 0..scrap.tape.size {
    draw_bit(edit frame, left + column_of(scrap, bit), top, scrap, bit)
  }

  for tear in scrap.tears {
    for row, edge in [">", "<", ">"] {
      frame.put(left + column_of(scrap, tear.at) - 1, top + row, edge, tear_style)
    }
  }

  for reading in readings {
    first = left + column_of(scrap, reading.symbol.start)
    last = left + column_of(scrap, reading.symbol.end - 1)
    style = letter_style(reading.trust)
    is_space = reading.symbol.letter == ' '

    // A space's bracket has no room inside it, so the bracket takes the underline.
    bracket_style = Style { color: style.color, underline: is_space and style.underline }
    frame.put(first, top + 3, "╰{"─".repeat(last - first - 1)}╯", bracket_style)
    if not is_space {
      frame.put((first + last) / 2, top + 3, "{letter_of(reading)}", style)
    }
  }
}

fn draw_bit(edit frame: Frame, column: Int, top: Int, scrap: Scrap, bit: Size) {
  is_smudged = scrap.is_smudged(bit)
  background = if is_smudged { stain } else { paper }
  frame.put(column, top, if is_smudged { "▒" } else { "▄" }, Style { color: background })
  frame.put(column, top + 2, if is_smudged { "▒" } else { "▀" }, Style { color: background })
  if scrap.tape.is_one(bit) {
    frame.put(column, top + 1, "1", Style { color: :numbered(16), background, bold: true })
  } else {
    frame.put(column, top + 1, "0", Style { color: :numbered(239), background })
  }
}

// One column of an overview, and the bits that it stands for. A tear stands for none.
pub data Cell { start: Size, end: Size, mark: Char, style: Style }

// About as long as a code, so that an overview keeps its width as it's read.
const bits_per_cell = 6

// The closer together the pairs of ones are, the taller the bar. So words stand up, and prices lie
// flat.
table bar(code_size: Int) -> Char {
  ..=4  => '▆'
  5..=6 => '▅'
  7..=8 => '▃'
  else  => '▁'
}

// Shows the letters that have been read, and the texture of the rest.
pub fn overview(scrap: Scrap, notes: [Reading]) -> List<Cell> {
  var cells = List<Cell>(), at = 0, next_note = 0, next_tear = 0
  texture = scrap.read_from(0)
  loop {
    while scrap.tears.get(next_tear) is some(tear) and tear.at <= at {
      cells.push(Cell { start: at, end: at, mark: '|', style: tear_style })
      next_tear += 1
    }

    if at == scrap.tape.size { return cells }

    cell = if notes.get(next_note) is some(noted) and noted.symbol.start == at {
      next_note += 1
      Cell {
        start: at,
        end: noted.symbol.end,
        mark: letter_of(noted),
        style: letter_style(noted.trust),
      }
    } else {
      unread_end = notes.get(next_note)?.symbol.start else scrap.tape.size
      unread_cell(scrap, texture, at, min(at + bits_per_cell, unread_end))
    }

    cells.push(cell)
    at = cell.end
  }
}

fn unread_cell(scrap: Scrap, texture: [Reading], start: Size, end: Size) -> Cell {
  for bit in start..end {
    if scrap.is_smudged(bit) { return Cell { start, end, mark: '▒', style: smudge_style } }
  }

  covering = texture.first_where(reading => reading.symbol.end > (start + end) / 2)
  size = if covering is some(found) {
    found.symbol.end - found.symbol.start
  } else {
    code.max_code_size
  }

  Cell { start, end, mark: bar(size), style: faint }
}

pub fn draw_overview(edit frame: Frame, left: Int, row: Int, cells: [Cell]) {
  for column, cell in cells { frame.put(left + column, row, "{cell.mark}", cell.style) }
}
