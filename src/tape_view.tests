import ./mystery

// A smudge has turned the C into an R, and the S has been torn through.
fn sample() -> Scrap {
  var scrap = Scrap.new("A CAT SAT 1929")
  scrap.smudge(7, 2, 0b11)
  scrap.tear(23, 1)
  scrap
}

fn marks(cells: [Cell]) -> Text { cells.map(cell => "{cell.mark}").join("") }

test "the close-up shows the bits, the damage and each symbol under its code" {
  var frame = Frame.new((40, 5))
  draw_close_up(edit frame, 0, sample(), 20, sample().read_from(0)[..8])
  expect frame.text().lines().map(line => copy line.trim_end()) == [
    "                    ▼ bit 20",
    "▄▄▄▄▄▄▄▒▒▄▄▄▄▄▄▄▄▄▄▄▄▄▄>▄▄▄▄▄▄▄▄▄▄▄▄▄▄▄▄",
    "10111101001110110011110<0111011001111100",
    "▀▀▀▀▀▀▀▒▒▀▀▀▀▀▀▀▀▀▀▀▀▀▀>▀▀▀▀▀▀▀▀▀▀▀▀▀▀▀▀",
    "╰a─╯╰╯╰─r──╯╰A─╯╰T─╯╰╯╰─t─╯╰A─╯",
  ]
}

test "an overview shows texture until the letters are read" {
  expect marks(overview(sample(), [])) == "▆▒▆▆|▆▆▁▁▁▁▁▁"
  expect marks(overview(sample(), sample().read_from(0))) == "a rAT t|AT 1929"
}

test "a dealt scrap's overview covers every bit, and fits on the screen" (number: u16, drop: u8) {
  for scrap in mystery.deal(number).scraps {
    cells = overview(scrap, scrap.read_from(drop))
    expect cells[0].start == 0 and cells.last()?.end == scrap.tape.size
    for i in 1..cells.size { expect cells[i].start == cells[i - 1].end }
    expect cells.size <= 77
  }
}

// Each column of the close-up, as its edge and its middle.
fn plain_columns(scrap: Scrap) -> List<Text> {
  var columns = List<Text>()
  for at in 0..=scrap.tape.size {
    if scrap.is_torn_before(at) { columns.push("><") }
    if at < scrap.tape.size {
      columns.push("{if scrap.is_smudged(at) { "▒" } else { "▄" }}{scrap.tape.digits(at, at + 1)}")
    }
  }

  columns
}

test "every bit, smudge and tear of a dealt scrap is drawn where it is" (number: u16) {
  for scrap in mystery.deal(number).scraps {
    expected = plain_columns(scrap)
    var frame = Frame.new((expected.size, 4))
    draw_tape(edit frame, 0, 0, scrap, [])
    rows = frame.text().lines().map(line => line.char_list())
    expect List.filled_by(expected.size, at => "{rows[0][at]}{rows[1][at]}") == expected
  }
}

test "a doubtful digit has no small form, so it can't have a sure one's color" {
  expect trust_style(each(Trust.adrift, :damaged)).color != trust_style(:sure).color
}
