import ./mystery

// A smudge has turned the C into an R, and the S has been torn through.
fn sample() -> Scrap {
  var piece = Scrap.new("A CAT SAT 1929")
  piece.smudge(7, 2, 0b11)
  piece.tear(23, 1)
  piece
}

fn marks(cells: [Cell]) -> Text { cells.map(cell => "{cell.mark}").join("") }

test "the close-up shows the bits, the damage and each symbol under its code" {
  var frame = Frame.new((40, 5))
  draw_close_up(edit frame, 0, sample(), 20, sample().read_from(0)[..8])
  expect frame.text().lines().map(line => copy line.trim_end()) == [
    "                    ▼ bit 20",
    "▄▄▄▄▄▄▄▒▒▄▄▄▄▄▄▄▄▄▄▄▄▄▄>▄▄▄▄▄▄▄▄▄▄▄▄▄▄▄▄",
    "10111101001110110011110<0111011001111100",
    "▀▀▀▀▀▀▀▒▒▀▀▀▀▀▀▀▀▀▀▀▀▀▀>▀▀▀▀▀▀▀▀▀▀▀▀▀▀▀▀",
    "╰a─╯╰╯╰─r──╯╰A─╯╰T─╯╰╯╰─t─╯╰A─╯",
  ]
}

test "an overview shows texture until the letters are read" {
  expect marks(overview(sample(), [])) == "▆▒▆▆|▆▆▁▁▁▁▁▁"
  expect marks(overview(sample(), sample().read_from(0))) == "a rAT t|AT 1929"
}

test "a dealt scrap's overview covers every bit, and fits on the screen" (number: u16, drop: u8) {
  for piece in mystery.deal(number).scraps {
    cells = overview(piece, piece.read_from(drop))
    expect cells[0].start == 0 and cells.last()?.end == piece.tape.size
    for i in 1..cells.size { expect cells[i].start == cells[i - 1].end }
    expect cells.size <= 77
  }
}
