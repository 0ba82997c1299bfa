// Whether the bits from `start` up to `end` look undamaged to the player.
fn looks_clean(scrap: Scrap, start: Size, end: Size) -> Bool {
  every at in start..end {
    not scrap.is_smudged(at) and (at == start or not scrap.is_torn_before(at))
  }
}

// Rule 2, worked out from the tape: whether there's a 011 after `drop`, with no damage from there
// up to `end`.
fn has_clean_011(scrap: Scrap, drop: Size, end: Size) -> Bool {
  for zero in reverse drop..end - 2 {
    if scrap.tape.digits(zero, zero + 3) == "011" { return looks_clean(scrap, zero, end) }
  }

  false
}

// The status line, and the line below it.
fn status_of(game: Game) -> (Text, Text) {
  var frame = Frame.new((columns, rows))
  draw_status(edit frame, game)
  lines = frame.text().lines()
  (lines[status_row].trim(), lines[status_row + 1].trim())
}

test "every letter gets its working, and is In step only if it follows a clean 011" (
  number: u16,
  index: ScrapIndex,
  drop: u8,
) {
  var game = Game.new(number)
  game.drop_reader(index, drop)
  scrap = game.dealt.scraps[index]
  var start = game.reader.at, was_in_step = false
  while game.step() {
    end = game.reader.at
    is_in_step = has_clean_011(scrap, drop, end)
    doubt = if looks_clean(scrap, start, end) { "Doubtful" } else { "Damaged" }
    expected = if was_in_step and looks_clean(scrap, start - 1, end) {
      "In step."
    } else if is_in_step {
      "{doubt}, but 011 puts it in step."
    } else {
      "{doubt}. Looking for 011."
    }

    (status, below) = status_of(game)
    opening = if end - start > 9 {
      "{end - start} bits"
    } else {
      "{scrap.tape.digits(start, end)} ="
    }

    expect status.starts_with(opening) and status.ends_with("  {expected}")
    expect below
      == if scrap.tape.digits(start: end).contains("11") { "" } else { "The scrap ends here." }
    (start, was_in_step) = (end, is_in_step)
  }
}

fn capitals(text: [u8]) -> List<u8> { text.filter(byte => byte is 'A'..='Z') }

test "the capitals on a scrap's row are its sure letters" (
  number: u16,
  index: ScrapIndex,
  drops: List<u8>,
) {
  var game = Game.new(number), sure = Map<Int, u8>()
  for drop in drops.first_items(6) {
    game.drop_reader(index, drop)
    for _ in 0..15 { _ = game.step() }
    for reading in game.run {
      if reading.trust is :sure { sure[reading.symbol.start] = reading.symbol.letter }
    }
  }

  var frame = Frame.new((columns, rows))
  draw(edit frame, game)
  expected = sure.keys().sorted().filter_map(start => copy sure.get(start))
  expect capitals(frame.text().lines()[scraps_row + index]) == capitals(expected)
}

test "the status line adds a code up, and prints a capital only if it's sure" {
  var scrap = Scrap.new("THE CAT 7")
  scrap.smudge(code.encode("THE ").size + 1, 2, 0b11)
  workings = scrap.read_from(0).map(reading => working(scrap, reading))
  expect workings.map(runs => runs.map(run => copy run.text).join("")) == [
    "0011 = 3 → t",
    "000011 = 8 → H",
    "011 = 2 → E",
    "11 = 1 → space",
    "010011 = 2+8 = 10 → r",
    "1011 = 1+3 = 4 → A",
    "0011 = 3 → T",
    "11 = 1 → space",
    "010100011 = 2+5+34 = 41 → 7",
  ]
}

// Reads a little at a time, which leaves the most gaps, and so makes the longest rows.
fn Game.peck_along(edit self, index: ScrapIndex, gap: Int) {
  @drop_reader(index, 0)
  while @step() { @drop_reader(index, @reader.at + gap) }
}

// The columns of a row that are drawn in reverse video.
fn marked_columns(frame: Frame, row: Int) -> List<Int> {
  var marked = List<Int>(), column = 0
  for run in frame.runs()[row] {
    for _ in run.text.chars {
      if run.style.reverse { marked.push(column) }
      column += 1
    }
  }

  marked
}

type Gap = Int where 1 <= it <= 24
type Width = Int where columns <= it <= 130

test "however a scrap was read, its row shows the reader, and a click hits what's drawn" (
  number: u16,
  index: ScrapIndex,
  gap: Gap,
  width: Width,
) {
  var game = Game.new(number)
  game.peck_along(index, gap)
  cells = tape_view.overview(game.selected_scrap(), game.notes[index])
  row = scraps_row + index
  for bit in 0..game.selected_scrap().tape.size by 37 {
    game.drop_reader(index, game.selected_scrap().tape.size - 1 - bit)
    var frame = Frame.new((width, rows))
    draw(edit frame, game)
    marked = marked_columns(frame, row)
    expect marked.size == 1

    // The row is a stretch of the overview, with an ellipsis at just the ends that are cut.
    at_reader = cells.find_where(cell => cell.start <= game.reader.at < cell.end) else panic("gap")
    drawn = frame.text().lines()[row].pad_end(width).char_list()
    for column in scraps_column..width {
      position = at_reader + column - marked[0]
      cell = cells.get(position) else continue
      is_cut = column == scraps_column and position > 0
        or column == width - 1 and position < cells.size - 1
      expect drawn[column] == if is_cut { '…' } else { cell.mark }
      expect spot_at(game, width, column, row) == some((index, cell.start))
    }
  }
}
