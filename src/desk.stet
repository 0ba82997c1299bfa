// The detective's desk: the tape under the reader, the scraps, the suspects and the notebook.
import extra/tui { Frame, Run, Style }
import ./clues { Trait }
import ./code
import ./game { Game, Ruling, ScrapIndex }
import ./house_style { draw_masthead, faint, strong, subtitle_column }
import ./scrap { Reading, Scrap, Trust }
import ./tape_view { Cell }

// The smallest screen that the desk fits on.
pub const columns = 80
pub const rows = 24

const close_up_row = 2
const status_row = 7
const scraps_row = 9
const scraps_column = 3
const prompt_row = 13
const suspects_row = 14
const notebook_column = 56

const prompt = Style { color: :cyan, bold: true }

pub fn draw(edit frame: Frame, game: Game) {
  draw_header(edit frame, game)
  frame.put(1, 1, game.dealt.crime, Style { italic: true })

  draw_close_up(edit frame, game)
  draw_status(edit frame, game)
  draw_scraps(edit frame, game)
  draw_suspects(edit frame, game)
  draw_notebook(edit frame, game)
}

// The game's name gives way if a long title and a long tally need its room.
fn draw_header(edit frame: Frame, game: Game) {
  tally = "{game.letters_read.with_noun("letter", "letters")} read   Reward ${game.reward()}"
  tally_column = columns - 1 - tally.size
  title = game.dealt.title()
  if subtitle_column + title.size < tally_column {
    draw_masthead(edit frame, title)
  } else {
    frame.put(1, 0, title, faint)
  }

  frame.put(tally_column, 0, tally, Style {})
}

// This goes just above the line-up, while the player is asked who did it.
pub fn draw_payout(edit frame: Frame, game: Game) {
  frame.put(1, prompt_row, "The right name would earn ${game.payout()}.", prompt)
}

// The line on which the player is typing a clue.
pub fn draw_clue_line(edit frame: Frame, typed: Str) {
  frame.put(1, prompt_row, "Clue: the thief ", prompt)
  frame.append(typed, Style {})
  frame.cursor = frame.write_position()
}

// This names the key that opens the clue's line, so it shows only while that key works.
pub fn draw_writing_hint(edit frame: Frame) {
  frame.put(notebook_column + 10, suspects_row, "w write clue", Style { color: :cyan })
}

// The answer to the clue that was just written.
pub fn draw_ruling(edit frame: Frame, ruling: Ruling) {
  frame.put(1, prompt_row, answer(ruling), prompt)
}

table answer(ruling: Ruling) -> Str {
  :accepted      => "That's proved. It goes in your notebook."
  :refused       => "What you've read doesn't prove that."
  :already_known => "You have that clue already."
}

// Returns the scrap and the bit that are drawn at this place on a screen that's `width` wide.
pub fn spot_at(game: Game, width: Size, column: Int, row: Int) -> (ScrapIndex, Size)? {
  if close_up_row <= row < status_row {
    return (
      game.selected,
      try tape_view.bit_beside(game.selected_scrap(), game.reader.at, column - width / 2),
    )
  }

  index = try ScrapIndex.of(row - scraps_row)
  cells = shown_overview(game, index, width)
  cell = try cells.get(column - scraps_column)
  (index, cell.start)
}

// A scrap's overview as the desk shows it, with the reader marked. Many short drops can make it too
// long for the screen, and then it's cut to the part around the reader, or else to its start.
fn shown_overview(game: Game, index: ScrapIndex, width: Size) -> List<Cell> {
  var cells = tape_view.overview(game.dealt.scraps[index], game.notes[index]), middle = 0
  if index == game.selected {
    middle = cells.find_last_where(cell => cell.start <= game.reader.at)
      else panic("the first cell starts at bit 0")
    underline = cells[middle].style.underline
    cells[middle].style = Style { color: :cyan, reverse: true, underline }
  }

  room = width - scraps_column
  if cells.size <= room { return cells }

  first = (middle - room / 2).clamp(0, cells.size - room)
  end = first + room
  if first > 0 { cells[first] = cut_at(cells[first]) }
  if end < cells.size { cells[end - 1] = cut_at(cells[end - 1]) }
  cells[first..end]
}

fn cut_at(cell: Cell) -> Cell { Cell { ..cell, mark: '…', style: faint } }

// What the reader has just printed goes over the older notes, even where those are better.
fn draw_close_up(edit frame: Frame, game: Game) {
  older = game.notes[game.selected].filter(noted => not game.run.any(new => noted.overlaps(new)))
  tape_view.draw_close_up(
    edit frame,
    close_up_row,
    game.selected_scrap(),
    game.reader.at,
    older + game.run,
  )
}

fn draw_status(edit frame: Frame, game: Game) {
  is_at_end = code.symbol_at(game.selected_scrap().tape, game.reader.at) is none
  ending = "The scrap ends here."
  if game.run.last() is some(reading) {
    frame.put_row(1, status_row, working(game.selected_scrap(), reading))
    remark = remark_on(reading.trust, game.reader.is_in_step)
    frame.put(42, status_row, remark, tape_view.trust_style(reading.trust))
    if is_at_end { frame.put(1, status_row + 1, ending, faint) }
  } else if is_at_end {
    frame.put(1, status_row, ending, faint)
  } else if game.reader.is_in_step {
    frame.put(1, status_row, "In step. Carry on from here.", faint)
  } else {
    frame.put(1, status_row, "The reader will be in step once it has passed a clean 011.", faint)
  }
}

// Shows how a code adds up, as in "1011 = 1 + 3 = 4 → A".
fn working(scrap: Scrap, reading: Reading) -> List<Run> {
  (start, end) = (reading.symbol.start, reading.symbol.end)
  if end - start > code.max_code_size {
    return [Run { text: "{end - start} bits is too long for a letter" }]
  }

  var terms = List<Int>()
  for bit in start..end - 1 {
    if scrap.tape.is_one(bit) { terms.push(code.weights[bit - start]) }
  }

  sum = if terms.size > 1 { "{terms.map(term => "{term}").join("+")} = " } else { "" }
  letter = if reading.symbol.letter == ' ' { "space" } else { "{tape_view.letter_of(reading)}" }
  underline = tape_view.letter_style(reading.trust).underline
  [
    Run { text: "{scrap.tape.digits(start, end)} = {sum}{terms.sum()} → " },
    Run { text: letter, style: Style { underline } },
  ]
}

table remark_on(trust: Trust, is_in_step: Bool) -> Str {
  :sure    | _     => "In step."
  :adrift  | true  => "Doubtful, but 011 puts it in step."
  :adrift  | false => "Doubtful. Looking for 011."
  :damaged | true  => "Damaged, but 011 puts it in step."
  :damaged | false => "Damaged. Looking for 011."
}

fn draw_scraps(edit frame: Frame, game: Game) {
  frame.put(1, scraps_row + game.selected, "»", Style { color: :cyan, bold: true })
  for index in 0..game.dealt.scraps.size {
    cells = shown_overview(game, index, frame.columns)
    tape_view.draw_overview(edit frame, scraps_column, scraps_row + index, cells)
  }
}

fn draw_suspects(edit frame: Frame, game: Game) {
  frame.put(3, suspects_row, "Suspect", strong)
  for kind in Trait.all {
    frame.put(trait_column(kind), suspects_row, kind.verb, strong)
  }

  for seat, suspect in game.dealt.suspects {
    row = suspects_row + 1 + seat
    is_out = game.is_crossed_off[seat]
    style = Style { dim: is_out, strike: is_out }
    frame.put(1, row, "{seat + 1}", Style { color: :cyan })
    frame.put(3, row, suspect.name, style)
    if is_out { frame.put(18, row, "x", faint) }
    for kind in Trait.all {
      frame.put(trait_column(kind), row, suspect.word(kind), style)
    }
  }
}

fn trait_column(kind: Trait) -> Int { 21 + 8 * Int(kind) }

fn draw_notebook(edit frame: Frame, game: Game) {
  frame.put(notebook_column, suspects_row, "Notebook", strong)
  for row, entry in clues.entries(game.whole_clues(), game.pieced_clues()) {
    frame.put(notebook_column, suspects_row + 1 + row, entry, tape_view.trust_style(:sure))
  }
}
