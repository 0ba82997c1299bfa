// The detective's desk: the tape under the reader, the scraps, the suspects and the notebook.
import extra/tui { Frame, Style }
import ./clues { Trait }
import ./code
import ./game { Game, ScrapIndex }
import ./scrap { Reading, Scrap, Trust }
import ./tape_view

// The smallest screen that the desk fits on.
pub const columns = 80
pub const rows = 24

const close_up_row = 2
const status_row = 7
const scraps_row = 9
const scraps_column = 3
const suspects_row = 14
const notebook_column = 56

const faint = Style { dim: true }
const heading = Style { bold: true, underline: true }

pub fn draw(edit frame: Frame, game: Game) {
  frame.put(1, 0, "TORN TICKER TAPE MYSTERY", Style { bold: true })
  frame.put(28, 0, "Case {game.dealt.number}", faint)
  tally = "{game.letters_read.with_noun("letter", "letters")} read   Reward ${game.reward()}"
  frame.put(columns - 1 - tally.size, 0, tally, Style {})
  frame.put(1, 1, game.dealt.crime, Style { italic: true })

  draw_close_up(edit frame, game)
  draw_status(edit frame, game)
  draw_scraps(edit frame, game)
  draw_suspects(edit frame, game)

  frame.put(notebook_column, suspects_row, "Notebook", heading)
  for row, clue in game.notebook() {
    frame.put(
      notebook_column,
      suspects_row + 1 + row,
      clue.statement(),
      tape_view.trust_style(:sure),
    )
  }
}

// Returns the scrap and the bit that are drawn at this place on a screen that's `width` wide.
pub fn spot_at(game: Game, width: Size, column: Int, row: Int) -> (ScrapIndex, Size)? {
  if close_up_row <= row < status_row {
    return (
      game.selected,
      try tape_view.bit_beside(game.piece(), game.reader.at, column - width / 2),
    )
  }

  index = try ScrapIndex.of(row - scraps_row)
  cells = tape_view.overview(game.dealt.scraps[index], game.notes[index])
  cell = try cells.get(column - scraps_column)
  (index, cell.start)
}

// What the reader has just printed goes over the older notes, even where those are better.
fn draw_close_up(edit frame: Frame, game: Game) {
  older = game.notes[game.selected].filter(noted => not game.run.any(new => noted.overlaps(new)))
  tape_view.draw_close_up(edit frame, close_up_row, game.piece(), game.reader.at, older + game.run)
}

fn draw_status(edit frame: Frame, game: Game) {
  if code.symbol_at(game.piece().tape, game.reader.at) is none {
    frame.put(1, status_row, "The scrap ends here.", faint)
  } else if game.run.last() is some(reading) {
    frame.put(1, status_row, working(game.piece(), reading), Style {})
    verdict = remark(reading.trust, game.reader.is_in_step)
    frame.put(42, status_row, verdict, tape_view.trust_style(reading.trust))
  } else {
    frame.put(1, status_row, "The reader will be in step once it has passed a clean 011.", faint)
  }
}

// Shows how a code adds up, as in "1011 = 1 + 3 = 4 → A".
fn working(piece: Scrap, reading: Reading) -> Text {
  (start, end) = (reading.symbol.start, reading.symbol.end)
  if end - start > code.max_code_size { return "{end - start} bits is too long for a letter" }

  var terms = List<Int>()
  for bit in start..end - 1 {
    if piece.tape.is_one(bit) { terms.push(code.weights[bit - start]) }
  }

  sum = if terms.size > 1 { "{terms.map(term => "{term}").join("+")} = " } else { "" }
  letter = if reading.symbol.letter == ' ' { "space" } else { "{tape_view.letter_of(reading)}" }
  "{piece.tape.digits(start, end)} = {sum}{terms.sum()} → {letter}"
}

table remark(trust: Trust, is_in_step: Bool) -> Str {
  :sure    | _     => "In step."
  :adrift  | true  => "Doubtful, but 011 puts it in step."
  :adrift  | false => "Doubtful. Looking for 011."
  :damaged | true  => "Damaged, but 011 puts it in step."
  :damaged | false => "Damaged. Looking for 011."
}

fn draw_scraps(edit frame: Frame, game: Game) {
  for index, piece in game.dealt.scraps {
    is_selected = index == game.selected
    if is_selected {
      frame.put(1, scraps_row + index, "»", Style { color: :cyan, bold: true })
    }

    for column, cell in tape_view.overview(piece, game.notes[index]) {
      has_reader = is_selected and cell.start <= game.reader.at < cell.end
      style = if has_reader { Style { color: :cyan, reverse: true } } else { cell.style }
      frame.put(scraps_column + column, scraps_row + index, "{cell.mark}", style)
    }
  }
}

fn draw_suspects(edit frame: Frame, game: Game) {
  frame.put(3, suspects_row, "Suspect", heading)
  for kind in Trait.all {
    frame.put(trait_column(kind), suspects_row, kind.verb, heading)
  }

  for seat, suspect in game.dealt.suspects {
    row = suspects_row + 1 + seat
    is_out = game.is_crossed_off[seat]
    style = Style { dim: is_out, strike: is_out }
    frame.put(1, row, "{seat + 1}", Style { color: :cyan })
    frame.put(3, row, suspect.name, style)
    if is_out { frame.put(18, row, "x", faint) }
    for kind in Trait.all {
      frame.put(trait_column(kind), row, suspect.word(kind), style)
    }
  }
}

fn trait_column(kind: Trait) -> Int { 21 + 8 * Int(kind) }
