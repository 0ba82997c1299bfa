// What the tests of several modules share.
import extra/tui { Frame }
import ./clues
import ./game { Game, ScrapIndex }
import ./mystery { scrap_count }
import ./scrap { Reading }

// Reads a scrap from its first bit to its end.
pub fn read_scrap(edit game: Game, index: ScrapIndex) {
  game.drop_reader(index, 0)
  while game.step() {}
}

pub fn read_everything(edit game: Game) {
  for index in 0..scrap_count { read_scrap(edit game, index) }
}

// Reads the underlines back from a frame, whose text leaves them out.
pub data Glyph { mark: Char, is_underlined: Bool }

pub fn glyphs_on(frame: Frame, row: Int) -> List<Glyph> {
  frame.runs()[row].flat_map(run => {
    run.text.char_list().map(mark => Glyph { mark, is_underlined: run.style.underline })
  })
}

// Puts what's underlined in square brackets, which aren't in the tape's alphabet.
pub fn marked_up(glyphs: [Glyph]) -> Text {
  marks = glyphs.map(glyph => if glyph.is_underlined { "[{glyph.mark}]" } else { "{glyph.mark}" })
  marks.join("").replace("][", "")
}

pub fn marked_row(frame: Frame, row: Int) -> Text { marked_up(glyphs_on(frame, row)) }

// The sentences that one scrap's readings prove, in ASCII order. This is a slow model that follows
// the rule's words, so keep it apart from `piecing`.
pub fn proved_by_rule(readings: [Reading]) -> List<Text> {
  var runs: List<Text> = [""], end = 0
  for reading in readings {
    if reading.trust is not :sure or reading.symbol.start != end { runs.push("") }
    if reading.trust is :sure { runs[runs.size - 1].push_char(Char(reading.symbol.letter)) }
    end = reading.symbol.end
  }

  sentences = clues.all_clues.map(clue => clue.statement())
  var proved = List<Text>()
  for run in runs {
    for start in 0..run.size {
      for stop in start + 1..=run.size {
        holders = sentences.filter(sentence => sentence.contains(run[start..stop]))
        if holders.is_empty() { break }
        if holders.size == 1 { proved.push_unique(holders[0]) }
      }
    }
  }

  proved.sorted()
}
