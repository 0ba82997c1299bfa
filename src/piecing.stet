// What it takes to prove a clue that hasn't been read whole.
import ./clues { Clue, all_clues }
import ./scrap { Reading }

// A piece of a clue's sentence that none of the other 23 has, such as "O H" of "KEPT NO HEN."
data Tell { clue: Clue, piece: Text }

// Just the shortest, since a run that holds a longer one holds one of these too.
const tells: List<Tell> = list_tells()

fn list_tells() -> List<Tell> {
  var listed = List<Tell>()
  for clue in all_clues {
    sentence = clue.statement()
    for start in 0..sentence.size {
      for end in start + 1..=sentence.size {
        piece = sentence[start..end]
        if is_unique(piece)
            and not is_unique(piece[1..])
            and not is_unique(piece[..piece.size - 1]) {
          listed.push(Tell { clue, piece })
        }
      }
    }
  }

  listed
}

fn is_unique(piece: Str) -> Bool { clues.statements_with(piece).size == 1 }

// Whether an unbroken run of sure letters holds a piece of the clue's sentence that no other has.
// The readings are of one scrap, in the order of the tape.
pub fn proves(readings: [Reading], clue: Clue) -> Bool {
  tells.any(tell => tell.clue == clue and has_run(readings, tell.piece))
}

fn has_run(readings: [Reading], text: [u8]) -> Bool {
  for first in 0..readings.size {
    if has_run_at(readings, first, text) { return true }
  }

  false
}

fn has_run_at(readings: [Reading], first: Size, text: [u8]) -> Bool {
  if first + text.size > readings.size { return false }

  for at in first..first + text.size {
    reading = readings[at]
    if reading.symbol.letter != text[at - first] or reading.trust is not :sure { return false }
    if at > first and readings[at - 1].symbol.end != reading.symbol.start { return false }
  }

  true
}
