// What it takes to prove a clue that hasn't been read whole.
part proofs/piecing

import ./clues { Clue, all_clues }
import ./scrap { Reading, Scrap, is_in_order }

// Whether this stretch of a clue's sentence is in none of the other 23. Only claims use this, so
// keep it apart from `is_unique`. It's code so that the build can try it on every stretch.
fn is_telling(clue: Clue, start: Int, end: Int) -> Bool {
  sentence = clue.statement()
  0 <= start < end <= sentence.size and all_clues.all(other => {
    other == clue or not other.statement().bytes.contains(sentence.bytes[start..end])
  })
}

// Whether a telling piece of the clue's sentence is spelled out in sure letters, with no gap.
pub spec fn is_proved_by(readings: [Reading], clue: Clue) -> Bool {
  any start in 0..clue.statement().size, end in 1..=clue.statement().size {
    is_telling(clue, start, end)
      and clues.is_spelled_by(readings, readings.size, clue.statement().bytes[start..end])
  }
}

// Whether a telling piece was written on the scrap, and has survived. This never runs the reader.
pub spec fn is_provable_on(scrap: Scrap, clue: Clue) -> Bool {
  any start in 0..clue.statement().size, end in 1..=clue.statement().size {
    is_telling(clue, start, end) and scrap.is_legible(clue.statement().bytes[start..end])
  }
}

// A piece of a clue's sentence that none of the other 23 has, such as "O H" of "KEPT NO HEN."
data Tell { clue: Clue, start: Size, piece: Text }

// Just the shortest, since a run that holds a longer one holds one of these too.
const tells: Tells = list_tells()

fn list_tells() -> List<Tell> {
  var listed = List<Tell>()
  for clue in all_clues {
    sentence = clue.statement()
    for start in 0..sentence.size {
      for end in start + 1..=sentence.size {
        piece = sentence[start..end]
        if is_unique(piece)
            and not is_unique(piece[1..])
            and not is_unique(piece[..piece.size - 1]) {
          listed.push(Tell { clue, start, piece })
        }
      }
    }
  }

  listed
}

fn is_unique(piece: Str) -> Bool { clues.statements_with(piece).size == 1 }

// Whether an unbroken run of sure letters holds a piece of the clue's sentence that no other has.
// The readings are of one scrap, in the order of the tape.
pub fn proves(readings: [Reading], clue: Clue) -> Bool {
  claim result == is_proved_by(readings, clue)

  proof tells_are_enough(readings, clue)
  tells.any(tell => tell.clue == clue and has_run(readings, tell.piece))
}

fn has_run(readings: [Reading], text: [u8]) -> Bool {
  claim if text.size > 0 { result == clues.is_spelled_by(readings, readings.size, text) }

  for first in 0..readings.size {
    if has_run_at(readings, first, text) { return true }
  }

  false
}

fn has_run_at(readings: [Reading], first: Size, text: [u8]) -> Bool {
  claim result == clues.spells(readings, first, text)

  if first + text.size > readings.size { return false }

  for at in first..first + text.size {
    reading = readings[at]
    if reading.symbol.letter != text[at - first] or reading.trust is not :sure { return false }
    if at > first and readings[at - 1].symbol.end != reading.symbol.start { return false }
  }

  true
}
