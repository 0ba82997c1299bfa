// What can be known about a suspect, how a clue is worded, and how it's found in what was read.
import ./scrap { Reading }

// A trait's three words take the same number of bits, so a smudge can turn one into another.
pub table Trait | verb: Str | article: Str | words: [Str; 3] {
  belonging     | "HAD"     | "A "         | ["CAPE", "CAGE", "CAKE"]
  drink         | "DRANK"   | ""           | ["RUM", "WINE", "MEAD"]
  pet           | "KEPT"    | "A "         | ["CAT", "RAT", "HEN"]
  outfit        | "WORE"    | ""           | ["MINK", "PINK", "SILK"]
}

// One of a trait's words.
pub type Choice = Int where 0 <= it < 3

// `choices` has an entry for each trait.
pub data Suspect { name: Text, choices: [Choice; 4] }

pub fn Suspect.word(self, kind: Trait) -> Str { kind.words[@choices[Int(kind)]] }

// Says that the thief has this trait, or with `is_denial` that they don't.
pub data Clue { kind: Trait, choice: Choice, is_denial: Bool }

pub fn Clue.word(self) -> Str { @kind.words[@choice] }

// The clue as it's written on the tape, such as "KEPT A CAT." or "KEPT NO CAT."
pub fn Clue.statement(self) -> Text {
  "{@kind.verb} {if @is_denial { "NO " } else { @kind.article }}{@word()}."
}

pub fn Suspect.fits(self, clue: Clue) -> Bool {
  (@choices[Int(clue.kind)] == clue.choice) != clue.is_denial
}

pub fn Suspect.fits_all(self, evidence: [Clue]) -> Bool { evidence.all(clue => @fits(clue)) }

pub const all_clues: List<Clue> = list_clues()

const statements: List<Text> = all_clues.map(clue => clue.statement())

fn list_clues() -> List<Clue> {
  var listed = List<Clue>()
  for kind in Trait.all {
    for choice in 0..3 {
      for is_denial in [false, true] { listed.push(Clue { kind, choice, is_denial }) }
    }
  }

  listed
}

// Returns the clues that these readings spell out in sure letters, from verb to full stop, with no
// gap. The readings are in the order of the tape.
pub fn found_in(readings: [Reading]) -> List<Clue> {
  var found = List<Clue>(), run = List<u8>(), run_end = 0
  for reading in readings {
    if reading.trust is not :sure or reading.symbol.start != run_end { run.clear() }
    if reading.trust is not :sure { continue }

    run.push(reading.symbol.letter)
    run_end = reading.symbol.end
    if reading.symbol.letter == '.'
        and statements.find_where(text => run.ends_with(text)) is some(index) {
      found.push(all_clues[index])
    }
  }

  found
}
