// What can be known about a suspect, how a clue is worded, and how it's found in what was read.
part proofs/clues

import ./code { Symbol }
import ./scrap { Reading, Scrap, ends_with_owed, is_in_order, shows_one_fewer, shows_one_more }

// A trait's three words take the same number of bits, so a smudge can turn one into another.
pub table Trait | verb: Str | article: Str | words: [Str; 3] {
  belonging     | "HAD"     | "A "         | ["CAPE", "CAGE", "CAKE"]
  drink         | "DRANK"   | ""           | ["RUM", "WINE", "MEAD"]
  pet           | "KEPT"    | "A "         | ["CAT", "RAT", "HEN"]
  outfit        | "WORE"    | ""           | ["MINK", "PINK", "SILK"]
}

pub const trait_count = 4
pub const choice_count = 3

// One of a trait's words.
pub type Choice = Int where 0 <= it < choice_count

// `choices` has an entry for each trait.
pub data Suspect { name: Text, choices: [Choice; trait_count] }

pub fn Suspect.word(self, kind: Trait) -> Str { kind.words[@choices[Int(kind)]] }

// Says that the thief has this trait, or with `is_denial` that they don't.
pub data Clue { kind: Trait, choice: Choice, is_denial: Bool }

pub fn Clue.word(self) -> Str { @kind.words[@choice] }

// The clue as it's written on the tape, such as "KEPT A CAT." or "KEPT NO CAT."
pub fn Clue.statement(self) -> Text {
  "{@kind.verb} {if @is_denial { "NO " } else { @kind.article }}{@word()}."
}

// Lists clues for the player, with a mark on those that were pieced together.
pub fn entries(whole: [Clue], pieced: [Clue]) -> List<Text> {
  whole.map(clue => clue.statement()) + pieced.map(clue => "{clue.statement()}*")
}

pub fn Suspect.fits(self, clue: Clue) -> Bool {
  // It goes by the word that the line-up shows, and the word that the tape has.
  claim result
    == if clue.is_denial {
      @word(clue.kind) != clue.word()
    } else {
      @word(clue.kind) == clue.word()
    }

  (@choices[Int(clue.kind)] == clue.choice) != clue.is_denial
}

pub fn Suspect.fits_all(self, evidence: [Clue]) -> Bool { evidence.all(clue => @fits(clue)) }

pub const all_clues: List<Clue> = list_clues()

const statements: List<Text> = all_clues.map(clue => clue.statement())

fn list_clues() -> List<Clue> {
  var listed = List<Clue>()
  for kind in Trait.all {
    for choice in 0..choice_count {
      for is_denial in [false, true] { listed.push(Clue { kind, choice, is_denial }) }
    }
  }

  listed
}

// The sentences that contain `piece`, in ASCII order. Its small letters count as capitals.
pub fn statements_with(piece: Str) -> List<Text> {
  wanted = piece.upper_ascii()
  statements.filter(text => text.contains(wanted)).sorted()
}

// The clue that a player typed. Capitals, extra spaces and the final full stop don't matter.
pub fn parse(typed: Str) -> Clue? {
  words = typed.trim().trim_suffix(".").words().list()
  sentence = "{words.join(" ").upper_ascii()}."
  all_clues.first_where(clue => clue.statement() == sentence)
}

// Whether the readings from `first` on spell out `text` in sure letters, with no gap.
pub spec fn spells(readings: [Reading], first: Int, text: [u8]) -> Bool {
  0 <= first and first + text.size <= readings.size and every i in first..first + text.size {
    readings[i].trust is :sure
      and readings[i].symbol.letter == text[i - first]
      and (i == first or readings[i - 1].symbol.end == readings[i].symbol.start)
  }
}

// Whether the first `count` readings spell out `text` anywhere.
pub spec fn is_spelled_by(readings: [Reading], count: Int, text: [u8]) -> Bool {
  any end in 1..=count { spells(readings, end - text.size, text) }
}

// Returns the clues that these readings spell out in sure letters, from verb to full stop, with no
// gap. The readings are in the order of the tape.
pub fn found_in(readings: [Reading]) -> List<Clue> {
  claim every clue: Clue {
    result.has(clue) == is_spelled_by(readings, readings.size, clue.statement())
  }

  var found = List<Clue>(), run = List<u8>(), run_end = 0
  for done, reading in readings {
    invariant is_last_run(readings, done, run)
    invariant run.is_empty() or run_end == readings[done - 1].symbol.end
    invariant every clue: Clue {
      found.has(clue) == is_spelled_by(readings, done, clue.statement())
    }

    if reading.trust is not :sure or reading.symbol.start != run_end { run.clear() }
    if reading.trust is not :sure { continue }

    run.push(reading.symbol.letter)
    run_end = reading.symbol.end
    prove every clue: Clue {
      spells(readings, done + 1 - clue.statement().size, clue.statement())
        == run.ends_with(clue.statement())
    } by {
      last_run_has_text(readings, done + 1, run, clue.statement())
    }

    if clue_at_end(run) is some(clue) { found.push(clue) }
  }

  found
}

inline fn clue_at_end(run: [u8]) -> Clue? {
  claim every clue: Clue { (result == some(clue)) == run.ends_with(clue.statement()) }

  prove every clue: Clue {
    statements[index_of(clue)] == clue.statement()
      and all_clues[index_of(clue)] == clue
      and clue.statement().bytes.last() == some('.')
  } by {
    statement_is_listed(clue)
  }

  prove every a in 0..statements.size, b in 0..statements.size {
    if run.ends_with(statements[a]) and run.ends_with(statements[b]) { a == b }
  } by {
    one_statement_ends_a_run(run, a, b)
  }

  prove every index in 0..statements.size { index_of(all_clues[index]) == index }
  if run.last() != some('.') { return none }
  all_clues[try statements.find_where(text => run.ends_with(text))]
}
