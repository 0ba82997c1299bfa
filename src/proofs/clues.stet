// Lemmas for `found_in`.
part of clues

// Whether `run` is all the sure letters, with no gap, that the first `count` readings end in.
spec fn is_last_run(readings: [Reading], count: Int, run: [u8]) -> Bool {
  first = count - run.size
  spells(readings, first, run)
    and (first == 0
      or readings[first - 1].trust is not :sure
      or run.size > 0 and readings[first - 1].symbol.end != readings[first].symbol.start)
}

spec fn index_of(clue: Clue) -> Int {
  6 * Int(clue.kind) + 2 * clue.choice + if clue.is_denial { 1 } else { 0 }
}

proof fn statement_is_listed(clue: Clue) {
  spec index = index_of(clue)
  claim statements.size == 24 and all_clues.size == 24
  claim all_clues[index] == clue by { cases index }
  claim statements[index] == clue.statement()
  claim statements[index].bytes.last() == some('.')
}

pub proof fn every_clue_is_listed() {
  claim every clue: Clue { all_clues.has(clue) }
}

proof fn no_statement_ends_another(a: Int, b: Int) {
  require 0 <= a < statements.size, 0 <= b < statements.size
  claim statements[a].bytes.ends_with(statements[b].bytes) == (a == b)
}

proof fn one_statement_ends_a_run(run: [u8], a: Int, b: Int) {
  require 0 <= a < statements.size, 0 <= b < statements.size
  require run.ends_with(statements[a]), run.ends_with(statements[b])

  claim a == b

  no_statement_ends_another(a, b)
  no_statement_ends_another(b, a)
}

proof fn last_run_has_text(readings: [Reading], count: Int, run: [u8], text: [u8]) {
  require is_last_run(readings, count, run), text.size > 0

  claim spells(readings, count - text.size, text)
    == (text.size <= run.size and run[run.size - text.size..] == text)
}

// Truthful readings only spell what survived, and once all is read they spell all that did.
pub proof fn spelled_text_is_legible(scrap: Scrap, readings: [Reading], text: [u8]) {
  require text.size > 0, every reading in readings { scrap.is_truthful(reading) }

  claim if is_spelled_by(readings, readings.size, text) { scrap.is_legible(text) }
  claim if scrap.is_legible(text) and is_in_order(readings) and scrap.is_all_read(0, readings) {
    is_spelled_by(readings, readings.size, text)
  }

  prove every end in 1..=readings.size {
    if spells(readings, end - text.size, text) {
      scrap.shows(text, readings[end - text.size].symbol.start, readings[end - 1].symbol.end)
    }
  } by {
    spelled_text_is_shown(scrap, readings, end - text.size, text)
  }

  if is_in_order(readings) and scrap.is_all_read(0, readings) {
    prove every start in 0..scrap.tape.size, end in 1..=scrap.tape.size {
      if scrap.shows(text, start, end) { is_spelled_up_to(readings, text, end) }
    } by {
      shown_text_is_spelled(scrap, readings, text, start, end)
    }
  }
}

proof fn spelled_text_is_shown(scrap: Scrap, readings: [Reading], first: Int, text: [u8]) {
  require text.size > 0,
    spells(readings, first, text),
    every reading in readings { scrap.is_truthful(reading) }

  claim scrap.shows(text, readings[first].symbol.start, readings[first + text.size - 1].symbol.end)

  spec last = readings[first + text.size - 1].symbol
  spec before = text[..text.size - 1]
  prove scrap.owes(0, last) and text == before + [last.letter]
  if text.size > 1 {
    spelled_text_is_shown(scrap, readings, first, before)
    shows_one_more(scrap, before, readings[first].symbol.start, last)
  }
}

spec fn is_spelled_up_to(readings: [Reading], text: [u8], bit: Int) -> Bool {
  any end in 1..=readings.size {
    spells(readings, end - text.size, text) and readings[end - 1].symbol.end == bit
  }
}

proof fn shown_text_is_spelled(
  scrap: Scrap,
  readings: [Reading],
  text: [u8],
  start: Int,
  end: Int,
) {
  require text.size > 0,
    scrap.shows(text, start, end),
    is_in_order(readings),
    scrap.is_all_read(0, readings)
  decreases text.size

  claim is_spelled_up_to(readings, text, end)

  shows_one_fewer(scrap, text, start, end)
  prove every last: Symbol {
    if ends_with_owed(scrap, text, start, end, last) { is_spelled_up_to(readings, text, end) }
  } by {
    if text.size > 1 {
      shown_text_is_spelled(scrap, readings, text[..text.size - 1], start, last.start)
    }
  }
}
