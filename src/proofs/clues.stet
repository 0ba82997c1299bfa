// Lemmas for `found_in`.
part of clues

// Whether `run` is all the sure letters, with no gap, that the first `count` readings end in.
spec fn is_last_run(readings: [Reading], count: Int, run: [u8]) -> Bool {
  first = count - run.size
  spells(readings, first, run)
    and (first == 0
      or readings[first - 1].trust is not :sure
      or run.size > 0 and readings[first - 1].symbol.end != readings[first].symbol.start)
}

spec fn index_of(clue: Clue) -> Int {
  6 * Int(clue.kind) + 2 * clue.choice + if clue.is_denial { 1 } else { 0 }
}

proof fn statement_is_listed(clue: Clue) {
  spec index = index_of(clue)
  claim statements.size == 24 and all_clues.size == 24
  claim all_clues[index] == clue by { cases index }
  claim statements[index] == clue.statement()
  claim statements[index].bytes.last() == some('.')
}

proof fn no_statement_ends_another(a: Int, b: Int) {
  require 0 <= a < statements.size, 0 <= b < statements.size
  claim statements[a].bytes.ends_with(statements[b].bytes) == (a == b)
}

proof fn one_statement_ends_a_run(run: [u8], a: Int, b: Int) {
  require 0 <= a < statements.size, 0 <= b < statements.size
  require run.ends_with(statements[a]), run.ends_with(statements[b])

  claim a == b

  no_statement_ends_another(a, b)
  no_statement_ends_another(b, a)
}

proof fn last_run_has_text(readings: [Reading], count: Int, run: [u8], text: [u8]) {
  require is_last_run(readings, count, run), text.size > 0

  claim spells(readings, count - text.size, text)
    == (text.size <= run.size and run[run.size - text.size..] == text)
}
