// Checks the reader against what was really written, by dropping it on every bit of a scrap.
import ./bits { Bits }
import ./clues { Suspect }
import ./code { Symbol }
import ./evidence
import ./mystery { Mystery, Seat, Series }
import ./scrap { Reader, Scrap }

pub data Tally { scraps: Size = 0, drops: Size = 0, symbols: Size = 0 }

pub type Fault = misreads_clean_tape | out_of_step(Size) | unsolvable | too_easy

Fault is Shown {
  fn text(self) -> LogLine {
    match self {
      :misreads_clean_tape => "clean tape didn't read as it was written"
      :out_of_step(drop) => "a reader dropped on bit {drop} wasn't in step when it should be"
      :unsolvable => "the surviving clues don't single out the culprit"
      :too_easy => "the whole clues leave fewer than three suspects, or two clues are enough"
    }
  }
}

// A written letter that follows an undamaged 011, whose zero is at `zero`, with no damage between.
// A reader that's dropped on or before that zero owes the player this letter.
data Promise { symbol: Symbol, zero: Size }

// Works from the written text and the record of the damage, and never runs the reader.
fn promises(scrap: Scrap) -> List<Promise> {
  written = written_symbols(scrap)
  var promised = List<Promise>(), next = 0, lost = 0

  // Where the current run of undamaged bits began, and the last 011 that it holds.
  var clean_from = 0, last_zero: Size? = none
  for at in 0..scrap.tape.size {
    for tear in scrap.tears {
      if tear.at == at { (lost, clean_from, last_zero) = (lost + tear.lost, at, none) }
    }

    if scrap.is_smudged(at) { (clean_from, last_zero) = (at + 1, none) }

    while written[next].end <= at + lost { next += 1 }
    symbol = written[next]
    if symbol.end == at + lost + 1 and last_zero is some(zero) {
      moved = Symbol { ..symbol, start: symbol.start - lost, end: at + 1 }
      promised.push(Promise { symbol: moved, zero })
    }

    if at - 2 >= clean_from and is_zero_one_one(scrap.tape, at - 2) { last_zero = at - 2 }
  }

  promised
}

fn is_zero_one_one(tape: Bits, at: Size) -> Bool {
  not tape.is_one(at) and tape.is_one(at + 1) and tape.is_one(at + 2)
}

// Where each letter was before the damage.
fn written_symbols(scrap: Scrap) -> List<Symbol> {
  var symbols = List<Symbol>(), start = 0
  for letter in scrap.written.bytes {
    end = start + clean_tape([letter]).size
    symbols.push(Symbol { start, end, letter })
    start = end
  }

  symbols
}

fn clean_tape(written: [u8]) -> Bits {
  code.encode(written) catch _ { panic("a scrap's text was encoded once already") }
}

// From each bit, the letters that the reader is sure of have to be exactly those that it owes.
fn Tally.check_drops(edit self, scrap: Scrap, promised: [Promise]) {
  for drop in 0..scrap.tape.size {
    var reader = Reader.new(drop), next = promised.partition_point(promise => promise.zero < drop)
    while reader.next(scrap) is some(reading) {
      @symbols += 1
      if reading.trust is :sure {
        if next == promised.size or promised[next].symbol != reading.symbol {
          fail Fault.out_of_step(drop)
        }

        next += 1
      }
    }

    if next < promised.size { fail Fault.out_of_step(drop) }
    @drops += 1
  }
}

pub fn Tally.check_scrap(edit self, scrap: Scrap) {
  if code.decode(clean_tape(scrap.written)) != scrap.written.bytes {
    fail Fault.misreads_clean_tape
  }

  @check_drops(scrap, promises(scrap))
  @scraps += 1
}

fn check_solution(suspects: [Suspect], culprit: Seat, scraps: [Scrap], series: Series) {
  evidence = mystery.evidence_for(series, scraps)
  if suspects.filter(suspect => suspect.fits_all(evidence)) != [suspects[culprit]] {
    fail Fault.unsolvable
  }
}

fn check_coldness(suspects: [Suspect], scraps: [Scrap]) {
  whole = evidence.whole_clues(scraps)
  if suspects.count(suspect => suspect.fits_all(whole)) < 3 { fail Fault.too_easy }

  provable = evidence.provable_clues(scraps)
  for a in provable {
    for b in provable {
      if suspects.count(suspect => suspect.fits_all([a, b])) < 2 { fail Fault.too_easy }
    }
  }
}

pub fn Tally.check_case(edit self, dealt: Mystery) {
  // No dealt case has a fault, so a test can't show that a check was left out.
  claim if succeeds {
    check_solution(dealt.suspects, dealt.culprit, dealt.scraps, dealt.series) returned _
      and every scrap in dealt.scraps { Tally.check_drops(_, scrap, _) returned _ }
  }

  claim if succeeds and dealt.series is :cold {
    check_coldness(dealt.suspects, dealt.scraps) returned _
  }

  for scrap in dealt.scraps { @check_scrap(scrap) }

  check_solution(dealt.suspects, dealt.culprit, dealt.scraps, dealt.series)
  if dealt.series is :cold { check_coldness(dealt.suspects, dealt.scraps) }
}
