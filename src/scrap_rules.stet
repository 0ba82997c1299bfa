// The terms in which rules 2 to 4 are claimed. They go by what was written and what was damaged,
// and none of them runs the reader.
part of scrap

// Where a bit was before the tape was torn.
spec fn origin(tears: [Tear], at: Int) -> Int {
  at + tears.sum(tear => if tear.at <= at { tear.lost } else { 0 })
}

// Whether no bit from `start` up to `end` is smudged, and no tear comes between two of them.
pub spec fn Scrap.is_undamaged(self, start: Int, end: Int) -> Bool {
  (every at in start..end { not @stains.bit(at) })
    and every tear in @tears { tear.at <= start or end <= tear.at }
}

// Whether these bits are the very ones on which `text` was punched, as letters `index` and on.
pub spec fn Scrap.was_written_at(self, text: [u8], index: Int, start: Int, end: Int) -> Bool {
  appears_at(@written, text, index)
    and origin(@tears, start) == code.start_of(@written, index)
    and origin(@tears, end - 1) + 1 == code.start_of(@written, index + text.size)
}

pub spec fn Scrap.was_written(self, symbol: Symbol) -> Bool {
  any index in 0..@written.size {
    @was_written_at([symbol.letter], index, symbol.start, symbol.end)
  }
}

spec fn Scrap.has_011(self, zero: Int) -> Bool {
  not @tape.bit(zero) and code.has_pair(@tape, zero + 1)
}

// Whether there's a 011 between `drop` and `start`, with no damage from there up to `end`.
pub spec fn Scrap.follows_clean_011(self, drop: Int, start: Int, end: Int) -> Bool {
  end <= @tape.size and any zero in drop..start - 2 { @has_011(zero) and @is_undamaged(zero, end) }
}

// Rule 2: a reader that's dropped on `drop` owes each written letter that follows a clean 011.
pub spec fn Scrap.owes(self, drop: Int, symbol: Symbol) -> Bool {
  symbol.start < symbol.end
    and @was_written(symbol)
    and @follows_clean_011(drop, symbol.start, symbol.end)
}

// Rule 3: a reading that says it's sure has the letter that was written there.
pub spec fn Scrap.is_truthful(self, reading: Reading) -> Bool {
  reading.trust is not :sure or @owes(0, reading.symbol)
}

// Whether `text` was written on these bits, which follow a clean 011.
pub spec fn Scrap.shows(self, text: [u8], start: Int, end: Int) -> Bool {
  start < end
    and @follows_clean_011(0, start, end)
    and any index in 0..@written.size { @was_written_at(text, index, start, end) }
}

// Whether `text` was written somewhere on the scrap, and has survived.
pub spec fn Scrap.is_legible(self, text: [u8]) -> Bool {
  any start in 0..@tape.size, end in 1..=@tape.size { @shows(text, start, end) }
}

// Whether the readings are in the order of the tape, and don't overlap.
pub spec fn is_in_order(readings: [Reading]) -> Bool {
  (every reading in readings { reading.symbol.start < reading.symbol.end })
    and every i in 0..readings.size, j in 0..i {
      readings[j].symbol.end <= readings[i].symbol.start
    }
}

// Whether the readings have every letter that a reader dropped on `drop` owes.
pub spec fn Scrap.is_all_read(self, drop: Int, readings: [Reading]) -> Bool {
  every symbol: Symbol {
    if @owes(drop, symbol) { readings.has(Reading { symbol, trust: :sure }) }
  }
}

// Whether the bit before `at` was the last of a letter.
spec fn Scrap.ends_letter(self, at: Int) -> Bool {
  any index in 1..=@written.size { origin(@tears, at - 1) + 1 == code.start_of(@written, index) }
}

// Whether a written letter ended just before `at`, with no damage since a 011 and no tear after it.
pub spec fn Scrap.is_clean_start(self, at: Int) -> Bool {
  @follows_clean_011(0, at, at) and @ends_letter(at) and every tear in @tears { tear.at != at }
}

// Whether the reader's state is true of this scrap. It is of any scrap, if it has just been
// dropped.
pub spec fn Reader.is_on(self, scrap: Scrap) -> Bool {
  (@at == @owes_from or @at > @owes_from and code.has_pair(scrap.tape, @at - 2))
    and @is_in_step == scrap.follows_clean_011(@owes_from, @at, @at)
    and if @is_in_step { scrap.ends_letter(@at) }
}

// What's true of each reading, from a reader that was dropped on `drop`.
pub spec fn Scrap.is_fair(self, drop: Int, reading: Reading) -> Bool {
  symbol = reading.symbol
  code.is_symbol(@tape, symbol)
    and (reading.trust is :sure) == @follows_clean_011(drop, symbol.start, symbol.end)
    and (reading.trust is :damaged) == not @is_undamaged(symbol.start, symbol.end)
    and @is_truthful(reading)
}
