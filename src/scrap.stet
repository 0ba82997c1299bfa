// A scrap of damaged tape, and the reader that's dropped on it.
part proofs/scrap

import ./bits { Bits }
import ./code { Symbol }

// `lost` bits are gone from just before the bit that's now at `at`.
pub data Tear { at: Size, lost: Size }

pub type Scrap {
  // What the tape said before it was damaged. The reader never looks at this.
  pub readonly written: Text,
  pub readonly tape: Bits,
  // A one for each bit that's under a smudge, whether or not the smudge flipped it.
  stains: Bits,
  pub readonly tears: List<Tear> = [],
} where stains.size == tape.size
  claim code.is_in_alphabet(@written)
  claim every i in 0..@tears.size, j in 0..i { @tears[j].at <= @tears[i].at }
  // No damage is hidden: a bit that isn't stained is the one that was punched there.
  claim every at in 0..@tape.size {
    @stains.bit(at) or code.punched(@written).get(origin(@tears, at)) == some(@tape.bit(at))
  }

// Where a bit was before the tape was torn.
spec fn origin(tears: [Tear], at: Int) -> Int {
  at + tears.sum(tear => if tear.at <= at { tear.lost } else { 0 })
}

pub fn Scrap.new(written: Str) -> Scrap {
  claim if succeeds {
    result.written == written
      and result.tape.list_from(0) == code.punched(written)
      and result.is_undamaged(0, result.tape.size)
  }

  tape = code.encode(written)
  Scrap { written, stains: bits.zeros(tape.size), tape }
}

// Stains `count` bits from `start` on, and flips those that have a one in `flips`.
pub fn Scrap.smudge(edit self, start: Size, count: Size, flips: u64) {
  require count < 64, start + count <= @tape.size, flips >> count == 0

  claim @written == old @written and @tears == old @tears and @tape.size == old @tape.size
  claim every at in 0..@tape.size {
    is_covered = start <= at < start + count
    @stains.bit(at) == (is_covered or (old @stains).bit(at))
      and (@tape.bit(at) != (old @tape).bit(at)) == (is_covered and has_bit(flips, at - start))
  }

  for offset in 0..count {
    if not @stains.is_one(start + offset) { @stains.flip(start + offset) }
    if (flips >> offset) & 1 == 1 { @tape.flip(start + offset) }
  }
}

// Tears out `lost` bits and joins the two ends. Tears are made from left to right, so that the
// earlier ones stay where they are.
pub fn Scrap.tear(edit self, at: Size, lost: Size) {
  require at + lost <= @tape.size, @tears.is_empty() or @tears[@tears.size - 1].at <= at

  claim @written == old @written and @tape.size == old @tape.size - lost
  claim @tears == old @tears + [Tear { at, lost }]
  claim every bit in 0..@tape.size {
    was_at = if bit < at { bit } else { bit + lost }
    @tape.bit(bit) == (old @tape).bit(was_at) and @stains.bit(bit) == (old @stains).bit(was_at)
  }

  self = Scrap {
    written: @written,
    tape: @tape.without(at, at + lost),
    stains: @stains.without(at, at + lost),
    tears: @tears + [Tear { at, lost }],
  }
}

pub fn Scrap.is_smudged(self, at: Size) -> Bool { @stains.is_one(at) }

pub fn Scrap.is_torn_before(self, at: Size) -> Bool { @tears.any(tear => tear.at == at) }

// Whether no bit from `start` up to `end` is smudged, and no tear comes between two of them.
pub spec fn Scrap.is_undamaged(self, start: Int, end: Int) -> Bool {
  (every at in start..end { not @stains.bit(at) })
    and every tear in @tears { tear.at <= start or end <= tear.at }
}

fn Scrap.is_intact(self, start: Size, end: Size) -> Bool {
  claim result == @is_undamaged(start, end)

  not @stains.has_one(start, end) and @tears.all(tear => not start < tear.at < end)
}

// Whether these bits are the very ones on which `text` was punched, as letters `index` and on.
pub spec fn Scrap.was_written_at(self, text: [u8], index: Int, start: Int, end: Int) -> Bool {
  appears_at(@written, text, index)
    and origin(@tears, start) == code.start_of(@written, index)
    and origin(@tears, end - 1) + 1 == code.start_of(@written, index + text.size)
}

pub spec fn Scrap.was_written(self, symbol: Symbol) -> Bool {
  any index in 0..@written.size {
    @was_written_at([symbol.letter], index, symbol.start, symbol.end)
  }
}

spec fn Scrap.has_011(self, zero: Int) -> Bool {
  not @tape.bit(zero) and code.has_pair(@tape, zero + 1)
}

// Whether there's a 011 between `drop` and `start`, with no damage from there up to `end`.
pub spec fn Scrap.follows_clean_011(self, drop: Int, start: Int, end: Int) -> Bool {
  end <= @tape.size and any zero in drop..start - 2 { @has_011(zero) and @is_undamaged(zero, end) }
}

// Whether the bit before `at` was the last of a letter.
spec fn Scrap.ends_letter(self, at: Int) -> Bool {
  any index in 1..=@written.size { origin(@tears, at - 1) + 1 == code.start_of(@written, index) }
}

// How far a symbol can be believed.
pub type Trust =
  | sure     // It's what was written here.
  | adrift   // Its bits are good, but the reader may be out of step.
  | damaged  // It has a smudge or a tear in it.

pub data Reading { symbol: Symbol, trust: Trust }

pub fn Reading.overlaps(self, other: Reading) -> Bool {
  @symbol.start < other.symbol.end and other.symbol.start < @symbol.end
}

// A reader is in step once it has passed an undamaged 011, and until it meets damage.
pub type Reader {
  pub readonly at: Size,
  pub readonly is_in_step: Bool = false,
  pub readonly dropped_on: ProofOnly<Size>,
}
  claim if @is_in_step { @at >= 3 }

// Drops a reader on a bit.
pub fn Reader.new(at: Size) -> Reader {
  claim result.at == at and result.dropped_on == at and not result.is_in_step

  Reader { at, dropped_on: proof_only(at) }
}

// Whether the reader's state is true of this scrap. It is of any scrap, if it has just been
// dropped.
pub spec fn Reader.is_on(self, scrap: Scrap) -> Bool {
  (@at == @dropped_on or @at > @dropped_on and code.has_pair(scrap.tape, @at - 2))
    and @is_in_step == scrap.follows_clean_011(@dropped_on, @at, @at)
    and if @is_in_step { scrap.ends_letter(@at) }
}

// Rule 2: a reader that's dropped on `drop` owes each written letter that follows a clean 011.
pub spec fn Scrap.owes(self, drop: Int, symbol: Symbol) -> Bool {
  symbol.start < symbol.end
    and @was_written(symbol)
    and @follows_clean_011(drop, symbol.start, symbol.end)
}

// Whether `text` was written on these bits, which follow a clean 011.
pub spec fn Scrap.shows(self, text: [u8], start: Int, end: Int) -> Bool {
  start < end
    and @follows_clean_011(0, start, end)
    and any index in 0..@written.size { @was_written_at(text, index, start, end) }
}

// Whether `text` was written somewhere on the scrap, and has survived.
pub spec fn Scrap.is_legible(self, text: [u8]) -> Bool {
  any start in 0..@tape.size, end in 1..=@tape.size { @shows(text, start, end) }
}

// Whether the readings are in the order of the tape, and don't overlap.
pub spec fn is_in_order(readings: [Reading]) -> Bool {
  (every reading in readings { reading.symbol.start < reading.symbol.end })
    and every i in 0..readings.size, j in 0..i {
      readings[j].symbol.end <= readings[i].symbol.start
    }
}

// Whether the readings have every letter that a reader dropped on `drop` owes.
pub spec fn Scrap.is_all_read(self, drop: Int, readings: [Reading]) -> Bool {
  every symbol: Symbol {
    if @owes(drop, symbol) { readings.has(Reading { symbol, trust: :sure }) }
  }
}

// Rule 3: a reading that says it's sure has the letter that was written there.
pub spec fn Scrap.is_truthful(self, reading: Reading) -> Bool {
  reading.trust is not :sure or @owes(0, reading.symbol)
}

// What's true of each reading, from a reader that was dropped on `drop`.
pub spec fn Scrap.is_fair(self, drop: Int, reading: Reading) -> Bool {
  symbol = reading.symbol
  code.is_symbol(@tape, symbol)
    and (reading.trust is :sure) == @follows_clean_011(drop, symbol.start, symbol.end)
    and (reading.trust is :damaged) == not @is_undamaged(symbol.start, symbol.end)
    and @is_truthful(reading)
}

// Reads one symbol, or returns none if the scrap ends first.
pub inline fn Reader.next(edit self, scrap: Scrap) -> Reading? {
  proved require @is_on(scrap)

  claim never panics
  claim terminates
  claim @is_on(scrap) and @dropped_on == old @dropped_on

  // It never passes a letter that it owes, or stops short of one.
  claim every owed: Symbol {
    if scrap.owes(@dropped_on, owed) and old @at <= owed.start {
      result is some(reading)
        and (@at <= owed.start or reading == Reading { symbol: owed, trust: :sure })
    }
  }

  claim if result is some(reading) {
    reading.symbol.start == old @at
      and reading.symbol.end == @at
      and scrap.is_fair(@dropped_on, reading)
  } else {
    @at == old @at and every at in @at..scrap.tape.size { not code.has_pair(scrap.tape, at) }
  }

  prove every owed: Symbol {
    if scrap.owes(@dropped_on, owed) and @at <= owed.start {
      code.is_symbol(scrap.tape, owed) and stops_by(scrap.tape, @at, owed.start)
    }
  } by {
    owed_letter_is_reached(scrap, self, owed)
  }

  symbol = try code.symbol_at(scrap.tape, @at)
  proof reading_keeps_step(scrap, self, symbol)
  @at = symbol.end

  // This looks one bit back, since a tear just before a symbol may have taken the start of it.
  if @is_in_step and scrap.is_intact(symbol.start - 1, symbol.end) {
    return Reading { symbol, trust: :sure }
  }

  // Every symbol but 11 ends in 011.
  @is_in_step = symbol.end - symbol.start >= 3 and scrap.is_intact(symbol.end - 3, symbol.end)
  Reading {
    symbol,
    trust: if scrap.is_intact(symbol.start, symbol.end) { :adrift } else { :damaged },
  }
}

// Drops a reader on `start`, and lets it run to the end.
pub fn Scrap.read_from(self, start: Size) -> List<Reading> {
  claim never panics
  claim terminates
  claim every reading in result { @is_fair(start, reading) }
  claim every i in 0..result.size {
    result[i].symbol.start == if i == 0 { start } else { result[i - 1].symbol.end }
  }

  claim is_in_order(result) and @is_all_read(start, result)

  var readings = List<Reading>(), reader = Reader.new(start)
  while reader.next(self) is some(reading) {
    invariant reader.is_on(self) and reader.dropped_on == start
    invariant reader.at
      == if readings.is_empty() { start } else { readings[readings.size - 1].symbol.end }
    invariant every symbol: Symbol {
      if @owes(start, symbol) and symbol.start < reader.at {
        readings.has(Reading { symbol, trust: :sure })
      }
    }

    invariant is_in_order(readings)
      and every earlier in readings { earlier.symbol.end <= reader.at }
    decreases @tape.size - reader.at

    readings.push(reading)
  }

  readings
}
