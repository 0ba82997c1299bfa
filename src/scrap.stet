// A scrap of damaged tape, and the reader that's dropped on it.
part scrap_rules, proofs/scrap

import ./bits { Bits }
import ./code { Symbol }

// `lost` bits are gone from just before the bit that's now at `at`.
pub data Tear { at: Size, lost: Size }

pub type Scrap {
  // What the tape said before it was damaged. The reader never looks at this.
  pub readonly written: Text,
  pub readonly tape: Bits,
  // A one for each bit that's under a smudge, whether or not the smudge flipped it.
  stains: Bits,
  pub readonly tears: List<Tear> = [],
} where stains.size == tape.size
  claim code.is_in_alphabet(@written)
  claim every i in 0..@tears.size, j in 0..i { @tears[j].at <= @tears[i].at }
  // No damage is hidden: a bit that isn't stained is the one that was punched there.
  claim every at in 0..@tape.size {
    @stains.bit(at) or code.punched(@written).get(origin(@tears, at)) == some(@tape.bit(at))
  }

pub fn Scrap.new(written: Str) -> Scrap {
  claim if succeeds {
    result.written == written
      and result.tape.list_from(0) == code.punched(written)
      and result.is_undamaged(0, result.tape.size)
  }

  tape = code.encode(written)
  Scrap { written, stains: bits.zeros(tape.size), tape }
}

// Stains `count` bits from `start` on, and flips those that have a one in `flips`.
pub fn Scrap.smudge(edit self, start: Size, count: Size, flips: u64) {
  require count < 64, start + count <= @tape.size, flips >> count == 0

  claim @written == old @written and @tears == old @tears and @tape.size == old @tape.size
  claim every at in 0..@tape.size {
    is_covered = start <= at < start + count
    @stains.bit(at) == (is_covered or (old @stains).bit(at))
      and (@tape.bit(at) != (old @tape).bit(at)) == (is_covered and has_bit(flips, at - start))
  }

  for offset in 0..count {
    if not @stains.is_one(start + offset) { @stains.flip(start + offset) }
    if (flips >> offset) & 1 == 1 { @tape.flip(start + offset) }
  }
}

// Tears out `lost` bits and joins the two ends. Tears are made from left to right, so that the
// earlier ones stay where they are.
pub fn Scrap.tear(edit self, at: Size, lost: Size) {
  require at + lost <= @tape.size, @tears.is_empty() or @tears[@tears.size - 1].at <= at

  claim @written == old @written and @tape.size == old @tape.size - lost
  claim @tears == old @tears + [Tear { at, lost }]
  claim every bit in 0..@tape.size {
    was_at = if bit < at { bit } else { bit + lost }
    @tape.bit(bit) == (old @tape).bit(was_at) and @stains.bit(bit) == (old @stains).bit(was_at)
  }

  self = Scrap {
    written: @written,
    tape: @tape.without(at, at + lost),
    stains: @stains.without(at, at + lost),
    tears: @tears + [Tear { at, lost }],
  }
}

pub fn Scrap.is_smudged(self, at: Size) -> Bool { @stains.is_one(at) }

pub fn Scrap.is_torn_before(self, at: Size) -> Bool { @tears.any(tear => tear.at == at) }

fn Scrap.is_intact(self, start: Size, end: Size) -> Bool {
  claim result == @is_undamaged(start, end)

  not @stains.has_one(start, end) and @tears.all(tear => not start < tear.at < end)
}

// How far a symbol can be believed.
pub type Trust =
  | sure     // It's what was written here.
  | adrift   // Its bits are good, but the reader may be out of step.
  | damaged  // It has a smudge or a tear in it.

pub data Reading { symbol: Symbol, trust: Trust }

pub fn Reading.overlaps(self, other: Reading) -> Bool {
  @symbol.start < other.symbol.end and other.symbol.start < @symbol.end
}

// A reader is in step once it has passed an undamaged 011, and until it meets damage.
pub type Reader {
  pub readonly at: Size,
  pub readonly is_in_step: Bool = false,
  // It owes each letter that follows a clean 011 from this bit on. That's where it was dropped, or
  // bit 0 if it has resumed in step, since it then knows all that a reader from the start would.
  pub readonly owes_from: ProofOnly<Size>,
}
  claim if @is_in_step { @at >= 3 }

// Drops a reader on a bit.
pub fn Reader.new(at: Size) -> Reader {
  claim result.at == at and result.owes_from == at and not result.is_in_step

  Reader { at, owes_from: proof_only(at) }
}

// Puts a reader back on a bit. It's in step if one that ran there from the scrap's start would be,
// unless a tear comes just before the bit. Otherwise it starts in doubt, like any other drop.
pub fn Reader.resume(scrap: Scrap, at: Size) -> Reader {
  claim never panics
  claim terminates
  claim result.at == at and result.is_on(scrap)
  claim result.is_in_step == scrap.is_clean_start(at)
  claim result.owes_from == if result.is_in_step { 0 } else { at }

  var from_start = Reader.new(0)
  while from_start.at < at {
    invariant if scrap.is_clean_start(at) { from_start.at <= at }
    decreases scrap.tape.size - from_start.at

    proof clean_start_is_reached(scrap, from_start, at)
    if from_start.next(scrap) is none { break }
  }

  is_in_step = from_start.at == at and from_start.is_in_step and not scrap.is_torn_before(at)
  if is_in_step { from_start } else { Reader.new(at) }
}

// Reads one symbol, or returns none if the scrap ends first.
pub inline fn Reader.next(edit self, scrap: Scrap) -> Reading? {
  proved require @is_on(scrap)

  claim never panics
  claim terminates
  claim @is_on(scrap) and @owes_from == old @owes_from

  // It never passes a letter that it owes, or stops short of one.
  claim every owed: Symbol {
    if scrap.owes(@owes_from, owed) and old @at <= owed.start {
      result is some(reading)
        and (@at <= owed.start or reading == Reading { symbol: owed, trust: :sure })
    }
  }

  claim if result is some(reading) {
    reading.symbol.start == old @at
      and reading.symbol.end == @at
      and scrap.is_fair(@owes_from, reading)
  } else {
    @at == old @at and every at in @at..scrap.tape.size { not code.has_pair(scrap.tape, at) }
  }

  prove every owed: Symbol {
    if scrap.owes(@owes_from, owed) and @at <= owed.start {
      code.is_symbol(scrap.tape, owed) and stops_by(scrap.tape, @at, owed.start)
    }
  } by {
    owed_letter_is_reached(scrap, self, owed)
  }

  symbol = try code.symbol_at(scrap.tape, @at)
  proof reading_keeps_step(scrap, self, symbol)
  @at = symbol.end

  // This looks one bit back, since a tear just before a symbol may have taken the start of it.
  if @is_in_step and scrap.is_intact(symbol.start - 1, symbol.end) {
    return Reading { symbol, trust: :sure }
  }

  // Every symbol but 11 ends in 011.
  @is_in_step = symbol.end - symbol.start >= 3 and scrap.is_intact(symbol.end - 3, symbol.end)
  Reading {
    symbol,
    trust: if scrap.is_intact(symbol.start, symbol.end) { :adrift } else { :damaged },
  }
}

// Drops a reader on `start`, and lets it run to the end.
pub fn Scrap.read_from(self, start: Size) -> List<Reading> {
  claim never panics
  claim terminates
  claim every reading in result { @is_fair(start, reading) }
  claim every i in 0..result.size {
    result[i].symbol.start == if i == 0 { start } else { result[i - 1].symbol.end }
  }

  claim is_in_order(result) and @is_all_read(start, result)

  var readings = List<Reading>(), reader = Reader.new(start)
  while reader.next(self) is some(reading) {
    invariant reader.at
      == if readings.is_empty() { start } else { readings[readings.size - 1].symbol.end }
    invariant every symbol: Symbol {
      if @owes(start, symbol) and symbol.start < reader.at {
        readings.has(Reading { symbol, trust: :sure })
      }
    }

    decreases @tape.size - reader.at

    readings.push(reading)
  }

  readings
}
