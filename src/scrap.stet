// A scrap of damaged tape, and the reader that's dropped on it.
import ./bits { Bits }
import ./code { Symbol }

// `lost` bits are gone from just before the bit that's now at `at`.
pub data Tear { at: Size, lost: Size }

pub type Scrap {
  // What the tape said before it was damaged. The reader never looks at this.
  pub readonly written: Text,
  pub readonly tape: Bits,
  // A one for each bit that's under a smudge, whether or not the smudge flipped it.
  stains: Bits,
  pub readonly tears: List<Tear> = [],
} where stains.size == tape.size

pub fn Scrap.new(written: Str) -> Scrap {
  tape = code.encode(written)
  Scrap { written, stains: bits.zeros(tape.size), tape }
}

// Stains `count` bits from `start` on, and flips those that have a one in `flips`.
pub fn Scrap.smudge(edit self, start: Size, count: Size, flips: u64) {
  require count < 64, start + count <= @tape.size, flips >> count == 0

  for offset in 0..count {
    if not @stains.is_one(start + offset) { @stains.flip(start + offset) }
    if (flips >> offset) & 1 == 1 { @tape.flip(start + offset) }
  }
}

// Tears out `lost` bits and joins the two ends. Tears are made from left to right, so that the
// earlier ones stay where they are.
pub fn Scrap.tear(edit self, at: Size, lost: Size) {
  require at + lost <= @tape.size, @tears.is_empty() or @tears[@tears.size - 1].at <= at

  self = Scrap {
    written: @written,
    tape: @tape.without(at, at + lost),
    stains: @stains.without(at, at + lost),
    tears: @tears + [Tear { at, lost }],
  }
}

pub fn Scrap.is_smudged(self, at: Size) -> Bool { @stains.is_one(at) }

pub fn Scrap.is_torn_before(self, at: Size) -> Bool { @tears.any(tear => tear.at == at) }

// Whether no bit from `start` up to `end` is smudged, and no tear comes between two of them.
fn Scrap.is_intact(self, start: Size, end: Size) -> Bool {
  not @stains.has_one(start, end) and @tears.all(tear => not start < tear.at < end)
}

// How far a symbol can be believed.
pub type Trust =
  | sure     // It's what was written here.
  | adrift   // Its bits are good, but the reader may be out of step.
  | damaged  // It has a smudge or a tear in it.

pub data Reading { symbol: Symbol, trust: Trust }

pub fn Reading.overlaps(self, other: Reading) -> Bool {
  @symbol.start < other.symbol.end and other.symbol.start < @symbol.end
}

// A reader is in step once it has passed an undamaged 011, and until it meets damage.
pub type Reader { pub readonly at: Size, pub readonly is_in_step: Bool = false }
  claim if @is_in_step { @at >= 3 }

// Drops a reader on a bit.
pub fn Reader.new(at: Size) -> Reader { Reader { at } }

// Reads one symbol, or returns none if the scrap ends first.
pub inline fn Reader.next(edit self, scrap: Scrap) -> Reading? {
  symbol = try code.symbol_at(scrap.tape, @at)
  @at = symbol.end

  // This looks one bit back, since a tear just before a symbol may have taken the start of it.
  if @is_in_step and scrap.is_intact(symbol.start - 1, symbol.end) {
    return Reading { symbol, trust: :sure }
  }

  // Every symbol but 11 ends in 011.
  @is_in_step = symbol.end - symbol.start >= 3 and scrap.is_intact(symbol.end - 3, symbol.end)
  Reading {
    symbol,
    trust: if scrap.is_intact(symbol.start, symbol.end) { :adrift } else { :damaged },
  }
}

// Drops a reader on `start`, and lets it run to the end.
pub fn Scrap.read_from(self, start: Size) -> List<Reading> {
  claim never panics
  claim terminates

  var readings = List<Reading>(), reader = Reader.new(start)
  while reader.next(self) is some(reading) {
    decreases @tape.size - reader.at

    readings.push(reading)
  }

  readings
}
