// A row of bits, packed 64 to a word with the earliest bit lowest.

// There's always a spare word of zeros at the end, so that `window` can load two words anywhere
// without a branch.
pub type Bits { words: List<u64> = [0, 0], pub readonly size: Size = 0 }
  where words.size == size / 64 + 2
  // Every bit past the end is zero.
  claim @words[@size / 64] >> (@size % 64) == 0 and @words[@size / 64 + 1] == 0

pub fn Bits.new() -> Bits { Bits {} }

pub fn zeros(size: Size) -> Bits { Bits { words: List.filled(size / 64 + 2, u64(0)), size } }

pub fn Bits.is_one(self, at: Size) -> Bool {
  require at < @size

  (@words[at / 64] >> (at % 64)) & 1 == 1
}

// The bits from `start` on.
pub spec fn Bits.list_from(self, start: Size) -> [Bool] {
  range_list(start, max(start, @size)).map(at => @is_one(at))
}

// Returns the 64 bits that begin at `at`, with zeros for those past the end.
pub inline fn Bits.window(self, at: Size) -> u64 {
  require at <= @size

  claim if @size - at < 64 { result >> (@size - at) == 0 }

  proof window_ends_in_zeros(@words[at / 64], @words[at / 64 + 1], at % 64, @size - at)
  shift = at % 64
  (@words[at / 64] >> shift) | (@words[at / 64 + 1] <<% 1 <<% (63 - shift))
}

proof fn window_ends_in_zeros(low: u64, high: u64, shift: Int, left: Int) {
  require 0 <= shift < 64, left >= 0

  claim if shift + left < 64 and low >> (shift + left) == 0 and high == 0 {
    ((low >> shift) | (high <<% 1 <<% (63 - shift))) >> left == 0
  } by {
    cases shift
  }

  claim if left < 64 <= shift + left and high >> (shift + left - 64) == 0 {
    ((low >> shift) | (high <<% 1 <<% (63 - shift))) >> left == 0
  }
}

// Whether any bit from `start` up to `end` is a one.
pub inline fn Bits.has_one(self, start: Size, end: Size) -> Bool {
  require start <= end <= @size

  var at = start
  while end - at >= 64 {
    if @window(at) != 0 { return true }
    at += 64
  }

  @window(at) & ((u64(1) << (end - at)) - 1) != 0
}

// Adds the lowest `count` bits of `word`.
pub fn Bits.add(edit self, word: u64, count: Size) {
  require count < 64, word >> count == 0

  shift = @size % 64
  proof stays_below(@words[@size / 64], word, shift, count)
  @words[@size / 64] |= word <<% shift
  if shift + count >= 64 {
    @words[@size / 64 + 1] = word >> 1 >> (63 - shift)
    @words.push(0)
  }

  @size += count
}

// Adds the bits of `other` from `start` up to `end`.
fn Bits.add_range(edit self, other: Bits, start: Size, end: Size) {
  require start <= end <= other.size

  for at in start..end by 63 {
    count = min(end - at, 63)
    @add(other.window(at) & ((u64(1) << count) - 1), count)
  }
}

// Returns all but the bits from `start` up to `end`.
pub fn Bits.without(self, start: Size, end: Size) -> Bits {
  var rest = Bits.new()
  rest.add_range(self, 0, start)
  rest.add_range(self, end, @size)
  rest
}

pub fn Bits.flip(edit self, at: Size) {
  require at < @size

  proof flip_stays_below(@words[at / 64], at % 64, @size % 64)
  @words[at / 64] ^= u64(1) << (at % 64)
}

proof fn flip_stays_below(word: u64, at: Int, end: Int) {
  require 0 <= at < 64, 0 <= end < 64

  claim if at < end and word >> end == 0 { (word ^ (u64(1) << at)) >> end == 0 } by { cases end }
}

proof fn stays_below(last: u64, word: u64, shift: Int, count: Int) {
  require 0 <= shift < 64, 0 <= count < 64, last >> shift == 0, word >> count == 0

  claim if shift + count < 64 { (last | (word <<% shift)) >> (shift + count) == 0 }
}

pub data NotABit { offset: Size }

// Reads zeros and ones, and skips any white space between them.
pub fn parse(digits: [u8]) -> Bits {
  var bits = Bits.new()
  for offset, digit in digits {
    if digit is '0' | '1' {
      bits.add(u64(digit - '0'), 1)
    } else if not digit.is_space() {
      fail NotABit { offset }
    }
  }

  bits
}

// Returns the bits from `start` up to `end` as zeros and ones.
pub fn Bits.digits(self, start: Size = 0, end: Size? = none) -> Text {
  var text = ""
  for at in start..(end else @size) {
    text.push(if @is_one(at) { '1' } else { '0' })
  }

  text
}
