// A row of bits, packed 64 to a word with the earliest bit lowest.

// There's always a spare word of zeros at the end, so that `window` can load two words anywhere
// without a branch.
pub type Bits { words: List<u64> = [0, 0], pub readonly size: Size = 0 }
  where words.size == size / 64 + 2
  // Every bit past the end is zero.
  claim @words[@size / 64] >> (@size % 64) == 0 and @words[@size / 64 + 1] == 0

pub fn Bits.new() -> Bits { Bits {} }

pub fn zeros(size: Size) -> Bits {
  claim result.size == size and every at in 0..size { not result.bit(at) }

  Bits { words: List.filled(size / 64 + 2, u64(0)), size }
}

// Whether there's a one at `at`. Claims use this, since it has an answer off the ends too.
pub spec fn Bits.bit(self, at: Int) -> Bool {
  0 <= at < @size and has_bit(@words[at / 64], at % 64)
}

pub fn Bits.is_one(self, at: Size) -> Bool {
  require at < @size

  claim result == @bit(at)

  (@words[at / 64] >> (at % 64)) & 1 == 1
}

// The bits from `start` up to `end`.
pub spec fn Bits.list(self, start: Int, end: Int) -> [Bool] {
  claim result.size == max(end - start, 0)
  claim every i in 0..result.size { result[i] == @bit(start + i) }

  range_list(start, end).map(at => @bit(at))
}

pub spec fn Bits.list_from(self, start: Int) -> [Bool] { @list(start, @size) }

// Returns the 64 bits that begin at `at`, with zeros for those past the end.
pub inline fn Bits.window(self, at: Size) -> u64 {
  require at <= @size

  claim if @size - at < 64 { result >> (@size - at) == 0 }
  claim every k in 0..64 { has_bit(result, k) == @bit(at + k) }

  proof window_ends_in_zeros(@words[at / 64], @words[at / 64 + 1], at % 64, @size - at)
  shift = at % 64
  (@words[at / 64] >> shift) | (@words[at / 64 + 1] <<% 1 <<% (63 - shift))
}

proof fn window_ends_in_zeros(low: u64, high: u64, shift: Int, left: Int) {
  require 0 <= shift < 64, left >= 0

  claim if shift + left < 64 and low >> (shift + left) == 0 and high == 0 {
    ((low >> shift) | (high <<% 1 <<% (63 - shift))) >> left == 0
  } by {
    cases shift
  }

  claim if left < 64 <= shift + left and high >> (shift + left - 64) == 0 {
    ((low >> shift) | (high <<% 1 <<% (63 - shift))) >> left == 0
  }
}

// Whether any bit from `start` up to `end` is a one.
pub inline fn Bits.has_one(self, start: Size, end: Size) -> Bool {
  require start <= end <= @size

  claim result == any at in start..end { @bit(at) }

  var at = start
  while end - at >= 64 {
    if @window(at) != 0 { return true }
    at += 64
  }

  @window(at) & ((u64(1) << (end - at)) - 1) != 0
}

// Adds the lowest `count` bits of `word`.
pub fn Bits.add(edit self, word: u64, count: Size) {
  require count < 64, word >> count == 0

  claim @size == old @size + count
  claim every at in 0..@size {
    @bit(at) == if at < old @size { (old self).bit(at) } else { has_bit(word, at - old @size) }
  }

  shift = @size % 64
  proof stays_below(@words[@size / 64], word, shift, count)
  @words[@size / 64] |= word <<% shift
  if shift + count >= 64 {
    @words[@size / 64 + 1] = word >> 1 >> (63 - shift)
    @words.push(0)
  }

  @size += count
}

// Adds the bits of `other` from `start` up to `end`.
fn Bits.add_range(edit self, other: Bits, start: Size, end: Size) {
  require start <= end <= other.size

  claim @size == old @size + end - start
  claim every at in 0..@size {
    @bit(at) == if at < old @size { (old self).bit(at) } else { other.bit(start + at - old @size) }
  }

  for at in start..end by 63 {
    count = min(end - at, 63)
    @add(other.window(at) & ((u64(1) << count) - 1), count)
  }
}

// Returns all but the bits from `start` up to `end`.
pub fn Bits.without(self, start: Size, end: Size) -> Bits {
  claim result.size == @size - (end - start)
  claim every at in 0..result.size {
    result.bit(at) == @bit(if at < start { at } else { at + end - start })
  }

  var rest = Bits.new()
  rest.add_range(self, 0, start)
  rest.add_range(self, end, @size)
  rest
}

pub fn Bits.flip(edit self, at: Size) {
  require at < @size

  claim @size == old @size
  claim every other in 0..@size { @bit(other) == ((old self).bit(other) != (other == at)) }

  proof flip_stays_below(@words[at / 64], at % 64, @size % 64)
  @words[at / 64] ^= u64(1) << (at % 64)
}

proof fn flip_stays_below(word: u64, at: Int, end: Int) {
  require 0 <= at < 64, 0 <= end < 64

  claim if at < end and word >> end == 0 { (word ^ (u64(1) << at)) >> end == 0 } by { cases end }
}

proof fn stays_below(last: u64, word: u64, shift: Int, count: Int) {
  require 0 <= shift < 64, 0 <= count < 64, last >> shift == 0, word >> count == 0

  claim if shift + count < 64 { (last | (word <<% shift)) >> (shift + count) == 0 }
}

// ASCII's white space, as Unicode defines it.
spec fn is_white(byte: u8) -> Bool { byte < 128 and Char(byte).is_space() }

spec fn is_tape(digits: [u8]) -> Bool { digits.all(digit => digit is '0' | '1' or is_white(digit)) }

spec fn mark_size(input: [u8]) -> Int {
  if input.starts_with([0xef, 0xbb, 0xbf]) { 3 } else { 0 }
}

spec fn spelled_by(digits: [u8]) -> [Bool] {
  digits.filter(digit => digit is '0' | '1').map(digit => digit == '1')
}

pub data NotABit { offset: Size }

const byte_order_mark = "\u{feff}"

// Reads zeros and ones. It skips white space, and one byte-order mark at the very start.
pub fn parse(digits: [u8]) -> Bits {
  claim succeeds == is_tape(digits[mark_size(digits)..])
  claim if succeeds { result.list_from(0) == spelled_by(digits) }

  // A refusal names the first bad byte, counting the mark.
  claim if fails NotABit { offset } {
    is_tape(digits[mark_size(digits)..offset]) and not is_tape([digits[offset]])
  }

  start = if digits.starts_with(byte_order_mark) { byte_order_mark.size } else { 0 }
  var bits = Bits.new()
  for offset, digit in digits {
    invariant bits.list_from(0) == spelled_by(digits[..offset])

    // The range has the vertical tab, which `u8.is_space` leaves out.
    if digit is '0' | '1' {
      bits.add(u64(digit - '0'), 1)
    } else if offset >= start and digit is not ' ' | '\t'..='\r' {
      fail NotABit { offset }
    }
  }

  bits
}

// Returns the bits from `start` up to `end` as zeros and ones.
pub fn Bits.digits(self, start: Size = 0, end: Size? = none) -> Text {
  claim result.bytes == @list(start, end else @size).map(bit => if bit { u8('1') } else { '0' })

  var text = ""
  for at in start..(end else @size) {
    text.push(if @is_one(at) { '1' } else { '0' })
  }

  text
}
