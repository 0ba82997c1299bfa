// The Fibonacci code that the tape is written in.
//
// A letter's rank in the alphabet is written as a sum of Fibonacci numbers (1, 2, 3, 5, 8…) that
// has no two neighbors, with a bit for each and the smallest first. One more 1 follows. So T, of
// rank 3, is 0011, and A, of rank 1 + 3, is 1011. Two ones in a row appear only at a code's end.
part proofs/code

import ./bits { Bits }
import ./code_rules { is_code, joined, split }

// These take up every code of up to nine bits. The digits have long codes that are mostly zeros,
// which is how a player can tell stock prices from words without reading them.
pub const alphabet = ` ETAINSHORCFDLMPGKB.UWYVXJQZ,'?!:0123456789;-+/$%&()="`

// What a code reads as if it's too long to be a letter's.
pub const blot: u8 = '#'

// What each bit of a code is worth, apart from the closing 1.
pub const weights = [1, 2, 3, 5, 8, 13, 21, 34]

pub const max_code_size = 9

// Each byte's code with its first bit lowest, or 0 if the byte isn't in the alphabet.
const codes: [u16; 256] = code_table()

// The letter for each code.
const letters: [u8; 512] = letter_table()

fn code_of_rank(rank: Int) -> u16 {
  var word = u16(0), left = rank
  for place, weight in reverse weights {
    if weight <= left {
      word |= u16(1) << place
      left -= weight
    }
  }

  word | (u16(1) << word.bit_width())
}

fn code_table() -> [u16; 256] {
  var by_letter = [u16(0); 256]
  for index, letter in alphabet.bytes { by_letter[letter] = code_of_rank(index + 1) }
  by_letter
}

fn letter_table() -> [u8; 512] {
  var by_code = [blot; 512]
  for letter in alphabet.bytes { by_code[codes[letter]] = letter }
  by_code
}

// What a code means, worked out without the tables above.
pub spec fn letter_for(code: [Bool]) -> u8 {
  alphabet.get(rank_of(code.first_items(max(code.size - 1, 0)), 1, 2) - 1) else blot
}

spec fn rank_of(digits: [Bool], weight: Int, next_weight: Int) -> Int {
  digit = digits.first() else return 0
  (if digit { weight } else { 0 }) + rank_of(digits[1..], next_weight, weight + next_weight)
}

// What the plain reader makes of some bits.
pub spec fn plain_text(tape: [Bool]) -> [u8] { split([], tape).map(code => letter_for(code)) }

pub spec fn is_in_alphabet(text: [u8]) -> Bool {
  every letter in text { alphabet.bytes.has(letter) }
}

// This reads the writer's table, so `letter_has_its_code` checks it against `letter_for`.
spec fn code_for(letter: u8) -> [Bool] {
  word = u64(codes[letter])
  range_list(0, word.bit_width()).map(k => has_bit(word, k))
}

// The clean tape for a text.
pub spec fn punched(text: [u8]) -> [Bool] { joined(text.map(letter => code_for(letter))) }

// The bit of clean tape on which a letter's code begins. Past the last letter, it's the tape's end.
pub spec fn start_of(text: [u8], index: Int) -> Int {
  punched(text.first_items(max(index, 0))).size
}

// Rule 1, for the real writer and the real reader.
pub proof fn text_reads_back(text: [u8]) {
  require is_in_alphabet(text)

  claim decode(encode(text)) == text
}

pub data NotInAlphabet { offset: Size }

pub fn encode(text: [u8]) -> Bits {
  claim succeeds == is_in_alphabet(text)
  claim if succeeds { result.list_from(0) == punched(text) }
  claim if succeeds {
    codes_written = split([], result.list_from(0))
    joined(codes_written) == result.list_from(0)
      and codes_written.map(code => letter_for(code)) == text
  }

  var tape = Bits.new()
  for offset, letter in text {
    invariant is_in_alphabet(text[..offset]) and tape.list_from(0) == punched(text[..offset])

    // The table has a code for just the alphabet's letters, and each reads back as its letter.
    proof letter_has_its_code(letter)
    proof punched_one_more(text, offset)
    word = u64(codes[letter])
    if word == 0 { fail NotInAlphabet { offset } }
    tape.add(word, word.bit_width())
  }

  proof punched_text_splits(text)
  tape
}

// The bits from `start` up to `end`, and the letter that they read as.
pub data Symbol { start: Size, end: Size, letter: u8 }

pub spec fn has_pair(tape: Bits, at: Int) -> Bool { tape.bit(at) and tape.bit(at + 1) }

// Whether a symbol runs through the first two ones from its start, and has its code's letter.
pub spec fn is_symbol(tape: Bits, symbol: Symbol) -> Bool {
  symbol.start + 2 <= symbol.end
    and has_pair(tape, symbol.end - 2)
    and (every at in symbol.start..symbol.end - 2 { not has_pair(tape, at) })
    and symbol.letter == letter_for(tape.list(symbol.start, symbol.end))
}

// Reads from `start` through the next two ones in a row. Returns none if the tape ends first.
pub inline fn symbol_at(tape: Bits, start: Size) -> Symbol? {
  claim never panics
  claim terminates
  claim if result is some(symbol) {
    symbol.start == start and start + 2 <= symbol.end <= tape.size
  }

  claim if result is some(symbol) {
    is_symbol(tape, symbol)
  } else {
    every at in start..tape.size { not has_pair(tape, at) }
  }

  var at = start
  while at < tape.size {
    invariant every earlier in start..at { not has_pair(tape, earlier) }
    invariant at == start or at >= start + 63

    window = tape.window(at)
    pairs = window & (window >> 1)
    proof pairs_in_window(tape, at, window)
    if pairs != 0 {
      end = at + pairs.trailing_zeros() + 2
      size = end - start
      prove is_code(tape.list(start, end))
      letter = if size <= max_code_size {
        proof table_has_short_code(tape.list(start, end), window)
        letters[Int(window & ((u64(1) << size) - 1))]
      } else {
        proof long_code_is_blot(tape.list(start, end))
        blot
      }

      return Symbol { start, end, letter }
    }

    // Windows overlap by a bit, since a pair may lie across their edge.
    at += 63
  }

  none
}

// Reads every whole symbol from `start` on, in one pass that keeps only its position.
pub fn decode(tape: Bits, start: Size = 0) -> List<u8> {
  claim never panics
  claim terminates
  claim result == plain_text(tape.list_from(start))

  var text = List<u8>(), at = start
  while symbol_at(tape, at) is some(symbol) {
    invariant text + plain_text(tape.list_from(at)) == plain_text(tape.list_from(start))

    proof plain_reader_takes_symbol(tape, at, symbol.end)
    text.push(symbol.letter)
    at = symbol.end
  }

  proof code_rules.no_pair_is_no_code([], tape.list_from(at))
  text
}
