// Lemmas that tie the word-at-a-time reader and its tables to the plain reader.
part of code

proof fn pairs_in_window(tape: Bits, at: Int, window: u64) {
  require every k in 0..64 { has_bit(window, k) == tape.bit(at + k) }

  spec pairs = window & (window >> 1)
  claim every p in at..at + min(pairs.trailing_zeros(), 63) { not has_pair(tape, p) }
  claim if pairs != 0 { has_pair(tape, at + pairs.trailing_zeros()) }
}

proof fn pairs_in_word(word: u64) {
  spec first = (word & (word >> 1)).trailing_zeros()
  claim every k in 0..63 {
    if k < first { not (has_bit(word, k) and has_bit(word, k + 1)) }
  }

  claim if word & (word >> 1) != 0 {
    first < 63 and has_bit(word, first) and has_bit(word, first + 1)
  }
}

proof fn table_has_short_code(code: [Bool], word: u64) {
  require is_code(code), code.size <= max_code_size
  require every k in 0..code.size { code[k] == has_bit(word, k) }

  claim letters[Int(word & ((u64(1) << code.size) - 1))] == letter_for(code)
}

proof fn long_code_is_blot(code: [Bool]) {
  require is_code(code), code.size > max_code_size

  claim letter_for(code) == blot

  spec digits = code[..code.size - 1]
  rank_is_at_least_last_weight(digits[8..], 55, 89)
}

proof fn rank_is_at_least_last_weight(digits: [Bool], weight: Int, next_weight: Int) {
  require digits.last() == some(true), 0 < weight <= next_weight

  claim rank_of(digits, weight, next_weight) >= weight

  if digits.size > 1 {
    rank_is_at_least_last_weight(digits[1..], next_weight, weight + next_weight)
  }
}

proof fn plain_reader_takes_symbol(tape: Bits, start: Int, end: Int) {
  require 0 <= start, start + 2 <= end <= tape.size
  require has_pair(tape, end - 2), every at in start..end - 2 { not has_pair(tape, at) }

  claim plain_text(tape.list_from(start))
    == [letter_for(tape.list(start, end))] + plain_text(tape.list_from(end))

  prove tape.list_from(start) == tape.list(start, end) + tape.list_from(end)

  code_rules.code_is_cut_at_its_end([], tape.list(start, end), tape.list_from(end))
}

proof fn letter_has_its_code(letter: u8) {
  claim (codes[letter] != 0) == alphabet.bytes.has(letter)
  claim if codes[letter] != 0 {
    is_code(code_for(letter)) and letter_for(code_for(letter)) == letter
  }

  word = u64(codes[letter])
  tables_agree(letter)
  if word != 0 {
    pairs_in_word(word)
    table_has_short_code(code_for(letter), word)
  }
}

proof fn tables_agree(letter: u8) {
  spec word = u64(codes[letter])
  claim (word != 0) == alphabet.bytes.has(letter)
  claim if word != 0 {
    word < 512
      and letters[Int(word)] == letter
      and (word & (word >> 1)).trailing_zeros() == word.bit_width() - 2
  }
}

proof fn joined_one_more(first: [[Bool]], last: [Bool]) {
  claim joined(first + [last]) == joined(first) + last

  if first.size > 0 { joined_one_more(first[1..], last) }
}

proof fn punched_one_more(text: [u8], count: Int) {
  require 0 <= count < text.size

  claim punched(text[..count + 1]) == punched(text[..count]) + code_for(text[count])

  joined_one_more(text[..count].map(letter => code_for(letter)), code_for(text[count]))
}

proof fn punched_text_splits(text: [u8]) {
  require is_in_alphabet(text)

  claim split([], punched(text)) == text.map(letter => code_for(letter))
  claim plain_text(punched(text)) == text

  prove every letter in text {
    is_code(code_for(letter)) and letter_for(code_for(letter)) == letter
  } by {
    letter_has_its_code(letter)
  }

  code_rules.clean_tape_reads_back(text.map(letter => code_for(letter)), [])
}

// Clean tape has each letter's code between its start and the next letter's.
pub proof fn code_is_in_place(text: [u8], index: Int) {
  require is_in_alphabet(text), 0 <= index < text.size

  spec start = start_of(text, index)
  spec end = start_of(text, index + 1)
  claim 0 <= start and start + 2 <= end <= punched(text).size
  claim letter_for(punched(text)[start..end]) == text[index]
  claim every at in start..end - 1 {
    (punched(text)[at] and punched(text)[at + 1]) == (at == end - 2)
  }

  letter_has_its_code(text[index])
  punched_one_more(text, index)
  punched_grows(text, index + 1, text.size)
}

proof fn punched_grows(text: [u8], fewer: Int, more: Int) {
  require 0 <= fewer <= more <= text.size
  decreases more

  claim punched(text[..fewer]).is_prefix_of(punched(text[..more]))

  if fewer < more {
    punched_grows(text, fewer, more - 1)
    punched_one_more(text, more - 1)
  }
}

// On clean tape, 011 is only ever the end of a letter.
pub proof fn zero_one_one_ends_a_letter(text: [u8], zero: Int, count: Int) {
  require is_in_alphabet(text),
    0 <= count <= text.size,
    0 <= zero < start_of(text, count),
    zero + 2 < punched(text).size
  require not punched(text)[zero], punched(text)[zero + 1], punched(text)[zero + 2]
  decreases count

  claim any index in 1..=text.size { start_of(text, index) == zero + 3 }

  if count > 0 {
    code_is_in_place(text, count - 1)
    if zero < start_of(text, count - 1) { zero_one_one_ends_a_letter(text, zero, count - 1) }
  }
}

pub proof fn starts_rise(text: [u8], a: Int, b: Int) {
  require is_in_alphabet(text), 0 <= a <= text.size, 0 <= b <= text.size

  claim if a <= b { start_of(text, a) <= start_of(text, b) }
  claim if a < b { start_of(text, a) < start_of(text, b) }

  if a < b {
    code_is_in_place(text, a)
    punched_grows(text, a + 1, b)
  }
}
