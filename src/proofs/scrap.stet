// Lemmas that carry what's known of clean tape over to the undamaged parts of a scrap.
part of scrap

proof fn undamaged_bits_are_punched(scrap: Scrap, start: Int, end: Int) {
  require 0 <= start < end <= scrap.tape.size, scrap.is_undamaged(start, end)

  spec moved = origin(scrap.tears, start) - start
  claim every at in start..end { origin(scrap.tears, at) == at + moved }
  claim 0 <= start + moved and end + moved <= code.punched(scrap.written).size
  claim every at in start..end {
    code.punched(scrap.written)[at + moved] == scrap.tape.bit(at)
  }

  prove not scrap.stains.bit(start) and not scrap.stains.bit(end - 1)
}

proof fn clean_011_ends_letter(scrap: Scrap, zero: Int) {
  require zero >= 0, scrap.has_011(zero), scrap.is_undamaged(zero, zero + 3)

  claim scrap.ends_letter(zero + 3)

  // The clean tape has this 011 too.
  undamaged_bits_are_punched(scrap, zero, zero + 3)
  code.zero_one_one_ends_a_letter(scrap.written, origin(scrap.tears, zero), scrap.written.size)
}

// An undamaged symbol that begins where a letter ended is the next letter.
proof fn next_symbol_was_written(scrap: Scrap, symbol: Symbol, index: Int) {
  require symbol.start >= 1,
    code.is_symbol(scrap.tape, symbol),
    scrap.is_undamaged(symbol.start - 1, symbol.end)
  require 0 <= index <= scrap.written.size,
    origin(scrap.tears, symbol.start - 1) + 1 == code.start_of(scrap.written, index)

  claim scrap.was_written(symbol) and scrap.ends_letter(symbol.end)

  spec clean = code.punched(scrap.written)
  spec first = code.start_of(scrap.written, index)
  spec after = code.start_of(scrap.written, index + 1)
  spec moved = first - symbol.start
  undamaged_bits_are_punched(scrap, symbol.start - 1, symbol.end)
  code.code_is_in_place(scrap.written, index)

  // The written code ends within the symbol, and in two ones, so the symbol ends there too.
  prove after <= symbol.end + moved
  prove clean[after - 2] and clean[after - 1]
  prove after == symbol.end + moved
}

// What `Reader.next` tests, in terms of the 011s that the reader has passed.
proof fn reading_keeps_step(scrap: Scrap, reader: Reader, symbol: Symbol) {
  require reader.is_on(scrap), symbol.start == reader.at, code.is_symbol(scrap.tape, symbol)

  spec drop = reader.owes_from
  spec start = symbol.start
  spec end = symbol.end
  spec stays = reader.is_in_step and scrap.is_undamaged(start - 1, end)
  spec recovers = end - start >= 3 and scrap.is_undamaged(end - 3, end)
  claim stays == scrap.follows_clean_011(drop, start, end)
  claim (stays or recovers) == scrap.follows_clean_011(drop, end, end)
  claim if stays { scrap.was_written(symbol) }
  claim if stays or recovers { scrap.ends_letter(end) }

  prove every index in 1..=scrap.written.size {
    if stays and origin(scrap.tears, start - 1) + 1 == code.start_of(scrap.written, index) {
      scrap.was_written(symbol) and scrap.ends_letter(end)
    }
  } by {
    next_symbol_was_written(scrap, symbol, index)
  }

  if recovers { clean_011_ends_letter(scrap, end - 3) }
}

// A letter that's undamaged still has its code.
proof fn undamaged_letter_is_a_symbol(scrap: Scrap, symbol: Symbol, index: Int) {
  require symbol.start < symbol.end <= scrap.tape.size, scrap.is_undamaged(symbol.start, symbol.end)
  require scrap.was_written_at([symbol.letter], index, symbol.start, symbol.end)

  claim code.is_symbol(scrap.tape, symbol)

  spec clean = code.punched(scrap.written)
  spec first = code.start_of(scrap.written, index)
  spec after = code.start_of(scrap.written, index + 1)
  undamaged_bits_are_punched(scrap, symbol.start, symbol.end)
  code.code_is_in_place(scrap.written, index)
  prove scrap.tape.list(symbol.start, symbol.end) == clean[first..after]
}

// A reader that's between two letters, with no damage before the second, meets a pair on its way.
proof fn pair_comes_before_letter(scrap: Scrap, at: Int, ended: Int, start: Int, index: Int) {
  require 1 <= at < start < scrap.tape.size, scrap.is_undamaged(at - 1, start + 1)
  require 0 <= ended <= scrap.written.size,
    origin(scrap.tears, at - 1) + 1 == code.start_of(scrap.written, ended)
  require 0 <= index < scrap.written.size,
    origin(scrap.tears, start) == code.start_of(scrap.written, index)

  claim at <= start - 2 and code.has_pair(scrap.tape, start - 2)

  undamaged_bits_are_punched(scrap, at - 1, start + 1)
  code.starts_rise(scrap.written, index, ended)
  code.starts_rise(scrap.written, ended, index - 1)
  code.code_is_in_place(scrap.written, index - 1)
}

// Whether a reader at `at` meets the end of a symbol by the time that it gets to `start`.
spec fn stops_by(tape: Bits, at: Int, start: Int) -> Bool {
  at == start or any pair in at..start - 1 { code.has_pair(tape, pair) }
}

proof fn owed_letter_is_reached(scrap: Scrap, reader: Reader, owed: Symbol) {
  require reader.is_on(scrap), scrap.owes(reader.owes_from, owed), reader.at <= owed.start

  claim code.is_symbol(scrap.tape, owed) and stops_by(scrap.tape, reader.at, owed.start)

  prove every index in 0..scrap.written.size {
    if scrap.was_written_at([owed.letter], index, owed.start, owed.end) {
      code.is_symbol(scrap.tape, owed)
    }
  } by {
    undamaged_letter_is_a_symbol(scrap, owed, index)
  }

  // If the reader is past the 011, then it's in step.
  if reader.is_in_step and reader.at < owed.start and scrap.is_undamaged(reader.at - 1, owed.end) {
    prove every index in 0..scrap.written.size, ended in 1..=scrap.written.size {
      if scrap.was_written_at([owed.letter], index, owed.start, owed.end)
          and origin(scrap.tears, reader.at - 1) + 1 == code.start_of(scrap.written, ended) {
        reader.at <= owed.start - 2 and code.has_pair(scrap.tape, owed.start - 2)
      }
    } by {
      pair_comes_before_letter(scrap, reader.at, ended, owed.start, index)
    }
  } else if reader.at < owed.start {
    prove every zero in reader.owes_from..owed.start - 2 {
      if scrap.has_011(zero) and scrap.is_undamaged(zero, owed.end) {
        reader.at <= zero and code.has_pair(scrap.tape, zero + 1)
      }
    }
  }
}

proof fn clean_start_is_reached(scrap: Scrap, reader: Reader, at: Int) {
  require reader.is_on(scrap), reader.owes_from == 0, reader.at < at

  claim if scrap.is_clean_start(at) { stops_by(scrap.tape, reader.at, at) }

  if scrap.is_clean_start(at) {
    if reader.is_in_step and scrap.is_undamaged(reader.at - 1, at) {
      prove every index in 1..=scrap.written.size, ended in 1..=scrap.written.size {
        if origin(scrap.tears, at - 1) + 1 == code.start_of(scrap.written, index)
            and origin(scrap.tears, reader.at - 1) + 1 == code.start_of(scrap.written, ended) {
          reader.at <= at - 2 and code.has_pair(scrap.tape, at - 2)
        }
      } by {
        pair_ends_later_letter(scrap, reader.at, ended, at, index)
      }
    } else {
      // The 011 is still ahead of the reader.
      prove every zero in 0..at - 2 {
        if scrap.has_011(zero) and scrap.is_undamaged(zero, at) {
          reader.at <= zero and code.has_pair(scrap.tape, zero + 1)
        }
      }
    }
  }
}

// Between the ends of two letters on undamaged tape, there's the pair that closes the second.
proof fn pair_ends_later_letter(scrap: Scrap, at: Int, ended: Int, end: Int, index: Int) {
  require 1 <= at < end <= scrap.tape.size, scrap.is_undamaged(at - 1, end)
  require 0 <= ended <= scrap.written.size,
    origin(scrap.tears, at - 1) + 1 == code.start_of(scrap.written, ended)
  require 1 <= index <= scrap.written.size,
    origin(scrap.tears, end - 1) + 1 == code.start_of(scrap.written, index)

  claim at <= end - 2 and code.has_pair(scrap.tape, end - 2)

  undamaged_bits_are_punched(scrap, at - 1, end)
  code.starts_rise(scrap.written, index, ended)
  code.starts_rise(scrap.written, ended, index - 1)
  code.code_is_in_place(scrap.written, index - 1)
}

// So I can carry on after any certain letter, unless a tear comes next.
pub proof fn clean_start_follows_sure_letter(scrap: Scrap, symbol: Symbol) {
  require scrap.owes(0, symbol), not scrap.is_torn_before(symbol.end)

  claim scrap.is_clean_start(symbol.end)
}

// The same goes for a doubtful letter that ends in a clean 011.
pub proof fn clean_start_follows_011(scrap: Scrap, end: Size) {
  require end >= 3, scrap.has_011(end - 3), scrap.is_undamaged(end - 3, end)
  require not scrap.is_torn_before(end)

  claim scrap.is_clean_start(end)

  clean_011_ends_letter(scrap, end - 3)
}

// Text that survived goes on with the letter that's owed just after it.
pub proof fn shows_one_more(scrap: Scrap, text: [u8], start: Int, next: Symbol) {
  require scrap.shows(text, start, next.start), scrap.owes(0, next)

  claim scrap.shows(text + [next.letter], start, next.end)

  prove every first in 0..scrap.written.size, index in 0..scrap.written.size {
    if scrap.was_written_at(text, first, start, next.start)
        and scrap.was_written_at([next.letter], index, next.start, next.end) {
      scrap.was_written_at(text + [next.letter], first, start, next.end)
    }
  } by {
    code.starts_rise(scrap.written, first + text.size, index)
    code.starts_rise(scrap.written, index, first + text.size)
  }
}

// Text that survived ends in a letter that's owed, and what comes before that survived too.
pub proof fn shows_one_fewer(scrap: Scrap, text: [u8], start: Int, end: Int) {
  require text.size > 0, scrap.shows(text, start, end)

  claim any last: Symbol { ends_with_owed(scrap, text, start, end, last) }

  prove every first in 0..scrap.written.size {
    if scrap.was_written_at(text, first, start, end) {
      any last: Symbol { ends_with_owed(scrap, text, start, end, last) }
    }
  } by {
    last_letter_is_owed(scrap, text, first, start, end)
  }
}

pub spec fn ends_with_owed(scrap: Scrap, text: [u8], start: Int, end: Int, last: Symbol) -> Bool {
  scrap.owes(0, last)
    and last.end == end
    and text.last() == some(last.letter)
    and (text.size == 1 or scrap.shows(text[..text.size - 1], start, last.start))
}

proof fn last_letter_is_owed(scrap: Scrap, text: [u8], first: Int, start: Int, end: Int) {
  require text.size > 0,
    start < end,
    scrap.follows_clean_011(0, start, end),
    scrap.was_written_at(text, first, start, end)

  claim any last: Symbol { ends_with_owed(scrap, text, start, end, last) }

  spec index = first + text.size - 1
  spec middle = start + code.start_of(scrap.written, index) - code.start_of(scrap.written, first)
  undamaged_bits_are_punched(scrap, start, end)
  code.starts_rise(scrap.written, first, index)
  code.starts_rise(scrap.written, index, index + 1)
  spec last = Symbol { start: middle, end, letter: text[text.size - 1] }
  prove scrap.was_written_at([last.letter], index, middle, end)
  if text.size > 1 {
    // The rest of the text was written just before that letter.
    prove scrap.was_written_at(text[..text.size - 1], first, start, middle)
  }
}

pub proof fn owed_letters_are_apart(scrap: Scrap, a: Symbol, b: Symbol) {
  require scrap.owes(0, a), scrap.owes(0, b), a.start < b.end, b.start < a.end

  claim a == b

  undamaged_bits_are_punched(scrap, min(a.start, b.start), max(a.end, b.end))
  prove every i in 0..scrap.written.size, j in 0..scrap.written.size {
    if scrap.was_written_at([a.letter], i, a.start, a.end)
        and scrap.was_written_at([b.letter], j, b.start, b.end) {
      a == b
    }
  } by {
    code.starts_rise(scrap.written, i + 1, j)
    code.starts_rise(scrap.written, j + 1, i)
  }
}
