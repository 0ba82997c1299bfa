// Why the reader falls into step, proved of a plain reader that takes one bit at a time. The real
// one in code.stet takes a word at a time, and is proved to agree with this.

// Cuts `rest` into codes, each ending at two ones in a row. `begun` is the unfinished code so far.
pub spec fn split(begun: [Bool], rest: [Bool]) -> [[Bool]] {
  bit = rest.first() else return []
  if bit and begun.last() == some(true) {
    [begun + [bit]] + split([], rest[1..])
  } else {
    split(begun + [bit], rest[1..])
  }
}

// Whether these bits end with two ones in a row, and have no such pair earlier.
pub spec fn is_code(bits: [Bool]) -> Bool {
  bits.size >= 2
    and every i in 0..bits.size - 1 { (bits[i] and bits[i + 1]) == (i == bits.size - 2) }
}

pub spec fn joined(codes: [[Bool]]) -> [Bool] {
  first = codes.first() else return []
  first + joined(codes[1..])
}

// Clean tape read from the start gives back the codes that were written, whatever follows them.
pub proof fn clean_tape_reads_back(codes: [[Bool]], after: [Bool]) {
  require every code in codes { is_code(code) }

  claim split([], joined(codes) + after) == codes + split([], after)

  if codes.first() is some(first) {
    code_is_cut_at_its_end([], first, joined(codes[1..]) + after)
    clean_tape_reads_back(codes[1..], after)
  }
}

pub proof fn code_is_cut_at_its_end(begun: [Bool], rest: [Bool], after: [Bool]) {
  require is_code(begun + rest), rest.size > 0

  claim split(begun, rest + after) == [begun + rest] + split([], after)

  if rest.size > 1 { code_is_cut_at_its_end(begun + [rest[0]], rest[1..], after) }
}

pub proof fn no_pair_is_no_code(begun: [Bool], rest: [Bool]) {
  require every i in 1..begun.size + rest.size { not ((begun + rest)[i - 1] and (begun + rest)[i]) }

  claim split(begun, rest) == []

  if rest.first() is some(bit) { no_pair_is_no_code(begun + [bit], rest[1..]) }
}

// Whatever the reader has seen, it's at the end of a code after 011. So it reads on exactly as a
// reader of the undamaged tape would.
pub proof fn zero_one_one_ends_a_code(begun: [Bool], before: [Bool], after: [Bool]) {
  claim split(begun, before + [false, true, true] + after)
    == split(begun, before + [false, true, true]) + split([], after)

  if before.first() is some(bit) {
    zero_one_one_ends_a_code([], before[1..], after)
    zero_one_one_ends_a_code(begun + [bit], before[1..], after)
  }
}

// After any bits at all and then 011, every code comes back as it was written, up to the next
// damage.
pub proof fn stays_in_step(junk: [Bool], codes: [[Bool]], damage: [Bool]) {
  require every code in codes { is_code(code) }

  claim split([], junk + [false, true, true] + joined(codes) + damage)
    == split([], junk + [false, true, true]) + codes + split([], damage)

  zero_one_one_ends_a_code([], junk, joined(codes) + damage)
  clean_tape_reads_back(codes, damage)
}
