// The textbook decoder, which takes one bit at a time and adds up Fibonacci numbers.
fn plain_decode(digits: Str) -> List<u8> {
  var text = List<u8>(), rank = 0, weight = 1, next_weight = 2, previous: u8 = '0'
  for digit in digits.bytes {
    if digit == '1' and previous == '1' {
      text.push(alphabet.get(rank - 1) else '#')
      (rank, weight, next_weight, previous) = (0, 1, 2, '0')
    } else {
      if digit == '1' { rank += weight }

      // Past this, any one puts the rank beyond the alphabet.
      if weight < 1000 { (weight, next_weight) = (next_weight, weight + next_weight) }
      previous = digit
    }
  }

  text
}

test "the first codes are the textbook's" {
  expected = ["11", "011", "0011", "1011", "00011", "10011", "01011", "000011", "100011", "010011"]
  for index, digits in expected { expect encode([alphabet[index]]).digits() == digits }
}

test "every code ends with the only two ones in a row that it has" {
  for letter in alphabet.bytes {
    digits = encode([letter]).digits()
    expect digits.find_bytes("11") == digits.size - 2
  }
}

test "clean tape read from the start gives back what was written" (picks: List<u8>) {
  text = picks.map(pick => alphabet[pick % alphabet.size]) + copy alphabet.bytes
  expect decode(encode(text)) == text
  expect plain_decode(encode(text).digits()) == text
}

test "only the alphabet can be written" {
  for byte in 0..256 {
    if not alphabet.bytes.has(u8(byte)) {
      expect encode(['A', u8(byte)]) fails NotInAlphabet { offset: 1 }
    }
  }

  expect encode("#") fails NotInAlphabet { offset: 0 }
}

test "a reader dropped inside a symbol falls back into step" {
  tape = encode("THE BUTLER")
  expect decode(tape, 5) == "IE BUTLER".bytes
  expect decode(tape, 3) == "LE BUTLER".bytes  // T's last bit and H make 1000011, or 1 + 13.
}

test "any bits read as they do in the plain decoder" (gaps: List<u8>, start: u8) {
  // Mostly short runs of zeros, and some that are longer than a window.
  digits = gaps.map(gap => "0".repeat(if gap < 200 { gap % 4 } else { gap - 150 }) + "1").join("")
  at = Int(start) % (digits.size + 1)
  expect decode(bits.parse(digits), at) == plain_decode(digits[at..])
}

test "a pair is found wherever it falls in a window" {
  for zeros in 0..200 {
    digits = "0".repeat(zeros) + "11" + "011"
    expect decode(bits.parse(digits)) == plain_decode(digits)
  }
}

test "an unfinished symbol isn't read" {
  expect decode(bits.parse("0110101")) == "E".bytes
  expect decode(bits.parse("011"), each(2, 3, 4, 1000)) == []
}
