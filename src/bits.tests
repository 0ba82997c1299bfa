// Generated lists are short, so this repeats one to reach across several words.
fn long_digits(pattern: [Bool]) -> Text {
  (pattern.map(bit => if bit { "1" } else { "0" }).join("") + "1").repeat(200).first_bytes(200)
}

test "digits read back as they were written" (pattern: List<Bool>) {
  digits = long_digits(pattern)
  expect parse(digits).digits() == digits
}

test "white space is skipped, and anything else is refused" {
  expect parse("01 1\n").digits() == "011"
  expect parse("").size == 0
  expect parse("0121") fails NotABit { offset: 2 }
}

test "of all the bytes, just the six of ASCII's white space are skipped" {
  for byte in 0..256 {
    input = concat(["1", [u8(byte)], "0"])
    match byte {
      9 | 10 | 11 | 12 | 13 | 32 => expect parse(input).digits() == "10"
      48 | 49 => expect parse(input).size == 3
      else => expect parse(input) fails NotABit { offset: 1 }
    }
  }
}

test "part of a byte-order mark is refused" {
  expect parse([0xef, 0xbb, '1', '1']) fails NotABit { offset: 0 }
}

test "a window holds the next 64 bits, and then zeros" (pattern: List<Bool>, start: u8) {
  digits = long_digits(pattern)
  at = Int(start) % 201
  expected = digits[at..].pad_end(64, '0').first_bytes(64)
  expect parse(digits).window(at).reverse_bits().to_radix(2, 64) == expected
}

test "a range can be added at any offset" (pattern: List<Bool>, kept: u8, a: u8, b: u8) {
  digits = long_digits(pattern)
  (start, end) = (min(a % 201, b % 201), max(a % 201, b % 201))
  var joined = parse(digits.first_bytes(kept))
  joined.add_range(parse(digits), start, end)
  expect joined == parse(digits.first_bytes(kept) + digits[start..end])
}

test "a flip changes one bit" {
  at = each(0, 63, 64, 129)
  var bits = parse("0".repeat(130))
  bits.flip(at)
  expect bits.digits() == "0".repeat(at) + "1" + "0".repeat(129 - at)
}

test "a range can be cut out" (pattern: List<Bool>, a: u8, b: u8) {
  digits = long_digits(pattern)
  (start, end) = (min(a % 201, b % 201), max(a % 201, b % 201))
  expect parse(digits).without(start, end) == parse(digits[..start] + digits[end..])
}

test "a lone one is found in just the ranges that hold it" {
  at = each(0, 63, 64, 127, 128, 149)
  var bits = zeros(150)
  bits.flip(at)
  for start in 0..=150 {
    for end in start..=150 { expect bits.has_one(start, end) == (start <= at < end) }
  }
}
