// Shows a sure letter as it is, one that's adrift as ~ and a damaged one as *.
fn trusted(scrap: Scrap, start: Size) -> Text {
  marks = scrap.read_from(start).map(reading => match reading.trust {
    :sure => reading.symbol.letter
    :adrift => '~'
    :damaged => '*'
  })

  marks.utf8_lossy()
}

// The bit at which a letter of "THE CAT SAT" begins.
fn start_of(index: Size) -> Size { code.encode("THE CAT SAT"[..index]).size }

test "the reader is sure of nothing until it has passed 011" {
  scrap = Scrap.new("THE CAT SAT")
  expect trusted(scrap, 0) == "~HE CAT SAT"
  expect trusted(scrap, 1) == "~HE CAT SAT"

  // This starts on T's two ones, with no zero before them.
  expect trusted(scrap, 2) == "~~E CAT SAT"
  expect trusted(scrap, scrap.tape.size) == ""
}

test "a smudge can make a believable wrong letter, which isn't trusted" {
  var scrap = Scrap.new("THE CAT SAT")

  // C is 001011, and R is 010011.
  scrap.smudge(start_of(4) + 1, 2, 0b11)
  expect code.decode(scrap.tape) == "THE RAT SAT".bytes
  expect trusted(scrap, 0) == "~HE *AT SAT"
}

test "a smudge on a symbol's end puts the next one in doubt, even if nothing flipped" {
  var scrap = Scrap.new("THE CAT SAT")
  scrap.smudge(start_of(5) - 1, 1, 0)
  expect trusted(scrap, 0) == "~HE *~T SAT"
}

test "a tear takes bits away, and the reader recovers" {
  var scrap = Scrap.new("THE CAT SAT")
  scrap.tear(start_of(4) + 2, 5)
  expect scrap.tape.size == start_of(11) - 5 and scrap.is_torn_before(start_of(4) + 2)
  expect trusted(scrap, 0) == "~HE *T SAT"
}

test "a tear between two symbols puts the second in doubt" {
  var scrap = Scrap.new("THE CAT SAT")
  scrap.tear(start_of(4), 2)
  expect code.decode(scrap.tape) == "THE AAT SAT".bytes
  expect trusted(scrap, 0) == "~HE ~AT SAT"
}

test "a smudge moves with the tape when a tear comes before it" {
  var scrap = Scrap.new("THE CAT SAT")
  scrap.smudge(20, 1, 0)
  scrap.tear(0, 5)
  expect scrap.is_smudged(15) and not scrap.is_smudged(20)
}

// The bits on which a reader that's put back is in step.
fn resuming_bits(scrap: Scrap) -> List<Int> {
  var found = List<Int>()
  for at in 0..=scrap.tape.size {
    reader = Reader.resume(scrap, at)
    expect reader.at == at
    if reader.is_in_step { found.push(at) }
  }

  found
}

test "a reader resumes in step just where a letter ends, once there has been a 011" {
  expect resuming_bits(Scrap.new("THE CAT SAT")) == List.filled_by(11, i => Int(start_of(i + 1)))

  // This is 11 011 11 11 0011.
  expect resuming_bits(Scrap.new(" E  T")) == [5, 7, 9, 13]
}

test "a reader resumes after a smudged letter only if its 011 is clean" {
  // This is 0011 11 1011.
  var scrap = Scrap.new("T A")
  scrap.smudge(0, 1, 1)
  expect resuming_bits(scrap) == [4, 6, 10]
  scrap.smudge(each(1..4), 1, 0)
  expect resuming_bits(scrap) == [10]
}

test "a reader doesn't resume across a tear, which may have taken the start of a letter" {
  // This leaves 0011|011 0011, which reads as TET.
  var scrap = Scrap.new("TAT")
  scrap.tear(4, 1)
  expect resuming_bits(scrap) == [7, 11]
}
