data Stain { start: u16, count: u8, flips: u64 }
data Rip { gap: u8, lost: u8 }

// This has damage that the dealer never makes: smudges that overlap, tears that touch, long runs of
// spaces, and nothing left at all.
test "from any bit, the reader is sure of just what it owes, whatever the damage" (
  picks: List<u8>,
  stains: List<Stain>,
  rips: List<Rip>,
) {
  text = picks.first_items(40).map(pick => code.alphabet[pick % code.alphabet.size]).utf8_lossy()
  var scrap = Scrap.new("{text}   THIEF HAD A CAKE.")
  for stain in stains.first_items(4) {
    start = Int(stain.start) % scrap.tape.size
    count = min(Int(stain.count) % 64, scrap.tape.size - start)
    scrap.smudge(start, count, stain.flips & ((u64(1) << count) - 1))
  }

  var at = 0
  for rip in rips.first_items(4) {
    at = min(at + rip.gap, scrap.tape.size)
    scrap.tear(at, min(Int(rip.lost) + 1, scrap.tape.size - at))
  }

  var tally = Tally {}
  tally.check_scrap(scrap)
  expect tally.drops == scrap.tape.size
}

test "a promise runs from an undamaged 011 to the next damage" {
  var scrap = Scrap.new("THE CAT SAT")
  scrap.smudge(code.encode("THE CA").size, 1, 1)
  expect promises(scrap).map(promise => promise.symbol.letter) == "HE CA SAT".bytes
}

test "the audit notices a wrong letter, a missing one and one too many" {
  scrap = Scrap.new("THE CAT")
  var tally = Tally {}
  for other in ["THE RAT", "THE CAT SAT", "THE CA"] {
    expect tally.check_drops(scrap, promises(Scrap.new(other))) fails :out_of_step(0)
  }
}

test "a case is checked from every bit of every scrap, to the end" (number: u16, series: Series) {
  dealt = mystery.deal(number, series)
  var tally = Tally {}, expected = Tally { scraps: 4 }
  tally.check_case(dealt)
  for scrap in dealt.scraps {
    for drop in 0..scrap.tape.size {
      expected.drops += 1
      expected.symbols += code.decode(scrap.tape, drop).size
    }
  }

  expect tally == expected
}

test "the audit notices clues that point at somebody else, or at several people" {
  series = each(Series.all)
  dealt = mystery.deal(7, series)
  (suspects, culprit, scraps) = (dealt.suspects, dealt.culprit, dealt.scraps)
  expect check_solution(suspects, culprit, scraps, series) succeeds
  expect check_solution(suspects, (culprit + 1) % 8, scraps, series) fails :unsolvable
  expect check_solution(suspects, culprit, scraps[..1], series) fails :unsolvable
}

test "the audit notices a cold case that whole clues narrow too far, or that two clues solve" {
  (cold, ordinary) = (mystery.deal(7, :cold), mystery.deal(7))
  expect check_coldness(cold.suspects, cold.scraps) succeeds
  expect check_coldness(ordinary.suspects, ordinary.scraps) fails :too_easy

  suspects = List.filled_by(3, pet => Suspect { name: "Ada", choices: [0, 0, pet, 0] })
  expect check_coldness(suspects, [Scrap.new("THIEF KEPT NO HEN")]) succeeds
  expect check_coldness(suspects, [Scrap.new("THIEF KEPT NO HEN.")]) fails :too_easy
  expect check_coldness(suspects, [Scrap.new("THIEF KEPT NO HEN KEPT NO CAT")]) fails :too_easy
}
