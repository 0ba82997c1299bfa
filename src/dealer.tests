import crc
import ./helpers { proved_by_rule }

// Works as a player would, from the words on the screen, and calls none of the dealer's logic.
fn could_be_guilty(suspect: Suspect, scraps: [Scrap]) -> Bool {
  for scrap in scraps {
    letters =
      scrap.read_from(0).map(read => if read.trust is :sure { read.symbol.letter } else { '*' })
    for kind in clues.Trait.all {
      for word in kind.words {
        has_it = suspect.word(kind) == word
        if has_it and letters.contains("{kind.verb} NO {word}.") { return false }
        if not has_it and letters.contains("{kind.verb} {kind.article}{word}.") { return false }
      }
    }
  }

  true
}

test "the whole clues leave only the culprit, and it takes three of them" (number: Size) {
  dealt = deal(number)
  for seat, suspect in dealt.suspects {
    expect could_be_guilty(suspect, dealt.scraps) == (seat == dealt.culprit)
  }

  evidence = whole_clues(dealt.scraps)
  for a in evidence {
    for b in evidence {
      expect dealt.suspects.count(suspect => suspect.fits_all([a, b])) > 1
    }
  }
}

test "a number always deals the same case, and the next deals another" {
  expect deal(1929) == deal(1929)
  expect deal(1929).scraps != deal(1930).scraps
}

// Players pass case numbers around, so the next two tests hold the cases as they were first dealt.
test "case 7 is the one that it has always been" {
  dealt = deal(7)
  expect dealt.number == 7
  expect dealt.crime == "Somebody took a prize racing pigeon from the Cotton Exchange."
  expect dealt.suspects[dealt.culprit] == Suspect { name: "Count Kovacs", choices: [0, 1, 1, 1] }
  expect dealt.scraps.map(scrap => code.decode(scrap.tape).utf8_lossy()) == [
    " HIEF WORE PINK.  LAD NO CAKE. RCA 4A #-6 Z 421-6 BO 393-",
    "EA 193-4 BO 19-#EF DRANK NO WINE. THIEF WORE NO SILK. NY 3#",
    "RA 4Z-6 THIEF WORE NO MINK. BO 65-6 THIEF DRANK NO RUM. X 403-",
    "HIEF KEPT A HEN. THIEF KEPT NO HEN. X 69-8 X 26, RE 250T",
  ]
}

// All that a player can see of a case.
fn described(dealt: Mystery) -> Text {
  var text = "{dealt.number} {dealt.crime} {dealt.culprit}\n"
  for suspect in dealt.suspects {
    text.add(suspect.name)
    for kind in clues.Trait.all { text.add(" {suspect.word(kind)}") }
  }

  for scrap in dealt.scraps {
    text.add("\n{scrap.written}\n{scrap.tape.digits()}\n")
    for at in 0..scrap.tape.size {
      text.push(if scrap.is_smudged(at) { '*' } else { '.' })
    }

    for tear in scrap.tears { text.add(" {tear.at}") }
  }

  text
}

test "other numbers deal what they always have, up to the largest that --case takes" {
  numbers = List.filled_by(30, number => number) + [1929, 999_999, 0xffff_ffff]
  expect crc.crc32(0, numbers.map(number => described(deal(number))).join("\n")) == 522_077_144
}

test "the suspects can be told apart, and any seat can be guilty" {
  series = each(Series.all)
  cases = List.filled_by(60, number => deal(number, series))
  expect Set.of(cases.map(dealt => dealt.culprit)).size == suspect_count
  for dealt in cases {
    expect Set.of(dealt.suspects.map(suspect => suspect.name)).size == suspect_count
    expect Set.of(dealt.suspects.map(suspect => suspect.choices)).size == suspect_count
  }
}

test "a player who believes smudged words is often lied to" {
  cases = List.filled_by(20, number => deal(number))
  misleading = cases.count(dealt => {
    lies = clues.all_clues.filter(clue => not dealt.suspects[dealt.culprit].fits(clue))
    dealt.scraps.any(scrap => lies.any(lie => code.decode(scrap.tape).contains(lie.statement())))
  })

  expect misleading >= 5
}

test "a smudged key word reads as each of its trait's words equally often, whatever was true" {
  clue = each(clues.all_clues)
  var rng = random.new(1), times_read = Map<Text, Int>()
  for _ in 0..150 {
    var scrap = Scrap.new("GE 7 {report(clue)} X 4")
    blur_word(edit rng, edit scrap, clue)
    times_read.increment(code.decode(scrap.tape).utf8_lossy())

    // The stain covers the word and no more, so its shape doesn't show which bits flipped.
    word_end = scrap.tape.size - tape_of(". X 4").size
    word_start = word_end - tape_of(clue.word()).size
    expect is_smudged_only(scrap, word_start, word_end)
  }

  expect times_read.size == 3
  for choice in 0..3 {
    expect 35 <= (times_read.get("GE 7 {report(Clue { ..clue, choice })} X 4") else 0) <= 65
  }
}

fn is_smudged_only(scrap: Scrap, start: Size, end: Size) -> Bool {
  every at in 0..scrap.tape.size { scrap.is_smudged(at) == (start <= at < end) }
}

test "every clue that was written is true, even those that didn't survive" (
  number: u32,
  series: Series,
) {
  dealt = deal(number, series)
  written = dealt.scraps.map(scrap => scrap.written).join(" ")
  told = clues.all_clues.filter(clue => written.contains(clue.statement()))
  expect told.size == 8 and written.count("THIEF") == 8
  expect dealt.suspects[dealt.culprit].fits_all(told)
}

test "104 of the first 150 cases have a clue that can only be pieced together" {
  cases = List.filled_by(150, index => deal(index + 1))
  expect cases.count(dealt => provable_clues(dealt.scraps).size > whole_clues(dealt.scraps).size)
    == 104
}

// A scrap is clues and prices, with spaces between. Since a clue ends in its only full stop and a
// sentence has no digits, a piece can't reach from one of those into the next.
test "nothing that the dealer writes around a clue proves another" {
  clue = each(clues.all_clues)
  prices = stocks.map(stock => "{stock} 10-1").join(" ")
  scrap = Scrap.new("X 10+1 {report(clue)} {report(clue)} {prices}")
  expect provable_clues([scrap]) == [clue]
}

test "no draft is thrown away for proving what wasn't written, which would change its case" (
  seed: u32,
) {
  var rng = random.new(seed)
  culprit = draft_suspects(edit rng)[0]
  for _ in 0..20 { expect is_honest(draft_scraps(edit rng, culprit), culprit) }
}

test "a draft isn't honest if it proves a clue that's false, or that wasn't written" {
  suspect = Suspect { name: "Ada", choices: [0, 1, 2, 0] }
  expect is_honest([Scrap.new("THIEF KEPT A HEN.")], suspect)
  expect not is_honest([Scrap.new(each("THIEF KEPT NO HEN.", "THIEF WORE A HAT."))], suspect)
}

test "a cold case is solved by the clues that can be proved, and not by whole ones or by any two" (
  number: u32,
) {
  dealt = deal(number, :cold)
  expect dealt.suspects.count(suspect => could_be_guilty(suspect, dealt.scraps)) >= 3

  proved = dealt.scraps.flat_map(scrap => proved_by_rule(scrap.read_from(0)))
  evidence = clues.all_clues.filter(clue => proved.has(clue.statement()))
  for seat, suspect in dealt.suspects {
    expect suspect.fits_all(evidence) == (seat == dealt.culprit)
  }

  for a in evidence {
    for b in evidence {
      expect dealt.suspects.count(suspect => suspect.fits_all([a, b])) > 1
    }
  }
}

test "an ordinary case gives nothing away about the cold one with its number" {
  numbers = List.filled_by(40, number => number)
  expect numbers.count(number => deal(number).culprit == deal(number, :cold).culprit) < 15
}

test "cold numbers deal what they first did" {
  numbers = List.filled_by(30, number => number) + [1929, 999_999, 0xffff_ffff]
  expect crc.crc32(0, numbers.map(number => described(deal(number, :cold))).join("\n"))
    == 2_984_364_126
}
