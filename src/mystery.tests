// Works as a player would, from the words on the screen, and calls none of the dealer's logic.
fn could_be_guilty(suspect: Suspect, scraps: [Scrap]) -> Bool {
  for piece in scraps {
    letters =
      piece.read_from(0).map(read => if read.trust is :sure { read.symbol.letter } else { '*' })
    for kind in clues.Trait.all {
      for word in kind.words {
        has_it = suspect.word(kind) == word
        if has_it and letters.contains("{kind.verb} NO {word}.") { return false }
        if not has_it and letters.contains("{kind.verb} {kind.article}{word}.") { return false }
      }
    }
  }

  true
}

test "the clues that survive leave only the culprit, and it takes three of them" (number: Size) {
  dealt = deal(number)
  for seat, suspect in dealt.suspects {
    expect could_be_guilty(suspect, dealt.scraps) == (seat == dealt.culprit)
  }

  evidence = surviving_clues(dealt.scraps)
  for a in evidence {
    for b in evidence {
      expect dealt.suspects.count(suspect => suspect.fits_all([a, b])) > 1
    }
  }
}

test "a number always deals the same case, and the next deals another" {
  expect deal(1929) == deal(1929)
  expect deal(1929).scraps != deal(1930).scraps
}

test "the suspects can be told apart, and any seat can be guilty" {
  cases = List.filled_by(60, number => deal(number))
  expect Set.of(cases.map(dealt => dealt.culprit)).size == suspect_count
  for dealt in cases {
    expect Set.of(dealt.suspects.map(suspect => suspect.name)).size == suspect_count
    expect Set.of(dealt.suspects.map(suspect => suspect.choices)).size == suspect_count
  }
}

test "a player who believes smudged words is often lied to" {
  cases = List.filled_by(20, number => deal(number))
  misleading = cases.count(dealt => {
    lies = clues.all_clues.filter(clue => not dealt.suspects[dealt.culprit].fits(clue))
    dealt.scraps.any(piece => lies.any(lie => code.decode(piece.tape).contains(lie.statement())))
  })

  expect misleading >= 5
}
