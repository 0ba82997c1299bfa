import ./code
import ./scrap { Scrap }

fn statements_on(scrap: Scrap) -> List<Text> {
  found_in(scrap.read_from(0)).map(clue => clue.statement())
}

test "a suspect fits a clue just when its words are true of them" {
  suspect = Suspect { name: "Ada", choices: [0, 1, 2, 0] }
  expect all_clues.filter(clue => suspect.fits(clue)).map(clue => clue.statement()) == [
    "HAD A CAPE.", "HAD NO CAGE.", "HAD NO CAKE.",
    "DRANK NO RUM.", "DRANK WINE.", "DRANK NO MEAD.",
    "KEPT NO CAT.", "KEPT NO RAT.", "KEPT A HEN.",
    "WORE MINK.", "WORE NO PINK.", "WORE NO SILK.",
  ]
  expect Trait.all.map(kind => copy suspect.word(kind)) == ["CAPE", "WINE", "HEN", "MINK"]
}

test "a trait's words take the same number of bits" {
  for kind in Trait.all {
    for word in kind.words {
      expect code.encode(word).size == code.encode(kind.words[0]).size
    }
  }
}

test "every clue is found on clean tape, and as nothing else" {
  for clue in all_clues {
    expect found_in(Scrap.new("RCA 94 THIEF {clue.statement()} GE 7").read_from(0)) == [clue]
  }
}

test "a forged clue isn't found, though it reads well" {
  var scrap = Scrap.new("THIEF KEPT A CAT. THIEF DRANK RUM.")
  scrap.smudge(code.encode("THIEF KEPT A ").size + 1, 2, 0b11)
  expect code.decode(scrap.tape).starts_with("THIEF KEPT A RAT.")
  expect statements_on(scrap) == ["DRANK RUM."]
}

test "a denial doesn't become its opposite when NO is torn out or skipped" {
  var scrap = Scrap.new("THIEF DRANK NO RUM.")
  readings = scrap.read_from(0)
  expect found_in(readings[..12] + readings[15..]) == []

  scrap.tear(code.encode("THIEF DRANK ").size, code.encode("NO ").size)
  expect code.decode(scrap.tape) == "THIEF DRANK RUM.".bytes
  expect statements_on(scrap) == []
}

test "a clue can be typed in any case, with extra spaces, and without its full stop" {
  clue = each(all_clues)
  bare = clue.statement().trim_suffix(".").lower_ascii()
  for typed in [clue.statement(), bare, "  {bare.replace(" ", "   ")} ", "{bare} . "] {
    expect parse(typed) == some(clue)
  }
}

test "other text is no clue" {
  typed = each("", ".", "O H", "kept hen", "keptahen", "kept a hen..", "thief kept a hen", "é")
  expect parse(typed) is none
}
