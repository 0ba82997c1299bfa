// Invents a case. It drafts the story and the damage until a draft passes its checks. Any change to
// the order of its random draws changes every case, which rule 10 forbids.
part of mystery

const names: List<Text> = [
  "Miss Abara", "Col. Bristow", "Dr. Castellan", "Lady Dunmore", "Mr. Eastlake", "Mme. Fontaine",
  "Judge Greaves", "Mrs. Halloran", "Prof. Ito", "Capt. Jessop", "Count Kovacs", "Sister Lucia",
  "Sen. Marlowe", "Nurse Novak", "Chef Ortega", "Rev. Pym",
]

const loot: List<Text> = [
  "the Star of Hoboken",
  "a trunk of railroad bonds",
  "the mayor's gold teeth",
  "the only key to the vault",
  "a prize racing pigeon",
  "the closing bell",
  "a Vermeer, probably",
]

const places: List<Text> = [
  "the Hotel Meridian",
  "the Cotton Exchange",
  "the Bankers' Ball",
  "the night train to Albany",
  "the Zeppelin Club",
  "a yacht off Pier 9",
]

const stocks: List<Text> = ["GM", "GE", "X", "RCA", "PA", "WU", "BO", "NY", "UP", "Z"]

// The same number always deals the same case. The damage falls at random, so most drafts can't be
// solved, or are solved too easily, and they're thrown away.
pub fn deal(number: Size, series: Series = :ordinary) -> Mystery {
  claim result.number == number and result.series == series
  claim every seat in 0..suspect_count {
    result.suspects[seat].fits_all(evidence_for(series, result.scraps)) == (seat == result.culprit)
  }

  // No two clues are enough.
  claim every a: Clue, b: Clue {
    if is_evidence(a, series, result.scraps) and is_evidence(b, series, result.scraps) {
      any seat in 0..suspect_count {
        seat != result.culprit and result.suspects[seat].fits(a) and result.suspects[seat].fits(b)
      }
    }
  }

  var rng = random.new(series.first_seed + number)
  crime = "Somebody took {pick(edit rng, loot)} from {pick(edit rng, places)}."

  // The culprit is drawn only once, so that throwing drafts away can't favor a seat.
  culprit: Seat = rng.below(suspect_count)
  loop {
    suspects = draft_suspects(edit rng)
    scraps = draft_scraps(edit rng, suspects[culprit])
    if series is :cold and not needs_piecing(scraps, suspects) { continue }

    evidence = evidence_for(series, scraps)
    if singles_out(evidence, suspects, culprit)
        and not is_too_easy(evidence, suspects, culprit)
        and is_honest(scraps, suspects[culprit]) {
      prove every seat in 0..suspect_count {
        is_cleared(suspects[seat], series, scraps) == not suspects[seat].fits_all(evidence)
      }

      return Mystery { series, number, crime, suspects, culprit, scraps }
    }
  }
}

fn needs_piecing(scraps: [Scrap], suspects: LineUp) -> Bool {
  claim result == (suspects.count(suspect => fits_whole_clues(suspect, scraps)) >= 3)

  whole = whole_clues(scraps)
  suspects.count(suspect => suspect.fits_all(whole)) >= 3
}

// No draft fails this today. One would if the text around the clues could prove another.
fn is_honest(scraps: [Scrap], culprit: Suspect) -> Bool {
  claim result == every clue: Clue {
    not is_provable(clue, scraps) or was_written(clue, scraps) and culprit.fits(clue)
  }

  provable_clues(scraps).all(clue => {
    culprit.fits(clue) and scraps.any(scrap => scrap.written.contains(clue.statement()))
  })
}

fn singles_out(evidence: [Clue], suspects: LineUp, culprit: Seat) -> Bool {
  claim result
    == every seat in 0..suspect_count { suspects[seat].fits_all(evidence) == (seat == culprit) }

  for seat, suspect in suspects {
    if suspect.fits_all(evidence) != (seat == culprit) { return false }
  }

  true
}

// A good case takes at least three clues.
fn is_too_easy(evidence: [Clue], suspects: LineUp, culprit: Seat) -> Bool {
  evidence.any(a => evidence.any(b => singles_out([a, b], suspects, culprit)))
}

fn pick(edit rng: Rng, texts: [Text]) -> Text { texts[rng.below(texts.size)] }

// A profile is a choice of word for every trait, written as one number with a digit for each.
const profile_count = choice_count.pow(trait_count)

// The first trait has the lowest digit.
fn choices_in(profile: Size) -> [Choice; trait_count] {
  var choices: [Choice; trait_count] = [0; trait_count], digits = profile
  for edit choice in choices {
    choice = digits % choice_count
    digits /= choice_count
  }

  choices
}

// No two suspects have the same name, or the same profile.
fn draft_suspects(edit rng: Rng) -> LineUp {
  chosen = rng.sample(names, suspect_count).sorted_by(name => name.cut(' ').1 else name[..])
  profiles = rng.sample(List.filled_by(profile_count, profile => profile), suspect_count)
  List.filled_by(suspect_count, seat => Suspect {
    name: chosen[seat],
    choices: choices_in(profiles[seat]),
  })
}

// Each scrap has two true clues, and two of the scraps have a smudge right on a clue's key word.
fn draft_scraps(edit rng: Rng, culprit: Suspect) -> Scraps {
  told = rng.sample(clues.all_clues.filter(clue => culprit.fits(clue)), 2 * scrap_count)
  var is_blurred = [true, true, false, false]
  rng.shuffle(edit is_blurred)
  List.filled_by(
    scrap_count,
    i => draft_scrap(edit rng, told[2 * i], told[2 * i + 1], is_blurred[i]),
  )
}

fn draft_scrap(edit rng: Rng, first: Clue, second: Clue, blurs_first: Bool) -> Scrap {
  var items: List<Text> = [report(first), report(second), quote(edit rng), quote(edit rng)]
  rng.shuffle(edit items)
  items.push(quote(edit rng))

  var scrap = Scrap.new(items.join(" ")) catch _ { panic("clues and prices are in the alphabet") }
  if blurs_first { blur_word(edit rng, edit scrap, first) }
  damage(edit rng, edit scrap)
  scrap
}

fn report(clue: Clue) -> Text { "THIEF {clue.statement()}" }

// A stock's price and its change, such as "GM 214-3".
fn quote(edit rng: Rng) -> Text {
  stock = pick(edit rng, stocks)
  price = rng.between(10, 499)
  "{stock} {price}{if rng.chance(0.8) { "-" } else { "+" }}{rng.between(1, 9)}"
}

fn tape_of(text: Str) -> bits.Bits {
  code.encode(text) catch _ { panic("clues and prices are in the alphabet") }
}

// Smudges a clue's key word so that it reads as any of its trait's words, perhaps the true one.
fn blur_word(edit rng: Rng, edit scrap: Scrap, clue: Clue) {
  statement = clue.statement()
  offset = scrap.written.find_bytes(statement) else panic("the clue is on this scrap")
  word = tape_of(clue.word())
  word_end = tape_of(scrap.written[..offset + statement.size - 1]).size
  forged = tape_of(clue.kind.words[rng.below(choice_count)])
  scrap.smudge(word_end - word.size, word.size, word.window(0) ^ forged.window(0))
}

// Adds a smudge and a tear anywhere, and leaves both ends ragged.
fn damage(edit rng: Rng, edit scrap: Scrap) {
  width = rng.between(5, 12)
  scrap.smudge(rng.below(scrap.tape.size - width), width, u64(rng.between(1, (1 << width) - 1)))

  scrap.tear(0, rng.between(1, 8))
  scrap.tear(rng.between(20, scrap.tape.size - 60), rng.between(4, 24))
  lost = rng.between(1, 8)
  scrap.tear(scrap.tape.size - lost, lost)
}
