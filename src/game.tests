import ./helpers { proved_by_rule, read_everything, read_scrap }

type Move = drop(ScrapIndex, u16) | read(u8) | write(Clue)

fn Game.play(edit self, moves: [Move]) {
  for move in moves {
    match move {
      :drop(index, bit) => @drop_reader(index, Int(bit) % 400)
      :read(count) => for _ in 0..count % 40 { _ = @step() }
      :write(clue) => _ = @write(clue)
    }
  }
}

test "however I play, the notebook never lies, and reading on solves the case" (
  number: u8,
  moves: List<Move>,
) {
  var game = Game.new(number)
  culprit = game.dealt.suspects[game.dealt.culprit]
  game.play(moves)
  expect culprit.fits_all(game.notebook())

  read_everything(edit game)
  found = game.whole_clues()
  expect game.dealt.suspects.filter(suspect => suspect.fits_all(found)) == [culprit]

  game.play(moves)
  expect game.whole_clues() == found and game.notebook()[..found.size] == found
  expect culprit.fits_all(game.notebook())
  for notes in game.notes {
    for i in 1..notes.size { expect notes[i - 1].symbol.end <= notes[i].symbol.start }
  }
}

test "a written clue is accepted just when what I've read proves it, and is listed once" (
  number: u32,
  drops: List<(ScrapIndex, u16, u8)>,
) {
  var game = Game.new(number)
  for (index, bit, count) in drops.first_items(8) {
    game.play([:drop(index, bit), :read(count)])
    proved = game.notes.flat_map(readings => proved_by_rule(readings))
    for clue in clues.all_clues {
      (had_it, refusals) = (game.notebook().has(clue), game.refusals)
      is_proved = proved.has(clue.statement())
      expect game.write(clue)
        == if had_it { :already_known } else if is_proved { :accepted } else { :refused }
      expect game.refusals == refusals + if is_proved { 0 } else { 1 }
    }

    expect game.notebook().map(clue => clue.statement()).sorted() == proved.sorted()
    expect game.dealt.suspects[game.dealt.culprit].fits_all(game.notebook())
  }
}

test "each refusal costs thirty, even for the same clue, down to a hundred" {
  var game = Game.new(1)
  for refusals in 1..=32 {
    expect game.write(clues.all_clues[0]) == :refused
    expect game.reward() == if refusals <= 30 { 1000 - 30 * refusals } else { 100 }
  }
}

test "the reader stays on the scrap" {
  var game = Game.new(1)
  game.drop_reader(2, -5)
  expect game.selected == 2 and game.reader.at == 0
  game.drop_reader(2, 9999)
  expect game.reader.at == game.selected_scrap().tape.size - 1
  expect not game.step() and game.letters_read == 0
}

test "each letter costs three dollars, down to a hundred" {
  var game = Game.new(1)
  for _ in 0..10 { _ = game.step() }
  expect game.reward() == 970

  read_everything(edit game)
  read_everything(edit game)
  game.accuse(game.dealt.culprit)
  expect game.score() == 100
}

// Reads these scraps of case 7 from end to end, and names the culprit. Returns the letters read,
// the desk's reward, how many suspects the notebook fits, and what was earned.
fn win_case_7(scraps: [ScrapIndex]) -> (Size, Int, Size, Int) {
  var game = Game.new(7)
  for index in scraps { read_scrap(edit game, index) }

  game.accuse(6)
  (game.letters_read, game.reward(), game.fitting_count(), game.score())
}

test win_case_7 {
  []           => (0, 1000, 8, 125)
  [0]          => (57, 829, 4, 207)
  [0, 0, 0, 0] => (228, 316, 4, 100)
  [0, 1, 2, 3] => (234, 298, 1, 298)
}

test "an accusation closes the case" {
  var game = Game.new(1)
  game.accuse((game.dealt.culprit + 1) % suspect_count)
  game.accuse(game.dealt.culprit)
  expect not game.is_won() and game.score() == 0 and not game.step()
}

test "ranks" {
  expect [0, 449, 450, 700, 820].map(score => copy rank(score))
    == ["Back on Traffic Duty", "Patrolman", "Gumshoe", "Inspector", "Legend of Wall Street"]
}

// Whether a clean 011 and then only clean spaces lead up to a bit, with no tear among them or just
// after. This is a slow model that looks back along the tape, and never runs the reader.
fn looks_like_a_start(scrap: Scrap, at: Size) -> Bool {
  var clean = ""
  for bit in 0..at {
    clean.add(scrap.tape.digits(bit, bit + 1))
    if scrap.is_smudged(bit) or scrap.is_torn_before(bit + 1) { clean.clear() }
  }

  (_, some(ones)) = clean.cut_last('0') else return false
  ones.size >= 2 and ones.size % 2 == 0
}

test "a drop is free, and is in step just after a noted letter where the tape shows a start" (
  number: u32,
  series: Series,
  moves: List<Move>,
) {
  var game = Game.new(number, series)
  game.play(moves)
  (notes, letters_read, reward) = (game.notes, game.letters_read, game.reward())
  for index in 0..scrap_count {
    for at in 0..game.dealt.scraps[index].tape.size {
      game.drop_reader(index, at)
      is_after_letter = notes[index].any(noted => noted.symbol.end == at)
      expect game.reader.is_in_step
        == (is_after_letter and looks_like_a_start(game.selected_scrap(), at))
      expect game.reader.at == at and game.run.is_empty()
    }
  }

  expect game.notes == notes and game.letters_read == letters_read and game.reward() == reward
}

fn sure_ones(readings: [Reading]) -> List<Reading> {
  readings.filter(reading => reading.trust is :sure)
}

test "after any first letter, carrying on loses no sure letter and makes none up" (
  number: u32,
  index: ScrapIndex,
) {
  unread = Game.new(number)
  scrap = unread.dealt.scraps[index]
  true_letters = sure_ones(scrap.read_from(0))
  for at in 0..scrap.tape.size {
    var game = copy unread
    game.drop_reader(index, at)
    if not game.step() { break }
    game.drop_reader(index, game.reader.at)
    for _ in 0..3 { _ = game.step() }

    expect sure_ones(game.run).all(reading => true_letters.has(reading))
    expect sure_ones(scrap.read_from(at).first_items(4)).all(reading => game.run.has(reading))
  }
}

test "lifting the reader after every letter gives the same notes, for the same price" (
  number: u32,
  series: Series,
) {
  var steady = Game.new(number, series), restless = copy steady
  read_everything(edit steady)
  for index in 0..scrap_count {
    restless.drop_reader(index, 0)
    while restless.step() { restless.drop_reader(index, restless.reader.at) }
  }

  expect restless.notes == steady.notes and restless.letters_read == steady.letters_read
}
