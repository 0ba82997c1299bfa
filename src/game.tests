type Move = drop(ScrapIndex, u16) | read(u8)

fn Game.play(edit self, moves: [Move]) {
  for move in moves {
    match move {
      :drop(index, bit) => @drop_reader(index, Int(bit) % 400)
      :read(count) => for _ in 0..count % 40 { _ = @step() }
    }
  }
}

fn Game.read_everything(edit self) {
  for index in 0..scrap_count {
    @drop_reader(index, 0)
    while @step() {}
  }
}

test "however I play, the notebook never lies, and reading on solves the case" (
  number: u8,
  moves: List<Move>,
) {
  var game = Game.new(number)
  culprit = game.dealt.suspects[game.dealt.culprit]
  game.play(moves)
  expect culprit.fits_all(game.notebook())

  game.read_everything()
  found = game.notebook()
  expect game.dealt.suspects.filter(suspect => suspect.fits_all(found)) == [culprit]

  game.play(moves)
  expect game.notebook() == found
  for notes in game.notes {
    for i in 1..notes.size { expect notes[i - 1].symbol.end <= notes[i].symbol.start }
  }
}

test "the reader stays on the scrap" {
  var game = Game.new(1)
  game.drop_reader(2, -5)
  expect game.selected == 2 and game.reader.at == 0
  game.drop_reader(2, 9999)
  expect game.reader.at == game.piece().tape.size - 1
  expect not game.step() and game.letters_read == 0
}

test "each letter costs three points, down to a hundred" {
  var game = Game.new(1)
  for _ in 0..10 { _ = game.step() }
  expect game.reward() == 970

  game.read_everything()
  game.read_everything()
  game.accuse(game.dealt.culprit)
  expect game.score() == 100
}

// Reads these scraps of case 7 from end to end, and names the culprit. Returns the letters read,
// the desk's reward, how many suspects the notebook fits, and what was earned.
fn win_case_7(scraps: [ScrapIndex]) -> (Size, Int, Size, Int) {
  var game = Game.new(7)
  for index in scraps {
    game.drop_reader(index, 0)
    while game.step() {}
  }

  game.accuse(6)
  (game.letters_read, game.reward(), game.fitting_count(), game.score())
}

test win_case_7 {
  []           => (0, 1000, 8, 125)
  [0]          => (57, 829, 4, 207)
  [0, 0, 0, 0] => (228, 316, 4, 100)
  [0, 1, 2, 3] => (234, 298, 1, 298)
}

test "an accusation closes the case" {
  var game = Game.new(1)
  game.accuse((game.dealt.culprit + 1) % suspect_count)
  game.accuse(game.dealt.culprit)
  expect not game.is_won() and game.score() == 0 and not game.step()
}

test "ranks" {
  expect [0, 449, 450, 700, 820].map(score => copy rank(score))
    == ["Back on Traffic Duty", "Patrolman", "Gumshoe", "Inspector", "Legend of Wall Street"]
}
