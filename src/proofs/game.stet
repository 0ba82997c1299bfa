// Rule 4 as a player meets it. This is code and not a lemma only because it has to edit a game.
part of game

// Whatever I've done so far, if I read each scrap from its first bit to its end, then my notebook
// fits the culprit and nobody else.
pub fn reading_everything_solves_it(take game: Game) -> Bool {
  proved require game.accused is none, game.dealt.series is :ordinary

  claim terminates
  claim result

  for index in 0..scrap_count {
    invariant game.accused is none
    invariant every done in 0..index { game.dealt.scraps[done].is_all_read(0, game.notes[done]) }

    game.drop_reader(index, 0)
    while game.step() {
      decreases game.dealt.scraps[index].tape.size - game.reader.at
      invariant game.accused is none and game.selected == index and game.reader.dropped_on == 0
      invariant every done in 0..index { game.dealt.scraps[done].is_all_read(0, game.notes[done]) }
    }
  }

  notebook = game.notebook()
  every seat in 0..suspect_count {
    game.dealt.suspects[seat].fits_all(notebook) == (seat == game.dealt.culprit)
  }
}
