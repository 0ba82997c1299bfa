// Rules 4 and 12 as a player meets them. Some of this is code only because it has to edit a game.
part of game

// Whatever I've done so far in an ordinary case, if I read each scrap from its first bit to its
// end, then the whole clues fit the culprit and nobody else, and so does my notebook.
pub fn reading_everything_solves_it(take game: Game) -> Bool {
  proved require game.accused is none, game.dealt.series is :ordinary

  claim terminates
  claim result

  read_every_scrap(edit game)
  (whole, notebook) = (game.whole_clues(), game.notebook())

  // The whole clues clear everyone else.
  prove every seat in 0..suspect_count {
    seat == game.dealt.culprit or not game.dealt.suspects[seat].fits_all(whole)
  }

  // The notebook has them all, so it clears those too.
  prove every clue in whole { notebook.has(clue) }
  every seat in 0..suspect_count {
    game.dealt.suspects[seat].fits_all(whole) == (seat == game.dealt.culprit)
      and game.dealt.suspects[seat].fits_all(notebook) == (seat == game.dealt.culprit)
  }
}

// In either series, if I then write each clue that I've proved, it costs nothing, and my notebook
// fits the culprit and nobody else.
pub fn reading_and_piecing_solves_it(take game: Game) -> Bool {
  proved require game.accused is none

  claim terminates
  claim result

  read_every_scrap(edit game)
  reward = game.reward()
  provable = evidence.provable_clues(game.dealt.scraps)
  spec dealt = game.dealt
  for done, clue in provable {
    invariant game.reward() == reward
    invariant every earlier in provable[..done] {
      game.has_read_whole(earlier) or game.written_in.has(earlier)
    }

    invariant game.is_all_read()

    proof proved_clue_is_provable(game, clue)
    _ = game.write(clue)
  }

  proof evidence.whole_clues_are_provable(game.dealt.scraps)
  notebook = game.notebook()
  prove every clue: Clue {
    not evidence.is_provable(clue, dealt.scraps) or notebook.has(clue)
  }

  prove every seat in 0..suspect_count {
    seat == dealt.culprit or not dealt.suspects[seat].fits_all(notebook)
  }

  game.reward() == reward and every seat in 0..suspect_count {
    game.dealt.suspects[seat].fits_all(notebook) == (seat == game.dealt.culprit)
  }
}

spec fn Game.is_all_read(self) -> Bool {
  every index in 0..scrap_count { @dealt.scraps[index].is_all_read(0, @notes[index]) }
}

fn read_every_scrap(edit game: Game) {
  proved require game.accused is none

  claim terminates
  claim game.accused is none and game.dealt == old game.dealt and game.is_all_read()

  for index in 0..scrap_count {
    invariant every done in 0..index { game.dealt.scraps[done].is_all_read(0, game.notes[done]) }

    game.drop_reader(index, 0)
    while game.step() {
      decreases game.dealt.scraps[index].tape.size - game.reader.at
      invariant game.accused is none and game.selected == index and game.reader.owes_from == 0
      invariant game.dealt == old game.dealt and game.run_start == 0
      invariant every done in 0..index { game.dealt.scraps[done].is_all_read(0, game.notes[done]) }
    }
  }
}

proof fn proved_clue_is_provable(game: Game, clue: Clue) {
  claim if game.has_proved(clue) { evidence.is_provable(clue, game.dealt.scraps) }
  claim if game.is_all_read() and evidence.is_provable(clue, game.dealt.scraps) {
    game.has_proved(clue)
  }

  prove every index in 0..scrap_count {
    is_provable = piecing.is_provable_on(game.dealt.scraps[index], clue)
    if piecing.is_proved_by(game.notes[index], clue) {
      is_provable
    } else {
      not (is_provable and game.is_all_read())
    }
  } by {
    piecing.proved_clue_is_provable(game.dealt.scraps[index], game.notes[index], clue)
  }
}

// Rule 12: two players who have read the same sure letters have proved the same clues, even in
// different cases, and whatever they've read in doubt.
pub proof fn only_sure_letters_count(a: Game, b: Game, clue: Clue) {
  require every index in 0..scrap_count {
    piecing.has_sure_letters_of(a.notes[index], b.notes[index])
      and piecing.has_sure_letters_of(b.notes[index], a.notes[index])
  }

  claim a.has_proved(clue) == b.has_proved(clue)

  prove every index in 0..scrap_count {
    piecing.is_proved_by(a.notes[index], clue) == piecing.is_proved_by(b.notes[index], clue)
  } by {
    if piecing.is_proved_by(a.notes[index], clue) {
      piecing.sure_letters_are_enough(a.notes[index], b.notes[index], clue)
    } else if piecing.is_proved_by(b.notes[index], clue) {
      // The same holds the other way around.
      piecing.sure_letters_are_enough(b.notes[index], a.notes[index], clue)
    }
  }
}
