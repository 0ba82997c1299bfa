// Lemmas for `proves`, and for those who use it.
part of piecing

// The build tests this of the table, since it has too many cases for a proof.
type Tells = List<Tell>
  where it.all(tell => tell.is_right()) and all_clues.all(clue => has_all_tells(it, clue))

fn Tell.end(self) -> Int { @start + @piece.size }

fn Tell.is_right(self) -> Bool {
  is_telling(@clue, @start, @end()) and @piece.bytes == @clue.statement().bytes[@start..@end()]
}

fn Tell.is_within(self, clue: Clue, start: Int, end: Int) -> Bool {
  @clue == clue and start <= @start and @end() <= end
}

fn has_all_tells(listed: [Tell], clue: Clue) -> Bool {
  size = clue.statement().size
  is_telling(clue, 0, size) and every start in 0..size, end in 1..=size {
    not is_telling(clue, start, end) or listed.any(tell => tell.is_within(clue, start, end))
  }
}

proof fn tells_are_right() {
  claim every tell in tells { tell.is_right() }
}

proof fn tells_are_complete(clue: Clue) { claim has_all_tells(tells, clue) }

proof fn part_is_spelled(readings: [Reading], text: [u8], start: Int, end: Int) {
  require 0 <= start < end <= text.size, clues.is_spelled_by(readings, readings.size, text)

  claim clues.is_spelled_by(readings, readings.size, text[start..end])

  prove every last in 1..=readings.size {
    if clues.spells(readings, last - text.size, text) {
      clues.spells(readings, last - text.size + start, text[start..end])
    }
  }
}

proof fn tells_are_enough(readings: [Reading], clue: Clue) {
  claim every tell in tells { tell.piece.size > 0 }
  claim is_proved_by(readings, clue) == any tell in tells {
    tell.clue == clue and clues.is_spelled_by(readings, readings.size, tell.piece)
  }

  spec sentence = clue.statement().bytes
  tells_are_right()
  tells_are_complete(clue)
  prove every start in 0..sentence.size, end in 1..=sentence.size, tell in tells {
    if tell.is_within(clue, start, end)
        and start < end
        and clues.is_spelled_by(readings, readings.size, sentence[start..end]) {
      clues.is_spelled_by(readings, readings.size, tell.piece)
    }
  } by {
    prove tell.is_right()
    part_is_spelled(readings, sentence[start..end], tell.start - start, tell.end() - start)
  }
}

// Truthful readings only prove what survived, and once all is read they prove all that did.
pub proof fn proved_clue_is_provable(scrap: Scrap, readings: [Reading], clue: Clue) {
  require every reading in readings { scrap.is_truthful(reading) }

  claim if is_proved_by(readings, clue) { is_provable_on(scrap, clue) }
  claim if is_provable_on(scrap, clue)
      and is_in_order(readings)
      and scrap.is_all_read(0, readings) {
    is_proved_by(readings, clue)
  }

  spec sentence = clue.statement().bytes
  spec is_all_read = is_in_order(readings) and scrap.is_all_read(0, readings)
  prove every start in 0..sentence.size, end in start + 1..=sentence.size {
    if clues.is_spelled_by(readings, readings.size, sentence[start..end]) {
      scrap.is_legible(sentence[start..end])
    } else {
      not (is_all_read and scrap.is_legible(sentence[start..end]))
    }
  } by {
    clues.spelled_text_is_legible(scrap, readings, sentence[start..end])
  }
}

pub proof fn whole_clue_is_provable(scrap: Scrap, clue: Clue) {
  require scrap.is_legible(clue.statement())

  claim is_provable_on(scrap, clue)

  tells_are_complete(clue)
}

pub spec fn has_sure_letters_of(readings: [Reading], others: [Reading]) -> Bool {
  every reading in others { reading.trust is not :sure or readings.has(reading) }
}

// A clue stays proved whatever becomes of the doubtful letters, and whatever else is read.
pub proof fn sure_letters_are_enough(fewer: [Reading], more: [Reading], clue: Clue) {
  require is_in_order(more), has_sure_letters_of(more, fewer), is_proved_by(fewer, clue)

  claim is_proved_by(more, clue)

  spec sentence = clue.statement().bytes
  prove every start in 0..sentence.size, end in start + 1..=sentence.size, last in 1..=fewer.size {
    if clues.spells(fewer, last - (end - start), sentence[start..end]) {
      clues.is_spelled_by(more, more.size, sentence[start..end])
    }
  } by {
    run_is_kept(fewer, more, last, sentence[start..end])
  }
}

proof fn run_is_kept(fewer: [Reading], more: [Reading], last: Int, text: [u8]) {
  require is_in_order(more), has_sure_letters_of(more, fewer)
  require text.size > 0, clues.spells(fewer, last - text.size, text)

  claim any end in 1..=more.size {
    clues.spells(more, end - text.size, text) and more[end - 1] == fewer[last - 1]
  }

  if text.size > 1 { run_is_kept(fewer, more, last - 1, text[..text.size - 1]) }
}
