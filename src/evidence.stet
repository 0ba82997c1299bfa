// Which clues a case's scraps still hold: the whole ones, and those that can be pieced together.
part evidence_rules, proofs/evidence

import ./clues { Clue, Suspect }
import ./piecing
import ./scrap { Scrap }

// The clues that a player finds by reading every scrap from its first bit.
pub fn whole_clues(scraps: [Scrap]) -> List<Clue> {
  claim every clue: Clue { result.has(clue) == is_whole(clue, scraps) }

  scraps.flat_map(scrap => whole_on(scrap))
}

fn whole_on(scrap: Scrap) -> List<Clue> {
  claim every clue: Clue { result.has(clue) == scrap.is_legible(clue.statement()) }

  readings = scrap.read_from(0)
  prove every clue: Clue {
    clues.is_spelled_by(readings, readings.size, clue.statement())
      == scrap.is_legible(clue.statement())
  } by {
    clues.spelled_text_is_legible(scrap, readings, clue.statement())
  }

  clues.found_in(readings)
}

// The clues that a player can prove after reading every scrap. The whole ones are among them.
pub fn provable_clues(scraps: [Scrap]) -> List<Clue> {
  claim every clue: Clue { result.has(clue) == is_provable(clue, scraps) }

  scraps.flat_map(scrap => provable_on(scrap))
}

fn provable_on(scrap: Scrap) -> List<Clue> {
  claim every clue: Clue { result.has(clue) == piecing.is_provable_on(scrap, clue) }

  readings = scrap.read_from(0)
  prove every clue: Clue {
    piecing.is_proved_by(readings, clue) == piecing.is_provable_on(scrap, clue)
  } by {
    piecing.proved_clue_is_provable(scrap, readings, clue)
  }

  proof clues.every_clue_is_listed()
  clues.all_clues.filter(clue => piecing.proves(readings, clue))
}
