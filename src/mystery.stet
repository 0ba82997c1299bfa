// What a case is: the suspects, the culprit and the damaged scraps that hold the clues.
part dealer

import random { Rng }
import ./bits
import ./clues { Choice, Clue, Suspect, choice_count, trait_count }
import ./code
import ./evidence {
  fits_whole_clues, is_provable, is_whole, provable_clues, was_written, whole_clues,
  whole_clues_are_provable,
}
import ./scrap { Scrap }

pub const suspect_count = 8
pub const scrap_count = 4

// A suspect's position in the line-up.
pub type Seat = Int where 0 <= it < suspect_count

// Each series has its own numbers. Whole clues solve an ordinary case, and never a cold one.
pub table Series | title: Str  | first_seed: Int {
  ordinary       | "Case"      | 0
  cold           | "Cold case" | 1 << 32
}

type LineUp = List<Suspect> where it.size == suspect_count
type Scraps = List<Scrap> where it.size == scrap_count

pub type Mystery {
  pub readonly series: Series,
  pub readonly number: Size,
  pub readonly crime: Text,
  pub readonly suspects: LineUp,
  pub readonly culprit: Seat,
  pub readonly scraps: Scraps,
}
  // Rule 4, in terms of what was written and what was damaged, and not of any reader.
  claim every seat in 0..suspect_count {
    is_cleared(@suspects[seat], @series, @scraps) == (seat != @culprit)
  }
  claim if @series is :cold {
    @suspects.count(suspect => fits_whole_clues(suspect, @scraps)) >= 3
  }
  // Rule 11: the letters that survive can't prove a clue that's false, or that nobody wrote.
  claim every clue: Clue {
    if is_provable(clue, @scraps) {
      was_written(clue, @scraps) and @suspects[@culprit].fits(clue)
    }
  }

pub fn Mystery.title(self) -> Text { "{@series.title} {@number}" }

// A clue that the suspect doesn't fit, and a whole one if possible. Only the culprit has none.
pub fn Mystery.alibi(self, seat: Seat) -> Clue? {
  claim (result is none) == (seat == @culprit)
  claim if result is some(clue) {
    is_evidence(clue, @series, @scraps) and not @suspects[seat].fits(clue)
  }

  proof whole_clues_are_provable(@scraps)
  suspect = @suspects[seat]
  whole_clues(@scraps).first_where(clue => not suspect.fits(clue))
    else evidence_for(@series, @scraps).first_where(clue => not suspect.fits(clue))
}

// The clues that have to solve a case of this series.
pub fn evidence_for(series: Series, scraps: [Scrap]) -> List<Clue> {
  claim every clue: Clue { result.has(clue) == is_evidence(clue, series, scraps) }

  match series {
    :ordinary => whole_clues(scraps)
    :cold => provable_clues(scraps)
  }
}

// The terms in which the claims above are made. Keep them apart from `evidence_for`.
spec fn is_evidence(clue: Clue, series: Series, scraps: [Scrap]) -> Bool {
  if series is :cold { is_provable(clue, scraps) } else { is_whole(clue, scraps) }
}

spec fn is_cleared(suspect: Suspect, series: Series, scraps: [Scrap]) -> Bool {
  any clue: Clue { is_evidence(clue, series, scraps) and not suspect.fits(clue) }
}
