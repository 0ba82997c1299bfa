// The terms in which rules 4 and 11 are claimed. None of them runs the reader.
part of evidence

pub spec fn is_whole(clue: Clue, scraps: [Scrap]) -> Bool {
  any scrap in scraps { scrap.is_legible(clue.statement()) }
}

pub spec fn is_provable(clue: Clue, scraps: [Scrap]) -> Bool {
  opaque
  any scrap in scraps { piecing.is_provable_on(scrap, clue) }
}

pub spec fn was_written(clue: Clue, scraps: [Scrap]) -> Bool {
  opaque
  any scrap in scraps { scrap.written.contains(clue.statement()) }
}

pub spec fn fits_whole_clues(suspect: Suspect, scraps: [Scrap]) -> Bool {
  every clue: Clue { not is_whole(clue, scraps) or suspect.fits(clue) }
}
