// A lemma for those who use both kinds of clue.
part of evidence

pub proof fn whole_clues_are_provable(scraps: [Scrap]) {
  claim every clue: Clue { not is_whole(clue, scraps) or is_provable(clue, scraps) }

  prove every scrap in scraps, clue: Clue {
    if scrap.is_legible(clue.statement()) { piecing.is_provable_on(scrap, clue) }
  } by {
    piecing.whole_clue_is_provable(scrap, clue)
  }
}
