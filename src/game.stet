// One investigation: where the reader is, what it has printed, and whom the player has named.
part proofs/game

import ./clues { Clue }
import ./code { Symbol }
import ./evidence
import ./mystery { Mystery, Seat, Series, scrap_count, suspect_count }
import ./piecing
import ./scrap { Reader, Reading, Scrap }

const starting_reward = 1000
pub const letter_cost = 3
pub const refusal_cost = 30
pub const lowest_win = 100

// The numbers that a player can ask for, and so the only ones that a game is dealt from.
pub type CaseNumber = u32

pub type ScrapIndex = Int where 0 <= it < scrap_count

pub type Game {
  pub readonly dealt: Mystery,
  pub readonly selected: ScrapIndex = 0,
  // The reader on the selected scrap, and what it has printed since it was dropped there.
  pub readonly reader: Reader = Reader.new(0),
  pub readonly run: List<Reading> = [],
  // The bit that it was dropped on. If it carried on there, `reader.owes_from` is 0 and can't say.
  run_start: ProofOnly<Size> = proof_only(0),
  // The bit that a change of scrap aims for.
  pub readonly aim: Size = 0,
  // The best that has been read of each scrap, in order and without overlaps.
  pub readonly notes: [List<Reading>; scrap_count] = [[], [], [], []],
  pub readonly letters_read: Size = 0,
  // The clues that the player has proved by writing them in, and how many others were refused.
  written_in: List<Clue> = [],
  pub readonly refusals: Size = 0,
  pub readonly is_crossed_off: [Bool; suspect_count] = [false; suspect_count],
  pub readonly accused: Seat? = none,
}
  // Rule 10: I can ask for this case again.
  claim @dealt.number <= CaseNumber.max_value()
  claim @reader.is_on(@dealt.scraps[@selected])
  // The reader is at the aim, or on the last bit of a scrap that's too short for it. If it has read
  // to the very end, then it and the aim are both just past the last bit.
  claim @reader.at == @aim or @reader.at == min(@aim, @dealt.scraps[@selected].tape.size - 1)
  // Rule 3, for all that the desk shows.
  claim every reading in @run { @dealt.scraps[@selected].is_truthful(reading) }
  claim every index in 0..scrap_count, reading in @notes[index] {
    @dealt.scraps[index].is_truthful(reading)
  }
  claim every index in 0..scrap_count { scrap.is_in_order(@notes[index]) }
  claim every clue in @written_in { evidence.is_provable(clue, @dealt.scraps) }
  // No sure letter that the reader has passed is missing from the notes.
  claim every symbol: Symbol {
    if @dealt.scraps[@selected].owes(@reader.owes_from, symbol)
        and @run_start <= symbol.start < @reader.at {
      @notes[@selected].has(Reading { symbol, trust: :sure })
    }
  }
  // Rule 14: what I've been sure of stays in my notes.
  claim every method { @keeps_sure_letters_of(old self) }

pub spec fn Game.keeps_sure_letters_of(self, earlier: Game) -> Bool {
  every index in 0..scrap_count, known in earlier.notes[index] {
    known.trust is not :sure or @notes[index].has(known)
  }
}

pub fn Game.new(number: CaseNumber, series: Series = :ordinary) -> Game {
  Game { dealt: mystery.deal(number, series) }
}

pub fn Game.selected_scrap(self) -> read Scrap { @dealt.scraps[@selected] }

// Whether the reader is just after a letter in the notes, where the tape shows that a code begins.
spec fn Game.can_carry_on(self) -> Bool {
  @dealt.scraps[@selected].is_clean_start(@reader.at)
    and any noted in @notes[@selected] { noted.symbol.end == @reader.at }
}

// Lifts the reader and drops it on a bit, or on the nearest end if that's off the scrap. Just after
// a letter that's in the notes, it carries on from there.
pub fn Game.drop_reader(edit self, index: ScrapIndex, bit: Int) {
  claim @selected == index and @reader.at == bit.clamp(0, @dealt.scraps[index].tape.size - 1)
  claim @aim == @reader.at
  claim @reader.is_in_step == @can_carry_on()

  // Rule 13: this reads nothing and costs nothing.
  claim @run.is_empty() and @notes == old @notes and @letters_read == old @letters_read
  claim @reward() == old @reward()

  @aim_reader(index, bit.clamp(0, @dealt.scraps[index].tape.size - 1))
}

// Drops the reader on a scrap, as near to the aim as it can get, and keeps the aim for the next.
pub fn Game.change_scrap(edit self, index: ScrapIndex) {
  claim @selected == index and @aim == old @aim
  claim @reader.at == min(@aim, @dealt.scraps[index].tape.size - 1)
  claim @reader.is_in_step == @can_carry_on()

  // Rule 13 holds here too.
  claim @run.is_empty() and @notes == old @notes and @letters_read == old @letters_read
  claim @reward() == old @reward()

  @aim_reader(index, @aim)
}

// Sets the aim, and begins a new run on the bit of this scrap that's nearest to it.
fn Game.aim_reader(edit self, index: ScrapIndex, aim: Size) {
  at = min(aim, @dealt.scraps[index].tape.size - 1)
  is_after_letter = @notes[index].any(noted => noted.symbol.end == at)
  @selected = index
  @aim = aim
  @reader = if is_after_letter { Reader.resume(@dealt.scraps[index], at) } else { Reader.new(at) }
  @run.clear()
  @run_start = proof_only(at)
}

// Reads one symbol and charges for it. Returns false if there's none left, or the case is closed.
pub fn Game.step(edit self) -> Bool {
  claim @dealt == old @dealt
    and @accused == old @accused
    and @selected == old @selected
    and @reader.owes_from == old @reader.owes_from
    and @run_start == old @run_start

  claim if result {
    old @reader.at < @reader.at <= @dealt.scraps[@selected].tape.size
  }

  claim @aim == if result { @reader.at } else { old @aim }

  // A reader that's in step is sure of the next letter unless it meets damage, and that's noted.
  claim if result {
    @run.last() is some(reading)
      and (reading.trust is :sure)
        == (old @reader.is_in_step
          and @dealt.scraps[@selected].is_undamaged(old @reader.at - 1, @reader.at))
      and (reading.trust is not :sure or @notes[@selected].has(reading))
  }

  // Reading stops only when there's no more to learn.
  claim if not result and @accused is none {
    every symbol: Symbol {
      if @dealt.scraps[@selected].owes(@reader.owes_from, symbol) and @run_start <= symbol.start {
        @notes[@selected].has(Reading { symbol, trust: :sure })
      }
    }
  }

  if @accused is not none { return false }
  reading = @reader.next(@dealt.scraps[@selected]) else return false
  @aim = @reader.at
  @run.push(reading)
  @letters_read += 1
  prove every known in @notes[@selected] {
    if known.trust is :sure and reading.trust is :sure and known.overlaps(reading) {
      known == reading
    }
  } by {
    scrap.owed_letters_are_apart(@dealt.scraps[@selected], known.symbol, reading.symbol)
  }

  note(edit @notes[@selected], reading)
  true
}

// A new reading replaces those that it overlaps, but a doubtful one never replaces a sure one.
fn note(edit notes: List<Reading>, reading: Reading) {
  proved require scrap.is_in_order(notes), reading.symbol.start < reading.symbol.end

  claim scrap.is_in_order(notes)
  claim every noted in notes { noted == reading or (old notes).has(noted) }
  claim every known in old notes { known.trust is not :sure or notes.has(known) }
  claim notes.has(reading)
    or any known in old notes { known.trust is :sure and known.overlaps(reading) }

  if notes.any(known => known.trust is :sure and known.overlaps(reading)) { return }
  notes.retain(known => not known.overlaps(reading))
  notes.insert(notes.partition_point(known => known.symbol.start < reading.symbol.start), reading)
}

spec fn Game.has_read_whole(self, clue: Clue) -> Bool {
  any index in 0..scrap_count {
    clues.is_spelled_by(@notes[index], @notes[index].size, clue.statement())
  }
}

// The clues that the player has read in sure letters, from verb to full stop.
pub fn Game.whole_clues(self) -> List<Clue> {
  claim every clue: Clue { result.has(clue) == @has_read_whole(clue) }

  // However I play, these never lie, or clear the culprit.
  claim every clue in result {
    evidence.is_whole(clue, @dealt.scraps) and @dealt.suspects[@dealt.culprit].fits(clue)
  }

  claim if every index in 0..scrap_count { @dealt.scraps[index].is_all_read(0, @notes[index]) } {
    every clue: Clue { result.has(clue) == evidence.is_whole(clue, @dealt.scraps) }
  }

  prove every index in 0..scrap_count, clue: Clue {
    is_spelled = clues.is_spelled_by(@notes[index], @notes[index].size, clue.statement())
    is_legible = @dealt.scraps[index].is_legible(clue.statement())
    if is_spelled {
      is_legible
    } else {
      not (is_legible and @dealt.scraps[index].is_all_read(0, @notes[index]))
    }
  } by {
    clues.spelled_text_is_legible(@dealt.scraps[index], @notes[index], clue.statement())
  }

  proof evidence.whole_clues_are_provable(@dealt.scraps)
  @notes.flat_map(readings => clues.found_in(readings))
}

// The clues that the player has written in, and hasn't read whole since.
pub fn Game.pieced_clues(self) -> List<Clue> {
  whole = @whole_clues()
  @written_in.filter(clue => not whole.has(clue))
}

pub fn Game.notebook(self) -> List<Clue> {
  claim every clue: Clue {
    result.has(clue) == (@has_read_whole(clue) or @written_in.has(clue))
  }

  // Rule 11: however I play, the notebook never lies, or clears the culprit.
  claim every clue in result {
    evidence.was_written(clue, @dealt.scraps) and @dealt.suspects[@dealt.culprit].fits(clue)
  }

  // A whole clue is provable too, so the dealer's checks cover both kinds.
  proof evidence.whole_clues_are_provable(@dealt.scraps)
  @whole_clues() + @pieced_clues()
}

// This looks only at what has been read, and not at what was written or who did it.
pub spec fn Game.has_proved(self, clue: Clue) -> Bool {
  any index in 0..scrap_count { piecing.is_proved_by(@notes[index], clue) }
}

// What becomes of a clue that the player writes.
pub type Ruling = accepted | refused | already_known

pub fn Game.write(edit self, clue: Clue) -> Ruling {
  proved require @accused is none

  claim result
    == if (old self).has_read_whole(clue) or (old @written_in).has(clue) {
      :already_known
    } else if (old self).has_proved(clue) {
      :accepted
    } else {
      :refused
    }

  claim @written_in == if result is :accepted { old @written_in + [clue] } else { old @written_in }
  claim @reward() == if result is :refused { max(old @reward() - 30, 100) } else { old @reward() }
  claim @dealt == old @dealt and @notes == old @notes and @accused is none

  if @notebook().has(clue) { return :already_known }
  if not @notes.any(readings => piecing.proves(readings, clue)) {
    @refusals += 1
    return :refused
  }

  proof proved_clue_is_provable(self, clue)
  @written_in.push(clue)
  :accepted
}

pub fn Game.cross_off(edit self, seat: Seat) { @is_crossed_off[seat] = not @is_crossed_off[seat] }

// Only the first accusation counts.
pub fn Game.accuse(edit self, seat: Seat) {
  claim @is_won() == if old @accused is none { seat == old @dealt.culprit } else { old @is_won() }

  if @accused is none { @accused = seat }
}

pub fn Game.is_won(self) -> Bool { @accused == some(@dealt.culprit) }

// What's left of the reward, after the cost of reading and of refused clues.
pub fn Game.reward(self) -> Int {
  max(starting_reward - letter_cost * @letters_read - refusal_cost * @refusals, lowest_win)
}

spec fn Game.fits_culprit_alone(self, evidence: [Clue]) -> Bool {
  every seat in 0..suspect_count {
    @dealt.suspects[seat].fits_all(evidence) == (seat == @dealt.culprit)
  }
}

// How many suspects fit every clue in the notebook, whether or not they're crossed off.
pub fn Game.fitting_count(self) -> Size {
  // The culprit always fits, so the reward can be divided by this.
  claim result >= 1
  claim (result == 1) == @fits_culprit_alone(@notebook())

  // Rule 4: however I read, whole clues alone never solve a cold case.
  claim if @dealt.series is :cold and @written_in.is_empty() { result >= 3 }

  notebook = @notebook()
  prove if @written_in.is_empty() {
    every suspect in @dealt.suspects {
      not evidence.fits_whole_clues(suspect, @dealt.scraps) or suspect.fits_all(notebook)
    }
  }

  @dealt.suspects.count(suspect => suspect.fits_all(notebook))
}

// What naming the culprit would earn now.
pub fn Game.payout(self) -> Int { max(@reward() / @fitting_count(), lowest_win) }

pub fn Game.score(self) -> Int {
  // However long it took, the right name earns something, and a wrong one earns nothing.
  claim if @accused == some(@dealt.culprit) { 100 <= result <= 1000 } else { result == 0 }
  claim if @is_won() {
    notebook = @notebook()
    result == max(@reward() / @dealt.suspects.count(suspect => suspect.fits_all(notebook)), 100)
  }

  // Rule 9: above the floor, a guess never earns all that a solution would.
  claim if @is_won() and @reward() > 100 {
    if @fits_culprit_alone(@notebook()) { result == @reward() } else { result < @reward() }
  }

  if @is_won() { @payout() } else { 0 }
}

// Reading every scrap takes about 235 letters. Reading only the clues that matter takes about 60.
pub table rank(score: Int) -> Str {
  ..=0      => "Back on Traffic Duty"
  1..=449   => "Patrolman"
  450..=699 => "Gumshoe"
  700..=819 => "Inspector"
  else      => "Legend of Wall Street"
}
