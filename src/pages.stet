// The screens that come before and after the desk: the briefing and the verdict.
import extra/tui { Frame, Style }
import ./clues
import ./evidence
import ./game { Game, rank }
import ./house_style { draw_masthead, faint, strong }
import ./mystery { Mystery, Seat }
import ./scrap { Scrap }
import ./tape_view

const dateline = "New York, October 1929"

const story = """
  An informer wired what he saw over the stock ticker, in among the prices.
  The thief got to the tape first, and four scraps are all that's left.
  Every letter's code ends in 11. Drop the reader anywhere, and it may print
  nonsense, but once it has passed a clean 011 it's in step until it meets
  a smudge or a tear. Here it was dropped inside the first letter:
  """

fn draw_text(edit frame: Frame, top: Int, text: Str, style: Style = Style {}) {
  for row, line in text.lines() { frame.put(1, top + row, line, style) }
}

// The briefing's first page.
pub fn draw_story_page(edit frame: Frame, dealt: Mystery) {
  draw_masthead(edit frame, dateline)
  frame.put(1, 2, dealt.crime, Style { italic: true })
  draw_text(edit frame, 3, story)

  scrap = example()
  tape_view.draw_tape(edit frame, 1, 8, scrap, scrap.read_from(1))

  draw_legend(edit frame, 13)
  terms = """
    Every letter that you read takes ${game.letter_cost} off the reward, and you get one guess.
    The right name earns the reward divided by the number of suspects who fit
    every clue in your notebook, and never less than ${game.lowest_win}.
    """
  draw_text(edit frame, 19, terms, strong)

  frame.put(
    1,
    22,
    "← → move the reader a bit, [ ] further, and ↑ ↓ to another scrap. Or click.",
    Style {},
  )
}

// It said CAT, until a smudge flipped two bits.
fn example() -> Scrap {
  var scrap = Scrap.new("SHE KEPT A CAT.") catch _ { panic("the example is in the alphabet") }
  scrap.smudge(scrap.tape.size - 20, 2, 0b11)
  scrap
}

fn draw_legend(edit frame: Frame, top: Int) {
  entries = [
    (
      "THIEF",
      tape_view.letter_style(:sure),
      "Capitals are certain. A clue goes in your notebook when all of it is",
    ),
    ("", Style {}, "certain, so its full stop has to be certain too."),
    (
      "thief",
      tape_view.letter_style(:adrift),
      "Anything underlined is doubtful, even a space. That rat was a cat.",
    ),
    (
      "▒▒▒▒▒",
      tape_view.smudge_style,
      "A smudge, where bits may have flipped. # is a code that's no letter.",
    ),
    ("  |  ", tape_view.tear_style, "A tear, where bits are gone."),
    ("▆▅▆▁▁", faint, "Tape that you haven't read. Words stand tall, and prices lie flat."),
  ]

  for row, (sample, style, meaning) in entries {
    frame.put(1, top + row, sample, style)
    frame.put(8, top + row, meaning, Style {})
  }
}

// The briefing's second page, which also tells of cold cases and of carrying on.
pub fn draw_piecing_page(edit frame: Frame) {
  draw_masthead(edit frame, dateline)
  frame.put(1, 2, "Piecing a clue together", strong)
  piecing = """
    Only whole clues go in your notebook by themselves. If you can tell what a
    damaged one said, press w at the desk, type it and press Enter.

    A clue is one of 24 sentences, such as KEPT A HEN or DRANK NO RUM, and the
    command `ticker clues` lists them. It's proved when an unbroken run of
    certain letters that you've read holds a piece of it that no other has.
    So "O H" proves KEPT NO HEN, but " HEN." proves nothing. The run may take
    several drops. Doubtful and unread letters never count.

    A proved clue goes in free, marked *, and counts toward your pay.
    Any other is refused, true or not, and takes ${game.refusal_cost} off the reward.
    A clue that you have already, or text that's no clue, costs nothing.
    """
  draw_text(edit frame, 3, piecing)

  frame.put(1, 16, "Cold cases", strong)
  cold = """
    `ticker play --cold` deals from a second series, with its own numbers. There
    the whole clues leave at least three suspects, and you have to piece others
    together to find the culprit. Pay and ranks are the same.
    """
  draw_text(edit frame, 17, cold)

  frame.put(1, 21, "To carry on,", strong)
  frame.append(" put the reader just after a letter that you've read, and it's", Style {})
  frame.put(1, 22, "in step at once, if clean tape shows that the next one begins there.", Style {})
}

// The verdict's rows, from the top down.
const headline_row = 0
const outcome_row = 2
const pay_row = 5
const scraps_row = 7
const evidence_row = 20

// What it said, what was left of it, and a gap.
const rows_per_scrap = 3

pub fn draw_verdict(edit frame: Frame, game: Game, accused: Seat) {
  if game.is_won() {
    draw_win(edit frame, game)
  } else {
    draw_loss(edit frame, game.dealt, accused)
  }

  draw_pay(edit frame, game)
  draw_scraps(edit frame, game.dealt.scraps)
  draw_evidence(edit frame, game.dealt.scraps)
}

fn draw_headline(edit frame: Frame, dealt: Mystery, ending: Str, color: tui.Color) {
  frame.put(1, headline_row, "{dealt.title().upper_ascii()} {ending}", Style { ..strong, color })
}

fn draw_win(edit frame: Frame, game: Game) {
  culprit = game.dealt.suspects[game.dealt.culprit]
  draw_headline(edit frame, game.dealt, "CLOSED", :green)
  draw_text(edit frame, outcome_row, "{culprit.name} goes quietly. \"I tore that tape up myself!\"")
  fitting = game.fitting_count()
  if fitting > 1 {
    why = "Your notebook still fitted {fitting} suspects, so the reward was divided by {fitting}."
    draw_text(edit frame, outcome_row + 1, why)
  }
}

fn draw_loss(edit frame: Frame, dealt: Mystery, accused: Seat) {
  alibi = dealt.alibi(accused) else panic("only the culprit has no alibi")
  outcome = """
    {dealt.suspects[accused].name} walks free, because the thief {alibi.statement()}
    It was {dealt.suspects[dealt.culprit].name}, who is halfway to Havana.
    """
  draw_headline(edit frame, dealt, "BUNGLED", :red)
  draw_text(edit frame, outcome_row, outcome)
}

fn draw_pay(edit frame: Frame, game: Game) {
  letters = game.letters_read.with_noun("letter", "letters")
  earned = game.score()
  frame.put(1, pay_row, "You read {letters} and earned ${earned}. Rank: {rank(earned)}.", strong)
}

fn draw_scraps(edit frame: Frame, scraps: [Scrap]) {
  frame.put(1, scraps_row, "What each scrap said, and what was left of it", strong)
  for index, scrap in scraps {
    row = scraps_row + 1 + rows_per_scrap * index
    frame.put(2, row, scrap.written, Style {})
    tape_view.draw_overview(edit frame, 1, row + 1, tape_view.overview(scrap, scrap.read_from(0)))
  }
}

fn draw_evidence(edit frame: Frame, scraps: [Scrap]) {
  whole = evidence.whole_clues(scraps)
  pieced = evidence.provable_clues(scraps).filter(clue => not whole.has(clue))
  frame.put(1, evidence_row, "Survived:", Style {})
  for index, entry in clues.entries(whole, pieced) {
    frame.put(12 + 17 * (index % 4), evidence_row + index / 4, entry, tape_view.trust_style(:sure))
  }

  if not pieced.is_empty() {
    frame.put(
      12,
      evidence_row + 2,
      "A starred clue was damaged, but enough was left to prove it.",
      faint,
    )
  }
}
