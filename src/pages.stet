// The screens that come before and after the desk: the briefing and the verdict.
import extra/tui { Frame, Style }
import ./clues
import ./evidence
import ./game { Game, rank }
import ./house_style { draw_masthead, faint, strong }
import ./mystery { Mystery, Seat }
import ./scrap { Scrap }
import ./tape_view

const dateline = "New York, October 1929"

const story = """
  An informer wired what he saw over the stock ticker, in among the prices.
  The thief got to the tape first, and four scraps are all that's left.
  Every letter's code ends in 11. Drop the reader anywhere, and it may print
  nonsense, but once it has passed a clean 011 it's in step until it meets
  a smudge or a tear. Here it was dropped inside the first letter:
  """

pub fn draw_briefing(edit frame: Frame, dealt: Mystery) {
  draw_masthead(edit frame, dateline)
  frame.put(1, 2, dealt.crime, Style { italic: true })
  for row, line in story.lines() { frame.put(1, 3 + row, line, Style {}) }

  scrap = example()
  tape_view.draw_tape(edit frame, 1, 8, scrap, scrap.read_from(1))

  draw_legend(edit frame, 13)
  terms = """
    Every letter that you read takes ${game.letter_cost} off the reward, and you get one guess.
    The right name earns the reward divided by the number of suspects who fit
    every clue in your notebook, and never less than ${game.lowest_win}.
    """
  for row, line in terms.lines() { frame.put(1, 19 + row, line, strong) }

  frame.put(
    1,
    22,
    "← → move the reader a bit, [ ] further, and ↑ ↓ to another scrap. Or click.",
    Style {},
  )
}

// It said CAT, until a smudge flipped two bits.
fn example() -> Scrap {
  var scrap = Scrap.new("SHE KEPT A CAT.") catch _ { panic("the example is in the alphabet") }
  scrap.smudge(scrap.tape.size - 20, 2, 0b11)
  scrap
}

fn draw_legend(edit frame: Frame, top: Int) {
  entries = [
    (
      "THIEF",
      tape_view.letter_style(:sure),
      "Capitals are certain. A clue goes in your notebook when all of it is",
    ),
    ("", Style {}, "certain, so its full stop has to be certain too."),
    (
      "thief",
      tape_view.letter_style(:adrift),
      "Anything underlined is doubtful, even a space. That rat was a cat.",
    ),
    (
      "▒▒▒▒▒",
      tape_view.smudge_style,
      "A smudge, where bits may have flipped. # is a code that's no letter.",
    ),
    ("  |  ", tape_view.tear_style, "A tear, where bits are gone."),
    ("▆▅▆▁▁", faint, "Tape that you haven't read. Words stand tall, and prices lie flat."),
  ]

  for row, (sample, style, meaning) in entries {
    frame.put(1, top + row, sample, style)
    frame.put(8, top + row, meaning, Style {})
  }
}

pub fn draw_second_page(edit frame: Frame) {
  draw_masthead(edit frame, dateline)
  frame.put(1, 2, "Piecing a clue together", strong)
  piecing = """
    Only whole clues go in your notebook by themselves. If you can tell what a
    damaged one said, press w at the desk, type it and press Enter.

    A clue is one of 24 sentences, such as KEPT A HEN or DRANK NO RUM, and the
    command `ticker clues` lists them. It's proved when an unbroken run of
    certain letters that you've read holds a scrap of it that no other has.
    So "O H" proves KEPT NO HEN, but " HEN." proves nothing. The run may take
    several drops. Doubtful and unread letters never count.

    A proved clue goes in free, marked *, and counts toward your pay.
    Any other is refused, true or not, and takes ${game.refusal_cost} off the reward.
    A clue that you have already, or text that's no clue, costs nothing.
    """
  for row, line in piecing.lines() { frame.put(1, 3 + row, line, Style {}) }

  frame.put(1, 16, "Cold cases", strong)
  cold = """
    `ticker play --cold` deals from a second series, with its own numbers. There
    the whole clues leave at least three suspects, and you have to scrap others
    together to find the culprit. Pay and ranks are the same.
    """
  for row, line in cold.lines() { frame.put(1, 17 + row, line, Style {}) }

  frame.put(1, 21, "To carry on,", strong)
  frame.append(" put the reader just after a letter that you've read, and it's", Style {})
  frame.put(1, 22, "in step at once, if clean tape shows that the next one begins there.", Style {})
}

pub fn draw_verdict(edit frame: Frame, game: Game, accused: Seat) {
  dealt = game.dealt
  culprit = dealt.suspects[dealt.culprit]
  suspect = dealt.suspects[accused]
  title = dealt.title().upper_ascii()
  if game.is_won() {
    frame.put(1, 0, "{title} CLOSED", Style { color: :green, bold: true })
    frame.put(1, 2, "{culprit.name} goes quietly. \"I tore that tape up myself!\"", Style {})
    fitting = game.fitting_count()
    if fitting > 1 {
      why = "Your notebook still fitted {fitting} suspects, so the reward was divided by {fitting}."
      frame.put(1, 3, why, Style {})
    }
  } else {
    alibi = dealt.alibi(accused) else panic("only the culprit has no alibi")
    frame.put(1, 0, "{title} BUNGLED", Style { color: :red, bold: true })
    frame.put(1, 2, "{suspect.name} walks free, because the thief {alibi.statement()}", Style {})
    frame.put(1, 3, "It was {culprit.name}, who is halfway to Havana.", Style {})
  }

  letters = game.letters_read.with_noun("letter", "letters")
  frame.put(
    1,
    5,
    "You read {letters} and earned ${game.score()}. Rank: {rank(game.score())}.",
    strong,
  )

  frame.put(1, 7, "What each scrap said, and what was left of it", strong)
  for index, scrap in dealt.scraps {
    frame.put(2, 8 + 3 * index, scrap.written, Style {})
    cells = tape_view.overview(scrap, scrap.read_from(0))
    tape_view.draw_overview(edit frame, 1, 9 + 3 * index, cells)
  }

  draw_evidence(edit frame, 20, dealt.scraps)
}

fn draw_evidence(edit frame: Frame, top: Int, scraps: [Scrap]) {
  whole = evidence.whole_clues(scraps)
  pieced = evidence.provable_clues(scraps).filter(clue => not whole.has(clue))
  frame.put(1, top, "Survived:", Style {})
  for index, entry in clues.entries(whole, pieced) {
    frame.put(12 + 17 * (index % 4), top + index / 4, entry, tape_view.trust_style(:sure))
  }

  if not pieced.is_empty() {
    frame.put(12, top + 2, "A starred clue was damaged, but enough was left to prove it.", faint)
  }
}
