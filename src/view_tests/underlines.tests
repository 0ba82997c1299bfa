// Rule 8: what's doubtful is underlined, and nothing else is.
import extra/tui { Frame }
import ../code
import ../game { ScrapIndex }
import ../helpers { Glyph, glyphs_on, marked_row, marked_up, read_everything }
import ../mystery { Seat, Series, scrap_count }
import ../scrap { Reading }
import ../view { Player }
import ./keys { down, enter, home, read_letters, read_second_scrap_of_101, right_by, space }
import ./screen {
  doubt_sample_row, evidence_rows, example_letters_row, headings_row, letters_row, line_up_rows,
  notebook_on, remains_row, scrap_row, scraps_heading_row, status_row, written_row,
}

// How a reading has to look. This calls none of the drawing code.
fn glyph_for(reading: Reading) -> Glyph {
  (letter, is_doubtful) = (Char(reading.symbol.letter), reading.trust is not :sure)
  Glyph {
    mark: if is_doubtful { letter.lower_ascii() } else { letter },
    is_underlined: is_doubtful,
  }
}

fn underlined(glyphs: [Glyph]) -> Text {
  glyphs.filter(glyph => glyph.is_underlined).map(glyph => "{glyph.mark}").join("")
}

fn underlined_rows(frame: Frame) -> List<Int> {
  rows = frame.runs()
  List.filled_by(rows.size, row => row).filter(row => rows[row].any(run => run.style.underline))
}

fn bold_on(frame: Frame, row: Int) -> List<Text> {
  frame.runs()[row].filter(run => run.style.bold).map(run => copy run.text)
}

fn expect_doubt_in_overview(frame: Frame, row: Int, readings: [Reading]) {
  glyphs = glyphs_on(frame, row)
  start = glyphs.find_where(glyph => glyph.mark == '|') else panic("a scrap begins with a tear")
  printed = glyphs[start..].filter(glyph => not "|▒▆▅▃▁".contains("{glyph.mark}"))
  expect marked_up(printed) == marked_up(readings.map(glyph_for))
  expect underlined(glyphs) == underlined(printed)
}

// A space is drawn as an empty bracket, so that takes its underline.
fn expect_doubt_under_tape(frame: Frame, row: Int, readings: [Reading]) {
  glyphs = glyphs_on(frame, row)
  var start = 0
  for due in readings.map(glyph_for) {
    size = 1 + (glyphs[start..].find_where(glyph => glyph.mark == '╯') else panic("no bracket"))
    bracket = glyphs[start..start + size]
    drawn = bracket.map(glyph => "{glyph.mark}").join("")
    shown = if due.mark == ' ' { copy drawn.trim() } else { "{due.mark}" }
    expect drawn.contains(shown)
    expect underlined(bracket) == if due.is_underlined { shown } else { "" }
    start += size
  }

  expect start == glyphs.size
}

fn expect_doubt_in_status(frame: Frame, last: Reading?) {
  var expected = ""
  if last is some(reading) and reading.trust is not :sure and reading.symbol.letter != code.blot {
    expected = "{glyph_for(reading).mark}".replace(" ", "space")
  }

  expect underlined(glyphs_on(frame, status_row)) == expected
}

// The window is so wide that the close-up and the overviews show all of a scrap.
test "a character is underlined if it's doubtful, and only then, on the desk and the verdict" (
  number: u32,
  index: ScrapIndex,
  drops: List<(u16, u8)>,
) {
  var player = Player.new(number)
  player.resize((900, 24))
  for (bit, letters) in drops.first_items(5) {
    player.game().drop_reader(index, bit % 400)
    for _ in 0..=letters % 70 { _ = player.game().step() }

    frame = player.frame()
    (run, notes) = (player.game().run, player.game().notes[index])
    older = notes.filter(noted => not run.any(new => new.overlaps(noted)))
    expect_doubt_under_tape(
      frame,
      letters_row,
      (older + run).sorted_by(reading => reading.symbol.start),
    )
    expect_doubt_in_status(frame, run.last())
    expect_doubt_in_overview(frame, scrap_row(index), notes)
    for row in line_up_rows { expect underlined(glyphs_on(frame, row)) == "" }
  }

  _ = player.press("a1")
  verdict = player.frame()
  for at, scrap in player.game().dealt.scraps {
    expect_doubt_in_overview(verdict, remains_row(at), scrap.read_from(0))
  }

  for row in List.filled_by(scrap_count, written_row) + evidence_rows {
    expect underlined(glyphs_on(verdict, row)) == ""
  }
}

// Other tests say which characters are underlined within these rows.
test "on every screen, only the rows for the reader's letters have an underline" (
  number: u32,
  series: Series,
  is_all_read: Bool,
  accused: Seat,
) {
  var player = Player.new(number, series)
  if is_all_read { read_everything(edit player.game()) }

  at_desk = [letters_row, status_row] + List.filled_by(scrap_count, scrap_row)
  tour: List<(Text, List<Int>)> = [
    ("", at_desk),
    (space, at_desk),
    ("?", [example_letters_row, doubt_sample_row]),
    (enter, []),  // The briefing's second page
    (enter, at_desk),
    ("wkept a", at_desk),
    (enter, at_desk),
    (" hen" + enter, at_desk),
    ("a", at_desk),
    ("{accused + 1}", List.filled_by(scrap_count, remains_row)),
  ]
  for (keys, allowed) in tour {
    _ = player.press(keys)
    expect underlined_rows(player.frame()).filter(row => not allowed.has(row)) == []
  }
}

test "an underlined full stop shows why a clue in capitals isn't in the notebook" {
  var player = Player.new(101)
  expect notebook_on(player.press(read_second_scrap_of_101)) == ["HAD NO CAKE."]
  expect marked_row(player.frame(), scrap_row(1))
    == " » |[ i]EF HAD NO CAKE. THIEF KEPT A HEN[.]|[ 1]19-5 NY 304-[cej]CA 46-▁|"
}

test "the reader's marker leaves an underline as it is" {
  var player = Player.new(101)
  _ = player.press(down + read_letters(3) + home + right_by(each(0, 2, 7)))
  expect marked_row(player.frame(), scrap_row(1)).starts_with(" » |[ i]E")
}

test "a doubtful space is underlined under the close-up, and as a word in the status line" {
  var player = Player.new(101)
  _ = player.press(down + enter)
  expect marked_row(player.frame(), letters_row).trim() == "[╰╯]"
  expect marked_row(player.frame(), status_row).starts_with(" 11 = 1 → [space]  ")
}

test "the briefing's example underlines its doubtful letters, and the legend says why" {
  var player = Player.new()
  row = player.press("?").lines().find_where(line => line.contains("╰")) else panic("no example")
  expect marked_row(player.frame(), row)
    == "  ╰[a]─╯╰─H──╯╰E╯╰╯╰──K──╯╰E╯╰──P──╯╰T─╯╰╯╰A─╯╰╯╰─[r]──╯╰A─╯╰T─╯╰──.──╯"
  expect [2, 3, 4].map(below => marked_row(player.frame(), row + below)) == [
    " THIEF  Capitals are certain. A clue goes in your notebook when all of it is",
    "        certain, so its full stop has to be certain too.",
    " [thief]  Anything underlined is doubtful, even a space. That rat was a cat.",
  ]
}

test "headings are bold, and aren't underlined" {
  var player = Player.new(7)
  expect underlined_rows(player.frame()) == []
  expect bold_on(player.frame(), headings_row)
    == ["Suspect", "HAD", "DRANK", "KEPT", "WORE", "Notebook"]

  _ = player.press("a7")
  expect underlined_rows(player.frame()) == List.filled_by(scrap_count, remains_row)
  expect bold_on(player.frame(), scraps_heading_row)
    == ["What each scrap said, and what was left of it"]
}
