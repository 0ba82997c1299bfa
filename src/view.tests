import ./code
import ./game { ScrapIndex }
import ./helpers {
  Glyph, glyphs_on, marked_row, marked_up, proved_by_rule, read_everything, read_scrap,
}
import ./scrap { Reading }
import ./view_tests/keys {
  backspace, down, enter, esc, home, keystrokes, left, left_by, read_letters,
  read_second_scrap_of_101, right, right_by, space, up,
}
import ./view_tests/screen {
  alibi_row, doubt_sample_row, evidence_on, evidence_rows, example_letters_row, footnote_row,
  header_row, headings_row, headline_row, letters_row, line_up_on, line_up_rows, lines_of,
  notebook_on, pay_row, remains_row, reward_on, scrap_row, scraps_heading_row, status_row,
  suspects_left_on, text_on, written_row,
}

// A Session runs the view with no terminal.
pub type Player { pub app: App, pub session: ui.Session }

// Takes up a game as it stands, in a new window of 80 by 24.
pub fn Player.of(take app: App) -> Player { Player { app, session: ui.Session.new((80, 24)) } }

// Begins a case at the desk, past the briefing.
pub fn Player.new(number: CaseNumber = 1929, series: Series = :ordinary) -> Player {
  Player.of(App { game: Game.new(number, series), mode: :paused })
}

// Tests also set a scene through this, since drawing the desk after each key is slow.
pub fn Player.game(self) -> edit Game { @app.game }

pub fn Player.is_paused(self) -> Bool { @app.mode is :paused }
pub fn Player.is_running(self) -> Bool { @app.mode is :running }

pub fn Player.frame(edit self) -> Frame {
  @session.render((edit provider) => with ui.View = edit provider { show(edit @app) })
}

pub fn Player.screen(edit self) -> Text { @frame().text() }

// Types the keys, and returns the screen.
pub fn Player.press(edit self, keys: Str) -> Text {
  @session.send_keys(keys)
  @screen()
}

// Writes a clue on the clue's line and submits it.
pub fn Player.write(edit self, text: Str) -> Text { @press("w{text}" + enter) }

pub fn Player.click(edit self, column: Int, row: Int) -> Text {
  @session.send_event(:mouse(tui.MouseEvent { act: :press(:left), column, row, mods: :plain }))
  @screen()
}

pub fn Player.send(edit self, event: tui.Event) -> Frame {
  @session.send_event(event)
  @frame()
}

// Draws at once, as `ui.run` does.
pub fn Player.resize(edit self, size: (Int, Int)) {
  @session.resize(size)
  _ = @screen()
}

// Lets as much time pass as a running reader takes over this many symbols.
pub fn Player.wait(edit self, symbols: Size) {
  for _ in 0..symbols {
    @session.advance(symbol_time)
    _ = @screen()
  }
}

pub type Input = key(u8) | click(u8, u8) | wait

// Returns the screen that follows.
pub fn Player.give(edit self, input: Input) -> Text {
  keys: List<Text> = [
    up,
    down,
    right,
    left,
    "[",
    "]",
    right_by(180),
    space,
    enter,
    "?",
    "a",
    "1",
    "n",
    "w",
    esc,
    backspace,
    "wkept a hen" + enter,
  ]
  match input {
    :key(pick) => @press(keys[pick % keys.size])
    :click(column, row) => @click(column % 80, row % 24)
    :wait => {
      @wait(2)
      @screen()
    }
  }
}

// The sentences that what I've read proves, by the slow model.
pub fn Player.provable(self) -> List<Text> {
  @game().notes.flat_map(readings => proved_by_rule(readings)).sorted()
}

test "a game opens on the briefing, and ? brings it back" {
  var player = Player.of(App.new(1929))
  expect player.screen().contains("October 1929") and player.screen().contains("╰─r──╯╰A─╯╰T─╯")
  expect player.press(enter).contains("Cold cases")
  expect player.press(enter).contains("0 letters read")
  expect player.press("?").contains("October 1929")
}

test "the number beside the culprit's name wins, and every other loses" {
  var player = Player.new()
  number = each(1..=8)
  culprit = player.game().dealt.suspects[player.game().dealt.culprit].name
  is_right = player.screen().contains(" {number} {culprit}")
  verdict = player.press(enter + "a{number}")
  expect verdict.contains(if is_right { "{culprit} goes quietly" } else { "It was {culprit}" })
  expect verdict.contains("You read 1 letter and earned ${if is_right { 124 } else { 0 }}.")
  expect player.press("a1 ") == verdict
  expect player.press("n").contains("Case 1930") and player.game().letters_read == 0
}

test "after the last case that --case takes, n deals case 0" {
  var player = Player.new(4_294_967_295), first = Player.new(0)
  expect player.press("a1n") == first.screen()
  expect player.game().dealt == mystery.deal(0)
}

test "q quits from the briefing, the desk and the verdict" {
  var player = Player.new()
  _ = player.press(each("", space, "?", "?" + enter, "aq", "a1") + "q")
  expect player.session.has_quit()
}

test "no keys or clicks break the screen" (inputs: List<Input>) {
  var player = Player.new()
  for input in inputs.first_items(25) {
    screen = player.give(input)
    expect screen.contains(match player.app.mode {
      :writing(_) => "Clue: the thief"
      :accusing => "Who did it?"
      else => "q quit"
    })
  }
}

test "the whole crime fits on the briefing and on the desk" (number: u16) {
  var player = Player.of(App.new(number))
  crime = player.game().dealt.crime
  expect player.screen().contains(crime) and player.press(enter + enter).contains(crime)
}

test "the notebook and the line-up on the screen leave one suspect, whose number wins" (
  number: u32,
) {
  var player = Player.new(number)
  read_everything(edit player.game())
  remaining = suspects_left_on(player.screen())
  expect remaining.size == 1

  verdict = player.press("a{remaining[0].key}")
  expect verdict.contains("CASE {number} CLOSED")
    and verdict.contains("{remaining[0].name} goes quietly")
}

// Accuses each suspect in a copy of the game, whose notebook has to have solved the case. Expects a
// loss just when a clue there clears them, with such a clue as their alibi. Returns the verdicts.
fn accuse_everyone(edit solver: Player, title: Str) -> List<Text> {
  desk_screen = solver.screen()
  expect suspects_left_on(desk_screen).size == 1
  line_up_on(desk_screen).map(listed => {
    var player = Player.of(solver.app)
    verdict = player.press("a{listed.key}")
    alibis = notebook_on(desk_screen).filter(clue => listed.is_cleared_by(clue))
    expect text_on(verdict, headline_row)
      == "{title} {if alibis.is_empty() { "CLOSED" } else { "BUNGLED" }}"
    expect alibis.is_empty() or alibis.any(alibi => {
      text_on(verdict, alibi_row)
        == "{listed.name} walks free, because the thief {alibi.trim_suffix("*")}"
    })

    verdict
  })
}

test "whoever is wrongly accused is cleared by a clue that I could have read" (number: u32) {
  var solver = Player.new(number)
  read_everything(edit solver.game())
  notebook = notebook_on(solver.screen())
  expect notebook.all(clue => not clue.ends_with("*"))

  pieced = solver.provable().filter(clue => not notebook.has(clue)).map(clue => "{clue}*")
  for verdict in accuse_everyone(edit solver, "CASE {number}") {
    evidence = evidence_on(verdict)
    expect evidence[..notebook.size] == notebook and evidence[notebook.size..].sorted() == pieced
    expect text_on(verdict, evidence_rows[0]).starts_with("Survived:")
    expect text_on(verdict, footnote_row).is_empty() == pieced.is_empty()
  }
}

// Reads a clue, goes back over some of it with a reader that's in doubt, and crosses two people
// off.
fn Player.investigate(edit self) -> Text {
  @press(down + right_by(100) + read_letters(24) + left_by(63) + read_letters(3) + "23")
}

test "the whole desk, partway through a case" {
  var player = Player.new()
  expect lines_of(player.investigate()) == [
    " TORN TICKER TAPE MYSTERY   Case 1929             27 letters read   Reward $919",
    " Somebody took the closing bell from the Hotel Meridian.",
    "                                        ▼ bit 154",
    "▄▄▄▄▄▄▄▄▄▄▄▄▄▄▄▄▄▄▄▄▄▄▄▄▄▄▄▄▄▄▄▄▄▄▄▄▄▄▄▄▄▄▄▄▄▄▄▄▄▄▄▄▄▄▄▄▄▄▄▄▄▄▄▄▄▄▄▄▄▄▄▄▄▄▄▄▄▄▄▄",
    "01011110011000011000110111010111100010110110010011001111100111000111100101110110",
    "▀▀▀▀▀▀▀▀▀▀▀▀▀▀▀▀▀▀▀▀▀▀▀▀▀▀▀▀▀▀▀▀▀▀▀▀▀▀▀▀▀▀▀▀▀▀▀▀▀▀▀▀▀▀▀▀▀▀▀▀▀▀▀▀▀▀▀▀▀▀▀▀▀▀▀▀▀▀▀▀",
    "─.──╯╰╯╰T─╯╰─H──╯╰─I─╯╰E╯    ╰╯╰╯╰──k──╯╰E╯╰──P──╯╰T─╯╰╯╰─N─╯╰─O──╯╰╯╰─C──╯╰A─╯╰",
    " 0001011 = 5+13 = 18 → k                  Doubtful, but 011 puts it in step.",
    "",
    "   |▆▁▁▒▒▒▁▁▁▆|▁▁▁▁▁▁▁▆▅▅▆▅▃▆▃▆▆▅▆▃▆▅▅▆▅▃▅▆▅▃▅▅▃▃▅▆▃▃▃▃▁▁▁▁▁▁▁▁|",
    " » |▁▆▁▅|▁▁▆▅▆▅▃▒▒▒▅▅▒aat. THIEF KEPT NO CAT. ▃▆▁▁▁▁▁▁▁▅▅▆▁▁▁▁▁▁▁▁|",
    "   |▅▆▅▃▅▆▅▃▅▅▃▆▆▃▃▃▆▁▁|▁▁▅▅▆▁▁▁▁▁▒▒▃▆▅▆▅▃▃▅▅▅▅▆▃▅▃▃▃▅▅▆▁▁▁▁▁▁▁|",
    "   |▆▅▁▁▁▁▁▁▁▅|▅▆▅▅▆▃▆▅▆▃▆▃▆▅▅▅▅▆▃▆▅▒▒▒▒▒▆▃▃▁▁▁▁▒▒▒▁▃▃▁▁▁▁▁|",
    "",
    "   Suspect           HAD     DRANK   KEPT    WORE       Notebook  w write clue",
    " 1 Miss Abara        CAGE    RUM     RAT     SILK       KEPT NO CAT.",
    " 2 Mr. Eastlake   x  CAGE    MEAD    CAT     SILK",
    " 3 Mme. Fontaine  x  CAGE    MEAD    CAT     MINK",
    " 4 Count Kovacs      CAGE    WINE    HEN     MINK",
    " 5 Sister Lucia      CAGE    MEAD    RAT     PINK",
    " 6 Nurse Novak       CAKE    WINE    RAT     MINK",
    " 7 Chef Ortega       CAPE    RUM     HEN     MINK",
    " 8 Rev. Pym          CAGE    MEAD    HEN     PINK",
    " ←→[]↑↓ move  Space read  Enter step  1-8 cross off  a accuse  ? help  q quit",
  ]
}

test "the whole verdict, after a wrong guess" {
  var player = Player.new()
  _ = player.investigate()
  expect lines_of(player.press("a2")) == [
    " CASE 1929 BUNGLED",
    "",
    " Mr. Eastlake walks free, because the thief KEPT A RAT.",
    " It was Miss Abara, who is halfway to Havana.",
    "",
    " You read 27 letters and earned $0. Rank: Back on Traffic Duty.",
    "",
    " What each scrap said, and what was left of it",
    "  PA 409+7 UP 353-9 THIEF KEPT A RAT. THIEF DRANK NO WINE. WU 340-1",
    " | a 4#+7 |  353-9 THIEF KEPT A RAT. THIEF DRANK NO WINE. WU 340-▁|",
    "",
    "  NY 252-7 THIEF KEPT NO HEN. THIEF KEPT NO CAT. X 187-2 RCA 276-6",
    " |4 2i|7 THIEF Keees nO cat. THIEF KEPT NO CAT. X 187-2 RCA 276-▁|",
    "",
    "  THIEF DRANK NO MEAD. GE 293+9 RCA 381-1 THIEF WORE NO PINK. RCA 170-7",
    " | iEF DRANK NO MEAD. GE #|9 RCA 381#x THIEF WORE NO PINK. RCA 170-▁|",
    "",
    "  BO 405-3 THIEF HAD A CAGE. THIEF HAD NO CAPE. UP 203-4 Z 73-9",
    " |aO 405-3|hIEF HAD A CAGE. THIEF HAD NO cake. UP 20#e4 Z 73-▁|",
    "",
    " Survived:  KEPT A RAT.      DRANK NO WINE.   KEPT NO CAT.     DRANK NO MEAD.",
    "            WORE NO PINK.    HAD A CAGE.",
    "",
    " n next case  q quit",
  ]
}

test "an underlined full stop shows why a clue in capitals isn't in the notebook" {
  var player = Player.new(101)
  expect notebook_on(player.press(read_second_scrap_of_101)) == ["HAD NO CAKE."]
  expect marked_row(player.frame(), scrap_row(1))
    == " » |[ i]EF HAD NO CAKE. THIEF KEPT A HEN[.]|[ 1]19-5 NY 304-[cej]CA 46-▁|"
}

fn underlined(glyphs: [Glyph]) -> Text {
  glyphs.filter(glyph => glyph.is_underlined).map(glyph => "{glyph.mark}").join("")
}

// How a reading has to look. This calls none of the drawing code.
fn glyph_for(reading: Reading) -> Glyph {
  (letter, is_doubtful) = (Char(reading.symbol.letter), reading.trust is not :sure)
  Glyph {
    mark: if is_doubtful { letter.lower_ascii() } else { letter },
    is_underlined: is_doubtful,
  }
}

fn expect_doubt_on_line(frame: Frame, row: Int, readings: [Reading]) {
  glyphs = glyphs_on(frame, row)
  start = glyphs.find_where(glyph => glyph.mark == '|') else panic("a scrap begins with a tear")
  printed = glyphs[start..].filter(glyph => not "|▒▆▅▃▁".contains("{glyph.mark}"))
  expect marked_up(printed) == marked_up(readings.map(glyph_for))
  expect underlined(glyphs) == underlined(printed)
}

// A space is drawn as an empty bracket, so that takes its underline.
fn expect_doubt_under_tape(frame: Frame, row: Int, readings: [Reading]) {
  glyphs = glyphs_on(frame, row)
  var start = 0
  for due in readings.map(glyph_for) {
    size = 1 + (glyphs[start..].find_where(glyph => glyph.mark == '╯') else panic("no bracket"))
    bracket = glyphs[start..start + size]
    drawn = bracket.map(glyph => "{glyph.mark}").join("")
    shown = if due.mark == ' ' { copy drawn.trim() } else { "{due.mark}" }
    expect drawn.contains(shown)
    expect underlined(bracket) == if due.is_underlined { shown } else { "" }
    start += size
  }

  expect start == glyphs.size
}

fn expect_doubt_in_status(frame: Frame, last: Reading?) {
  var expected = ""
  if last is some(reading) and reading.trust is not :sure and reading.symbol.letter != code.blot {
    expected = "{glyph_for(reading).mark}".replace(" ", "space")
  }

  expect underlined(glyphs_on(frame, status_row)) == expected
}

// The window is so wide that the close-up and the lines show all of a scrap.
test "a character is underlined if it's doubtful, and only then, on the desk and the verdict" (
  number: u32,
  index: ScrapIndex,
  drops: List<(u16, u8)>,
) {
  var player = Player.new(number)
  player.resize((900, 24))
  for (bit, letters) in drops.first_items(5) {
    player.game().drop_reader(index, bit % 400)
    for _ in 0..=letters % 70 { _ = player.game().step() }

    frame = player.frame()
    (run, notes) = (player.game().run, player.game().notes[index])
    older = notes.filter(noted => not run.any(new => new.overlaps(noted)))
    expect_doubt_under_tape(
      frame,
      letters_row,
      (older + run).sorted_by(reading => reading.symbol.start),
    )
    expect_doubt_in_status(frame, run.last())
    expect_doubt_on_line(frame, scrap_row(index), notes)
    for row in line_up_rows { expect underlined(glyphs_on(frame, row)) == "" }
  }

  _ = player.press("a1")
  verdict = player.frame()
  for at, piece in player.game().dealt.scraps {
    expect_doubt_on_line(verdict, remains_row(at), piece.read_from(0))
  }

  for row in List.filled_by(scrap_count, written_row) + evidence_rows {
    expect underlined(glyphs_on(verdict, row)) == ""
  }
}

test "the reader's marker leaves an underline as it is" {
  var player = Player.new(101)
  _ = player.press(down + read_letters(3) + home + right_by(each(0, 2, 7)))
  expect marked_row(player.frame(), scrap_row(1)).starts_with(" » |[ i]E")
}

test "a doubtful space is underlined under the close-up, and as a word in the status line" {
  var player = Player.new(101)
  _ = player.press(down + enter)
  expect marked_row(player.frame(), letters_row).trim() == "[╰╯]"
  expect marked_row(player.frame(), status_row).starts_with(" 11 = 1 → [space]  ")
}

test "the briefing's example underlines its doubtful letters, and the legend says why" {
  var player = Player.new()
  row = player.press("?").lines().find_where(line => line.contains("╰")) else panic("no example")
  expect marked_row(player.frame(), row)
    == "  ╰[a]─╯╰─H──╯╰E╯╰╯╰──K──╯╰E╯╰──P──╯╰T─╯╰╯╰A─╯╰╯╰─[r]──╯╰A─╯╰T─╯╰──.──╯"
  expect [2, 3, 4].map(below => marked_row(player.frame(), row + below)) == [
    " THIEF  Capitals are certain. A clue goes in your notebook when all of it is",
    "        certain, so its full stop has to be certain too.",
    " [thief]  Anything underlined is doubtful, even a space. That rat was a cat.",
  ]
}

test "a blind guess earns an eighth of the reward, whoever is crossed off" {
  var player = Player.new(7)
  expect not player.press(each("", "1234568", "ax")).contains("would earn")
  expect player.press("a").contains("The right name would earn $125.")
  expect lines_of(player.press("7"))[..pay_row + 1] == [
    " CASE 7 CLOSED",
    "",
    " Count Kovacs goes quietly. \"I tore that tape up myself!\"",
    " Your notebook still fitted 8 suspects, so the reward was divided by 8.",
    "",
    " You read 0 letters and earned $125. Rank: Patrolman.",
  ]
}

test "what I'm offered and paid follows from the reward, line-up and notebook on the screen" (
  number: u32,
  is_read: [Bool; 4],
) {
  var player = Player.new(number)
  for index in 0..scrap_count {
    if is_read[index] { read_scrap(edit player.game(), index) }
  }

  screen = player.press("a")
  fitting = suspects_left_on(screen).size
  due = max(reward_on(screen) / fitting, 100)
  expect screen.contains("The right name would earn ${due}.")

  verdict = player.press("{player.game().dealt.culprit + 1}")
  expect verdict.contains("earned ${due}. Rank: {game.rank(due)}.")
  expect verdict.contains("still fitted {fitting} suspects") == (fitting > 1)
}

test "the whole briefing" {
  var player = Player.new()
  expect lines_of(player.press("?")) == [
    " TORN TICKER TAPE MYSTERY   New York, October 1929",
    "",
    " Somebody took the closing bell from the Hotel Meridian.",
    " An informer wired what he saw over the stock ticker, in among the prices.",
    " The thief got to the tape first, and four scraps are all that's left.",
    " Every letter's code ends in 11. Drop the reader anywhere, and it may print",
    " nonsense, but once it has passed a clean 011 it's in step until it meets",
    " a smudge or a tear. Here it was dropped inside the first letter:",
    " ▄▄▄▄▄▄▄▄▄▄▄▄▄▄▄▄▄▄▄▄▄▄▄▄▄▄▄▄▄▄▄▄▄▄▄▄▄▄▄▄▄▄▄▄▄▄▒▒▄▄▄▄▄▄▄▄▄▄▄▄▄▄▄▄▄▄",
    " 010110000110111100010110110010011001111101111010011101100110101011",
    " ▀▀▀▀▀▀▀▀▀▀▀▀▀▀▀▀▀▀▀▀▀▀▀▀▀▀▀▀▀▀▀▀▀▀▀▀▀▀▀▀▀▀▀▀▀▀▒▒▀▀▀▀▀▀▀▀▀▀▀▀▀▀▀▀▀▀",
    "  ╰a─╯╰─H──╯╰E╯╰╯╰──K──╯╰E╯╰──P──╯╰T─╯╰╯╰A─╯╰╯╰─r──╯╰A─╯╰T─╯╰──.──╯",
    "",
    " THIEF  Capitals are certain. A clue goes in your notebook when all of it is",
    "        certain, so its full stop has to be certain too.",
    " thief  Anything underlined is doubtful, even a space. That rat was a cat.",
    " ▒▒▒▒▒  A smudge, where bits may have flipped. # is a code that's no letter.",
    "   |    A tear, where bits are gone.",
    " ▆▅▆▁▁  Tape that you haven't read. Words stand tall, and prices lie flat.",
    " Every letter that you read takes $3 off the reward, and you get one guess.",
    " The right name earns the reward divided by the number of suspects who fit",
    " every clue in your notebook, and never less than $100.",
    " ← → move the reader a bit, [ ] further, and ↑ ↓ to another scrap. Or click.",
    " Enter next page  q quit",
  ]
  expect lines_of(player.press(enter)) == [
    " TORN TICKER TAPE MYSTERY   New York, October 1929",
    "",
    " Piecing a clue together",
    " Only whole clues go in your notebook by themselves. If you can tell what a",
    " damaged one said, press w at the desk, type it and press Enter.",
    "",
    " A clue is one of 24 sentences, such as KEPT A HEN or DRANK NO RUM, and the",
    " command `ticker clues` lists them. It's proved when an unbroken run of",
    " certain letters that you've read holds a piece of it that no other has.",
    ` So "O H" proves KEPT NO HEN, but " HEN." proves nothing. The run may take`,
    " several drops. Doubtful and unread letters never count.",
    "",
    " A proved clue goes in free, marked *, and counts toward your pay.",
    " Any other is refused, true or not, and takes $30 off the reward.",
    " A clue that you have already, or text that's no clue, costs nothing.",
    "",
    " Cold cases",
    " `ticker play --cold` deals from a second series, with its own numbers. There",
    " the whole clues leave at least three suspects, and you have to piece others",
    " together to find the culprit. Pay and ranks are the same.",
    "",
    " To carry on, put the reader just after a letter that you've read, and it's",
    " in step at once, if clean tape shows that the next one begins there.",
    " Enter go to the desk  q quit",
  ]
}

// Reads everything, and writes each clue that's proved. Returns the desk.
fn Player.solve_cold_case(edit self) -> Text {
  read_everything(edit @game())
  expect suspects_left_on(@screen()).size >= 3
  for clue in @provable() { _ = @write(clue) }

  @screen()
}

test "the last cold case is solved by piecing, pays in full, and is followed by cold case 0" {
  var player = Player.new(4_294_967_295, :cold), first = Player.new(0, :cold)
  screen = player.solve_cold_case()
  remaining = suspects_left_on(screen)
  reward = 1000 - 3 * player.game().letters_read
  expect remaining.size == 1 and screen.contains("Reward ${reward}")
  expect screen.starts_with(" TORN TICKER TAPE MYSTERY   Cold case 4294967295 ")

  verdict = player.press("a{remaining[0].key}")
  expect verdict.contains("COLD CASE 4294967295 CLOSED") and verdict.contains("earned ${reward}.")
  expect player.press("n") == first.screen() and first.screen().contains("Cold case 0 ")
  expect player.game().dealt == mystery.deal(0, :cold)
}

test "in a cold case, one suspect is left, and each other has an alibi that I could prove" (
  number: u32,
) {
  var solver = Player.new(number, :cold)
  notebook = notebook_on(solver.solve_cold_case())
  for verdict in accuse_everyone(edit solver, "COLD CASE {number}") {
    expect evidence_on(verdict).sorted() == notebook.sorted()
  }
}

test "a long tally doesn't run into a long title" {
  var player = Player.new(4_294_967_295, :cold)
  while player.game().letters_read < 1000 { read_everything(edit player.game()) }

  expect text_on(player.screen(), header_row).words().list().join(" ")
    == "Cold case 4294967295 {player.game().letters_read.with_commas()} letters read Reward $100"
}

// Ctrl-C counts, since it quits.
fn has_use_at_desk(event: tui.Event) -> Bool {
  match event {
    :key(:char(typed), :plain) => "[] 12345678aw?q".contains("{typed}")
    :key(key, :plain) =>
      key is :left | :right | :up | :down | :home | :page_up | :page_down | :enter
    else => event is :key(:left | :right, :shift) | :key(:char('c'), :ctrl)
  }
}

test "a key that has no use at the desk changes nothing on the screen" {
  var player = Player.new(7)
  _ = player.press(each(read_letters(2) + "wkept a cat" + enter, space))
  before = player.frame().runs()
  strays = keystrokes().filter(event => not has_use_at_desk(event))
  wrong = strays.first_where(event => player.send(event).runs() != before)
  expect wrong == none and not player.session.has_quit()
}

fn underlined_rows(frame: Frame) -> List<Int> {
  rows = frame.runs()
  List.filled_by(rows.size, row => row).filter(row => rows[row].any(run => run.style.underline))
}

fn bold_on(frame: Frame, row: Int) -> List<Text> {
  frame.runs()[row].filter(run => run.style.bold).map(run => copy run.text)
}

test "headings are bold, and aren't underlined" {
  var player = Player.new(7)
  expect underlined_rows(player.frame()) == []
  expect bold_on(player.frame(), headings_row)
    == ["Suspect", "HAD", "DRANK", "KEPT", "WORE", "Notebook"]

  _ = player.press("a7")
  expect underlined_rows(player.frame()) == List.filled_by(scrap_count, remains_row)
  expect bold_on(player.frame(), scraps_heading_row)
    == ["What each scrap said, and what was left of it"]
}

// Other tests say which characters are underlined within these rows.
test "on every screen, only the rows for the reader's letters have an underline" (
  number: u32,
  series: Series,
  is_all_read: Bool,
  accused: Seat,
) {
  var player = Player.new(number, series)
  if is_all_read { read_everything(edit player.game()) }

  at_desk = [letters_row, status_row] + List.filled_by(scrap_count, scrap_row)
  tour: List<(Text, List<Int>)> = [
    ("", at_desk),
    (space, at_desk),
    ("?", [example_letters_row, doubt_sample_row]),
    (enter, []),  // The briefing's second page
    (enter, at_desk),
    ("wkept a", at_desk),
    (enter, at_desk),
    (" hen" + enter, at_desk),
    ("a", at_desk),
    ("{accused + 1}", List.filled_by(scrap_count, remains_row)),
  ]
  for (keys, allowed) in tour {
    _ = player.press(keys)
    expect underlined_rows(player.frame()).filter(row => not allowed.has(row)) == []
  }
}
