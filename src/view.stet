// What the screen shows, and what each key does.
part proofs/view

import extra/term_ui as ui
import extra/tui { Frame, Key, Style }
import ./clues
import ./desk
import ./game { CaseNumber, Game, Ruling }
import ./mystery { Seat, Series, scrap_count }
import ./pages

// How long the running reader takes over a symbol.
const symbol_time = 250ms

// How many bits the reader is carried by a long move.
const stride = 20

// In characters, which may take several bytes each.
const longest_clue_line = 30

// What the player has typed of a clue, and whether they've just been told that it isn't one.
data ClueLine { typed: Text = "", is_no_clue: Bool = false }

type Mode =
  | story_page
  | piecing_page
  | paused
  | running
  | writing(ClueLine)
  | accusing
  | verdict(Seat)

// Whether q is a key like any other here. Everywhere else it quits.
fn Mode.takes_q(self) -> Bool { self is :accusing | :writing(_) }

pub type App {
  game: Game,
  mode: Mode = :story_page,
  // The answer to a written clue, which shows until the player goes on.
  ruling: Ruling? = none,
}
  // The verdict shows just when somebody has been accused, and it's about them.
  claim if @mode is :verdict(seat) { @game.accused == some(seat) } else { @game.accused is none }

pub fn App.new(case_number: CaseNumber, series: Series = :ordinary) -> App {
  App { game: Game.new(case_number, series) }
}

// This runs again after every key or timer, so it changes the state only inside a handler.
pub fn show(edit app: App) {
  // A slip of the finger never ends the game while I'm naming a suspect or typing a clue.
  claim if old app.mode is :accusing | :writing(_) { ui.quit never called }

  if not app.mode.takes_q() and ui.is_pressed(:char('q')) { ui.quit() }
  ui.with_size((width, height) => {
    if width < desk.columns or height < desk.rows {
      // The game waits, since it mustn't cost the player anything that they can't see.
      ui.label("Make the window at least {desk.columns} by {desk.rows}.")
    } else {
      show_game(edit app, width)
    }
  })
}

fn show_game(edit app: App, width: Size) {
  ui.canvas((edit frame) => draw(edit frame, app))
  ui.on_event(event => app.handle(event, width))
  if app.mode is :running and ui.every("reader", symbol_time) and not app.game.step() {
    app.mode = :paused
  }
}

fn draw(edit frame: Frame, app: App) {
  match app.mode {
    :story_page => pages.draw_story_page(edit frame, app.game.dealt)
    :piecing_page => pages.draw_piecing_page(edit frame)
    :paused | :running => {
      desk.draw(edit frame, app.game)
      desk.draw_writing_hint(edit frame)
      if app.ruling is some(ruling) { desk.draw_ruling(edit frame, ruling) }
    }
    :writing(line) => {
      desk.draw(edit frame, app.game)
      desk.draw_clue_line(edit frame, line.typed)
    }
    :accusing => {
      desk.draw(edit frame, app.game)
      desk.draw_payout(edit frame, app.game)
    }
    :verdict(accused) => pages.draw_verdict(edit frame, app.game, accused)
  }

  frame.put(1, desk.rows - 1, help(app.mode), Style { color: :cyan, bold: app.mode is :accusing })
}

fn help(mode: Mode) -> Str {
  match mode {
    :story_page => "Enter next page  q quit"
    :piecing_page => "Enter go to the desk  q quit"
    :paused => "←→[]↑↓ move  Space read  Enter step  1-8 cross off  a accuse  ? help  q quit"
    :running => "←→[]↑↓ move  Space stop  Enter step  1-8 cross off  a accuse  ? help  q quit"
    :writing(line) if line.is_no_clue => "That's no clue. Correct it, or press Esc."
    :writing(_) => "Type it from its verb on.  Enter submit  Backspace delete  Esc close"
    :accusing => "Who did it? Press their number, or Esc to think again. You get one guess."
    :verdict(_) => "n next case  q quit"
  }
}

// Gives an event to the screen that's showing, and returns whether it was taken. One that isn't
// goes on to term_ui, which quits at Ctrl-C.
fn App.handle(edit self, event: tui.Event, width: Size) -> Bool {
  // On every screen, an event that isn't taken changes nothing.
  claim result or identical(self, old self)

  // Rule 14: until the case is over, no key or click loses a certain letter.
  claim if old @mode is not :verdict(_) { @game.keeps_sure_letters_of(old @game) }

  // The reader, rule 13: no click reads or costs anything, and no key but Space and Enter.
  claim if old @mode is not :verdict(_) and event is not :key(:enter | :char(' '), :plain) {
    @game.notes == old @game.notes
      and @game.letters_read == old @game.letters_read
      and @game.reward() == old @game.reward()
  }

  // Only Space starts it. Nothing else moves it and leaves it running.
  claim if @mode is :running and event is not :key(:char(' '), :plain) {
    old @mode is :running
      and @game.selected == old @game.selected
      and @game.reader.at == old @game.reader.at
  }

  // Every move stops it, even one that goes nowhere.
  claim if old @mode is :running and is_move(event, old @game, width) { @mode is :paused }

  // The clue's line: while it's open, only Enter can change the game.
  claim if old @mode is :writing(_) and event is not :key(:enter, :plain) { @game == old @game }

  // The question, rule 6: nothing spends my guess but a number, when I'm asked who did it.
  claim if old @game.accused is none and @game.accused is some(seat) {
    old @mode is :accusing and event is :key(key, :plain) and seat_for(key) == some(seat)
  }

  // It's open for one key. A number answers it, and any other takes it back and does nothing else.
  claim if old @mode is :accusing and event is :key(_, _) | :unknown(_) {
    if event is :key(:char('1'..='8'), :plain) {
      @mode is :verdict(_)
    } else {
      result and @mode is :paused and @game == old @game and @ruling == old @ruling
    }
  }

  // The verdict, rule 5: the only key that wins is the culprit's number, when I'm asked who did it.
  claim if old @mode is not :verdict(_) {
    @game.is_won()
      == (old @mode is :accusing
        and event is :key(key, :plain)
        and seat_for(key) == some(old @game.dealt.culprit))
  }

  // After it, n deals the next number of the series, and 0 follows the last.
  claim if old @mode is :verdict(_) and event is :key(:char('n'), :plain) {
    @game.dealt.number == (old @game.dealt.number + 1) % 4_294_967_296
      and @game.dealt.series == old @game.dealt.series
  }

  match @mode {
    :story_page | :piecing_page => @handle_in_briefing(event)
    :paused | :running => @handle_at_desk(event, width)
    :writing(line) => @handle_on_clue_line(line, event)
    :accusing => @handle_at_question(event)
    :verdict(_) => @handle_at_verdict(event)
  }
}

spec fn is_move(event: tui.Event, game: Game, width: Size) -> Bool {
  match event {
    :key(:left | :right, :plain | :shift) => true
    :key(:up | :down | :home | :page_up | :page_down | :char('[' | ']'), :plain) => true
    :mouse(click) =>
      click.act is :press(:left) and desk.spot_at(game, width, click.column, click.row) is not none
    else => false
  }
}

fn App.handle_in_briefing(edit self, event: tui.Event) -> Bool {
  proved require @mode is :story_page | :piecing_page

  if event is not :key(_, :plain) | :key(:left | :right, :shift) { return false }
  @mode = if @mode is :story_page { :piecing_page } else { :paused }
  true
}

fn App.handle_at_desk(edit self, event: tui.Event, width: Size) -> Bool {
  proved require @mode is :paused | :running

  match event {
    :key(:left, :plain) => @move_reader(-1)
    :key(:right, :plain) => @move_reader(1)
    :key(:page_up | :char('['), :plain) | :key(:left, :shift) => @move_reader(-stride)
    :key(:page_down | :char(']'), :plain) | :key(:right, :shift) => @move_reader(stride)
    :key(:home, :plain) => @move_reader(-@game.reader.at)
    :key(:up, :plain) => @change_scrap(-1)
    :key(:down, :plain) => @change_scrap(1)
    :mouse(click) if click.act is :press(:left) => {
      (index, bit) = desk.spot_at(@game, width, click.column, click.row) else return false
      @game.drop_reader(index, bit)
      @mode = :paused
    }
    :key(:char(' '), :plain) => @mode = if @mode is :paused and @game.step() {
      :running
    } else {
      :paused
    }
    :key(:enter, :plain) => {
      _ = @game.step()
      @mode = :paused
    }
    :key(:char('?'), :plain) => @mode = :story_page
    :key(:char('w'), :plain) => @mode = :writing(ClueLine {})
    :key(:char('a'), :plain) => @mode = :accusing
    :key(key, :plain) => @game.cross_off(seat_for(key) else return false)
    else => return false
  }

  @ruling = none
  true
}

fn App.move_reader(edit self, bits_along: Int) {
  proved require @mode is :paused | :running

  @game.drop_reader(@game.selected, @game.reader.at + bits_along)
  @mode = :paused
}

fn App.change_scrap(edit self, scraps_down: Int) {
  proved require @mode is :paused | :running

  @game.change_scrap((@game.selected + scraps_down).floor_mod(scrap_count))
  @mode = :paused
}

// Every character is text here, even q.
fn App.handle_on_clue_line(edit self, line: ClueLine, event: tui.Event) -> Bool {
  proved require @mode is :writing(_)

  match event {
    :key(:char(typed), :plain) => @mode = :writing(line.with_more("{typed}"))
    :paste(text) => @mode = :writing(line.with_more(text))
    // Some terminals send Ctrl-H for Backspace.
    :key(:backspace, :plain) | :key(:char('h'), :ctrl) => @mode = :writing(line.without_last())
    :key(:enter, :plain) => if clues.parse(line.typed) is some(clue) {
      @ruling = @game.write(clue)
      @mode = :paused
    } else {
      @mode = :writing(ClueLine { ..line, is_no_clue: true })
    }
    _ if begins_with_escape(event) => @mode = :paused
    else => return false
  }

  true
}

// Esc and a quick next key arrive as one event, which is usually that key with Alt.
fn begins_with_escape(event: tui.Event) -> Bool {
  match event {
    :key(:escape, :plain) => true
    :key(_, mods) => mods.has_alt
    :unknown(bytes) => bytes.starts_with("\x1b")
    else => false
  }
}

// A paste may have line breaks or tabs, which count as spaces.
fn ClueLine.with_more(self, text: Str) -> ClueLine {
  var typed = @typed
  for char in text.chars {
    if typed.char_count() >= longest_clue_line { break }
    typed.push_char(if char is '\t'..='\r' { ' ' } else { char })
  }

  ClueLine { typed }
}

fn ClueLine.without_last(self) -> ClueLine {
  var typed = @typed
  _ = typed.pop()
  ClueLine { typed }
}

fn App.handle_at_question(edit self, event: tui.Event) -> Bool {
  proved require @mode is :accusing

  match event {
    :key(key, :plain) if seat_for(key) is some(seat) => {
      @game.accuse(seat)
      @mode = :verdict(seat)
    }
    // This includes q and Ctrl-C, and Esc with a quick next key, which may arrive as unknown bytes.
    :key(_, _) | :unknown(_) => @mode = :paused
    else => return false
  }

  true
}

fn seat_for(key: Key) -> Seat? {
  claim every seat in 0..8 {
    (result == some(seat)) == (key is :char(typed) and Int(typed) == Int('1') + seat)
  }

  :char(typed) = key else return none
  Seat.of(Int(typed) - Int('1'))
}

fn App.handle_at_verdict(edit self, event: tui.Event) -> Bool {
  if event is not :key(:char('n'), :plain) { return false }
  next = CaseNumber.wrap(@game.dealt.number + 1)
  self = App { game: Game.new(next, @game.dealt.series), mode: :paused }
  true
}
