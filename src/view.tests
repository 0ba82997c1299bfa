// The Player that the tests in view_tests/ use, and the tests that try any key on a screen.
import ./helpers { proved_by_rule }
import ./view_tests/keys {
  backspace, down, enter, esc, keystrokes, left, read_letters, right, right_by, space, up,
}

// A Session runs the view with no terminal.
pub type Player { pub app: App, pub session: ui.Session }

// Takes up a game as it stands, in a new window of 80 by 24.
pub fn Player.of(take app: App) -> Player { Player { app, session: ui.Session.new((80, 24)) } }

// Begins a case at the desk, past the briefing.
pub fn Player.new(number: CaseNumber = 1929, series: Series = :ordinary) -> Player {
  Player.of(App { game: Game.new(number, series), mode: :paused })
}

// Tests also set a scene through this, since drawing the desk after each key is slow.
pub fn Player.game(self) -> edit Game { @app.game }

pub fn Player.is_paused(self) -> Bool { @app.mode is :paused }
pub fn Player.is_running(self) -> Bool { @app.mode is :running }

pub fn Player.frame(edit self) -> Frame {
  @session.render((edit provider) => with ui.View = edit provider { show(edit @app) })
}

pub fn Player.screen(edit self) -> Text { @frame().text() }

// Types the keys, and returns the screen.
pub fn Player.press(edit self, keys: Str) -> Text {
  @session.send_keys(keys)
  @screen()
}

// Writes a clue on the clue's line and submits it.
pub fn Player.write(edit self, text: Str) -> Text { @press("w{text}" + enter) }

pub fn Player.click(edit self, column: Int, row: Int) -> Text {
  @session.send_event(:mouse(tui.MouseEvent { act: :press(:left), column, row, mods: :plain }))
  @screen()
}

pub fn Player.send(edit self, event: tui.Event) -> Frame {
  @session.send_event(event)
  @frame()
}

// Draws at once, as `ui.run` does.
pub fn Player.resize(edit self, size: (Int, Int)) {
  @session.resize(size)
  _ = @screen()
}

// Lets as much time pass as a running reader takes over this many symbols.
pub fn Player.wait(edit self, symbols: Size) {
  for _ in 0..symbols {
    @session.advance(symbol_time)
    _ = @screen()
  }
}

pub type Input = key(u8) | click(u8, u8) | wait

// Returns the screen that follows.
pub fn Player.give(edit self, input: Input) -> Text {
  keys: List<Text> = [
    up,
    down,
    right,
    left,
    "[",
    "]",
    right_by(180),
    space,
    enter,
    "?",
    "a",
    "1",
    "n",
    "w",
    esc,
    backspace,
    "wkept a hen" + enter,
  ]
  match input {
    :key(pick) => @press(keys[pick % keys.size])
    :click(column, row) => @click(column % 80, row % 24)
    :wait => {
      @wait(2)
      @screen()
    }
  }
}

// The sentences that what I've read proves, by the slow model.
pub fn Player.provable(self) -> List<Text> {
  @game().notes.flat_map(readings => proved_by_rule(readings)).sorted()
}

// Ctrl-C counts, since it quits.
fn has_use_at_desk(event: tui.Event) -> Bool {
  match event {
    :key(:char(typed), :plain) => "[] 12345678aw?q".contains("{typed}")
    :key(key, :plain) =>
      key is :left | :right | :up | :down | :home | :page_up | :page_down | :enter
    else => event is :key(:left | :right, :shift) | :key(:char('c'), :ctrl)
  }
}

test "q quits from the briefing, the desk and the verdict" {
  var player = Player.new()
  _ = player.press(each("", space, "?", "?" + enter, "aq", "a1") + "q")
  expect player.session.has_quit()
}

test "no keys or clicks break the screen" (inputs: List<Input>) {
  var player = Player.new()
  for input in inputs.first_items(25) {
    screen = player.give(input)
    expect screen.contains(match player.app.mode {
      :writing(_) => "Clue: the thief"
      :accusing => "Who did it?"
      else => "q quit"
    })
  }
}

test "a key that has no use at the desk changes nothing on the screen" {
  var player = Player.new(7)
  _ = player.press(each(read_letters(2) + "wkept a cat" + enter, space))
  before = player.frame().runs()
  strays = keystrokes().filter(event => not has_use_at_desk(event))
  wrong = strays.first_where(event => player.send(event).runs() != before)
  expect wrong == none and not player.session.has_quit()
}
