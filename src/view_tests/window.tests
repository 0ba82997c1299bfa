// The game waits while the window is too small.
import ../view { Input, Player }
import ./keys { ctrl_c, enter, space }

test "a small window is asked to grow" {
  var player = Player.new()
  player.resize((60, 20))
  expect player.screen().contains("at least 80 by 24")
}

test "a running reader waits while the window is too small, and then goes on" {
  var player = Player.new()
  expect player.press(space).contains("1 letter read")
  player.resize((79, 24))
  player.wait(8)
  player.resize((80, 24))
  expect player.screen().contains("1 letter read")
  player.wait(2)
  expect player.screen().contains("3 letters read")
}

test "nothing changes the game while the window is too small to show it" (inputs: List<Input>) {
  var player = Player.new()
  before = player.press(each("", space, "?", "?" + enter, "a", "a1", "wkept"))
  player.resize(each((79, 24), (80, 23)))
  for input in inputs.first_items(25) { expect player.give(input).contains("at least 80 by 24") }

  player.resize((80, 24))
  expect player.screen() == before
}

test "a window that's too small takes no accusation, but q still quits" {
  var player = Player.new()
  player.resize((80, 23))
  _ = player.press("a1q")
  expect player.game().accused is none and player.session.has_quit()
}

test "q does nothing while the window is too small to show the question" {
  var player = Player.new(7)
  desk_screen = player.screen()
  _ = player.press("a")
  player.resize((60, 20))
  _ = player.press("q")
  expect not player.session.has_quit()

  player.resize((80, 24))
  expect player.screen().contains("Who did it?")
  expect player.press("q") == desk_screen and not player.session.has_quit()
  _ = player.press("q")
  expect player.session.has_quit()
}

test "Ctrl-C quits while the window is too small to show the question" {
  var player = Player.new(7)
  _ = player.press("a")
  player.resize((60, 20))
  _ = player.press(ctrl_c)
  expect player.session.has_quit()
}
