// What each key does at "Who did it?"
import ../view { Player }
import ./keys { enter, esc, keystrokes, left, read_letters, space }
import ./screen { notebook_on }

test "a number crosses a suspect off, and accuses them only after a" {
  var player = Player.new()
  _ = player.press("39")
  expect player.game().is_crossed_off == [false, false, true, false, false, false, false, false]
  expect player.press("a").contains("Who did it?")
  _ = player.press("x3")
  expect player.game().accused is none and not player.game().is_crossed_off[2]
  _ = player.press("a8")
  expect player.game().accused == 7
}

// This goes through the whole view, where a shortcut could take a key before `handle` sees it.
test "any key but a suspect's number takes the question back, and does nothing else" {
  var player = Player.new(7)
  _ = player.press(read_letters(3) + "3")
  before = player.frame().runs()
  others = keystrokes().filter(event => event is not :key(:char('1'..='8'), :plain))
  wrong = others.first_where(event => {
    player.session.send_keys("a")
    player.send(event).runs() != before or player.session.has_quit()
  })

  expect wrong == none
}

test "q takes the question back, and I keep my notebook" {
  var player = Player.new(7)
  before = player.press(read_letters(20))
  expect notebook_on(before) == ["WORE PINK."] and before.contains("Reward $940")
  screen = player.press("aq")
  expect not player.session.has_quit() and screen == before

  verdict = player.press("a7")
  expect verdict.contains("CASE 7 CLOSED") and verdict.contains("earned $235.")
  _ = player.press("q")
  expect player.session.has_quit()
}

// A terminal delivers Esc and a key that follows it quickly as one key, with Alt.
test "Esc takes the question back, even if another key follows at once" {
  var player = Player.new()
  expect player.press("a").contains("Who did it?")
  expect not player.press(esc + each("3", space, enter, "[", "]", left, "[3", "[[", "[ "))
    .contains("Who did it?")
  _ = player.press("5")
  expect player.game().accused is none and player.game().is_crossed_off[4]
}
