// If this has to change, then so does the first game in README.md.
import ../view { App, Player }
import ./keys { down, enter, home, read_letters, space }
import ./screen { bit_on, notebook_on, pay_row, reward_on, scrap_row, suspects_left_on, text_on }

fn numbers_left_on(desk_screen: Str) -> List<Text> {
  suspects_left_on(desk_screen).map(listed => listed.key)
}

// Runs the reader from the start of its scrap to the end, and returns the desk.
fn run_to_end(edit player: Player) -> Text {
  _ = player.press(home + space)
  while player.is_running() { player.wait(1) }

  player.screen()
}

test "the first game in README.md goes as it says" {
  var player = Player.of(App.new(7))
  var screen = player.press(enter + enter + read_letters(20))
  expect bit_on(screen) == 95 and reward_on(screen) == 940
  expect text_on(screen, scrap_row(0)).starts_with("» | hIEF WORE PINK. | lA▃")
  expect notebook_on(screen) == ["WORE PINK."] and numbers_left_on(screen) == ["1", "3", "7", "8"]

  _ = player.press(down + down)
  screen = run_to_end(edit player)
  expect notebook_on(screen).has("DRANK NO RUM.") and numbers_left_on(screen) == ["3", "7"]

  _ = player.press(down)
  screen = run_to_end(edit player)
  expect text_on(screen, scrap_row(3)).contains("KEPT A hen. THIEF KEPT NO HEN.")
  expect numbers_left_on(screen) == ["7"]

  verdict = player.press("a7")
  expect verdict.contains("Count Kovacs goes quietly.")
  expect text_on(verdict, pay_row) == "You read 138 letters and earned $586. Rank: Gumshoe."
}
