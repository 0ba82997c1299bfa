// Typing a clue on the clue's line, and the answer that it gets.
import ../view { Player }
import ./keys {
  backspace, ctrl_h, down, enter, esc, home, left, moves, pasted, read_letters,
  read_second_scrap_of_101, right, right_by, shift_right, space, tab, up,
}
import ./screen {
  evidence_on, line_up_rows, lines_of, notebook_on, prompt_on, prompt_row, scrap_row,
  suspects_left_on,
}

const refused = "What you've read doesn't prove that."

test "w stops the reader, and while the line is open keys are only text and clicks do nothing" {
  var player = Player.new()
  before = lines_of(player.press(space))
  _ = player.press("wq a1?[n" + down + shift_right + home + tab)
  player.wait(3)
  screen = lines_of(player.click(6, scrap_row(2)))
  expect screen[prompt_row] == " Clue: the thief q a1?[n"
  expect player.frame().cursor == some((24, prompt_row))
  expect screen[..prompt_row] == before[..prompt_row]
  expect line_up_rows.all(row => screen[row] == before[row])
  expect not player.session.has_quit()

  _ = player.press(esc)
  player.wait(3)
  expect player.screen().contains("1 letter read   Reward $997")
}

test "the line takes thirty characters, and Backspace deletes one" {
  var player = Player.new()
  char = each("x", "é", "猫")
  expect prompt_on(player.press("w" + backspace + char.repeat(33)))
    == "Clue: the thief {char.repeat(30)}"
  expect prompt_on(player.press(each(backspace, ctrl_h))) == "Clue: the thief {char.repeat(29)}"
}

test "a clue can be pasted, and a paste submits nothing" {
  var player = Player.new()
  screen = player.press("w" + pasted("KEPT A HEN." + enter + "x".repeat(99)))
  expect prompt_on(screen) == "Clue: the thief KEPT A HEN. {"x".repeat(18)}"
}

test "text that's no clue costs nothing, and can be corrected" {
  var player = Player.new(101)
  _ = player.press(read_second_scrap_of_101)
  expect player.write("").contains("That's no clue.")
  expect player.press("kept a hem" + enter).contains("That's no clue.")
  expect not player.press(backspace).contains("That's no clue.")
  screen = player.press("n" + enter)
  expect notebook_on(screen).has("KEPT A HEN.*") and screen.contains("Reward $826")
}

test "Esc closes the line for nothing, even if another key follows at once" {
  var player = Player.new()
  before = player.screen()
  _ = player.press("wkept a hen")
  expect player.press(esc + each("", "3", "q", space, enter, "[", "]", left, "[3", "[[")) == before
  expect prompt_on(player.press("w")) == "Clue: the thief"
}

test "a clue whose full stop is torn can be written in, once, and counts toward my pay" {
  var player = Player.new(101)
  var screen = player.press(read_second_scrap_of_101)
  expect screen.contains("Reward $826") and notebook_on(screen) == ["HAD NO CAKE."]
  expect prompt_on(player.write(" kept  a hen")) == "That's proved. It goes in your notebook."
  for known in ["KEPT A HEN.", "had no cake"] {
    expect prompt_on(player.write(known)) == "You have that clue already."
  }

  expect player.write("q a5").contains("That's no clue.") and not player.session.has_quit()
  expect player.game().accused is none and not player.game().is_crossed_off.has(true)

  screen = player.press(esc)
  expect screen.contains("Reward $826") and notebook_on(screen) == ["HAD NO CAKE.", "KEPT A HEN.*"]
  expect suspects_left_on(screen).map(listed => listed.key) == ["4", "5", "8"]

  verdict = player.press("a5")
  expect verdict.contains("earned $275.") and verdict.count("*") == 1
  expect evidence_on(verdict).size == 4 and evidence_on(verdict)[3] == "KEPT A HEN.*"
}

test "a true clue that I can't prove is refused just as a false one is" {
  var player = Player.new(7), other = Player.new(7)
  keys = down + read_letters(59)
  expect player.press(keys).contains("DRANK NO wine.") and other.press(keys).contains("Reward $823")

  var screen = player.write("drank no wine")
  expect prompt_on(screen) == refused and screen.contains("Reward $793")
  _ = other.write("drank no mead")
  expect other.frame().runs() == player.frame().runs()

  // This is plain on the first scrap, but unread.
  screen = other.write("had no cake")
  expect prompt_on(screen) == refused and screen.contains("Reward $763")
  expect notebook_on(screen) == ["WORE NO SILK."] and other.press("a7").contains("earned $109.")
}

test "three sure letters can prove a clue, which loses its mark when I read it whole" {
  var player = Player.new(7)
  expect player.press(up + right_by(123)).contains("▼ bit 123")
  expect player.press(read_letters(3)).lines()[scrap_row(3)].contains("nO ")
  var screen = player.write("kept no hen")
  expect prompt_on(screen) == refused and screen.contains("Reward $961")

  expect prompt_on(player.press(enter)) == ""
  screen = player.write("kept no hen")
  expect notebook_on(screen) == ["KEPT NO HEN.*"] and screen.contains("Reward $958")
  expect player.press("a").contains("The right name would earn $191.")

  screen = player.press("x" + home + read_letters(56))
  expect notebook_on(screen) == ["KEPT NO HEN."] and screen.contains("Reward $790")
  expect screen.lines()[scrap_row(3)].contains("KEPT A hen")
  screen = player.write("kept a hen")
  expect prompt_on(screen) == refused and screen.contains("Reward $760")
}

test "the run that proves a clue may take several drops" {
  var player = Player.new(7)
  _ = player.press(up + right_by(128) + read_letters(3))
  expect prompt_on(player.write("kept no hen")) == refused
  _ = player.press(home + right_by(123) + read_letters(2))
  expect notebook_on(player.write("kept no hen")) == ["KEPT NO HEN.*"]
}

test "the answer to my clue outlasts a stray key, and goes when I move" {
  var player = Player.new(7)
  screen = player.write("kept a cat")
  expect prompt_on(screen) == refused and screen.contains("Reward $970")
  expect player.press("z") == screen
  expect prompt_on(player.press(right)) == ""
}

test "any key or click that the desk takes clears the answer to my clue" {
  var player = Player.new(7)
  for keys in moves + [enter, space, "1", "8", "?" + enter + enter, "ax", "w" + esc] {
    expect prompt_on(player.write("kept a cat")) == refused
    expect prompt_on(player.press(keys)) == ""
  }
}
