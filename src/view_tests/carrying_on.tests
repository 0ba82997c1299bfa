// Putting the reader back just after a letter that it has read.
import ../helpers { marked_row }
import ../view { Player }
import ./keys {
  down, enter, home, left, left_by, read_letters, read_second_scrap_of_101, right, right_by, up,
}
import ./screen {
  bits_row, carry_on, in_doubt, letters_row, lines_of, notebook_on, scrap_row, status_on,
  status_row,
}

test "I can glance at another scrap and carry on, or go back to an earlier letter" {
  var player = Player.new(101)
  var screen = player.press(down + read_letters(13) + down + up)
  expect screen.contains("▼ bit 56") and screen.contains("Reward $961")
  expect status_on(screen) == carry_on

  screen = player.press(read_letters(4))
  expect marked_row(player.frame(), scrap_row(1)).contains("EF HAD NO CAKE.")
  expect notebook_on(screen) == ["HAD NO CAKE."] and screen.contains("Reward $949")

  screen = player.press(home + right_by(20) + left_by(2))
  expect screen.contains("▼ bit 18") and status_on(screen) == carry_on
  screen = player.press(enter)
  expect marked_row(player.frame(), letters_row).contains("╰╯╰─H──╯╰A─╯")
  expect marked_row(player.frame(), status_row).starts_with(" 000011 = 8 → H ")
  expect notebook_on(screen) == ["HAD NO CAKE."] and screen.contains("Reward $946")
}

test "going back to the end of an earlier letter reads the next again, in step" {
  var player = Player.new()
  screen = player.press(down + right_by(100) + read_letters(24) + left_by(61) + read_letters(2))
  expect lines_of(screen)[status_row] == " 0001011 = 5+13 = 18 → K                  In step."
  expect screen.contains("26 letters read   Reward $922")
}

test "a click carries on, from a scrap's row or from the close-up" {
  var player = Player.new(7)
  row = player.press(read_letters(12) + home).lines()[scrap_row(0)]
  (before, some(_)) = row.cut_text("WORE P") else panic("it wasn't read")
  var screen = player.click(before.char_count() + 6, scrap_row(0))
  expect screen.contains("▼ bit 56") and status_on(screen) == carry_on
  if each(false, true) {
    expect status_on(player.press("]")) == in_doubt
    expect player.click(20, bits_row) == screen
  }

  screen = player.press(read_letters(4))
  expect notebook_on(screen) == ["WORE PINK."] and screen.contains("Reward $952")
}

test "I can carry on from a doubtful letter that ends in a clean 011, and piece a clue together" {
  var player = Player.new(7)
  expect player.press(up + right_by(123)).contains("▼ bit 123")
  expect status_on(player.press(enter)).contains("→ n ")
  expect status_on(player.press(right)) == in_doubt
  expect status_on(player.press(left)) == carry_on
  expect player.press(read_letters(3)).lines()[scrap_row(3)].contains("nO H")
  screen = player.write("kept no hen")
  expect notebook_on(screen) == ["KEPT NO HEN.*"] and screen.contains("Reward $988")
}

test "I can carry on in a cold case" {
  var player = Player.new(4_294_967_295, :cold)
  var screen = player.press(down + read_letters(47) + up + down)
  expect screen.contains("▼ bit 233") and not notebook_on(screen).has("KEPT NO RAT.")
  screen = player.press(read_letters(7))
  expect notebook_on(screen).has("KEPT NO RAT.") and screen.contains("Reward $838")
}

test "back after the last letter of a scrap, I'm told that it ends" {
  var player = Player.new(101)
  screen = player.press(read_second_scrap_of_101 + left + right)
  expect player.game().reader.is_in_step and status_on(screen) == "The scrap ends here."
}

test "a drop just after a letter that I haven't read starts in doubt" {
  var player = Player.new(7)
  screen = player.press(up + right_by(140) + left_by(4))
  expect screen.contains("▼ bit 136") and status_on(screen) == in_doubt
  expect player.press(read_letters(2)).contains("Reward $994")
  expect marked_row(player.frame(), scrap_row(3)).contains("[h]E")
}

// Bits 133 and 134 are the last of an O and the first of a space, and HEN follows.
test "a space that was read out of step doesn't make the false letter after it certain" {
  var player = Player.new(7)
  player.game().drop_reader(3, 133)
  screen = player.press(enter + right + left)
  expect screen.contains("▼ bit 135") and status_on(screen) == in_doubt
  _ = player.press(read_letters(2))
  expect marked_row(player.frame(), scrap_row(3)).contains("[ l]E")
}

test "a letter that's no longer on its row is nothing to carry on from" {
  var player = Player.new(7)
  player.game().drop_reader(3, 134)
  expect status_on(player.press(enter + right + left)) == carry_on

  // A space that's read from bit 133 replaces that one.
  screen = player.press(left_by(3) + enter + right)
  expect screen.contains("▼ bit 136") and status_on(screen) == in_doubt
}
