// Where the keys and the mouse put the reader.
import ../mystery { scrap_count }
import ../view { Player }
import ./keys { click_at, down, enter, home, left, read_letters, right, shift_right, space, up }
import ./screen { bit_on, bits_row, carry_on, line_up_rows, notebook_on, scrap_row, status_on }

// What I may do between two glances, and how far it moves the reader, if it's a move.
table Errand     | keys: Text                    | bits_along: Int? {
  left           | left                          | -1
  right          | right                         | 1
  far_left       | "["                           | -20
  far_right      | "]"                           | 20
  home           | home                          | -999
  click_reader   | click_at(40, bits_row)        | 0
  click_off_tape | click_at(10, line_up_rows[1]) | none
  step           | enter                         | none
  run            | space                         | none
  cross_off      | "3"                           | none
  stray_key      | "z"                           | none
  ask_for_help   | "?" + enter + enter           | none
  think_again    | "ax"                          | none
  write_clue     | "wkept a hen" + enter         | none
}

// Presses ↑ or ↓, and expects the reader as near to `aim` as the next scrap allows.
fn Player.glance(edit self, is_down: Bool, aim: Int) {
  index = (@game().selected + if is_down { 1 } else { 3 }) % 4
  bit = bit_on(@press(if is_down { down } else { up }))
  expect @game().selected == index and bit == min(aim, @game().selected_scrap().tape.size - 1)
}

test "the keys carry the reader to any bit of any scrap" {
  var player = Player.new()
  expect player.press("]]" + right + right + left + "[").contains("▼ bit 21")
  expect player.press(shift_right + up).contains("▼ bit 41") and player.game().selected == 3
  expect player.press(down + home).contains("▼ bit 0") and player.game().selected == 0
  expect player.game().letters_read == 0
}

test "a click drops the reader on a scrap's overview, or on a bit in the close-up" {
  var player = Player.new()

  // The ragged end is in column 3, and each cell after it is six bits.
  expect player.click(6, scrap_row(2)).contains("▼ bit 12") and player.game().selected == 2
  expect player.click(37, bits_row).contains("▼ bit 9")

  // There's no tape at these.
  for (column, row) in [
    (0, bits_row),
    (0, scrap_row(1)),
    (79, scrap_row(1)),
    (10, line_up_rows[1]),
  ] {
    expect player.click(column, row).contains("▼ bit 9") and player.game().selected == 2
  }
}

test "after many short drops, the end of a scrap is still on its row and can be clicked" {
  var player = Player.new(7)
  screen = player.press((enter + right).repeat(50) + "]")
  expect screen.lines()[scrap_row(0)].ends_with("|")
  expect player.click(78, scrap_row(0)).contains("The scrap ends here.")
}

test "a glance at a shorter scrap keeps my place" {
  var player = Player.new(366)
  expect bit_on(player.press(down + read_letters(57) + up)) == 297
  var screen = player.press(enter + "3" + down)
  expect bit_on(screen) == 303 and status_on(screen) == carry_on

  screen = player.press(enter)
  expect notebook_on(screen) == ["DRANK NO RUM.", "WORE NO MINK."]
  expect screen.contains("Reward $826")
}

test "a move on a shorter scrap starts from the reader and sets the aim, even if it goes nowhere" {
  var player = Player.new(366)
  (key, bit) = each((left, 296), (right, 297))
  expect bit_on(player.press(down + read_letters(57) + up + key)) == bit
  screen = player.press(down)
  expect bit_on(screen) == bit and player.game().selected == 1 and screen.contains("Reward $829")
}

test "going round all the scraps brings me back to my place" {
  var player = Player.new(7)
  expect bit_on(player.press(down + down + read_letters(58))) == 309
  for bit in [299, 309, 309, 309] { expect bit_on(player.press(down)) == bit }

  expect status_on(player.screen()) == carry_on and player.screen().contains("Reward $826")
}

// This starts near the end of the longest scrap, so that the others are often too short.
test "↑ and ↓ aim for where my last move or letter left me, whatever else I've done" (
  number: u32,
  bits_left: u8,
  glances: u8,
  is_down: Bool,
) {
  var player = Player.new(number)
  sizes = player.game().dealt.scraps.map(scrap => scrap.tape.size)
  longest = sizes.find_max_by(size => size) else panic("a case has scraps")
  for errand in Errand.all {
    var aim = sizes[longest] - 1 - bits_left % 40
    player.game().drop_reader(longest, aim)
    for _ in 0..=glances % 4 { player.glance(is_down, aim) }

    (from, letters_read) = (player.game().reader.at, player.game().letters_read)
    _ = player.press(errand.keys)
    player.wait(1)
    if errand.bits_along is some(bits) {
      aim = (from + bits).clamp(0, sizes[player.game().selected] - 1)
    } else if player.game().letters_read > letters_read {
      aim = player.game().reader.at
    }

    for _ in 0..scrap_count { player.glance(not is_down, aim) }
  }

  // A new case aims for bit 0.
  _ = player.press("a1n")
  player.glance(is_down, 0)
}
