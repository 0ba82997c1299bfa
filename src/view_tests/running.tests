// Starting the reader, and what stops it.
import extra/tui
import ../evidence
import ../mystery { scrap_count }
import ../view { Player }
import ./keys { down, enter, home, keystrokes, moves, read_second_scrap_of_101, space }
import ./screen { bits_row, line_up_rows, lines_of, notebook_on, scrap_row, status_row }

test "Space runs the reader a symbol at a time, and stops it" {
  var player = Player.new()
  expect player.press(space).contains("1 letter read")
  player.wait(4)
  expect player.press(space).contains("5 letters read")
  player.wait(4)
  expect player.press(enter).contains("6 letters read")
}

test "only Space starts the reader, and only at the desk" {
  var player = Player.new(7)
  opening = each("", "?", "?" + enter, "a", "a1", "wkept a hen")
  _ = player.press(opening)
  before = player.app
  clicks = [bits_row, scrap_row(0), scrap_row(2), line_up_rows[1]].map(row => {
    tui.Event.mouse(tui.MouseEvent { act: :press(:left), column: 45, row, mods: :plain })
  })

  starters = (keystrokes() + clicks).filter(event => {
    player = Player.of(before)
    _ = player.send(event)
    letters_read = player.game().letters_read
    player.wait(1)
    player.game().letters_read > letters_read
  })

  expect starters == if opening == "" { [:key(:char(' '), :plain)] } else { [] }
}

test "every move stops a running reader, by a key or a click" {
  var player = Player.new(7)
  _ = player.press(space)
  player.wait(2)
  expect player.screen().contains("3 letters read") and player.is_running()

  _ = player.press(each(moves))
  player.wait(8)
  expect player.screen().contains("3 letters read   Reward $991")
}

test "the reader stops at the end of a scrap, and its clues are in the notebook" {
  var player = Player.new()
  for _ in 0..scrap_count {
    _ = player.press(down + home + space)
    player.wait(80)
    expect player.screen().contains("The scrap ends here.") and player.is_paused()
  }

  notebook = notebook_on(player.screen())
  for clue in evidence.whole_clues(player.game().dealt.scraps) {
    expect notebook.has(clue.statement())
  }
}

test "the last letter of a scrap gets its sum and its remark, and the scrap is said to end" {
  var player = Player.new(101)
  expect lines_of(player.press(read_second_scrap_of_101))[status_row..status_row + 2]
    == [" 001010011 = 3+8+34 = 45 → -              In step.", " The scrap ends here."]
}
