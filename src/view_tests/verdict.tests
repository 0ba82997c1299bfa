// Who wins, what it pays, the alibis and the next case.
import ../game
import ../helpers { read_everything, read_scrap }
import ../mystery { scrap_count }
import ../view { Player }
import ./keys { enter }
import ./screen {
  alibi_row, evidence_on, evidence_rows, footnote_row, headline_row, line_up_on, lines_of,
  notebook_on, pay_row, reward_on, suspects_left_on, text_on,
}

// Reads everything, and writes each clue that's proved. Returns the desk.
fn Player.solve_cold_case(edit self) -> Text {
  read_everything(edit @game())
  expect suspects_left_on(@screen()).size >= 3
  for clue in @provable() { _ = @write(clue) }

  @screen()
}

// Accuses each suspect in a copy of the game, whose notebook has to have solved the case. Expects a
// loss just when a clue there clears them, with such a clue as their alibi. Returns the verdicts.
fn accuse_everyone(edit solver: Player, title: Str) -> List<Text> {
  desk_screen = solver.screen()
  expect suspects_left_on(desk_screen).size == 1
  line_up_on(desk_screen).map(listed => {
    var player = Player.of(solver.app)
    verdict = player.press("a{listed.key}")
    alibis = notebook_on(desk_screen).filter(clue => listed.is_cleared_by(clue))
    expect text_on(verdict, headline_row)
      == "{title} {if alibis.is_empty() { "CLOSED" } else { "BUNGLED" }}"
    expect alibis.is_empty() or alibis.any(alibi => {
      text_on(verdict, alibi_row)
        == "{listed.name} walks free, because the thief {alibi.trim_suffix("*")}"
    })

    verdict
  })
}

test "the number beside the culprit's name wins, and every other loses" {
  var player = Player.new()
  number = each(1..=8)
  culprit = player.game().dealt.suspects[player.game().dealt.culprit].name
  is_right = player.screen().contains(" {number} {culprit}")
  verdict = player.press(enter + "a{number}")
  expect verdict.contains(if is_right { "{culprit} goes quietly" } else { "It was {culprit}" })
  expect verdict.contains("You read 1 letter and earned ${if is_right { 124 } else { 0 }}.")
  expect player.press("a1 ") == verdict
  expect player.press("n").contains("Case 1930") and player.game().letters_read == 0
}

test "the notebook and the line-up on the screen leave one suspect, whose number wins" (
  number: u32,
) {
  var player = Player.new(number)
  read_everything(edit player.game())
  remaining = suspects_left_on(player.screen())
  expect remaining.size == 1

  verdict = player.press("a{remaining[0].key}")
  expect verdict.contains("CASE {number} CLOSED")
    and verdict.contains("{remaining[0].name} goes quietly")
}

test "whoever is wrongly accused is cleared by a clue that I could have read" (number: u32) {
  var solver = Player.new(number)
  read_everything(edit solver.game())
  notebook = notebook_on(solver.screen())
  expect notebook.all(clue => not clue.ends_with("*"))

  pieced = solver.provable().filter(clue => not notebook.has(clue)).map(clue => "{clue}*")
  for verdict in accuse_everyone(edit solver, "CASE {number}") {
    evidence = evidence_on(verdict)
    expect evidence[..notebook.size] == notebook and evidence[notebook.size..].sorted() == pieced
    expect text_on(verdict, evidence_rows[0]).starts_with("Survived:")
    expect text_on(verdict, footnote_row).is_empty() == pieced.is_empty()
  }
}

test "in a cold case, one suspect is left, and each other has an alibi that I could prove" (
  number: u32,
) {
  var solver = Player.new(number, :cold)
  notebook = notebook_on(solver.solve_cold_case())
  for verdict in accuse_everyone(edit solver, "COLD CASE {number}") {
    expect evidence_on(verdict).sorted() == notebook.sorted()
  }
}

test "a blind guess earns an eighth of the reward, whoever is crossed off" {
  var player = Player.new(7)
  expect not player.press(each("", "1234568", "ax")).contains("would earn")
  expect player.press("a").contains("The right name would earn $125.")
  expect lines_of(player.press("7"))[..pay_row + 1] == [
    " CASE 7 CLOSED",
    "",
    " Count Kovacs goes quietly. \"I tore that tape up myself!\"",
    " Your notebook still fitted 8 suspects, so the reward was divided by 8.",
    "",
    " You read 0 letters and earned $125. Rank: Patrolman.",
  ]
}

test "what I'm offered and paid follows from the reward, line-up and notebook on the screen" (
  number: u32,
  is_read: [Bool; 4],
) {
  var player = Player.new(number)
  for index in 0..scrap_count {
    if is_read[index] { read_scrap(edit player.game(), index) }
  }

  screen = player.press("a")
  fitting = suspects_left_on(screen).size
  due = max(reward_on(screen) / fitting, 100)
  expect screen.contains("The right name would earn ${due}.")

  verdict = player.press("{player.game().dealt.culprit + 1}")
  expect verdict.contains("earned ${due}. Rank: {game.rank(due)}.")
  expect verdict.contains("still fitted {fitting} suspects") == (fitting > 1)
}

test "after the last case that --case takes, n deals case 0" {
  var player = Player.new(4_294_967_295), first = Player.new(0)
  expect player.press("a1n") == first.screen()
  expect player.game().dealt == mystery.deal(0)
}

test "the last cold case is solved by piecing, pays in full, and is followed by cold case 0" {
  var player = Player.new(4_294_967_295, :cold), first = Player.new(0, :cold)
  screen = player.solve_cold_case()
  remaining = suspects_left_on(screen)
  reward = 1000 - 3 * player.game().letters_read
  expect remaining.size == 1 and screen.contains("Reward ${reward}")
  expect screen.starts_with(" TORN TICKER TAPE MYSTERY   Cold case 4294967295 ")

  verdict = player.press("a{remaining[0].key}")
  expect verdict.contains("COLD CASE 4294967295 CLOSED") and verdict.contains("earned ${reward}.")
  expect player.press("n") == first.screen() and first.screen().contains("Cold case 0 ")
  expect player.game().dealt == mystery.deal(0, :cold)
}
