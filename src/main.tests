// These tests run the real main on a simulated machine.
import server/scenarios { CommandResult, run_command }

fn with_tool(scene: fn()) { scenarios.run(main, autostart: false, scene) }

fn refusal(message: Str) -> CommandResult {
  CommandResult { exit_code: 1, stderr: "ticker: {message}\n" }
}

test "punch writes the codes, and read gives the text back" with scenarios {
  with_tool(() => {
    expect run_command("punch 'A HAT'") == CommandResult { stdout: "10111100001110110011\n" }
    expect run_command("read", input: "1011 11 000011\n1011 0011\n")
      == CommandResult { stdout: "A HAT\n" }
    expect run_command("read", input: "") == CommandResult { stdout: "\n" }
  })
}

test "punch takes a text that begins with a dash after --" with scenarios {
  with_tool(() => {
    expect run_command("punch -- -5%") == CommandResult { stdout: "001010011000100011010001011\n" }
  })
}

test "read prints # for a code that's too long, and nothing for an unfinished one" with scenarios {
  with_tool(() => {
    expect run_command("read", input: "010101011 000000011 0000000011 011 0101\n")
      == CommandResult { stdout: "\"0#E\n" }

    steps = [
      "    1  0000000011  '#'",
      "   11  100011     'O'",
      "   17  0001011    'K'",
      "   24  010 (unfinished)",
    ]
    expect run_command("read --steps --from 1", input: "000000000111000110001011010\n")
      == CommandResult { stdout: "{steps.join("\n")}\n" }
  })
}

test "read can start on any bit, and show its steps" with scenarios {
  with_tool(() => {
    expect run_command("read --from 3", input: "10111100001110110011").stdout == " LAT\n"
    expect run_command("read --from 4", input: "1011").stdout == "\n"
    expect run_command("read --steps --from 1", input: "1011001101").stdout
      == "    1  011        'E'\n    4  0011       'T'\n    8  01 (unfinished)\n"
  })
}

test "read skips a vertical tab" with scenarios {
  with_tool(() => {
    expect run_command("read", input: "10\x0b11\n") == CommandResult { stdout: "A\n" }
  })
}

test "read skips a byte-order mark at the very start, and nowhere else" with scenarios {
  with_tool(() => {
    saved = "\u{feff}00110000110111110010110000001100111000011011010011\r\n"
    expect run_command("read --from 3", input: saved) == CommandResult { stdout: "LE BUTLER\n" }
    expect run_command("read", input: "\u{feff}") == CommandResult { stdout: "\n" }
    expect run_command("read", input: "\u{feff}\u{feff}1011\n") == refusal("byte 3 isn't 0 or 1")
    expect run_command("read", input: "1011\u{feff}11\n") == refusal("byte 4 isn't 0 or 1")
    expect run_command("read", input: " \u{feff}1011") == refusal("byte 1 isn't 0 or 1")
  })
}

test "bad input is refused" with scenarios {
  with_tool(() => {
    expect run_command("punch Hat").stderr.starts_with("ticker: byte 1 isn't a space or one of")
    expect run_command("punch Hat").exit_code == 1
    punched = run_command("punch 'THE hat'")
    expect punched.exit_code == 1 and punched.stdout == "" and punched.stderr.contains("byte 4")

    expect run_command("read", input: "01x") == refusal("byte 2 isn't 0 or 1")
    expect run_command("read", input: "10\u{a0}11\n") == refusal("byte 2 isn't 0 or 1")
    expect run_command("read --from 5", input: "1011") == refusal("the tape has only 4 bits")
    expect run_command("read --from 5", input: "10 11\n") == refusal("the tape has only 4 bits")
    expect run_command("read --from -1", input: "1011").exit_code == 2
  })
}

test "clues lists the 24 sentences in ASCII order" with scenarios {
  with_tool(() => {
    sentences = [
      "DRANK MEAD.", "DRANK NO MEAD.", "DRANK NO RUM.", "DRANK NO WINE.", "DRANK RUM.",
      "DRANK WINE.", "HAD A CAGE.", "HAD A CAKE.", "HAD A CAPE.", "HAD NO CAGE.", "HAD NO CAKE.",
      "HAD NO CAPE.", "KEPT A CAT.", "KEPT A HEN.", "KEPT A RAT.", "KEPT NO CAT.", "KEPT NO HEN.",
      "KEPT NO RAT.", "WORE MINK.", "WORE NO MINK.", "WORE NO PINK.", "WORE NO SILK.", "WORE PINK.",
      "WORE SILK.",
    ]
    expect run_command(each("clues", "clues ''"))
      == CommandResult { stdout: "{sentences.join("\n")}\n" }
  })
}

test "clues takes a piece's small letters as capitals, and its spaces as they stand"
    with scenarios {
  with_tool(() => {
    expect run_command("clues 't no r'") == CommandResult { stdout: "KEPT NO RAT.\n" }
    expect run_command("clues 'O CA'")
      == CommandResult { stdout: "HAD NO CAGE.\nHAD NO CAKE.\nHAD NO CAPE.\nKEPT NO CAT.\n" }
    expect run_command("clues ' hen.'") == CommandResult { stdout: "KEPT A HEN.\nKEPT NO HEN.\n" }
    for piece in ["THIEF H", "O  H", " KEPT", "HEN ", "é"] {
      expect run_command("clues '{piece}'") == refusal("no clue contains that")
    }
  })
}

test "--case takes just the numbers that a game can have" with scenarios {
  with_tool(() => {
    message = "ticker: --case must be from 0 to 4294967295 (see --help)\n"
    play = each("play", "play --cold")
    expect run_command("{play} --case {each(-1, 4_294_967_296)}")
      == CommandResult { exit_code: 2, stderr: message }
    expect run_command("{play} --case {each(0, 4_294_967_295)}").stderr.contains("the terminal")
  })
}

test "check deals whole cases" with scenarios {
  with_tool(() => {
    report = """
      Cases dealt and solved: 2
      Scraps checked:         8
      Bits dropped on:        2,671
      Symbols read:           78,174
      After every undamaged 011, the reader stayed in step until the next damage.
      """
    expect run_command("check --scraps 5") == CommandResult { stdout: "{report}\n" }
  })
}

test "check deals a whole case for one scrap" with scenarios {
  with_tool(() => {
    report = """
      Cases dealt and solved: 1
      Scraps checked:         4
      Bits dropped on:        1,347
      Symbols read:           40,074
      After every undamaged 011, the reader stayed in step until the next damage.
      """
    expect run_command("check --scraps 1") == CommandResult { stdout: "{report}\n" }
  })
}

test "check --cold prints the same five lines for the cold series" with scenarios {
  with_tool(() => {
    report = """
      Cases dealt and solved: 2
      Scraps checked:         8
      Bits dropped on:        2,718
      Symbols read:           78,107
      After every undamaged 011, the reader stayed in step until the next damage.
      """
    expect run_command("check --cold --scraps 5") == CommandResult { stdout: "{report}\n" }
  })
}

test "the game says so if there's no terminal" with scenarios {
  with_tool(() => {
    played = run_command(each("", "play --case 7"))
    expect played.exit_code == 1 and played.stderr.contains("can't use the terminal")
  })
}
