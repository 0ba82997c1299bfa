// ticker
//
// The command line: a game, and the tape machine that it's played on.
import cli
import io
import screen_io { ScreenIo }
import system
import terminal
import extra/term_ui as ui
import ./audit
import ./bits
import ./clues
import ./code
import ./game { CaseNumber }
import ./mystery { Series }
import ./view { App }

// Torn Ticker Tape Mystery, a detective game in Fibonacci codes.
data Options { command: Command? }

type Command =
  | play(Play)           // play the game, which is the default
  | clues(piece: Text?)  // list the sentences that a clue can have, or those that contain PIECE
  | punch(text: Text)    // write TEXT as zeros and ones
  | read(Read)           // read zeros and ones from standard input
  | check(Check)         // deal cases, and test the reader on every bit of their scraps

data Play {
  case: CaseNumber?,  // deal this case, and not a random one
  cold: Bool,         // deal a cold case, which whole clues can't solve
}

data Read {
  from: Size = 0,  // drop the reader on this bit, counting from 0
  steps: Bool,     // show each symbol on a line of its own
}

data Check {
  scraps: Size = 10_000,  // check at least this many scraps
  cold: Bool,             // check the cold cases
}

Options is cli.Cli { command as "COMMAND" }
Play is cli.Cli { case as "--case N" }
Read is cli.Cli { from as "--from BIT" }

// How long the game has to put the terminal back after a signal such as SIGTERM.
const time_to_stop = 5s

fn series_of(is_cold: Bool) -> Series {
  if is_cold { :cold } else { :ordinary }
}

fn play(options: Play) -> u8 {
  var app = App.new(options.case else u32(1 + Random.below(999_999)), series_of(options.cold))
  (ending, received) = terminal.full_screen(time_to_stop, screen => with ScreenIo = screen.io() {
    ui.run(edit app, (edit draft, edit provider) => with ui.View = edit provider {
      view.show(edit draft)
    })
  }) catch e {
    return io.report(1, "ticker: can't use the terminal: {e}")
  }

  // If a signal stopped the game, it exits by that signal once main has returned.
  if received is some(signal) { Signals.exit_with_signal(signal) }
  match ending {
    :quit => 0
    :interrupted => 130  // as a shell reports Ctrl-C
  }
}

fn list_clues(piece: Str) -> u8 {
  sentences = clues.statements_with(piece)
  if sentences.is_empty() { return io.report(1, "ticker: no clue contains that") }

  for sentence in sentences { Console.print(sentence) }

  0
}

fn punch(text: Str) -> u8 {
  tape = code.encode(text) catch e {
    letters = system.unquoted_line(code.alphabet.bytes.sorted().utf8_lossy().trim())
    return io.report(1, "ticker: byte {e.offset} isn't a space or one of {letters}")
  }

  Console.print(tape.digits())
  0
}

fn read(options: Read) -> u8 {
  input = io.read_stdin() catch e { return io.report(1, "ticker: {e}") }
  tape = bits.parse(input) catch e { return io.report(1, "ticker: byte {e.offset} isn't 0 or 1") }
  if options.from > tape.size {
    return io.report(1, "ticker: the tape has only {tape.size} bits")
  }

  if options.steps {
    print_steps(tape, options.from)
  } else {
    Console.print(code.decode(tape, options.from).utf8_lossy())
  }

  0
}

fn print_steps(tape: bits.Bits, from: Size) {
  var at = from
  while code.symbol_at(tape, at) is some(symbol) {
    digits = tape.digits(symbol.start, symbol.end).pad_end(code.max_code_size)
    Console.print("{"{at}".pad_start(5)}  {digits}  '{Char(symbol.letter)}'")
    at = symbol.end
  }

  if at < tape.size {
    Console.print("{"{at}".pad_start(5)}  {tape.digits(at)} (unfinished)")
  }
}

fn check(options: Check) -> u8 {
  // No dealt case has a fault, so a test can't show that one would be reported.
  claim if audit.Tally.check_case failed _ { result == 1 }
  claim before Console.print(_) { not (audit.Tally.check_case failed _) }

  var tally = audit.Tally {}
  case_count = options.scraps.ceil_div(mystery.scrap_count)
  for number in 1..=case_count {
    tally.check_case(mystery.deal(number, series_of(options.cold))) catch fault {
      return io.report(1, "ticker: case {number}: {fault}")
    }
  }

  Console.print("Cases dealt and solved: {case_count.with_commas()}")
  Console.print("Scraps checked:         {tally.scraps.with_commas()}")
  Console.print("Bits dropped on:        {tally.drops.with_commas()}")
  Console.print("Symbols read:           {tally.symbols.with_commas()}")
  Console.print("After every undamaged 011, the reader stayed in step until the next damage.")
  0
}

fn main() -> u8 {
  options = cli.read<Options>("ticker") catch e { return cli.report(e) }
  match options.command else :play(Play { case: none, cold: false }) {
    :play(chosen) => play(chosen)
    :clues(piece) => list_clues(piece else "")
    :punch(text) => punch(text)
    :read(chosen) => read(chosen)
    :check(chosen) => check(chosen)
  }
}
