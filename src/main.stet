// ticker
//
// The command line: a game, and the tape machine that it's played on.
import cli
import io
import system
import ./bits
import ./code

// Torn Ticker Tape Mystery, a detective game in Fibonacci codes.
data Options { command: Command }

type Command =
  | punch(text: Text)  // write TEXT as zeros and ones
  | read(Read)         // read zeros and ones from standard input

data Read {
  from: Size = 0,  // drop the reader on this bit, counting from 0
  steps: Bool,     // show each symbol on a line of its own
}

Options is cli.Cli { command as "COMMAND" }
Read is cli.Cli { from as "--from BIT" }

fn punch(text: Str) -> u8 {
  tape = code.encode(text) catch e {
    letters = system.unquoted_line(code.alphabet.bytes.sorted().utf8_lossy().trim())
    return io.report(1, "ticker: byte {e.offset} isn't a space or one of {letters}")
  }

  Console.print(tape.digits())
  0
}

fn read(options: Read) -> u8 {
  input = io.read_stdin() catch e { return io.report(1, "ticker: {e}") }
  tape = bits.parse(input) catch e { return io.report(1, "ticker: byte {e.offset} isn't 0 or 1") }
  if options.from > tape.size {
    return io.report(1, "ticker: the tape has only {tape.size} bits")
  }

  if options.steps {
    print_steps(tape, options.from)
  } else {
    Console.print(code.decode(tape, options.from).utf8_lossy())
  }

  0
}

fn print_steps(tape: bits.Bits, from: Size) {
  var at = from
  while code.symbol_at(tape, at) is some(symbol) {
    digits = tape.digits(symbol.start, symbol.end).pad_end(code.max_code_size)
    Console.print("{"{at}".pad_start(5)}  {digits}  '{Char(symbol.letter)}'")
    at = symbol.end
  }

  if at < tape.size {
    Console.print("{"{at}".pad_start(5)}  {tape.digits(at)} (unfinished)")
  }
}

fn main() -> u8 {
  options = cli.read<Options>("ticker") catch e { return cli.report(e) }
  match options.command {
    :punch(text) => punch(text)
    :read(chosen) => read(chosen)
  }
}
