// Plays a random case, a numbered one and a cold one in the built program, PROGRAM, on a terminal
// of its own. The second is played without color.
import exec
import net
import tasks
import extra/tui

// Plays the program's output on `screen`, which is a terminal emulator, until that shows `text`.
fn wait_for(terminal: net.Conn, edit screen: tui.Pane, text: Str) {
  while not screen.frame(0).text().contains(text) {
    output = tasks.limit_waits(10s, () => terminal.next()) catch _ { none }
    _ = screen.push(output else panic("it didn't show {text}, but {screen.frame(0).text()}"))
  }
}

// Accuses the seventh suspect, and waits for a screen that has `verdict`.
fn play(program: exec.Command, verdict: Str, take settings: List<exec.EnvVar> = []) {
  options = exec.Start {
    input: :terminal,
    output: :terminal,
    rows: 24,
    columns: 80,
    settings,
    input_permit: exec.any_input(),
  }

  :started(child) = exec.start(program, options) else panic("it didn't start")
  terminal = Exec.stream(child, :input) else panic("it has no terminal")
  var screen = tui.Pane.new(80, 24, 0)
  wait_for(terminal, edit screen, "October 1929")
  terminal.add("\r".bytes)
  wait_for(terminal, edit screen, "Cold cases")
  terminal.add("\r".bytes)
  wait_for(terminal, edit screen, "0 letters read")
  terminal.add("wq\x7fkept a hen\r".bytes)
  wait_for(terminal, edit screen, "doesn't prove that.")
  wait_for(terminal, edit screen, "Reward $970")
  terminal.add(" ".bytes)
  wait_for(terminal, edit screen, "In step.")

  // The first letter of a game is always doubtful.
  first_scrap = screen.frame(0).runs()[9]
  if not first_scrap.any(run => run.style.underline) { panic("no doubt is underlined") }

  terminal.add("a7".bytes)
  wait_for(terminal, edit screen, "Rank:")
  wait_for(terminal, edit screen, verdict)
  terminal.add("q".bytes)

  // Read to the end, since it can't end while the terminal's buffer is full.
  while tasks.limit_waits(10s, () => terminal.next()) is not none {}
  if not exec.wait_for_end(child) is :exited(0) { panic("it didn't end cleanly") }
}

fn main() {
  program = Env.get("PROGRAM") else panic("PROGRAM isn't set")
  play("{program}", "CASE ")
  play("{program} play --case 7", "CASE 7 CLOSED", [exec.EnvVar { name: "NO_COLOR", value: "1" }])
  play("{program} play --cold --case 0", "COLD CASE 0 ")
}
