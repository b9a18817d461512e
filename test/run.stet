// Types into the built program, PROGRAM, on a terminal of its own, and checks what it draws.
import exec
import net
import settings
import tasks
import extra/tui

// Plays the program's output on `screen`, which is a terminal emulator, until that shows `text`.
fn wait_for(terminal: net.Conn, edit screen: tui.Pane, text: Str) {
  while not screen.frame(0).text().contains(text) {
    output = tasks.limit_waits(10s, () => terminal.next()) catch _ { none }
    _ = screen.push(output else panic("it didn't show {text}, but {screen.frame(0).text()}"))
  }
}

fn main() {
  program = settings.program("PROGRAM") else panic("PROGRAM isn't set")
  options = exec.Start {
    input: :terminal,
    output: :terminal,
    rows: 24,
    columns: 80,
    input_permit: exec.any_input(),
  }

  :started(child) = exec.start(program, options) else panic("it didn't start")
  terminal = Exec.stream(child, :input) else panic("it has no terminal")
  var screen = tui.Pane.new(80, 24, 0)
  wait_for(terminal, edit screen, "Gardens")
  terminal.add("\r".bytes)
  wait_for(terminal, edit screen, "Dawn in 30 turns")
  terminal.add("djjlljllkkak".bytes)
  wait_for(terminal, edit screen, "Every statue is home")

  // Wander round the largest garden until dawn, restart, and then take it all back.
  terminal.add("?{"\x1b[B".repeat(9)}\r".bytes)
  wait_for(terminal, edit screen, "Dawn in 72 turns")
  terminal.add("dlll   ahhh   ".repeat(9).bytes)
  wait_for(terminal, edit screen, "Dawn breaks")
  terminal.add("r".bytes)
  wait_for(terminal, edit screen, "Dawn in 72 turns")
  terminal.add("u".bytes)
  wait_for(terminal, edit screen, "Dawn breaks")
  terminal.add("u".repeat(72).bytes)
  wait_for(terminal, edit screen, "Dawn in 72 turns")

  // Open the garden that's slowest to grow, stray from its walk, and then follow the guide.
  terminal.add("?\x1b[B\r".bytes)
  wait_for(terminal, edit screen, "Which garden (1 to 999)?")
  terminal.add("487\r".bytes)
  wait_for(terminal, edit screen, "Dawn in 20 turns")
  terminal.add(".g".bytes)
  wait_for(terminal, edit screen, "The guide starts from dusk.")
  terminal.add("g".repeat(10).bytes)
  wait_for(terminal, edit screen, "Every statue is home, with help.")

  // Leaf away from it in mid-night, and take that back.
  terminal.add("un".bytes)
  wait_for(terminal, edit screen, "488. A Wild Garden")
  terminal.add("pp".bytes)
  wait_for(terminal, edit screen, "486. A Wild Garden")
  wait_for(terminal, edit screen, "Press u to go back to your night in garden 487.")
  terminal.add("u".bytes)
  wait_for(terminal, edit screen, "487. A Wild Garden")
  wait_for(terminal, edit screen, "Dawn in 11 turns")

  // The night outlasts Alt-q, and reading the rules.
  terminal.add("\x1bq?\r".bytes)
  wait_for(terminal, edit screen, "An empty answer goes back to garden 487.")
  terminal.add("\r".bytes)
  wait_for(terminal, edit screen, "Dawn in 11 turns")

  terminal.add("q".bytes)
  wait_for(terminal, edit screen, "Quit?")
  terminal.add("y".bytes)

  // Read to the end, since it can't end while the terminal's buffer is full.
  while tasks.limit_waits(10s, () => terminal.next()) is not none {}
  if not exec.wait_for_end(child) is :exited(0) { panic("it didn't end cleanly") }
}
