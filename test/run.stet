// Types into the built program, PROGRAM, on a terminal of its own, and checks what it draws.
//
// It plays the longest round there can be as the seeker on Hard, with a whistle, and then a turn as
// the hider on Medium, with a tip.
import exec
import net
import settings
import tasks
import extra/tui

// Plays the program's output on `screen`, which is a terminal emulator, until that shows `text`.
fn wait_for(terminal: net.Conn, edit screen: tui.Pane, text: Str) {
  while not screen.frame(0).text().contains(text) {
    output = tasks.limit_waits(10s, () => terminal.next()) catch _ { none }
    _ = screen.push(output else panic("it didn't show {text}, but {screen.frame(0).text()}"))
  }
}

fn main() {
  program = settings.program("PROGRAM") else panic("PROGRAM isn't set")
  options = exec.Start {
    input: :terminal,
    output: :terminal,
    rows: 24,
    columns: 80,
    input_permit: exec.any_input(),
  }

  :started(child) = exec.start("{program} 1", options) else panic("it didn't start")
  terminal = Exec.stream(child, :input) else panic("it has no terminal")
  var screen = tui.Pane.new(80, 24, 0)
  wait_for(terminal, edit screen, "play the seeker")
  terminal.add("\x1b[C1".bytes)
  wait_for(terminal, edit screen, "20 moves until supper")
  terminal.add("w".bytes)
  wait_for(terminal, edit screen, "woof")

  // A hurried move takes a second Enter if the child's step changes what's seen.
  terminal.add("\x1b[D\r\r\x1b[C\r\r".repeat(10).bytes)
  wait_for(terminal, edit screen, "the kid is still hidden")
  wait_for(terminal, edit screen, "Replay")
  terminal.add("\x1b[D".repeat(40).bytes)
  wait_for(terminal, edit screen, "You whistle, and the dog barks.")
  terminal.add("0".bytes)
  wait_for(terminal, edit screen, "Seeking: won 0 of 1")
  terminal.add("\x1b[D2\r".bytes)
  wait_for(terminal, edit screen, "Keep still?")
  terminal.add("t".bytes)
  wait_for(terminal, edit screen, "Tips left: 2")
  terminal.add("q".bytes)

  // Read to the end, since it can't end while the terminal's buffer is full.
  while tasks.limit_waits(10s, () => terminal.next()) is not none {}
  if not exec.wait_for_end(child) is :exited(0) { panic("it didn't end cleanly") }
}
