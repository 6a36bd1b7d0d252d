// Plays two whole seasons of the built program, PROGRAM, on a large terminal of its own.
import exec
import net
import settings
import tasks
import extra/tui

// Plays the program's output on `screen`, which is a terminal emulator, until that shows `text`.
fn wait_for(terminal: net.Conn, edit screen: tui.Pane, text: Str) {
  while not screen.frame(0).text().contains(text) {
    output = tasks.limit_waits(10s, () => terminal.next()) catch _ { none }
    _ = screen.push(output else panic("it didn't show {text}, but {screen.frame(0).text()}"))
  }
}

fn main() {
  program = settings.program("PROGRAM") else panic("PROGRAM isn't set")
  options = exec.Start {
    input: :terminal,
    output: :terminal,
    rows: 50,
    columns: 180,
    input_permit: exec.any_input(),
  }

  :started(child) = exec.start("{program} 12", options) else panic("it didn't start")
  terminal = Exec.stream(child, :input) else panic("it has no terminal")
  var screen = tui.Pane.new(180, 50, 0)
  wait_for(terminal, edit screen, "MORNING SKI PATROL")
  terminal.add("\r2dtttt".bytes)
  wait_for(terminal, edit screen, "POP 4 on sugar")

  // A charge's slide plays in real time, and then waits for Enter.
  terminal.add("\r6b".bytes)
  wait_for(terminal, edit screen, "Solarium lets go!")
  wait_for(terminal, edit screen, "Enter carry on")
  terminal.add("\r".bytes)
  wait_for(terminal, edit screen, "Your charge brought down a small slide.")

  // So does the first day, with the dangerous run left open.
  terminal.add("\rC2os".bytes)
  wait_for(terminal, edit screen, "AVALANCHE on Icebox")
  wait_for(terminal, edit screen, "16:00")
  terminal.add("\r".bytes)
  wait_for(terminal, edit screen, "The layer that failed")

  // Enter does nothing at dawn, so there's enough of it here for a report on every slope.
  for day in 2..=63 {
    terminal.add("\r".repeat(11).bytes)
    wait_for(terminal, edit screen, " {day}/63  pits left 3")
    terminal.add("1b\r\r3b\r\rCs".bytes)
  }

  terminal.add("\r".repeat(11).bytes)
  wait_for(terminal, edit screen, "can't pay its bills")
  wait_for(terminal, edit screen, "15 fired")

  // The replay is all waiting. Enter reads the reports, and otherwise does nothing.
  terminal.add("rw".bytes)
  wait_for(terminal, edit screen, "Icebox at dawn")
  terminal.add("\r\r".bytes)
  wait_for(terminal, edit screen, "Waited 1 day. The runs took $16,000, and closures cost $0.")
  terminal.add(("C" + "w\r".repeat(100)).bytes)
  wait_for(terminal, edit screen, " 0 fired")
  wait_for(terminal, edit screen, "63 of 63")
  terminal.add("q".bytes)

  // Read to the end, since it can't end while the terminal's buffer is full.
  while tasks.limit_waits(10s, () => terminal.next()) is not none {}
  if not exec.wait_for_end(child) is :exited(0) { panic("it didn't end cleanly") }
}
