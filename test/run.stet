// Types into the built program, PROGRAM, on a terminal of its own, and checks what it draws.
//
// It runs the usual day and the largest ones. Whole screens are tested with a ui.Session.
import exec
import net
import settings
import tasks
import extra/tui

// Plays the program's output on `screen`, which is a terminal emulator, until that shows `text`.
fn wait_for(terminal: net.Conn, edit screen: tui.Pane, text: Str) {
  while not screen.frame(0).text().contains(text) {
    output = tasks.limit_waits(30s, () => terminal.next()) catch _ { none }
    _ = screen.push(output else panic("it didn't show {text}, but {screen.frame(0).text()}"))
  }
}

fn main() {
  program = settings.program("PROGRAM") else panic("PROGRAM isn't set")
  options = exec.Start {
    input: :terminal,
    output: :terminal,
    rows: 24,
    columns: 80,
    input_permit: exec.any_input(),
  }

  :started(child) = exec.start(program, options) else panic("it didn't start")
  terminal = Exec.stream(child, :input) else panic("it has no terminal")
  var screen = tui.Pane.new(80, 24, 0)
  wait_for(terminal, edit screen, "[ 40]")

  // A capital reaches the program as a key of its own.
  terminal.add("nnN".bytes)
  wait_for(terminal, edit screen, "Forecast for day 2")
  terminal.add("NN".bytes)
  wait_for(terminal, edit screen, "There's no day before day 1.")

  // The usual day, watched for a moment with a third register, and then skipped to its end.
  terminal.add("r3".bytes)
  wait_for(terminal, edit screen, " 3 Cleo")
  terminal.add("z".bytes)
  wait_for(terminal, edit screen, "1,130 entered = 0 inside")

  // The most customers that can be entered, with the largest baskets and then the smallest.
  terminal.add("f{"999\r".repeat(12)}\x1b[C{"99\r".repeat(12)}rz".bytes)
  wait_for(terminal, edit screen, "11,988 entered = 0 inside")

  // The highest prices, on all that those shoppers came for.
  terminal.add("fw99.99m9,99cm".bytes)
  wait_for(terminal, edit screen, "1,180,514  11,793,334.86")
  wait_for(terminal, edit screen, "29,969 items from abandoned carts went back on the shelves.")

  // The same day with an order, which its plan doesn't have.
  terminal.add("r3zm".bytes)
  wait_for(terminal, edit screen, "Money for run 2 on day 1")
  wait_for(terminal, edit screen, "   2       1")
  wait_for(terminal, edit screen, "◂ best")
  terminal.add("u".bytes)
  wait_for(terminal, edit screen, "Run 2 had 1 order on the floor")

  // A rerun asks first, now that the shoppers are others.
  terminal.add("f\x1b[C{"1\r".repeat(12)}cr".bytes)
  wait_for(terminal, edit screen, "Run day 1 and start a new table?")
  terminal.add("yz".bytes)
  wait_for(terminal, edit screen, "No shelf ran out.")
  wait_for(terminal, edit screen, "11,988 entered = 0 inside")
  terminal.add("qy".bytes)

  // Read to the end, since it can't end while the terminal's buffer is full.
  while tasks.limit_waits(30s, () => terminal.next()) is not none {}
  if not exec.wait_for_end(child) is :exited(0) { panic("it didn't end cleanly") }
}
