// Wins the game in three Mondays, by typing into the built program on a terminal of its own.
import exec
import net
import settings
import tasks
import extra/tui

// Plays the program's output on `screen`, which is a terminal emulator, until that shows `text`.
fn wait_for(terminal: net.Conn, edit screen: tui.Pane, text: Str) {
  while not screen.frame(0).text().contains(text) {
    output = tasks.limit_waits(10s, () => terminal.next()) catch _ { none }
    _ = screen.push(output else panic("it didn't show {text}, but {screen.frame(0).text()}"))
  }
}

// What to type, and what the screen then shows.
fn walkthrough() -> List<(Text, Text)> {
  to_dump = "asssss" + "d".repeat(31)
  dump_to_park = "a".repeat(11) + "sssss"
  park_to_garden = "wwwww" + "a".repeat(12) + "w"
  [
    (" asssssdddde" + "d".repeat(27) + "n1", "your note (LEAVE GATE OPEN)"),
    ("{dump_to_park}dddddn2z1", "1 Monday missed"),
    (" sddeaaw{to_dump}", "Wedged it open"),
    (" ", "footprints (collector, clerk, movers)"),
    (" wwwe1sss{dump_to_park}sssez1", "2 Mondays missed"),
    (" {to_dump}wwwl1esss", "Carrying the hatbox"),
    (dump_to_park + "d".repeat(9) + "l1", "the crate (to No. 9, ATTIC)"),
    ("a".repeat(9) + "{park_to_garden}en3wwwn5aaan2z1 ", "Delivered the crate"),
    ("ae z1", "You've won"),
    (" ", "See a Monday"),
  ]
}

fn main() {
  program = settings.text("PROGRAM") else panic("PROGRAM isn't set")
  options = exec.Start {
    input: :terminal,
    output: :terminal,
    rows: 24,
    columns: 80,
    input_permit: exec.any_input(),
  }

  :started(child) = exec.start("{program} --save game", options) else panic("it didn't start")
  terminal = Exec.stream(child, :input) else panic("it has no terminal")
  var screen = tui.Pane.new(80, 24, 0)
  wait_for(terminal, edit screen, "Sunday 15:00")
  for (keys, outcome) in walkthrough() {
    terminal.add(keys.bytes)
    wait_for(terminal, edit screen, outcome)
  }

  terminal.add("qy".bytes)

  // Read to the end, since it can't end while the terminal's buffer is full.
  while tasks.limit_waits(10s, () => terminal.next()) is not none {}
  if not exec.wait_for_end(child) is :exited(0) { panic("it didn't end cleanly") }
}
