// A copy of the built program, on a terminal of its own.
import exec
import net
import settings
import tasks
import extra/tui

pub type Window { pub child: exec.Child, pub terminal: net.ConnId, screen: tui.Pane }

// Every copy that a script opens has the same save file.
pub fn Window.open() -> Window {
  program = settings.text("PROGRAM") else panic("PROGRAM isn't set")
  options = exec.Start {
    input: :terminal,
    output: :terminal,
    error: :terminal,
    rows: 24,
    columns: 80,
    input_permit: exec.any_input(),
  }

  :started(child) = exec.start("{program} --save game", options) else panic("it didn't start")
  terminal = Exec.stream(child, :input) else panic("it has no terminal")
  Window { child, terminal, screen: tui.Pane.new(80, 24, 0) }
}

// Plays the program's output on a terminal emulator, until that shows `text`.
pub fn Window.wait_for(edit self, text: Str) {
  while not @screen.frame(0).text().contains(text) {
    output = tasks.limit_waits(10s, () => @terminal.next()) catch _ { none }
    _ = @screen.push(output else panic("it didn't show {text}, but {@screen.frame(0).text()}"))
  }
}

pub fn Window.press(edit self, keys: Str, outcome: Str) {
  @terminal.add(keys.bytes)
  @wait_for(outcome)
}

pub fn Window.wait_for_end(self) -> exec.StopResult {
  // Read to the end, since it can't end while the terminal's buffer is full.
  while tasks.limit_waits(10s, () => @terminal.next()) is not none {}
  exec.wait_for_end(@child)
}

pub fn Window.quit(self) {
  @terminal.add("qy".bytes)
  if not @wait_for_end() is :exited(0) { panic("it didn't end cleanly") }
}
