// Keeps a game through a real kill and a closed terminal, and times one of 200 Mondays.
import exec
import tasks
import ./window { Window }

fn resume(page: Str) -> Window {
  var game = Window.open()
  game.wait_for(page)
  game.press(" ", "arrows walk")
  game
}

fn kill_after_five_steps() {
  var first = Window.open()
  first.wait_for("Sunday 15:00")
  first.press(" assss", "Sunday 15:05")
  _ = tasks.sleep(3s)

  var second = Window.open()
  second.wait_for("another running copy")
  if not second.wait_for_end() is :exited(1) { panic("the second copy didn't exit with 1") }
  first.press("?", "Help")
  _ = Exec.signal(first.child, :kill, false)
  _ = first.wait_for_end()
}

// The fake disk doesn't show that a save could be created as private.
fn compare_permissions() {
  _ = exec.output("touch usual", timeout: 10s)
  listing = exec.output("ls -l game usual", timeout: 10s)
  modes = listing.lines().map(line => line.first_bytes(10))
  if modes[0] != modes[1] { panic("the save lacks a new file's usual permissions") }
}

fn close_terminal_after_a_step() {
  var game = resume("It's Sunday 15:05")
  game.press("s", "Sunday 15:06")
  _ = Net.close(game.terminal)
  _ = exec.wait_for_end(game.child)
}

fn play_200_mondays() {
  var game = resume("It's Sunday 15:06")

  // Each week she pins an arrow somewhere else, so that her journal keeps growing.
  for week in 1..=200 {
    walk = "asssss" + "d".repeat(week % 36) + "n{3 + week % 4}"
    game.press("z1 {walk}", "{week} Monday")
  }

  game.quit()
}

// Returns how long the screen took to show `outcome`.
fn time_keys(edit game: Window, keys: Str, outcome: Str) -> Duration {
  start = Clock.monotonic()
  game.press(keys, outcome)
  Clock.monotonic() - start
}

fn time_200_mondays() {
  var game = Window.open()
  if time_keys(edit game, "", "200 Mondays missed") >= 1s { panic("it was slow to start") }
  if time_keys(edit game, " uy", "199 Mondays missed") >= 1s { panic("it was slow to go back") }

  // A held key repeats about 30 times a second. She walks for long enough to meet a few saves.
  (steps, repeat) = (59, 33ms)
  game.press("z1 ", "Tuesday 06:00")
  var waited = 0s
  for step in 1..=steps {
    key = if step % 2 == 1 { "a" } else { "d" }
    waited += time_keys(edit game, key, "Tuesday 06:{step.zero_pad(2)}")
    _ = tasks.sleep(repeat)
  }

  if waited >= repeat * steps { panic("{steps} steps took {waited}") }

  // This is a walk by Enter from the far end of the street to the attic.
  game.press("sssss" + "d".repeat(36), "Tuesday 07:40")
  if time_keys(edit game, "xAAAAAAAW\r", "Tuesday 08:22") >= 1s { panic("it was slow to walk") }
  game.quit()
}

fn main() {
  kill_after_five_steps()
  compare_permissions()
  close_terminal_after_a_step()
  play_200_mondays()
  time_200_mondays()
}
