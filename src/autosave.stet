// Saves the game as she plays.
import extra/term_ui as ui
import ./app { App }
import ./save_file

// A kill may lose two seconds of play, and a held key shouldn't wait for the disk at every step.
const interval = 500ms

// Call this before drawing, so that the quit prompt goes by a save that was just tried.
pub fn run(path: Path, edit app: App) {
  is_leaving = app.mode is :leaving
  has_asked_to_leave = ui.has_changed("leaving", "{is_leaving}") and is_leaving
  if app.saving is not :done and (ui.every("save", interval) or has_asked_to_leave) {
    save(path, edit app) catch _ {}  // She plays on, and the next beat tries again.
  }
}

// Saves what's left to save, as the program ends.
pub fn finish(path: Path, edit app: App) {
  if app.saving is :done { return }
  save(path, edit app) catch e { Log.line("monday: not saved: {path.display()}: {e}") }
}

fn save(path: Path, edit app: App) {
  app.saving = :failed
  save_file.write(path, app.to_keep())
  app.saving = :done
}
