// Saves the game as she plays.
import extra/term_ui as ui
import ./app { App }
import ./save_file

// A kill may lose two seconds of play, and a held key shouldn't wait for the disk at every step.
const interval = 500ms

// Call this before drawing, so that the quit prompt goes by what's in the file. That can change
// with no move of hers, so it's looked at on every beat while the prompt is open.
pub fn run(path: Path, edit app: App) {
  is_leaving = app.mode is :leaving
  has_asked_to_leave = ui.has_changed("leaving", "{is_leaving}") and is_leaving
  is_needed = is_leaving or app.saving is not :done
  if is_needed and (ui.every("save", interval) or has_asked_to_leave) {
    save(path, edit app) catch _ {}  // She plays on, and the next beat tries again.
  }
}

// Sees that the file has the game, as the program ends.
pub fn finish(path: Path, edit app: App) {
  save(path, edit app) catch e { Log.line("monday: not saved: {path.display()}: {e}") }
}

fn save(path: Path, edit app: App) {
  // It's done only if this very game was just found in the file, or written there.
  claim if succeeds {
    app.saving is :done
      and ((any save_file.holds(_, found) returned true { found == app.to_keep() })
        or any save_file.write(_, written) returned _ { written == app.to_keep() })
  } else {
    app.saving is :failed
  }

  kept = app.to_keep()
  if app.saving is :done and save_file.holds(path, kept) { return }
  app.saving = :failed
  save_file.write(path, kept)
  app.saving = :done
}
