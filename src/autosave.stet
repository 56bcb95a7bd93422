// Saves the game as she plays.
import extra/term_ui as ui
import ./app { App }
import ./save_file

// A kill may lose two seconds of play, and a held key shouldn't wait for the disk at every step.
const interval = 500ms

// Call this before drawing, so that the quit prompt goes by what's in the file.
pub fn run(path: Path, edit app: App) {
  if is_time_to_save(app) {
    save(path, edit app) catch _ {}  // She plays on, and the next beat tries again.
  }
}

fn is_time_to_save(app: App) -> Bool {
  // This comes first, since it has to see every pass to notice a change.
  has_just_asked = has_quit_prompt_opened(app)
  is_in_doubt(app) and (ui.every("save", interval) or has_just_asked)
}

fn has_quit_prompt_opened(app: App) -> Bool {
  ui.has_changed("leaving", "{app.mode is :leaving}") and app.mode is :leaving
}

// The file can change with no move of hers, so it isn't trusted while the quit prompt is open.
fn is_in_doubt(app: App) -> Bool { app.saving is not :done or app.mode is :leaving }

// Sees that the file has the game, as the program ends.
pub fn finish(path: Path, edit app: App) {
  save(path, edit app) catch e { Log.line("monday: not saved: {path.display()}: {e}") }
}

fn save(path: Path, edit app: App) {
  // It's done only if this very game was just found in the file, or written there.
  claim if succeeds {
    app.saving is :done
      and ((any save_file.holds(_, found) returned true { found == app.to_keep() })
        or any save_file.write(_, written) returned _ { written == app.to_keep() })
  } else {
    app.saving is :failed
  }

  kept = app.to_keep()
  if app.saving is :done and save_file.holds(path, kept) { return }
  save_file.write(path, kept) catch e {
    app.saving = :failed
    fail e
  }

  app.saving = :done
}
