// monday [--save FILE]
//
// Plays Never on a Monday on the terminal until the user quits, and keeps the game for next time.
import cli
import io
import screen_io { ScreenIo }
import settings
import terminal
import extra/term_ui as ui
import ./app { App }
import ./autosave
import ./save_file
import ./view

// Never on a Monday: arrange the town so that the day you skip does your errands.
data Options {
  save: cli.File?,  // keep the game in FILE, in place of .never-on-a-monday in your home folder
}

Options is cli.Cli { save as "--save FILE" }

// Nothing gets around the check of what's in the file before a save.
claim never uses files except [files.read, save_file.open, save_file.write]

// How long the program has to finish after a signal such as SIGTERM.
const time_to_stop = 5s

const options = ui.Options { uses_mouse: false, uses_alt: false }

// Takes over the terminal, runs the view until it ends, and then puts the terminal back.
fn run_on_screen(path: Path, edit app: App) -> ui.Ending {
  (ending, received) = terminal.full_screen(time_to_stop, screen => with ScreenIo = screen.io() {
    how = ui.run(edit app, options, (edit draft, edit provider) => with ui.View = edit provider {
      autosave.run(path, edit draft)
      view.show(edit draft)
    })

    // This is done here, where a signal can't yet end the program.
    as_cleanup(() => autosave.finish(path, edit app))
    how
  })

  // If a signal stopped the program, it exits by that signal once main has returned.
  if received is some(signal) { Signals.exit_with_signal(signal) }
  ending
}

fn open_game(path: Path) -> App {
  app = if save_file.open(path) is some(kept) { App.resume(kept) } else { App.new() }

  // This finds out whether it can be kept. With no terminal, there will be no game to keep.
  if Terminal.is_terminal(:output) { save_file.write(path, app.to_keep()) }
  app
}

pub fn main() -> u8 {
  given = cli.read<Options>("monday") catch e { return cli.report(e) }
  path = given.save?.path()
    else (settings.path("HOME/.never-on-a-monday") catch _ { none })
    else return io.report(1, "monday: HOME isn't set to a folder, so name a file with --save")
  var app = open_game(path) catch e { return io.report(1, "monday: {path.display()}: {e}") }
  ending = run_on_screen(path, edit app) catch e {
    return io.report(1, "monday: can't use the terminal: {e}")
  }

  match ending {
    :quit => if app.saving is :done { 0 } else { 1 }
    :interrupted => 130  // as a shell reports Ctrl-C
  }
}
