// Someone at a terminal, who types keys and reads the screen.
import extra/term_ui as ui
import extra/tui
import ./app { App }
import ./grid
import ./view

// The keys that take her from the bedside, down the ladder and out of the front door.
pub const to_street = "asssss"

// The keys that take her from the bedside to the street outside the dump gate.
pub const to_dump = to_street + "d".repeat(31)

pub data Sitting { app: App, session: ui.Session }

pub fn Sitting.new(take app: App, size: (Int, Int) = (80, 24)) -> Sitting {
  Sitting { app, session: ui.Session.new(size) }
}

pub fn Sitting.press(edit self, keys: Str) -> tui.Frame {
  @session.send_keys(keys, uses_alt: false)
  @session.render((edit provider) => with ui.View = edit provider { view.show(edit @app) })
}

pub fn Sitting.text_after(edit self, keys: Str) -> Text { @press(keys).text() }

// A new game, once the opening page is closed and these keys are typed.
pub fn after_typing(keys: Str, size: (Int, Int) = (80, 24)) -> Sitting {
  var seat = Sitting(App.new(), size)
  _ = seat.press(" {keys}")
  seat
}

pub fn screen_after(keys: Str, size: (Int, Int) = (80, 24)) -> Text {
  after_typing(keys, size).text_after("")
}

// The text under the map, on a terminal that's far too tall to cut any off.
pub fn whole_caption(app: App) -> Text { under_map(Sitting(app, (80, 120)).press("")) }

// The rows between the map and the line of keys, on a terminal that has room for the whole map.
pub fn under_map(frame: tui.Frame) -> Text {
  joined(frame.text().lines()[grid.rows + 1..frame.rows - 1])
}

// The words on these rows, without any border or scroll bar, and wherever the rows were broken.
pub fn joined(rows: [Str]) -> Text {
  words = rows.join(" ").replace("│", "").replace("┃", "")
  words.words().list().join(" ")
}

// Reads the open panel from top to bottom, scrolling down a row at a time if the screen says to.
pub fn Sitting.read_panel(edit self) -> Text {
  var rows = panel_rows(@press("")), text = rows.join("\n")
  if not @text_after("").contains("up and down scroll") { return joined(text.lines()) }
  loop {
    next = panel_rows(@press("\x1b[B"))
    if next == rows { return joined(text.lines()) }
    text.add("\n{next[next.size - 1]}")
    rows = next
  }
}

fn panel_rows(frame: tui.Frame) -> List<Text> {
  frame.text().lines().filter(row => row.contains("│")).map(row => Text(row))
}
