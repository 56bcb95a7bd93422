// Someone at a terminal, who types keys and reads the screen.
import extra/term_ui as ui
import extra/tui
import ./app { App }
import ./game { Game }
import ./grid { Direction, Spot }
import ./player
import ./view

// The keys that take her from the bedside, down the ladder and out of the front door.
pub const to_street = "asssss"

// The keys that take her from the bedside to the street outside the dump gate.
pub const to_dump = to_street + "d".repeat(31)

pub table letter_for(direction: Direction) -> Char {
  :north => 'w'
  :south => 's'
  :west  => 'a'
  :east  => 'd'
}

pub data Sitting { app: App, session: ui.Session }

pub fn Sitting.new(take app: App, size: (Int, Int) = (80, 24)) -> Sitting {
  Sitting { app, session: ui.Session.new(size) }
}

pub fn Sitting.press(edit self, keys: Str) -> tui.Frame {
  @session.send_keys(keys, uses_alt: false)
  @session.render((edit provider) => with ui.View = edit provider { view.show(edit @app) })
}

pub fn Sitting.text_after(edit self, keys: Str) -> Text { @press(keys).text() }

pub fn Sitting.is_walking_at(self, spot: Spot, day_and_time: Str) -> Bool {
  @app.mode is :walking and @app.game.here() == spot and @app.game.day_and_time() == day_and_time
}

// A new game, once the opening page is closed and these keys are typed.
pub fn after_typing(keys: Str, size: (Int, Int) = (80, 24)) -> Sitting {
  var seat = Sitting(App.new(), size)
  _ = seat.press(" {keys}")
  seat
}

pub fn screen_after(keys: Str, size: (Int, Int) = (80, 24)) -> Text {
  after_typing(keys, size).text_after("")
}

// The Tuesday after the crate arrives, and the game as it was before she slept.
pub fn with_crate_delivered() -> (Sitting, Game) {
  last_week = player.weeks_in_solution - 1
  var game = player.after_weeks(last_week)
  player.prepare_week(edit game, last_week)
  var seat = Sitting(App { game })
  _ = seat.press("z1 a")
  (seat, game)
}

// The text under the map, on a terminal that's far too tall to cut any off.
pub fn whole_caption(app: App) -> Text { under_map(Sitting(app, (80, 120)).press("")) }

// The rows between the map and the line of keys, on a terminal that has room for the whole map.
pub fn under_map(frame: tui.Frame) -> Text {
  joined(frame.text().lines()[grid.rows + 1..frame.rows - 1])
}

// The words on these rows, without any border or scroll bar, and wherever the rows were broken.
pub fn joined(rows: [Str]) -> Text {
  words = rows.join(" ").replace("│", "").replace("┃", "")
  words.words().list().join(" ")
}

// Reads the open panel from top to bottom, scrolling down a row at a time if the screen says to.
pub fn Sitting.read_panel(edit self) -> Text {
  var rows = panel_rows(@press("")), text = rows.join("\n")
  if not @text_after("").contains("up and down scroll") { return joined(text.lines()) }
  loop {
    next = panel_rows(@press("\x1b[B"))
    if next == rows { return joined(text.lines()) }
    text.add("\n{next[next.size - 1]}")
    rows = next
  }
}

fn panel_rows(frame: tui.Frame) -> List<Text> {
  frame.text().lines().filter(row => row.contains("│")).map(row => Text(row))
}
