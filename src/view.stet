// The screen: the date, the map, a few lines about what's at hand, and the keys.
import extra/term_ui as ui
import extra/tui { Run, Style }
import ./app { App, Mode }
import ./caption { Caption }
import ./goals { Goal }
import ./grid
import ./help_view
import ./journal_view
import ./layout { Line }
import ./map_view
import ./menu { Menu }
import ./story { Page }
import ./styles { alarm, faint, headed, key_style, strong }
import ./words

const status_rows = 1
const key_rows = 1

// The fewest rows that the map leaves for the text under it.
const text_rows = 5

const monday_minute = 150ms

const not_saved = "Not saved"

// What the window has between its margins, and above the line of keys.
data Room { columns: Size, rows: Size }

pub fn show(edit app: App) {
  run_clock(edit app)
  ui.with_size((columns, rows) => {
    margin = max(columns - map_view.width, 0) / 2
    room = Room { columns: columns - 2 * margin, rows: max(rows - key_rows, 0) }
    scrolls = is_scrolling(app.mode, room)
    ui.column(height: :fill, padding: (margin, 0), () => {
      body(edit app, room, scrolls)
      ui.label(keys(app.mode, scrolls), style: faint)
    })

    overlays(app)

    // This comes last, so that text which doesn't fit gets the first chance at Space.
    route_keys(edit app, scrolls)
  })
}

fn run_clock(edit app: App) {
  if app.is_clock_running() and ui.every("minute", monday_minute) { app.tick() }
}

// Whether the page that's open takes the keys that scroll.
fn is_scrolling(mode: Mode, room: Room) -> Bool {
  match mode {
    :journal(_) | :full_text(_) => true
    :help => not help_view.fits(room.columns, room.rows)
    else => false
  }
}

fn route_keys(edit app: App, scrolls: Bool) {
  ui.intercept_keys(event => {
    :key(key, :plain) = event else return false
    if scrolls and key is :up | :down | :page_up | :page_down { return false }
    app.press(key)
    if app.mode is :gone { ui.quit() }
    true
  })
}

fn body(edit app: App, room: Room, scrolls: Bool) {
  match app.mode {
    :walking | :looking(_) => map_with_caption(edit app, room)
    :hint(index) => map_with_lines(app, room, hint_lines(app.game.goal(), index, room.columns))
    :choosing(offered) => map_with_lines(app, room, menu_lines(offered, room.columns))
    :resuming => map_with_lines(app, room, [])
    :reading(_) => map_with_message(app, room, app.message)
    :starting_over =>
      map_with_message(app, room, "Start a new game? This one would be gone for good.")
    :going_back(moment) =>
      map_with_message(app, room, "Take back a Monday, and return to {moment}?")
    :leaving | :gone => map_with_quit_prompt(app, room)
    :full_text(_) => {
      status_line(app)
      Caption(app).draw_in_full()
    }
    :journal(role) => journal_view.draw(app.game.journal, role)
    :help => help_view.draw(room.columns, scrolls)
  }
}

fn map_with_caption(edit app: App, room: Room) {
  status_and_map(app, room, text_rows)
  ui.with_size((_, rows_left) => {
    if not Caption(app).draw(room.columns, rows_left) { offer_full_text(edit app) }
  })
}

fn offer_full_text(edit app: App) {
  ui.intercept_keys(event => {
    :key(:char(' '), :plain) = event else return false
    app.open_full_text()
    true
  })
}

// Space can't show the rest of a hint or a menu, so the map gives way to their lines.
fn map_with_lines(app: App, room: Room, lines: [Line]) {
  status_and_map(app, room, max(lines.size, text_rows))
  layout.in_room_left(() => layout.draw(lines))
}

fn map_with_message(app: App, room: Room, message: Str, style: Style = strong) {
  status_and_map(app, room, text_rows)
  layout.in_room_left(() => ui.text(message, style: style))
}

fn map_with_quit_prompt(app: App, room: Room) {
  if app.saving is :failed {
    warning = "Leave town? The game isn't saved, so you'd lose your latest moves."
    map_with_message(app, room, warning, alarm)
  } else {
    map_with_message(app, room, "Leave town? The game is kept.")
  }
}

// Draws the top line, and as much of the map as leaves `rows_under` free.
fn status_and_map(app: App, room: Room, rows_under: Size) {
  game = app.game
  status_line(app)
  overlay = map_view.Overlay {
    here: game.here(),
    workers: game.passers_by(),
    following: app.following,
    cursor: app.cursor(),
  }

  map_rows = (room.rows - status_rows - rows_under).clamp(0, grid.rows)
  ui.canvas(
    height: :fixed(map_rows),
    (edit frame) => map_view.draw(edit frame, game.chart, overlay),
  )
}

fn status_line(app: App) {
  game = app.game
  ui.row(gap: 2, () => {
    ui.label(game.day_and_time(), style: strong)
    if game.load() is some(thing) { ui.label("Carrying {words.thing(thing)}") }
    ui.spacer()
    if game.mondays_missed > 0 {
      ui.label("{game.mondays_missed.with_noun("Monday", "Mondays")} missed", style: faint)
    }

    // The warning is drawn over this gap.
    if app.saving is :failed { ui.label("", width: :fixed(not_saved.size)) }
  })
}

fn hint_lines(goal: Goal, index: Size, columns: Size) -> List<Line> {
  hints = goal.hints()
  layout.wrap([headed("Hint {index + 1} of {hints.size}", key_style, hints[index])], columns)
}

// A menu's choices go three to a row, where each fits in this share of it. The share is a whole
// percentage because menus were first laid out with `:percent(33)`. An exact third would be a
// column wider whenever three divides the width, and would move the choices.
const choice_percent = 33

fn menu_lines(offered: Menu, columns: Size) -> List<Line> {
  var items = List<Line>()
  for index, choice in offered.choices {
    number = Run { text: "{index + 1} ", style: key_style }
    width = max(columns * choice_percent / 100 - number.text.size, 0)
    items.push([number, Run { text: "{choice.text}  ".pad_end(width) }])
  }

  layout.wrap([[Run { text: offered.question, style: strong }]], columns)
    + layout.pack(items, columns)
}

// What lies over the rest of the screen.
fn overlays(app: App) {
  if app.mode is :reading(page) { story_page(page) }
  if app.mode is :resuming {
    story_page(story.welcome_back(app.game.day_and_time(), app.game.mondays_missed))
  }

  if app.saving is :failed {
    ui.overlay(:top_right, () => ui.label(not_saved, style: alarm))
  }
}

fn story_page(page: Page) {
  ui.dialog("story", page.title, width: :fixed(66), () => ui.column(gap: 1, padding: (2, 1), () => {
    for paragraph in page.paragraphs { ui.text(paragraph) }
    ui.label("Press Space", style: key_style, align: :right)
  }))
}

table keys(mode: Mode, scrolls: Bool) -> Str {
  :resuming         | _     => "Space go on  n new game"
  :starting_over    | _     => "y start a new game  any other key goes back"
  :walking          | _     => "arrows walk  e take/drop  l label  n note  z sleep  j journal  ? more  q quit"
  :journal(_)       | _     => "left and right turn the page  up and down scroll  Esc back"
  :hint(_)          | _     => "h next hint  any other key goes back"
  :help             | false => "any key goes back"
  :help             | true  => "up and down scroll  Esc back"  // This is whole at 30 columns.
  :looking(_)       | _     => "arrows look around  W A S D by 5  Enter walk there  Tab next change  Esc back"
  :full_text(_)     | _     => "up and down scroll  Space or Esc back"
  :reading(_)       | _     => ""
  :choosing(_)      | _     => "a number chooses  any other key cancels"
  :going_back(_)    | _     => "y go back, and forget all since  any other key stays"
  :leaving or :gone | _     => "y quit  any other key stays"
}
