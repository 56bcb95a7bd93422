// The screen: the date, the map, a few lines about what's at hand, and the keys.
import extra/term_ui as ui
import extra/tui { Run, Style }
import ./app { App, Mode }
import ./caption { Caption }
import ./grid
import ./help_view
import ./journal_view
import ./layout { Line }
import ./map_view
import ./menu { Menu }
import ./story { Page }
import ./styles { alarm, faint, headed, key_style, strong }
import ./words

// The top line and the line of keys.
const edge_rows = 2

// The fewest rows that the map leaves for the text under it.
const text_rows = 5

const monday_minute = 150ms

const not_saved = "Not saved"

pub fn show(edit app: App) {
  if app.is_clock_running() and ui.every("minute", monday_minute) { app.tick() }

  var is_help_scrolling = false
  ui.with_size((columns, rows) => {
    margin = max(columns - map_view.width, 0) / 2
    ui.column(height: :fill, padding: (margin, 0), () => {
      match app.mode {
        :journal(role) => journal_view.draw(app.game.journal, role)
        :help => is_help_scrolling = not help_view.draw()
        :full_text(_) => {
          status_line(app)
          Caption(app).draw_in_full()
        }
        else => town_screen(edit app, columns - 2 * margin, rows)
      }

      ui.label(if is_help_scrolling { scrolling_help_keys } else { keys(app.mode) }, style: faint)
    })
  })

  if app.mode is :reading(page) { story_page(page) }
  if app.mode is :resuming {
    story_page(story.welcome_back(app.game.day_and_time(), app.game.mondays_missed))
  }

  if app.saving is :failed {
    ui.overlay(:top_right, () => ui.label(not_saved, style: alarm))
  }

  // This comes last, so that text which doesn't fit gets the first chance at Space.
  ui.intercept_keys(event => {
    :key(key, :plain) = event else return false

    // These pages scroll themselves.
    can_scroll = app.mode is :journal(_) | :full_text(_) or is_help_scrolling
    if can_scroll and key is :up | :down | :page_up | :page_down { return false }
    app.press(key)
    if app.mode is :gone { ui.quit() }
    true
  })
}

fn story_page(page: Page) {
  ui.dialog("story", page.title, width: :fixed(66), () => ui.column(gap: 1, padding: (2, 1), () => {
    for paragraph in page.paragraphs { ui.text(paragraph) }
    ui.label("Press Space", style: key_style, align: :right)
  }))
}

fn town_screen(edit app: App, columns: Size, rows: Size) {
  game = app.game
  status_line(app)
  overlay = map_view.Overlay {
    here: game.here(),
    workers: game.passers_by(),
    following: app.following,
    cursor: app.cursor(),
  }

  // Space can't show the rest of a hint or a menu, so the map gives way to those.
  rows_under = max(hint_or_menu(app, columns).size, text_rows)
  ui.canvas(height: :fixed((rows - edge_rows - rows_under).clamp(0, grid.rows)), (edit frame) => {
    map_view.draw(edit frame, game.chart, overlay)
  })

  ui.with_size((_, rows_left) => under_map(edit app, columns, rows_left))
}

fn status_line(app: App) {
  game = app.game
  ui.row(gap: 2, () => {
    ui.label(game.day_and_time(), style: strong)
    if game.load() is some(thing) { ui.label("Carrying {words.thing(thing)}") }
    ui.spacer()
    if game.mondays_missed > 0 {
      ui.label("{game.mondays_missed.with_noun("Monday", "Mondays")} missed", style: faint)
    }

    // The warning is drawn over this gap.
    if app.saving is :failed { ui.label("", width: :fixed(not_saved.size)) }
  })
}

fn under_map(edit app: App, columns: Size, rows: Size) {
  match app.mode {
    :walking | :looking(_) => if not Caption(app).draw(columns, rows) { offer_full_text(edit app) }
    :hint(_) | :choosing(_) => layout.draw(hint_or_menu(app, columns))
    :reading(_) => ui.text(app.message, style: strong)
    :resuming | :full_text(_) | :journal(_) | :help => {}
    :starting_over => ui.text("Start a new game? This one would be gone for good.", style: strong)
    :going_back(moment) => ui.text("Take back a Monday, and return to {moment}?", style: strong)
    :leaving | :gone => if app.saving is :failed {
      ui.text("Leave town? The game isn't saved, so you'd lose your latest moves.", style: alarm)
    } else {
      ui.text("Leave town? The game is kept.", style: strong)
    }
  }
}

fn offer_full_text(edit app: App) {
  ui.intercept_keys(event => {
    :key(:char(' '), :plain) = event else return false
    app.open_full_text()
    true
  })
}

// There are no rows if neither is open.
fn hint_or_menu(app: App, columns: Size) -> List<Line> {
  match app.mode {
    :hint(index) => {
      hints = app.game.goal().hints()
      layout.wrap([headed("Hint {index + 1} of {hints.size}", key_style, hints[index])], columns)
    }
    :choosing(offered) => menu_rows(offered, columns)
    else => []
  }
}

// The choices go three to a row, where each fits in a third of it.
fn menu_rows(offered: Menu, columns: Size) -> List<Line> {
  var items = List<Line>()
  for index, choice in offered.choices {
    number = Run { text: "{index + 1} ", style: key_style }
    width = max(columns * 33 / 100 - number.text.size, 0)
    items.push([number, Run { text: "{choice.text}  ".pad_end(width) }])
  }

  layout.wrap([[Run { text: offered.question, style: strong }]], columns)
    + layout.pack(items, columns)
}

// This is short enough to be whole at 30 columns.
const scrolling_help_keys = "up and down scroll  Esc back"

table keys(mode: Mode) -> Str {
  :resuming         => "Space go on  n new game"
  :starting_over    => "y start a new game  any other key goes back"
  :walking          => "arrows walk  e take/drop  l label  n note  z sleep  j journal  ? more  q quit"
  :journal(_)       => "left and right turn the page  up and down scroll  Esc back"
  :hint(_)          => "h next hint  any other key goes back"
  :help             => "any key goes back"
  :looking(_)       => "arrows look around  W A S D by 5  Enter walk there  Tab next change  Esc back"
  :full_text(_)     => "up and down scroll  Space or Esc back"
  :reading(_)       => ""
  :choosing(_)      => "a number chooses  any other key cancels"
  :going_back(_)    => "y go back, and forget all since  any other key stays"
  :leaving or :gone => "y quit  any other key stays"
}
