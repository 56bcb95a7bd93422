// The screen: the date, the map, a few lines about what's at hand, and the keys.
import extra/term_ui as ui
import extra/tui { Run, Style }
import ./app { App, Mode }
import ./book_view
import ./caption { Caption }
import ./grid
import ./map_view
import ./menu { Menu }
import ./story { Page }
import ./styles { alarm, faint, headed, key_style, strong }
import ./words

// The rows that the map has to leave for the rest of the screen.
const text_rows = 7

const monday_minute = 150ms

const not_saved = "Not saved"

pub fn show(edit app: App) {
  if app.is_clock_running() and ui.every("minute", monday_minute) { app.tick() }

  ui.with_size((columns, rows) => {
    margin = max(columns - map_view.width, 0) / 2
    ui.column(height: :fill, padding: (margin, 0), () => {
      match app.mode {
        :journal(role) => book_view.journal_page(app.game.journal, role)
        :help => book_view.help()
        :full_text(_) => {
          status_line(app)
          Caption(app).draw_in_full()
        }
        else => town_screen(edit app, rows)
      }

      ui.label(keys(app.mode), style: faint)
    })
  })

  if app.mode is :reading(page) { story_page(page) }
  if app.mode is :resuming {
    story_page(story.welcome_back(app.game.day_and_time(), app.game.mondays_missed))
  }

  if app.saving is :failed {
    ui.overlay(:top_right, () => ui.label(not_saved, style: alarm))
  }

  // This comes last, so that text which doesn't fit gets the first chance at Space.
  ui.intercept_keys(event => {
    :key(key, :plain) = event else return false

    // These pages scroll themselves.
    is_scrolling = key is :up | :down | :page_up | :page_down
    if app.mode is :journal(_) | :full_text(_) and is_scrolling { return false }
    app.press(key)
    if app.mode is :gone { ui.quit() }
    true
  })
}

fn story_page(page: Page) {
  ui.dialog("story", page.title, width: :fixed(66), () => ui.column(gap: 1, padding: (2, 1), () => {
    for paragraph in page.paragraphs { ui.text(paragraph) }
    ui.label("Press Space", style: key_style, align: :right)
  }))
}

fn town_screen(edit app: App, rows: Size) {
  game = app.game
  status_line(app)
  overlay = map_view.Overlay {
    here: game.here(),
    workers: game.passers_by(),
    following: app.following,
    cursor: app.cursor(),
  }

  ui.canvas(height: :fixed((rows - text_rows).clamp(0, grid.rows)), (edit frame) => {
    map_view.draw(edit frame, game.chart, overlay)
  })

  ui.with_size((columns, rows_left) => under_map(edit app, columns, rows_left))
}

fn status_line(app: App) {
  game = app.game
  ui.row(gap: 2, () => {
    ui.label(game.day_and_time(), style: strong)
    if game.load() is some(thing) { ui.label("Carrying {words.thing(thing)}") }
    ui.spacer()
    if game.mondays_missed > 0 {
      ui.label("{game.mondays_missed.with_noun("Monday", "Mondays")} missed", style: faint)
    }

    // The warning is drawn over this gap.
    if app.saving is :failed { ui.label("", width: :fixed(not_saved.size)) }
  })
}

fn under_map(edit app: App, columns: Size, rows: Size) {
  match app.mode {
    :walking | :looking(_) => if not Caption(app).draw(columns, rows) { offer_full_text(edit app) }
    :hint(index) => {
      hints = app.game.goal().hints()
      ui.styled_text(headed("Hint {index + 1} of {hints.size}", key_style, hints[index]))
    }
    :choosing(offered) => choices(offered)
    :reading(_) => ui.text(app.message, style: strong)
    :resuming | :full_text(_) | :journal(_) | :help => {}
    :starting_over => ui.text("Start a new game? This one would be gone for good.", style: strong)
    :going_back(moment) => ui.text("Take back a Monday, and return to {moment}?", style: strong)
    :leaving | :gone => if app.saving is :failed {
      ui.text("Leave town? The game isn't saved, so you'd lose your latest moves.", style: alarm)
    } else {
      ui.text("Leave town? The game is kept.", style: strong)
    }
  }
}

fn offer_full_text(edit app: App) {
  ui.intercept_keys(event => {
    :key(:char(' '), :plain) = event else return false
    app.open_full_text()
    true
  })
}

fn choices(offered: Menu) {
  ui.label(offered.question, style: strong)
  var number = 0
  for line in offered.choices.chunks(3) {
    ui.row(
      () => for choice in line {
        number += 1
        ui.styled_text(
          [Run { text: "{number} ", style: key_style }, Run { text: choice.text }],
          wraps: false,
          width: :percent(33),
        )
      }
    )
  }
}

table keys(mode: Mode) -> Str {
  :resuming         => "Space go on  n new game"
  :starting_over    => "y start a new game  any other key goes back"
  :walking          => "arrows walk  e take/drop  l label  n note  z sleep  j journal  ? more  q quit"
  :journal(_)       => "left and right turn the page  up and down scroll  Esc back"
  :hint(_)          => "h next hint  any other key goes back"
  :help             => "any key goes back"
  :looking(_)       => "arrows look around  W A S D by 5  Enter walk there  Tab next change  Esc back"
  :full_text(_)     => "up and down scroll  Space or Esc back"
  :reading(_)       => ""
  :choosing(_)      => "a number chooses  any other key cancels"
  :going_back(_)    => "y go back, and forget all since  any other key stays"
  :leaving or :gone => "y quit  any other key stays"
}
