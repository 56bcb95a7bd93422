// The screen: the date, the map, a few lines about what's at hand, and the keys.
import extra/term_ui as ui
import extra/tui { Style }
import ./app { App, Mode }
import ./calendar
import ./grid
import ./map_view

const strong = Style { bold: true }
const faint = Style { dim: true }

// The rows that the map has to leave for the rest of the screen.
const text_rows = 7

pub fn show(edit app: App) {
  ui.intercept_keys(event => {
    :key(key, :plain) = event else return false
    app.press(key)
    if app.mode is :gone { ui.quit() }
    true
  })

  ui.with_size((columns, rows) => {
    margin = max(columns - map_view.width, 0) / 2
    ui.column(height: :fill, padding: (margin, 0), () => town_screen(app, rows))
  })
}

fn town_screen(app: App, rows: Size) {
  game = app.game
  ui.label("{game.day.title} {calendar.clock_face(game.minute)}", style: strong)
  ui.canvas(height: :fixed((rows - text_rows).clamp(0, grid.rows)), (edit frame) => {
    map_view.draw(edit frame, game.chart, game.here())
  })

  ui.column(height: :fill, () => caption(app))
  ui.label(keys(app.mode), style: faint)
}

fn caption(app: App) {
  match app.mode {
    :walking => ui.text(app.message, style: strong)
    :leaving | :gone => ui.text("Leave town? The game isn't saved.", style: strong)
  }
}

table keys(mode: Mode) -> Str {
  :walking          => "arrows walk  q quit"
  :leaving or :gone => "y quit  any other key stays"
}
