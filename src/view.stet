// The screen: the date, the map, a few lines about what's at hand, and the keys.
import extra/term_ui as ui
import extra/tui { Run, Style }
import ./app { App, Mode }
import ./book_view
import ./calendar
import ./game { Game }
import ./grid { Spot }
import ./map_view
import ./menu { Menu }
import ./sight
import ./story { Page }
import ./styles { entry, faint, key_style, role_style, strong }
import ./words

// The rows that the map has to leave for the rest of the screen.
const text_rows = 7

const monday_minute = 150ms
const earshot = 6

pub fn show(edit app: App) {
  ui.intercept_keys(event => {
    :key(key, :plain) = event else return false

    // The journal scrolls itself.
    if app.mode is :journal(_) and key is :up | :down | :page_up | :page_down { return false }
    app.press(key)
    if app.mode is :gone { ui.quit() }
    true
  })

  if app.is_clock_running() and ui.every("minute", monday_minute) { app.tick() }

  ui.with_size((columns, rows) => {
    margin = max(columns - map_view.width, 0) / 2
    ui.column(height: :fill, padding: (margin, 0), () => {
      match app.mode {
        :journal(role) => book_view.journal_page(app.game.journal, role)
        :help => book_view.help()
        else => town_screen(app, rows)
      }

      ui.label(keys(app.mode), style: faint)
    })
  })

  if app.mode is :reading(page) { story_page(page) }
}

fn story_page(page: Page) {
  ui.dialog("story", page.title, width: :fixed(66), () => ui.column(gap: 1, padding: (2, 1), () => {
    for paragraph in page.paragraphs { ui.text(paragraph) }
    ui.label("Press Space", style: key_style, align: :right)
  }))
}

fn town_screen(app: App, rows: Size) {
  game = app.game
  status_line(game)
  overlay = map_view.Overlay {
    here: game.here(),
    workers: game.passers_by(),
    following: app.following,
    cursor: if app.mode is :looking(spot) { spot } else { none },
  }

  ui.canvas(height: :fixed((rows - text_rows).clamp(0, grid.rows)), (edit frame) => {
    map_view.draw(edit frame, game.chart, overlay)
  })

  ui.column(height: :fill, () => caption(app))
}

fn status_line(game: Game) {
  ui.row(gap: 2, () => {
    ui.label("{game.day.title} {calendar.clock_face(game.minute)}", style: strong)
    if game.load() is some(thing) { ui.label("Carrying {words.thing(thing)}") }
    ui.spacer()
    if game.mondays_missed > 0 {
      ui.label("{game.mondays_missed.with_noun("Monday", "Mondays")} missed", style: faint)
    }
  })
}

fn caption(app: App) {
  if not app.message.is_empty() { ui.text(app.message, style: strong) }
  match app.mode {
    :walking => surroundings(app.game)
    :looking(spot) => comparison(app.game, spot)
    :hint(index) => {
      hints = app.game.goal().hints()
      entry("Hint {index + 1} of {hints.size}", key_style, hints[index])
    }
    :choosing(offered) => choices(offered)
    :reading(_) | :journal(_) | :help => {}
    :leaving | :gone => ui.text("Leave town? The game isn't saved.", style: strong)
  }
}

// A short terminal cuts this off, so the slips come first and the standing goal last.
fn surroundings(game: Game) {
  here = game.here()
  for (role, spot) in game.passers_by() {
    if here.distance(spot) <= earshot { entry(role.name, role_style(role), words.greeting(role)) }
  }

  at_hand = game.at_hand()
  slips = at_hand.flat_map(((_, tile)) => tile.slips)
  for slip in slips {
    entry(slip.heading(), role_style(slip.author), slip.wording())
  }

  var sights = at_hand.flat_map(((spot, tile)) => words.sights(spot, tile))
  (_, underfoot) = at_hand[0]
  if words.footprints(underfoot) is some(prints) { sights.push(prints) }
  if not sights.is_empty() { ui.text("Within reach: {sights.join(", ")}.") }
  if slips.size > 1 { return }

  ui.spacer()
  entry("To do", key_style, game.goal().wording)
}

fn comparison(game: Game, spot: Spot) {
  tile = game.chart.last_seen(spot) else return ui.text("You haven't seen this part of town.")
  if game.chart.is_marked(spot) and game.chart.on_sunday(spot) is some(before) {
    entry("Sunday's map", key_style, words.square(spot, before))
  }

  entry(
    if sight.can_see(game.here(), spot) { "Now" } else { "Last seen" },
    key_style,
    words.square(spot, tile),
  )

  // Both of those give only a slip's heading, so they'd look the same.
  before = game.chart.on_sunday(spot) else return
  for slip in tile.slips {
    if before.slips.any(other => other.looks_like(slip) and other.is_told_from(slip)) {
      entry("Reworded", key_style, "the slip ({slip.heading()})")
    }
  }
}

fn choices(offered: Menu) {
  ui.label(offered.question, style: strong)
  var number = 0
  for line in offered.choices.chunks(3) {
    ui.row(
      () => for choice in line {
        number += 1
        ui.styled_text(
          [Run { text: "{number} ", style: key_style }, Run { text: choice.text }],
          wraps: false,
          width: :percent(33),
        )
      }
    )
  }
}

table keys(mode: Mode) -> Str {
  :walking          => "arrows walk  e take/drop  l label  n note  z sleep  j journal  ? more  q quit"
  :journal(_)       => "left and right turn the page  up and down scroll  Esc back"
  :hint(_)          => "h next hint  any other key goes back"
  :help             => "any key goes back"
  :looking(_)       => "arrows look around  Tab next change  Esc back"
  :reading(_)       => ""
  :choosing(_)      => "a number chooses  any other key cancels"
  :leaving or :gone => "y quit  any other key stays"
}
