// How the map is drawn: its squares, its marks and the footprints.
import ./app { App }
import ./player
import ./sitting { Sitting, screen_after, to_street }

test "the map fills in as she walks, at a minute a step" {
  expect screen_after("").contains("ATTIC") and not screen_after("").contains("DEPOT")
  outside = screen_after(to_street)
  expect outside.contains("DEPOT") and outside.contains("Sunday 15:06")
}

test "on a small terminal the map follows her" {
  expect screen_after(to_street + "d".repeat(35), (30, 12)).contains("@")
}

test "f picks out one worker's footprints" {
  tuesday = "z1 {to_street}"
  expect screen_after(tuesday + "f").contains("::::")
    and not screen_after(tuesday + "f").contains("=")
  expect screen_after(tuesday + "fffff").contains("footprints of everyone")
}

fn cell_styles(frame: tui.Frame) -> List<List<Style>> {
  frame.runs().map(line => line.flat_map(run => run.text.char_list().map(_ => run.style)))
}

// This goes by each square's right half, since her `@` has a style of its own.
fn squares_styled(frame: tui.Frame, matches: fn(Style) -> Bool) -> List<Spot> {
  styles = cell_styles(frame)
  grid.all_spots.filter(spot => matches(styles[spot.y + 1][2 * spot.x + 1]))
}

// The squares of the map that are drawn with either kind of mark.
fn marked_on(frame: tui.Frame) -> List<Spot> {
  squares_styled(frame, style => style.reverse or style.underline)
}

test "z skips to Tuesday, where the screen marks what the map does" {
  var seat = Sitting(App.new())
  expect seat.text_after(" {to_street}z1").contains("Monday has been and gone")
  expect marked_on(seat.press(" ")).is_empty()
  frame = seat.press(to_street)
  expect marked_on(frame) == seat.app.game.chart.marks() and marked_on(frame).size > 10
}

test "cut brambles and a wedged gate get the bright mark, and Tab stops at each bright mark" {
  var app = App { game: player.after_weeks(1) }
  for spot in [Spot(34, 6), Spot(28, 11)] { player.walk_to(edit app.game, spot) }

  bright = squares_styled(Sitting(app).press(""), style => style.reverse)
  expect bright.has(plan.hedge_gap) and bright.has(plan.Gate.dump.spot)
  expect not bright.has(Spot(30, 6)) and app.game.chart.is_marked(Spot(30, 6))
  for spot in bright + [bright[0]] {
    app.press(:tab)
    expect app.mode == :looking(spot)
  }
}

test "her @ stands out among the bright marks, and her square is still marked" {
  (here, gate) = (Spot(34, 6), plan.Gate.dump.spot)
  var app = App { game: player.after_weeks(1) }
  player.walk_to(edit app.game, here)
  frame = Sitting(app).press("")
  styles = cell_styles(frame)
  (figure, mark) = (styles[here.y + 1][2 * here.x], styles[gate.y + 1][2 * gate.x])
  expect frame.text().lines()[here.y + 1].char_list()[2 * here.x] == '@'
  expect mark.reverse and not figure.reverse and figure.color != mark.color
  expect styles[here.y + 1][2 * here.x + 1] == mark

  // Every other square has one style for both halves.
  for spot in grid.all_spots {
    row = styles[spot.y + 1]
    expect (spot, row[2 * spot.x] == row[2 * spot.x + 1]) == (spot, spot != here)
  }
}

test "every square is drawn as her map has it" {
  app = App { game: player.well_traveled() }
  frame = Sitting(app).press("")
  chart = app.game.chart
  expect marked_on(frame) == chart.marks()

  lines = frame.text().lines().map(line => line.pad_end(width).char_list())
  dark = squares_styled(frame, style => style.background == :numbered(16) and not style.reverse)
  expect dark == grid.all_spots.filter(spot => chart.last_seen(spot) is none)
  for spot in grid.all_spots {
    drawn = "{lines[spot.y + 1][2 * spot.x]}{lines[spot.y + 1][2 * spot.x + 1]}"
    tile = chart.last_seen(spot) else {
      expect (spot, drawn) == (spot, "  ")
      continue
    }

    if spot == app.game.here() or not plan.terrain(spot).is_walkable { continue }
    shows_thing = "[(♪▬LÅ$".char_list().has(drawn.char_list()[0])
    expect (spot, shows_thing, drawn.contains("!"), drawn == "&&")
      == (spot, not tile.things.is_empty(), not tile.slips.is_empty(), tile.has_brambles)
  }
}
