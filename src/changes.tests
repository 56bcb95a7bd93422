// What Tab and `x` say of a marked square (rule 8). Reworded slips are in slips.tests.
import ./app { App }
import ./changes_model
import ./game { Game }
import ./grid
import ./plan { Address }
import ./player
import ./sight
import ./sitting { Sitting, screen_after, to_dump, to_street, under_map }
import ./things { Kind }
import ./tile { Note }
import ./words

test "on the second Tuesday, the dump gate has lost one slip and gained another" {
  var seat = Sitting(App.new())
  expect under_map(seat.press(" {to_dump}n1z1 {to_dump}z1 {to_dump}x"))
    == "Gone: a slip (movers, 14:55) New: a slip (movers, 14:47) Now in sight. "
      + "Unchanged: your note (LEAVE GATE OPEN), a slip (collector, 06:07), "
      + "a slip (collector, 06:15), a slip (clerk, 10:05), footprints (collector, clerk, movers)"
}

test "where many slips have changed, the boot still comes first" {
  street_end = Spot(39, 7)
  var game = Game.new()
  for x in [10, 20] { player.pin(edit game, Spot(x, 7), :this_way(:east)) }
  game.sleep()
  player.walk_to(edit game, street_end)
  player.move(edit game, :boot, street_end)
  game.sleep()
  player.walk_to(edit game, street_end)

  var seat = Sitting(App { game })
  differences = "Gone: the old boot, a slip (collector, 06:49), a slip (collector, 07:51), "
    + "a slip (movers, 15:28), a slip (movers, 16:28) "
    + "New: a slip (collector, 06:01), a slip (collector, 06:55), a slip (collector, 07:57), "
    + "a slip (movers, 14:48), a slip (movers, 15:30)"
  expect under_map(seat.press("x")) == "{differences} … Space shows the rest"

  _ = seat.press(" ")
  page = seat.read_panel()
  rest = page.strip_prefix("{differences} Now in sight. Unchanged: ") else panic("it has {page}")
  expect (rest.count("(gardener, "), rest.count("(clerk, "), rest.count("footprints")) == (2, 1, 1)
}

test "things that only lie in another order aren't gone or new" {
  corner = Spot(2, 2)
  var game = Game.new()
  player.move(edit game, :brick, corner)
  player.move(edit game, :boot, corner)
  game.sleep()
  player.move(edit game, :brick, corner)

  var seat = Sitting(App { game })
  expect under_map(seat.press("\t"))
    == "Reordered: the things here lie in another order Now in sight. Unchanged: the old boot, the brick"
}

test "a relabeled box is gone with its old label, and new with its new one" {
  var game = Game.new()
  player.walk_to(edit game, player.whereabouts(game, :piano))
  game.sleep()
  player.relabel(edit game, :piano, :bandstand)

  var seat = Sitting(App { game })
  expect under_map(seat.press("x"))
    == "Gone: the piano (to DEPOT) New: the piano (to BANDSTAND) Now in sight."
}

test "Tab goes through the changes, and says what's gone and what's new" {
  tuesday = "{to_street}z1 {to_street}"
  screens = [1, 2, 3, 4, 5].map(presses => screen_after(tuesday + "\t".repeat(presses)))
  expect screens.any(screen => screen.contains("Gone: the trunk (to No. 6)\nNew: a slip (movers"))
  expect screens.any(screen => screen.contains("Gone: the brick\nNew: a slip (collector"))
}

test "every square is described as her map has it, or compared with Sunday's if it's marked" {
  set_time_limit(120s)
  var app = App { game: player.well_traveled() }
  chart = copy app.game.chart
  for spot in grid.all_spots {
    is_in_sight = sight.can_see(app.game.here(), spot)
    expected = match (chart.on_sunday(spot), chart.last_seen(spot)) {
      (some(before), some(tile)) if before != tile =>
        changes_model.comparison(spot, before, tile, is_in_sight)
      (_, some(tile)) =>
        "{if is_in_sight { "Now" } else { "Last seen" }}: {words.square(spot, tile)}"
      (_, none) => "You haven't seen this part of town."
    }

    app.mode = :looking(spot)
    screen = Sitting(app).text_after("")
    caption = screen.lines()[grid.rows + 1..23].filter(line => not line.is_blank())
    expect (spot, caption.map(line => line.trim()).join(" ")) == (spot, expected)
  }
}

// She meddles in few places, so that changes pile up. The last is on nobody's round.
table Place   | spot: Spot {
  dump_gate   | plan.Gate.dump.spot
  by_dump     | Spot(34, 6)
  garden_gate | plan.Gate.garden.spot
  by_brambles | Spot(28, 11)
  depot       | Spot(3, 10)
  attic       | Spot(2, 2)
}

type Light = Kind where not it.is_heavy
type Step = move(Light, Place) | pin(Place, Note) | relabel(Address) | visit(Place) | sleep
type Steps = List<Step> where it.size <= 12

fn take_step(edit game: Game, step: Step) {
  match step {
    :move(kind, place) => player.meddle(edit game, :move(kind, place.spot))
    :pin(place, note) => player.meddle(edit game, :pin(place.spot, note))
    :relabel(address) => player.meddle(edit game, :relabel(:hatbox, address))
    :visit(place) => player.walk_to(edit game, place.spot)
    :sleep => game.sleep()
  }
}

test "a marked square gives every difference on her map, at least one, and no others" (
  has_a_heap: Bool,
  last_week: Steps,
  this_week: Steps,
) {
  set_time_limit(120s)
  var game = player.after_weeks(if has_a_heap { 1 } else { 0 })
  if has_a_heap {
    for kind in [Kind.brick, :hatbox, :ticket] { player.move(edit game, kind, Place.attic.spot) }
  }

  for step in last_week + [Step.sleep] + this_week { take_step(edit game, step) }

  var seat = Sitting(App { game }, (80, 60))
  chart = game.chart
  quiet = chart.marks().filter(spot => not chart.has_bright_mark(spot))
  for spot in chart.bright_marks() + quiet.last_items(3) {
    (some(before), some(now)) =
      (chart.on_sunday(spot), chart.last_seen(spot)) else panic("it's marked")
    seat.app.mode = :looking(spot)
    expect under_map(seat.press(""))
      == changes_model.comparison(spot, before, now, sight.can_see(game.here(), spot))
  }
}
