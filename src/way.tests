// The way that Enter finds, and her walk along it (rule 12).
import random
import ./app { App }
import ./calendar
import ./game { Game }
import ./plan
import ./player { Meddling }
import ./sitting { Sitting, after_typing, to_dump, to_street, under_map, with_crate_delivered }

fn way_to(game: Game, goal: Spot) -> List<Direction>? { find(game.chart, game.body(), goal) }

test "where two ways are as short, she goes north or south before west or east" {
  var game = Game.new()
  player.walk_to(edit game, Spot(3, 6))
  expect way_to(game, Spot(5, 7)) == [:south, :east, :east]
  player.walk_to(edit game, Spot(5, 7))
  expect way_to(game, Spot(3, 6)) == [:north, :west, :west]
  expect way_to(game, game.here()) == []
}

test "there's no way to a square until she has seen it" {
  var game = Game.new()
  expect way_to(game, Spot(3, 6)) is none
  player.walk_to(edit game, Spot(3, 6))
  expect way_to(game, Spot(9, 6)) is not none and way_to(game, Spot(10, 6)) is none
}

test "she can leave by a locked gate from inside, but not come in by it" {
  (outside, inside) = (Spot(34, 6), plan.Gate.dump.inside)
  var game = Game.new()
  player.walk_to(edit game, outside)
  expect way_to(game, inside) is none
  expect find(game.chart, Body { spot: inside }, outside) == [:south, :south]
}

// This is a plain model, which counts the steps to the goal from everywhere.

fn can_step(chart: Chart, from: Spot, to: Spot) -> Bool {
  tile = chart.last_seen(to) else return false
  is_locked = plan.Gate.all.any(gate => {
    gate.spot == to and gate.key_holder is not :lodger and gate.inside != from
  })

  plan.terrain(to).is_walkable
    and not tile.has_brambles
    and (not is_locked or tile.is_wedged or tile.things.size > 0)
}

fn steps_to(chart: Chart, goal: Spot) -> Map<Spot, Int> {
  var counts = Map.of_pairs([(goal, 0)]), ring: List<Spot> = [goal], count = 0
  while not ring.is_empty() {
    count += 1
    ring = grid.all_spots.filter(from => {
      not counts.has(from) and ring.any(to => from.distance(to) == 1 and can_step(chart, from, to))
    })

    for spot in ring { counts[spot] = count }
  }

  counts
}

fn plain_way(chart: Chart, start: Spot, goal: Spot) -> List<Direction>? {
  counts = steps_to(chart, goal)
  var steps = List<Direction>(), spot = start
  for left in reverse 0..(try counts.get(start)) {
    direction = [Direction.north, :south, :west, :east].first_where(option => {
      spot.next(option) is some(to) and can_step(chart, spot, to) and counts.get(to) == left
    }) else panic("some neighbor is nearer")

    steps.push(direction)
    spot = spot.next(direction) else panic("it's a neighbor")
  }

  steps
}

type Meddlings = List<Meddling> where it.size <= 4
type WeeksSolved = Int where 0 <= it <= player.weeks_in_solution

const ground: List<Spot> = grid.all_spots.filter(spot => plan.terrain(spot).is_walkable)

test "whatever her map has, the way is the plain model's" (
  progress: WeeksSolved,
  meddlings: Meddlings,
  seed: u64,
) {
  set_time_limit(120s)
  var game = player.after_weeks(progress), rng = random.new(seed)
  for meddling in meddlings { player.meddle(edit game, meddling) }
  for _ in 0..20 {
    (start, goal) = (ground[rng.below(ground.size)], ground[rng.below(ground.size)])
    expect find(game.chart, Body { spot: start }, goal) == plain_way(game.chart, start, goal)
  }
}

test "with the town explored, the way to every square is the plain model's" {
  set_time_limit(120s)
  var game = player.after_weeks(player.weeks_in_solution)
  for spot in [Spot(34, 2), Spot(38, 11), Spot(28, 15), Spot(11, 13), Spot(2, 14), Spot(18, 10)] {
    player.walk_to(edit game, spot)
  }

  for goal in grid.all_spots {
    expect (goal, way_to(game, goal)) == (goal, plain_way(game.chart, game.here(), goal))
  }
}

// The rest is about the walk itself, at the keyboard.

const no_way = "There's no way there."

fn Sitting.enter_on(edit self, spot: Spot) -> Text {
  @app.mode = :looking(spot)
  @text_after("\r")
}

test "Enter walks her home from the dump" {
  var seat = after_typing(to_dump)
  expect seat.text_after("xAAAAAAW").contains("15:37") and seat.app.mode == :looking(Spot(4, 1))
  expect under_map(seat.press("\r")).starts_with("To do: ")
  expect seat.is_walking_at(Spot(4, 1), "Sunday 16:14")
  expect seat.text_after("xWA").contains("16:14") and seat.app.mode == :looking(Spot(0, 0))
}

test "a slip that she passes on the way goes into her journal" {
  var seat = after_typing("z1 {to_street}")
  expect seat.text_after("ja").contains("Nothing yet")
  _ = seat.press(" xDs\r")
  expect seat.is_walking_at(Spot(8, 7), "Tuesday 06:12")
  page = seat.text_after("ja")
  expect page.contains("14:09") and page.contains("Van out")
}

test "Enter takes her through the wedged gate to a change that Tab shows" {
  var seat = after_typing("{to_dump}n1z1 {to_dump}")
  expect seat.text_after("\t").contains("New: the brick") and seat.app.mode == :looking(Spot(34, 1))
  screen = seat.text_after("\r")
  expect seat.is_walking_at(Spot(34, 1), "Tuesday 06:42")
  expect screen.contains("collector, 07:17") and screen.contains("Dumped the brick.")
}

test "with no way there, she's told so and is still looking, and her own square ends the look" {
  var seat = after_typing("{to_dump}dddddaaaaa")
  before = copy seat.app
  for spot in [Spot(33, 5), Spot(34, 5), Spot(34, 3)] {
    expect seat.enter_on(spot).contains(no_way)
    expect seat.app == App { ..before, mode: :looking(spot), message: no_way }
  }

  expect not seat.enter_on(Spot(34, 6)).contains(no_way) and seat.app == before
  expect seat.is_walking_at(Spot(34, 6), "Sunday 15:47")
}

fn at_dump_until(keys: Str, day_and_time: Str) -> Sitting {
  var seat = after_typing(keys + to_dump)
  while seat.app.game.day_and_time() != day_and_time { seat.app.tick() }
  seat
}

test "a walk ends with the week, and u returns her to before its last step" {
  var seat = at_dump_until("", "Sunday 23:50")
  expect seat.enter_on(Spot(3, 6)).contains("Monday has been and gone")
  _ = seat.press(" ")
  expect seat.is_walking_at(Spot(4, 1), "Tuesday 06:00")
  _ = seat.press("uy")
  expect seat.is_walking_at(Spot(25, 6), "Sunday 23:59")
}

test "a walk goes on through an ordinary midnight" {
  var seat = at_dump_until("z1 ", "Tuesday 23:50")
  _ = seat.enter_on(Spot(3, 6))
  expect seat.is_walking_at(Spot(3, 6), "Wednesday 06:21")
}

test "a walk ends with the week even once the machine is mended" {
  var (seat, _) = with_crate_delivered()
  _ = seat.press("e ")
  player.walk_to(edit seat.app.game, Spot(34, 6))
  while seat.app.game.day_and_time() != "Sunday 23:50" { seat.app.tick() }
  expect seat.enter_on(Spot(3, 6)).contains("You've won")
  _ = seat.press(" ")
  expect seat.is_walking_at(Spot(24, 6), "Monday 06:00")
}

test "on a Monday that she watches, the workers get each minute of her walk" {
  var (seat, _) = with_crate_delivered()
  _ = seat.press("e z1 ")
  player.walk_to(edit seat.app.game, Spot(3, 6))
  player.wait_until(edit seat.app.game, 14 * 60)
  var by_hand = Sitting(seat.app)
  expect seat.press("xDD\r").runs() == by_hand.press("d".repeat(10)).runs()
  expect seat.is_walking_at(Spot(13, 6), "Monday 14:10") and seat.app == by_hand.app
}

const in_the_yard = Spot(34, 9)

// She props the gate of No. 6 from inside, with the brick, which the collector will take.
fn prop_number_six(edit game: Game) {
  player.move(edit game, :brick, plan.Gate.number_six.spot)
  expect game.town.at(plan.Gate.number_six.spot).has(:brick)
}

test "if a worker shuts the way while she's walking, she stops at the gate and is told why" {
  gate = plan.Gate.number_six.spot
  var (seat, _) = with_crate_delivered()
  _ = seat.press("e ")
  prop_number_six(edit seat.app.game)
  player.walk_to(edit seat.app.game, Spot(14, 7))
  _ = seat.press("z1 ")

  // She sets out ten minutes before he takes it, and has twenty steps to go.
  var idle = copy seat.app.game
  while idle.town.at(gate).is_propped() { idle.wait() }
  player.wait_until(edit seat.app.game, idle.minute - 10)

  var by_hand = Sitting(seat.app)
  expect seat.enter_on(in_the_yard).contains("You have no key to the gate of No. 6.")
  expect seat.is_walking_at(Spot(34, 7), "Monday {calendar.clock_face(idle.minute + 10)}")
  _ = by_hand.press("d".repeat(20) + "s")
  expect seat.app == by_hand.app
}

test "she sets out for a gate that she last saw propped, though Monday has shut it" {
  var seat = Sitting(App { game: player.after_weeks(1) })
  prop_number_six(edit seat.app.game)
  _ = seat.press("z1 ")
  expect seat.enter_on(in_the_yard).contains("You have no key to the gate of No. 6.")
  expect seat.is_walking_at(Spot(34, 7), "Tuesday 06:38")

  // Now that her map has it locked, the way is through the gap in the hedge.
  _ = seat.enter_on(in_the_yard)
  expect seat.app.game.here() == in_the_yard
}

test "she takes none of the steps that were left after a refused one, and Enter then goes round" {
  goal = Spot(37, 10)
  var seat = Sitting(App { game: player.after_weeks(1) })
  prop_number_six(edit seat.app.game)
  _ = seat.press("z1 ")
  expect seat.enter_on(goal).contains("You have no key to the gate of No. 6.")
  expect seat.is_walking_at(Spot(34, 7), "Tuesday 06:38")
  _ = seat.enter_on(goal)
  expect seat.is_walking_at(goal, "Tuesday 07:08")
}

test "Enter doesn't give away that Monday has opened a gate" {
  var wedged = after_typing("{to_dump}n1z1 "), locked = after_typing("{to_dump}n2z1 ")
  expect wedged.app.game.town.at(plan.Gate.dump.spot).is_wedged
  screen = wedged.enter_on(Spot(34, 3))
  expect screen.contains(no_way) and screen.contains("Tuesday 06:00")
  expect under_map(wedged.press("")) == under_map(locked.press("x" + "D".repeat(6) + "ss\r"))
}

test "Enter says the same of every square that she has never seen" {
  set_time_limit(120s)
  var seat = after_typing("")
  before = copy seat.app.game
  for spot in grid.all_spots.filter(unseen => before.chart.last_seen(unseen) is none) {
    _ = seat.enter_on(spot)
    expect under_map(seat.press("")) == "{no_way} You haven't seen this part of town."
    expect seat.app.game == before
  }
}

// Where she points, as a position among the squares on her map, and when.
data Errand { square: u16, is_at_midnight: Bool }
type Errands = List<Errand> where it.size <= 8

test "wherever she points, Enter does just what the arrows would" (
  is_mended: Bool,
  errands: Errands,
) {
  set_time_limit(120s)
  var app = if is_mended { with_crate_delivered().0.app } else { after_typing(to_dump).app }
  if is_mended {
    for key in "e z1 ".chars { app.press(:char(key)) }
  }

  for errand in errands {
    while errand.is_at_midnight and app.game.minute < calendar.midnight - 5 { app.tick() }
    chart = copy app.game.chart
    seen = grid.all_spots.filter(spot => {
      chart.last_seen(spot) is not none and plan.terrain(spot).is_walkable
    })

    goal = seen[errand.square % seen.size]
    var by_hand = copy app
    if find(chart, app.game.body(), goal) is some(steps) {
      for direction in steps {
        by_hand.press(:char(sitting.letter_for(direction)))
        if by_hand.mode is not :walking or not by_hand.message.is_empty() { break }
      }
    } else {
      by_hand = App { ..by_hand, mode: :looking(goal), message: no_way }
    }

    app.mode = :looking(goal)
    app.press(:enter)
    expect app == by_hand
    app.press(:char(' '))
  }
}
