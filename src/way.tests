import random
import ./game { Game }
import ./plan
import ./player { Meddling }

fn way_to(game: Game, goal: Spot) -> List<Direction>? { find(game.chart, game.body(), goal) }

test "where two ways are as short, she goes north or south before west or east" {
  var game = Game.new()
  player.walk_to(edit game, Spot(3, 6))
  expect way_to(game, Spot(5, 7)) == [:south, :east, :east]
  player.walk_to(edit game, Spot(5, 7))
  expect way_to(game, Spot(3, 6)) == [:north, :west, :west]
  expect way_to(game, game.here()) == []
}

test "there's no way to a square until she has seen it" {
  var game = Game.new()
  expect way_to(game, Spot(3, 6)) is none
  player.walk_to(edit game, Spot(3, 6))
  expect way_to(game, Spot(9, 6)) is not none and way_to(game, Spot(10, 6)) is none
}

test "she can leave by a locked gate from inside, but not come in by it" {
  (outside, inside) = (Spot(34, 6), plan.Gate.dump.inside)
  var game = Game.new()
  player.walk_to(edit game, outside)
  expect way_to(game, inside) is none
  expect find(game.chart, Body { spot: inside }, outside) == [:south, :south]
}

// The rest is a plain model, which counts the steps to the goal from everywhere.

fn can_step(chart: Chart, from: Spot, to: Spot) -> Bool {
  tile = chart.last_seen(to) else return false
  is_locked = plan.Gate.all.any(gate => {
    gate.spot == to and gate.key_holder is not :lodger and gate.inside != from
  })

  plan.terrain(to).is_walkable
    and not tile.has_brambles
    and (not is_locked or tile.is_wedged or tile.things.size > 0)
}

fn steps_to(chart: Chart, goal: Spot) -> Map<Spot, Int> {
  var counts = Map.of_pairs([(goal, 0)]), ring: List<Spot> = [goal], count = 0
  while not ring.is_empty() {
    count += 1
    ring = grid.all_spots.filter(from => {
      not counts.has(from) and ring.any(to => from.distance(to) == 1 and can_step(chart, from, to))
    })

    for spot in ring { counts[spot] = count }
  }

  counts
}

fn plain_way(chart: Chart, start: Spot, goal: Spot) -> List<Direction>? {
  counts = steps_to(chart, goal)
  var steps = List<Direction>(), spot = start
  for left in reverse 0..(try counts.get(start)) {
    direction = [Direction.north, :south, :west, :east].first_where(option => {
      spot.next(option) is some(to) and can_step(chart, spot, to) and counts.get(to) == left
    }) else panic("some neighbor is nearer")

    steps.push(direction)
    spot = spot.next(direction) else panic("it's a neighbor")
  }

  steps
}

type Meddlings = List<Meddling> where it.size <= 4
type WeeksSolved = Int where 0 <= it <= player.weeks_in_solution

const ground: List<Spot> = grid.all_spots.filter(spot => plan.terrain(spot).is_walkable)

test "whatever her map has, the way is the plain model's" (
  progress: WeeksSolved,
  meddlings: Meddlings,
  seed: u64,
) {
  set_time_limit(120s)
  var game = player.after_weeks(progress), rng = random.new(seed)
  for meddling in meddlings { player.meddle(edit game, meddling) }
  for _ in 0..20 {
    (start, goal) = (ground[rng.below(ground.size)], ground[rng.below(ground.size)])
    expect find(game.chart, Body { spot: start }, goal) == plain_way(game.chart, start, goal)
  }
}

test "with the town explored, the way to every square is the plain model's" {
  set_time_limit(120s)
  var game = player.after_weeks(player.weeks_in_solution)
  for spot in [Spot(34, 2), Spot(38, 11), Spot(28, 15), Spot(11, 13), Spot(2, 14), Spot(18, 10)] {
    player.walk_to(edit game, spot)
  }

  for goal in grid.all_spots {
    expect (goal, way_to(game, goal)) == (goal, plain_way(game.chart, game.here(), goal))
  }
}
