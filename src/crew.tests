import ./movement
import ./plan
import ./routines
import ./tile
import ./game { Game }
import ./player { Meddling }

// Plays out a Monday, and checks that everyone ends it at home, with empty hands.
fn play_monday(edit town: Town) {
  var crew = Crew.new()
  town.wash_away_traces()
  for minute in calendar.dawn..calendar.midnight { crew.work(edit town, minute) }

  expect crew.in_town(calendar.midnight - 1).is_empty()
  for role in Role.all {
    expect town.body(:worker(role)) == movement.Body { spot: plan.entrance(role) }
  }
}

test "each worker leaves footprints along his own round" {
  var town = Town.new()
  play_monday(edit town)
  expect town.at(plan.Gate.dump.spot).walkers() == [:collector]
  expect town.at(Spot(28, 11)).walkers() == [:gardener]
  expect town.at(Spot(24, 14)).walkers() == [:clerk]
  expect town.at(plan.Gate.number_six.spot).walkers() == [:movers]
  expect town.at(plan.Gate.garden.spot).walkers().is_empty()
}

test "left alone, each worker gets to the end of his round" {
  var town = Town.new()
  play_monday(edit town)
  role = each(Role.all)
  for task in routines.round(role) {
    tile = town.at(task.place())
    expect tile.walkers().has(role)
    if task is :report(_, remark) {
      expect tile.slips.any(slip => slip.author == role and slip.remark == remark)
    }
  }
}

type Meddlings = List<Meddling> where it.size <= 6

test "notes that nobody walks past make no difference to Monday" (
  meddlings: Meddlings,
  note: tile.Note,
) {
  set_time_limit(120s)
  var game = Game.new()
  for meddling in meddlings { player.meddle(edit game, meddling) }
  var plain = copy game.town
  play_monday(edit plain)

  for spot in [Spot(2, 2), Spot(11, 3), Spot(28, 4), Spot(8, 13), Spot(20, 15), Spot(26, 14)] {
    if spot.within_reach().all(near => plain.at(near).walkers().is_empty()) {
      player.pin(edit game, spot, note)
    }
  }

  var papered = copy game.town
  play_monday(edit papered)
  for spot in grid.all_spots {
    expect tile.Tile { ..papered.at(spot), note: none }
      == tile.Tile { ..plain.at(spot), note: none }
  }
}

test "a thing that nobody walks past makes no difference to Monday" {
  hiding_place = each(Spot(2, 2), Spot(11, 3), Spot(28, 4), Spot(3, 14))
  var game = Game.new()
  var plain = copy game.town
  first_place = player.whereabouts(game, :boot)
  player.move(edit game, :boot, hiding_place)
  var changed = copy game.town

  play_monday(edit plain)
  play_monday(edit changed)
  expect Set.of(grid.all_spots.filter(spot => plain.at(spot) != changed.at(spot)))
    == Set.of([first_place, hiding_place])
}
