// A whole Monday's work: what the workers miss, and that they all get home (rules 2 and 9).
import ./calendar
import ./game { Game, mended }
import ./grid
import ./movement { Body }
import ./plan
import ./player { Meddling, OwnGate, Pause, Tease, Teases }
import ./routines
import ./things
import ./tile

// Plays out a Monday, and checks that everyone ends it at home, with empty hands.
fn play_monday(edit town: Town) {
  var crew = Crew.new()
  town.wash_away_traces()
  for minute in calendar.dawn..calendar.midnight { crew.work(edit town, minute) }

  expect crew.in_town(calendar.midnight - 1).is_empty()
  for role in Role.all {
    expect town.body(:worker(role)) == Body { spot: plan.entrance(role) }
  }
}

test "each worker leaves footprints along his own round" {
  var town = Town.new()
  play_monday(edit town)
  expect town.at(plan.Gate.dump.spot).walkers() == [:collector]
  expect town.at(Spot(28, 11)).walkers() == [:gardener]
  expect town.at(Spot(24, 14)).walkers() == [:clerk]
  expect town.at(plan.Gate.number_six.spot).walkers() == [:movers]
  expect town.at(plan.Gate.garden.spot).walkers().is_empty()
}

test "left alone, each worker gets to the end of his round" {
  var town = Town.new()
  play_monday(edit town)
  role = each(Role.all)
  for task in routines.round(role) {
    tile = town.at(task.place())
    expect tile.walkers().has(role)
    if task is :report(_, remark) {
      expect tile.slips.any(slip => slip.author == role and slip.remark == remark)
    }
  }
}

type Meddlings = List<Meddling> where it.size <= 6

test "notes that nobody walks past make no difference to Monday" (
  meddlings: Meddlings,
  note: tile.Note,
) {
  set_time_limit(120s)
  var game = Game.new()
  for meddling in meddlings { player.meddle(edit game, meddling) }
  var plain = copy game.town
  play_monday(edit plain)

  for spot in [Spot(2, 2), Spot(11, 3), Spot(28, 4), Spot(8, 13), Spot(20, 15), Spot(26, 14)] {
    if spot.within_reach().all(near => plain.at(near).walkers().is_empty()) {
      player.pin(edit game, spot, note)
    }
  }

  var papered = copy game.town
  play_monday(edit papered)
  for spot in grid.all_spots {
    expect tile.Tile { ..papered.at(spot), note: none }
      == tile.Tile { ..plain.at(spot), note: none }
  }
}

test "a thing that nobody walks past makes no difference to Monday" {
  hiding_place = each(Spot(2, 2), Spot(11, 3), Spot(28, 4), Spot(3, 14))
  var game = Game.new()
  var plain = copy game.town
  first_place = player.whereabouts(game, :boot)
  player.move(edit game, :boot, hiding_place)
  var changed = copy game.town

  play_monday(edit plain)
  play_monday(edit changed)
  expect Set.of(grid.all_spots.filter(spot => plain.at(spot) != changed.at(spot)))
    == Set.of([first_place, hiding_place])
}

table clocks_on_at(role: Role) -> Int {
  :collector => 6
  :gardener  => 9
  :clerk     => 10
  :movers    => 14
}

// Monday with no lodger and no calendar. Each worker has to come on time, and may only stop work
// once he's back where he came in, with empty hands.
pub fn plain_monday(sunday: Town) -> Town {
  var town = copy sunday, crew = Crew.new()
  town.wash_away_traces()
  for minute in 6 * 60..24 * 60 {
    at_work = crew.in_town(minute)
    for role in Role.all {
      if minute <= clocks_on_at(role) * 60 {
        expect at_work.has(role) == (minute == clocks_on_at(role) * 60)
      }

      expect at_work.has(role) or town.body(:worker(role)) == Body { spot: plan.entrance(role) }
    }

    crew.work(edit town, minute)
  }

  town
}

test "in a street full of arrows, everyone still gets home and no ticket is half redeemed" {
  set_time_limit(120s)
  var game = player.after_weeks(1)
  player.move(edit game, :ticket, Spot(24, 14))
  for x in reverse 0..grid.columns {
    player.pin(edit game, Spot(x, 6), :this_way(if x < 20 { :east } else { :west }))
    var tuesday = copy game
    tuesday.sleep()
    expect player.is_everyone_home(tuesday)
    expect plan.vault.reaches(player.whereabouts(tuesday, :ticket))
      != plan.vault.reaches(player.whereabouts(tuesday, :crate))
  }
}

test "the workers stay as late as it takes to get home" {
  set_time_limit(120s)
  var game = mended(Game.new())
  for x in reverse 0..grid.columns {
    player.pin(edit game, Spot(x, 6), :this_way(if x < 20 { :east } else { :west }))
  }

  whole_day = plain_monday(game.town)
  game.sleep()
  while game.minute < 19 * 60 + 10 { game.play(:wait) }
  expect not player.is_everyone_home(game)
  while game.day is :monday { game.play(:wait) }
  expect game.town == whole_day and player.is_everyone_home(game)
}

test "she can relabel a box under the collector's nose" {
  var game = mended(Game.new())
  doorstep = player.whereabouts(game, :trunk)
  player.relabel(edit game, :trunk, :dump)
  game.sleep()
  while game.town.body(:worker(:collector)).spot != doorstep { game.play(:wait) }
  game.play(:relabel(doorstep, :trunk, :depot))
  game.sleep()
  expect player.is_at(game, :trunk, :depot) and player.is_everyone_home(game)
}

test "she can snatch a prop at any moment, and everyone still gets home" (delay: u8) {
  set_time_limit(120s)
  gate = plan.Gate.garden.spot
  var game = mended(Game.new())
  player.pin(edit game, Spot(11, 6), :this_way(:north))
  player.move(edit game, :gnome, gate)
  game.sleep()
  for _ in 0..delay { game.play(:wait) }
  if game.town.at(gate).has(:gnome) { game.play(:pick_up(gate, :gnome)) }
  game.sleep()
  expect player.is_everyone_home(game)
}

type FewMeddlings = List<Meddling> where it.size <= 4

test "whatever she keeps doing on a Monday, everyone is home by midnight with empty hands" (
  post: OwnGate,
  delay: Pause,
  teases: Teases,
  meddlings: FewMeddlings,
  is_pruned: Bool,
) {
  set_time_limit(120s)
  var game = player.after_weeks(if is_pruned { 3 } else { 1 })
  for kind in [things.Kind.hatbox, :trunk, :crate] {
    player.meddle(edit game, :relabel(kind, :attic))
  }

  player.move(edit game, :hatbox, Spot(1, 7))
  for meddling in meddlings { player.meddle(edit game, meddling) }
  player.meddle(edit game, :prop(:brick, post))
  game = mended(game)
  game.sleep()

  player.tease(edit game, :wait(delay))
  while game.day is :monday {
    for tease in [Tease.use_prop] + teases { player.tease(edit game, tease) }
  }

  expect player.is_everyone_home(game)
}
