import ./movement
import ./plan

// Plays out a Monday, and checks that everyone ends it at home, with empty hands.
fn play_monday(edit town: Town) {
  var crew = Crew.new()
  town.wash_away_traces()
  for minute in calendar.dawn..calendar.midnight { crew.work(edit town, minute) }

  expect crew.in_town(calendar.midnight - 1).is_empty()
  for role in Role.all {
    expect town.body(:worker(role)) == movement.Body { spot: plan.entrance(role) }
  }
}

test "each worker leaves footprints along his own round" {
  var town = Town.new()
  play_monday(edit town)
  expect town.at(plan.Gate.dump.spot).walkers() == [:collector]
  expect town.at(Spot(28, 11)).walkers() == [:gardener]
  expect town.at(Spot(24, 14)).walkers() == [:clerk]
  expect town.at(plan.Gate.number_six.spot).walkers() == [:movers]
  expect town.at(plan.Gate.garden.spot).walkers().is_empty()
}
