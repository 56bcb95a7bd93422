import ./plan

fn Game.walk(edit self, direction: grid.Direction, steps: Int) {
  for _ in 0..steps { @play(:step(direction)) }
}

test "Sunday midnight throws her to Tuesday morning, in the attic" {
  var game = Game.new()
  game.walk(:west, 1)
  game.walk(:south, 5)
  while game.day is :sunday { game.play(:wait) }
  expect (game.day, game.minute, game.here()) == (:tuesday, calendar.dawn, plan.bedside)
}

test "the other days follow one another, and nobody works on them" {
  var game = Game.new(), days = List<Day>()
  game.sleep()
  tuesday = copy game.town
  for _ in 0..5 {
    game.minute = 6 * 60 + 1
    for _ in 0..10 { game.play(:wait) }
    game.minute = calendar.midnight - 1
    game.play(:wait)
    days.push(game.day)
  }

  expect days == [:wednesday, :thursday, :friday, :saturday, :sunday] and game.town == tuesday
}

test "a change is marked once she has seen it, and only until Sunday" {
  doorstep = Spot(3, 6)
  var game = Game.new()
  for is_new in [false, true, false] {
    expect not game.chart.is_marked(doorstep)
    game.walk(:west, 1)
    game.walk(:south, 5)
    expect game.chart.is_marked(doorstep) == is_new
    expect not game.chart.is_marked(Spot(30, 6))
    game.sleep()
  }
}
