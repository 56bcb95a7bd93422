// How the week goes by, that Monday is the same unwatched (rule 5), and mending the machine.
import ./app { App }
import ./plan
import ./player { Meddling }
import ./story

// This game with the machine mended, wherever the crate is, so that she can watch a Monday.
pub fn mended(game: Game) -> Game { Game { ..game, is_mended: true } }

// A Sunday, with the crate in the attic and the lodger beside it.
pub fn ready_to_mend(minute: Minute) -> Game {
  var game = player.after_weeks(player.weeks_in_solution)
  player.walk_to(edit game, player.whereabouts(game, :crate))
  Game { ..game, day: :sunday, minute }
}

// This game at another time of day.
pub fn at_minute(game: Game, minute: Minute) -> Game { Game { ..game, minute } }

// This game in another town, of which she has seen no more than before.
pub fn with_town(game: Game, town: Town) -> Game { Game { ..game, town } }

test "Sunday midnight throws her to Tuesday morning, in the attic" {
  var game = Game.new()
  player.walk_to(edit game, Spot(3, 6))
  while game.day is :sunday { game.play(:wait) }
  expect (game.day, game.minute, game.here()) == (:tuesday, calendar.dawn, plan.bedside)
}

test "the other days follow one another, and nobody works on them" {
  var game = Game.new(), days = List<Day>()
  game.sleep()
  tuesday = copy game.town
  for _ in 0..5 {
    game.minute = 6 * 60 + 1
    for _ in 0..10 { game.play(:wait) }
    game.minute = calendar.midnight - 1
    game.play(:wait)
    days.push(game.day)
  }

  expect days == [:wednesday, :thursday, :friday, :saturday, :sunday] and game.town == tuesday
}

type Meddlings = List<Meddling> where it.size <= 12

test "Monday comes out the same whether or not she's there" (
  progress: player.WeeksIntoSolution,
  meddlings: Meddlings,
) {
  set_time_limit(120s)
  var skipped = player.after_weeks(progress)
  for meddling in meddlings { player.meddle(edit skipped, meddling) }
  var watched = mended(skipped)
  whole_day = crew.plain_monday(skipped.town)

  skipped.sleep()
  watched.sleep()
  expect watched.day is :monday
  var minutes = 0
  while watched.day is :monday {
    watched.play(:wait)
    minutes += 1
  }

  expect minutes == 18 * 60 and watched.town == whole_day
  expect player.is_everyone_home(watched) and player.is_everyone_home(skipped)
  for spot in grid.all_spots { expect watched.town.at(spot) == skipped.town.at(spot) }
}

test "the machine can't be mended with the crate anywhere but the attic" {
  var game = Game.new()
  for week in 0..player.weeks_in_solution {
    player.walk_to(edit game, player.whereabouts(game, :crate))
    expect not game.mend()
    player.solve_week(edit game, week)
  }

  player.walk_to(edit game, player.whereabouts(game, :crate))
  expect game.mend()
}

test "fitting the flywheel takes a minute, and moves her on to the next goal" {
  var game = ready_to_mend(20 * 60)
  expect game.mend() and game.minute == 20 * 60 + 1 and game.goal() is :move_piano
  expect not game.mend() and game.minute == 20 * 60 + 1
}

test "a flywheel that's fitted in Sunday's last minute is in time for Monday" {
  var app = App { game: ready_to_mend(calendar.midnight - 1) }
  app.press(:char('e'))
  expect (app.game.day, app.game.minute) == (:monday, calendar.dawn)
  expect app.mode == :reading(story.first_monday)
}
