// The game can be won, whatever she has done (rule 6).
import ./game { Game }
import ./grid { Spot }
import ./plan
import ./player { Meddling }

type Meddlings = List<Meddling> where it.size <= 12

test "whatever she has done, the crate can still be delivered" (
  progress: player.WeeksIntoSolution,
  meddlings: Meddlings,
) {
  set_time_limit(120s)
  var game = player.after_weeks(progress)
  for meddling in meddlings { player.meddle(edit game, meddling) }
  game.sleep()
  expect player.is_everyone_home(game)

  player.solve(edit game)
  expect player.is_at(game, :crate, :attic)
}

test "the crate can be fetched back from any address" {
  var game = player.after_weeks(2)
  player.relabel(edit game, :crate, each(plan.Address.all))
  game.sleep()
  player.solve(edit game, 2)
  expect player.is_at(game, :crate, :attic)
}

test "the game can be won in two Mondays" {
  var game = Game.new()
  player.move(edit game, :gnome, plan.Gate.garden.spot)
  player.pin(edit game, Spot(11, 6), :this_way(:north))
  player.pin(edit game, Spot(11, 2), :this_way(:west))
  player.pin(edit game, Spot(8, 2), :prune)
  player.pin(edit game, Spot(34, 6), :leave_open)
  player.pin(edit game, Spot(34, 7), :this_way(:north))
  player.pin(edit game, Spot(28, 11), :prune)
  game.sleep()
  player.solve(edit game, player.weeks_in_solution - 1)
  player.walk_to(edit game, player.whereabouts(game, :crate))
  expect game.mend() and game.mondays_missed == 2
}
