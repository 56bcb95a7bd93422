// What a worker makes of a gate that swings shut after he has found it propped.
import ./app { App }
import ./game { Game, mended }
import ./grid { Spot }
import ./movement { Body }
import ./plan
import ./player
import ./saved
import ./slips

// A Monday that she watches from the front doorway, holding the brick, a minute before the movers
// start. The hatbox is in their way, labeled for the attic, and the garden gate is shut.
fn in_the_doorway() -> Game {
  var game = player.after_weeks(1)
  for spot in [Spot(34, 6), Spot(28, 11)] {
    player.walk_to(edit game, spot)
    game.play(:unpin(spot))
  }

  player.relabel(edit game, :hatbox, :attic)
  player.move(edit game, :hatbox, Spot(1, 7))
  player.move(edit game, :brick, plan.Gate.front.spot)
  game.play(:pick_up(plan.Gate.front.spot, :brick))
  game = mended(game)
  game.sleep()
  player.wait_until(edit game, 13 * 60 + 59)
  game
}

test "the movers give up on a door that keeps opening and shutting, and go home" {
  var game = in_the_doorway()
  while game.day is :monday { player.use_prop(edit game, :brick) }

  expect game.town.body(:worker(:movers)) == Body { spot: plan.entrance(:movers) }
  expect player.remarks_at(game, Spot(1, 7)).has(:took(:hatbox))
  expect player.remarks_at(game, Spot(10, 6)) == [:no_way(:hatbox)]
  expect player.is_at(game, :hatbox, :depot)
}

test "the movers use a door that they found shut, if they next find it propped" {
  var game = in_the_doorway()
  player.wait_until(edit game, 14 * 60 + 6)
  player.use_prop(edit game, :brick)
  player.wait_until(edit game, 23 * 60 + 59)
  expect player.is_at(game, :hatbox, :attic)
  expect game.town.at(plan.Address.attic.spot).slips
    == [slips.Slip { author: :movers, minute: 14 * 60 + 12, remark: :delivered(:hatbox) }]
}

test "after a restart, the movers still distrust a door that they saw swing shut" {
  var before = App { game: in_the_doorway() }
  while before.game.minute < 14 * 60 + 5 { before.tick() }
  for _ in 0..2 { player.use_prop(edit before.game, :brick) }

  var app = App.resume(saved.decode(before.to_keep().encode()) else panic("it was refused"))
  app.press(:char(' '))
  expect app.game.minute == 14 * 60 + 7 and app.game.passers_by().has((:movers, Spot(4, 6)))
  app.press(:char('e'))
  expect app.game.town.at(plan.Gate.front.spot).has(:brick)
  while app.game.day is :monday { app.tick() }
  expect app.game.town.at(Spot(10, 6)).slips
    == [slips.Slip { author: :movers, minute: 14 * 60 + 14, remark: :no_way(:hatbox) }]
  expect player.whereabouts(app.game, :hatbox) == Spot(3, 9)
}

test "an arrow doesn't take a worker through a gate that he has seen swing shut, until next Monday" {
  (gate, doorstep) = (plan.Gate.front.spot, Spot(3, 6))
  var game = mended(Game.new())
  player.pin(edit game, doorstep, :this_way(:north))
  player.pin(edit game, Spot(2, 6), :prune)
  player.move(edit game, :gnome, gate)
  game.sleep()

  // The collector has no use for the gnome. While he answers the other note, she puts it back.
  while not game.town.body(:worker(:collector)).spot.reaches(gate) { game.play(:wait) }
  game.play(:wait)
  for _ in 0..2 { player.use_prop(edit game, :gnome) }
  player.wait_until(edit game, 8 * 60)
  expect game.town.at(gate).is_propped() and game.town.at(gate).walkers().is_empty()
  expect player.remarks_at(game, doorstep).has(:followed_arrow)

  // She keeps it from the gardener, and props the door again next Monday.
  player.use_prop(edit game, :gnome)
  game.sleep()
  player.use_prop(edit game, :gnome)
  player.wait_until(edit game, 8 * 60)
  expect game.town.at(gate).walkers() == [:collector]
}
