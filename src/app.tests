// The keys that walk, look, carry, label and pin.
import ./grid
import ./plan
import ./player
import ./sitting { Sitting, after_typing, screen_after, to_dump, to_street }
import ./things

test "a capital moves the look as five of its small letter do, and takes no time" {
  (game, key) = (Game.new(), each("WASD".char_list()))
  for spot in grid.all_spots {
    var by_one = App { game, mode: :looking(spot) }, by_five = App { game, mode: :looking(spot) }
    for _ in 0..5 { by_one.press(:char(key.lower_ascii())) }
    by_five.press(:char(key))
    expect by_five == by_one and by_five.game == game
  }
}

test "the capitals are named while she's looking, and do nothing while she's walking" {
  var seat = Sitting(App { game: Game.new() })
  walking = seat.text_after("")
  expect seat.text_after("WASD") == walking
  expect seat.text_after("xDS").contains("W A S D") and seat.app.mode == :looking(Spot(9, 6))
}

test "a refused step says why, and takes no time" {
  screen = screen_after("sdddd")
  expect screen.contains("those brambles") and screen.contains("15:03")
}

test "the trunk is too heavy and the road is no way out, and trying takes no time" {
  var seat = after_typing("{to_street}d")
  screen = seat.text_after("e")
  expect screen.contains("It's far too heavy for you. That's what movers are for.")
  expect seat.is_walking_at(Spot(4, 6), "Sunday 15:07")

  at_edge = seat.text_after("aaaaa")
  expect at_edge.contains("The road leaves town here. You'd only be thrown back on Sunday.")
  expect seat.is_walking_at(Spot(0, 6), "Sunday 15:11")
}

test "she can't leave the brick on the ladder, and trying takes no time" {
  var seat = after_typing("{to_street}sdddddeaaaaawwww")
  screen = seat.text_after("e")
  expect screen.contains("You can't leave it here.") and screen.contains("Carrying the brick")
  expect seat.is_walking_at(Spot(3, 3), "Sunday 15:22")
}

test "e picks up the brick, and props a gate with it" {
  carrying = to_street + "dddde"
  expect screen_after(carrying).contains("Carrying the brick")
  propped = screen_after(carrying + "ddddwe")
  expect propped.contains("the garden gate (propped open)") and not propped.contains("Carrying")
}

test "l relabels the box within reach" {
  expect screen_after("l").contains("no box within reach")
  expect screen_after(to_street + "dl").contains("4 BANDSTAND")
  expect screen_after(to_street + "dl4").contains("the trunk (to BANDSTAND)")
}

test "l says to put the hatbox down, if she's carrying it" {
  screen = screen_after("{to_dump}n1z1 {to_dump}wwwe2l")
  expect screen.contains("Carrying the hatbox")
  expect screen.contains("Put the hatbox down to relabel it.")
}

test "l says that there's no box exactly if there's none in her hands or beside her" {
  kind = each(things.Kind.all.filter(light => not light.is_heavy))
  var app = App { game: player.after_weeks(1) }
  player.move(edit app.game, kind, plan.bedside)
  if each(false, true) { app.press(:char('e')) }
  expect Sitting(app).text_after("l").contains("no box") == (kind is not :hatbox)
}

test "a key that isn't on the menu cancels it" {
  expect screen_after(to_street + "dl" + each("0", "7", "q")).contains("the trunk (to No. 6)")
}

test "n pins a note, and takes it down again" {
  expect screen_after("n3").contains("your note (THIS WAY ↑)")
  expect not screen_after("n3an7").contains("your note")
}
