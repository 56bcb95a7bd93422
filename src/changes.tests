import ./app { App }
import ./game { Game }
import ./grid { Spot }
import ./player
import ./sitting { Sitting, under_map }

test "on the second Tuesday, the dump gate has lost one slip and gained another" {
  to_dump = "asssss" + "d".repeat(31)
  var seat = Sitting(App.new())
  expect under_map(seat.press(" {to_dump}n1z1 {to_dump}z1 {to_dump}x"))
    == "Gone: a slip (movers, 14:55) New: a slip (movers, 14:47) Now in sight. "
      + "Unchanged: your note (LEAVE GATE OPEN), a slip (collector, 06:07), "
      + "a slip (collector, 06:15), a slip (clerk, 10:05), footprints (collector, clerk, movers)"
}

test "where many slips have changed, the boot still comes first" {
  street_end = Spot(39, 7)
  var game = Game.new()
  for x in [10, 20] { player.pin(edit game, Spot(x, 7), :this_way(:east)) }
  game.sleep()
  player.walk_to(edit game, street_end)
  player.move(edit game, :boot, street_end)
  game.sleep()
  player.walk_to(edit game, street_end)

  var seat = Sitting(App { game })
  differences = "Gone: the old boot, a slip (collector, 06:49), a slip (collector, 07:51), "
    + "a slip (movers, 15:28), a slip (movers, 16:28) "
    + "New: a slip (collector, 06:01), a slip (collector, 06:55), a slip (collector, 07:57), "
    + "a slip (movers, 14:48), a slip (movers, 15:30)"
  expect under_map(seat.press("x")) == "{differences} … Space shows the rest"

  _ = seat.press(" ")
  page = seat.read_panel()
  rest = page.strip_prefix("{differences} Now in sight. Unchanged: ") else panic("it has {page}")
  expect (rest.count("(gardener, "), rest.count("(clerk, "), rest.count("footprints")) == (2, 1, 1)
}

test "things that only lie in another order aren't gone or new" {
  corner = Spot(2, 2)
  var game = Game.new()
  player.move(edit game, :brick, corner)
  player.move(edit game, :boot, corner)
  game.sleep()
  player.move(edit game, :brick, corner)

  var seat = Sitting(App { game })
  expect under_map(seat.press("\t"))
    == "Reordered: the things here lie in another order Now in sight. Unchanged: the old boot, the brick"
}
