// What the journal lists, and in what order.
import ./app { App }
import ./game { Game }
import ./player
import ./sitting { Sitting, screen_after, to_dump, to_street }

test "the journal has the slips that she has walked up to, once each" {
  week = "z1 {to_street}"
  expect screen_after(week + "ja").contains("Nothing yet")
  expect screen_after(week + "sja").contains("the depot   Van out")
  twice = screen_after("{week}s{week}sja")
  expect twice.count("Van out") == 1 and twice.contains("Monday 2")
}

test "the journal has both slips, if a worker leaves the same words twice on one square" {
  var app = App { game: Game.new(), mode: :journal(:collector) }
  for x in [10, 20] { player.pin(edit app.game, Spot(x, 6), :this_way(:west)) }
  app.game.sleep()
  player.walk_to(edit app.game, Spot(0, 6))
  screen = Sitting(app).text_after("")
  expect screen.contains("06:49 the street") and screen.contains("07:13 the street")
}

test "the journal lists a worker's slips in the order of his day" {
  page = screen_after("{to_dump}n1z1 {to_dump}j")
  expect page.words().filter(word => word.starts_with("06:")) == ["06:07", "06:15", "06:44"]
}
