// Which squares her map marks, and that it gives nothing away (rule 3).
import ./app { App, Mode }
import ./calendar
import ./game { Game, at_minute, mended, with_town }
import ./plan
import ./player
import ./sitting { Sitting, screen_after, to_street }

test "a change is marked once she has seen it, and only until Sunday" {
  doorstep = Spot(3, 6)
  var game = Game.new()
  for is_new in [false, true, false] {
    expect not game.chart.is_marked(doorstep)
    player.walk_to(edit game, doorstep)
    expect game.chart.is_marked(doorstep) == is_new
    expect not game.chart.is_marked(Spot(30, 6))
    game.sleep()
  }
}

test "a note pinned in Sunday's last minute isn't a change on Tuesday" {
  var game = at_minute(Game.new(), calendar.midnight - 1)
  game.play(:pin(:prune))
  expect game.day is :tuesday and game.chart.marks().is_empty()
}

test "on a Monday that she watches, a change is marked only if it happens in sight" {
  (brick, gnome) = (Spot(8, 7), Spot(13, 6))
  var game = mended(Game.new())
  for spot in [gnome, Spot(3, 6)] { player.walk_to(edit game, spot) }
  game.sleep()
  while game.minute < 12 * 60 { game.play(:wait) }
  expect not game.town.at(brick).has(:brick) and game.chart.is_marked(brick)
  expect not game.town.at(gnome).has(:gnome) and not game.chart.is_marked(gnome)
}

test "a place that she first saw this week isn't marked, even if she then changes it" {
  (from, to) = (Spot(20, 15), Spot(21, 15))
  var game = Game.new()
  game.sleep()
  player.move(edit game, :boot, to)
  expect not game.chart.is_marked(from) and not game.chart.is_marked(to)
}

test "until she goes to see, her map still has the trunk on the doorstep" {
  expect screen_after("{to_street}z1 \t").contains("nothing change")
  expect screen_after("{to_street}z1 xdsssss").contains("Last seen: the trunk")
  expect screen_after("z1 xdsssss").contains("haven't seen")
}

fn expect_same_screen(one: Game, other: Game, mode: Mode, typed: Str = "") {
  expect (mode, typed, Sitting(App { game: one, mode }).press(typed).runs())
    == (mode, typed, Sitting(App { game: other, mode }).press(typed).runs())
}

test "from the attic, no screen gives away what Monday has done, or is doing" {
  set_time_limit(120s)
  var busy = if each(false, true) { mended(Game.new()) } else { Game.new() }
  player.pin(edit busy, Spot(34, 6), :leave_open)
  player.pin(edit busy, Spot(28, 11), :prune)
  for spot in [Spot(11, 13), Spot(3, 10), Spot(3, 14), plan.bedside] {
    player.walk_to(edit busy, spot)
  }

  sunday = copy busy.town
  busy.sleep()
  while busy.day is :monday and busy.minute < 14 * 60 + 30 { busy.play(:wait) }

  // In this other town, nobody came to work.
  idle = with_town(busy, sunday)
  expect idle.town != busy.town
  for spot in grid.all_spots {
    for mode in [Mode.looking(spot), :full_text(spot)] { expect_same_screen(busy, idle, mode) }
  }

  expect_same_screen(busy, idle, :full_text(none))

  for typed in ["", "e", "l", "n", "n1", "\t", "f", "h", "j", "jd", "jdd", "ja", "a", "sd"] {
    expect_same_screen(busy, idle, :walking, typed)
  }
}
