import ./app { App, Mode }
import ./people { Role }
import ./plan
import ./player { Meddling }
import ./saved
import ./sitting { Sitting }
import ./slips
import ./story
import ./things

// This game with the machine mended, wherever the crate is, so that she can watch a Monday.
pub fn mended(game: Game) -> Game { Game { ..game, is_mended: true } }

// A Sunday, with the crate in the attic and the lodger beside it.
pub fn ready_to_mend(minute: Minute) -> Game {
  var game = player.after_weeks(player.weeks_in_solution)
  player.walk_to(edit game, player.whereabouts(game, :crate))
  Game { ..game, day: :sunday, minute }
}

// This game at another time of day.
pub fn at_minute(game: Game, minute: Minute) -> Game { Game { ..game, minute } }

// This game in another town, of which she has seen no more than before.
pub fn with_town(game: Game, town: Town) -> Game { Game { ..game, town } }

test "Sunday midnight throws her to Tuesday morning, in the attic" {
  var game = Game.new()
  player.walk_to(edit game, Spot(3, 6))
  while game.day is :sunday { game.play(:wait) }
  expect (game.day, game.minute, game.here()) == (:tuesday, calendar.dawn, plan.bedside)
}

test "the other days follow one another, and nobody works on them" {
  var game = Game.new(), days = List<Day>()
  game.sleep()
  tuesday = copy game.town
  for _ in 0..5 {
    game.minute = 6 * 60 + 1
    for _ in 0..10 { game.play(:wait) }
    game.minute = calendar.midnight - 1
    game.play(:wait)
    days.push(game.day)
  }

  expect days == [:wednesday, :thursday, :friday, :saturday, :sunday] and game.town == tuesday
}

fn Game.is_everyone_home(self) -> Bool {
  Role.all.all(role => @town.body(:worker(role)) == Body { spot: plan.entrance(role) })
}

type WeeksSolved = Int where 0 <= it < player.weeks_in_solution
type Meddlings = List<Meddling> where it.size <= 12

test "whatever she has done, the crate can still be delivered" (
  progress: WeeksSolved,
  meddlings: Meddlings,
) {
  set_time_limit(120s)
  var game = player.after_weeks(progress)
  for meddling in meddlings { player.meddle(edit game, meddling) }
  game.sleep()
  expect game.is_everyone_home()

  player.solve(edit game)
  expect player.is_at(game, :crate, :attic)
}

test "the crate can be fetched back from any address" {
  var game = player.after_weeks(2)
  player.relabel(edit game, :crate, each(plan.Address.all))
  game.sleep()
  player.solve(edit game, 2)
  expect player.is_at(game, :crate, :attic)
}

test "in a street full of arrows, everyone still gets home and no ticket is half redeemed" {
  set_time_limit(120s)
  var game = player.after_weeks(1)
  player.move(edit game, :ticket, Spot(24, 14))
  for x in reverse 0..grid.columns {
    player.pin(edit game, Spot(x, 6), :this_way(if x < 20 { :east } else { :west }))
    var tuesday = copy game
    tuesday.sleep()
    expect tuesday.is_everyone_home()
    expect plan.vault.reaches(player.whereabouts(tuesday, :ticket))
      != plan.vault.reaches(player.whereabouts(tuesday, :crate))
  }
}

table clocks_on_at(role: Role) -> Int {
  :collector => 6
  :gardener  => 9
  :clerk     => 10
  :movers    => 14
}

// Monday with no lodger and no calendar. Each worker has to come on time, and may only stop work
// once he's back where he came in, with empty hands.
fn plain_monday(sunday: Town) -> Town {
  var town = copy sunday, crew = Crew.new()
  town.wash_away_traces()
  for minute in 6 * 60..24 * 60 {
    at_work = crew.in_town(minute)
    for role in Role.all {
      if minute <= clocks_on_at(role) * 60 {
        expect at_work.has(role) == (minute == clocks_on_at(role) * 60)
      }

      expect at_work.has(role) or town.body(:worker(role)) == Body { spot: plan.entrance(role) }
    }

    crew.work(edit town, minute)
  }

  town
}

test "Monday comes out the same whether or not she's there" (
  progress: WeeksSolved,
  meddlings: Meddlings,
) {
  set_time_limit(120s)
  var skipped = player.after_weeks(progress)
  for meddling in meddlings { player.meddle(edit skipped, meddling) }
  var watched = mended(skipped)
  whole_day = plain_monday(skipped.town)

  skipped.sleep()
  watched.sleep()
  expect watched.day is :monday
  var minutes = 0
  while watched.day is :monday {
    watched.play(:wait)
    minutes += 1
  }

  expect minutes == 18 * 60 and watched.town == whole_day
  expect watched.is_everyone_home() and skipped.is_everyone_home()
  for spot in grid.all_spots { expect watched.town.at(spot) == skipped.town.at(spot) }
}

test "the workers stay as late as it takes to get home" {
  set_time_limit(120s)
  var game = mended(Game.new())
  for x in reverse 0..grid.columns {
    player.pin(edit game, Spot(x, 6), :this_way(if x < 20 { :east } else { :west }))
  }

  whole_day = plain_monday(game.town)
  game.sleep()
  while game.minute < 19 * 60 + 10 { game.play(:wait) }
  expect not game.is_everyone_home()
  while game.day is :monday { game.play(:wait) }
  expect game.town == whole_day and game.is_everyone_home()
}

test "she can relabel a box under the collector's nose" {
  var game = mended(Game.new())
  doorstep = player.whereabouts(game, :trunk)
  player.relabel(edit game, :trunk, :dump)
  game.sleep()
  while game.town.body(:worker(:collector)).spot != doorstep { game.play(:wait) }
  game.play(:relabel(doorstep, :trunk, :depot))
  game.sleep()
  expect player.is_at(game, :trunk, :depot) and game.is_everyone_home()
}

test "she can snatch a prop at any moment, and everyone still gets home" (delay: u8) {
  set_time_limit(120s)
  gate = plan.Gate.garden.spot
  var game = mended(Game.new())
  player.pin(edit game, Spot(11, 6), :this_way(:north))
  player.move(edit game, :gnome, gate)
  game.sleep()
  for _ in 0..delay { game.play(:wait) }
  if game.town.at(gate).has(:gnome) { game.play(:pick_up(gate, :gnome)) }
  game.sleep()
  expect game.is_everyone_home()
}

test "the machine can't be mended with the crate anywhere but the attic" {
  var game = Game.new()
  for week in 0..player.weeks_in_solution {
    player.walk_to(edit game, player.whereabouts(game, :crate))
    expect not game.mend()
    player.solve_week(edit game, week)
  }

  player.walk_to(edit game, player.whereabouts(game, :crate))
  expect game.mend()
}

test "fitting the flywheel takes a minute, and moves her on to the next goal" {
  var game = ready_to_mend(20 * 60)
  expect game.mend() and game.minute == 20 * 60 + 1 and game.goal() is :move_piano
  expect not game.mend() and game.minute == 20 * 60 + 1
}

test "a flywheel that's fitted in Sunday's last minute is in time for Monday" {
  var app = App { game: ready_to_mend(calendar.midnight - 1) }
  app.press(:char('e'))
  expect (app.game.day, app.game.minute) == (:monday, calendar.dawn)
  expect app.mode == :reading(story.first_monday)
}

// A Monday that she watches from the front doorway, holding the brick, a minute before the movers
// start. The hatbox is in their way, labeled for the attic, and the garden gate is shut.
fn in_the_doorway() -> Game {
  var game = player.after_weeks(1)
  for spot in [Spot(34, 6), Spot(28, 11)] {
    player.walk_to(edit game, spot)
    game.play(:unpin(spot))
  }

  player.relabel(edit game, :hatbox, :attic)
  player.move(edit game, :hatbox, Spot(1, 7))
  player.move(edit game, :brick, plan.Gate.front.spot)
  game.play(:pick_up(plan.Gate.front.spot, :brick))
  game = mended(game)
  game.sleep()
  player.wait_until(edit game, 13 * 60 + 59)
  game
}

test "the movers give up on a door that keeps opening and shutting, and go home" {
  var game = in_the_doorway()
  while game.day is :monday { player.use_prop(edit game, :brick) }

  expect game.town.body(:worker(:movers)) == Body { spot: plan.entrance(:movers) }
  expect player.remarks_at(game, Spot(1, 7)).has(:took(:hatbox))
  expect player.remarks_at(game, Spot(10, 6)) == [:no_way(:hatbox)]
  expect player.is_at(game, :hatbox, :depot)
}

test "the movers use a door that they found shut, if they next find it propped" {
  var game = in_the_doorway()
  player.wait_until(edit game, 14 * 60 + 6)
  player.use_prop(edit game, :brick)
  player.wait_until(edit game, 23 * 60 + 59)
  expect player.is_at(game, :hatbox, :attic)
  expect game.town.at(plan.Address.attic.spot).slips
    == [slips.Slip { author: :movers, minute: 14 * 60 + 12, remark: :delivered(:hatbox) }]
}

test "after a restart, the movers still distrust a door that they saw swing shut" {
  var before = App { game: in_the_doorway() }
  while before.game.minute < 14 * 60 + 5 { before.tick() }
  for _ in 0..2 { player.use_prop(edit before.game, :brick) }

  var app = App.resume(saved.decode(before.to_keep().encode()) else panic("it was refused"))
  app.press(:char(' '))
  expect app.game.minute == 14 * 60 + 7 and app.game.passers_by().has((:movers, Spot(4, 6)))
  app.press(:char('e'))
  expect app.game.town.at(plan.Gate.front.spot).has(:brick)
  while app.game.day is :monday { app.tick() }
  expect app.game.town.at(Spot(10, 6)).slips
    == [slips.Slip { author: :movers, minute: 14 * 60 + 14, remark: :no_way(:hatbox) }]
  expect player.whereabouts(app.game, :hatbox) == Spot(3, 9)
}

type OwnGate = plan.Gate where it.key_holder is :lodger
type Pause = Int where 1 <= it <= 12

// What she might do to a worker while she's there to do it.
type Tease = use_prop | wait(Pause) | go_to(OwnGate) | pin(tile.Note) | relabel(plan.Address)
type FewMeddlings = List<Meddling> where it.size <= 4
type Teases = List<Tease> where it.size <= 6

fn Game.tease(edit self, tease: Tease) {
  match tease {
    :use_prop => player.use_prop(edit self, :brick)
    :wait(minutes) => for _ in 0..minutes { @play(:wait) }
    :go_to(gate) => player.walk_to(edit self, gate.spot)
    :pin(note) => @play(:pin(note))
    :relabel(address) => for (spot, near) in @at_hand() {
      for thing in near.things {
        @play(:relabel(spot, thing.kind, address)) catch :not_there {}
      }
    }
  }
}

test "whatever she keeps doing on a Monday, everyone is home by midnight with empty hands" (
  post: OwnGate,
  delay: Pause,
  teases: Teases,
  meddlings: FewMeddlings,
  is_pruned: Bool,
) {
  set_time_limit(120s)
  var game = player.after_weeks(if is_pruned { 3 } else { 1 })
  for kind in [things.Kind.hatbox, :trunk, :crate] {
    player.meddle(edit game, :relabel(kind, :attic))
  }

  player.move(edit game, :hatbox, Spot(1, 7))
  for meddling in meddlings { player.meddle(edit game, meddling) }
  player.meddle(edit game, :prop(:brick, post))
  game = mended(game)
  game.sleep()

  game.tease(:wait(delay))
  while game.day is :monday {
    for tease in [Tease.use_prop] + teases { game.tease(tease) }
  }

  expect game.is_everyone_home()
}

test "an arrow doesn't take a worker through a gate that he has seen swing shut, until next Monday" {
  (gate, doorstep) = (plan.Gate.front.spot, Spot(3, 6))
  var game = mended(Game.new())
  player.pin(edit game, doorstep, :this_way(:north))
  player.pin(edit game, Spot(2, 6), :prune)
  player.move(edit game, :gnome, gate)
  game.sleep()

  // The collector has no use for the gnome. While he answers the other note, she puts it back.
  while not game.town.body(:worker(:collector)).spot.reaches(gate) { game.play(:wait) }
  game.play(:wait)
  for _ in 0..2 { player.use_prop(edit game, :gnome) }
  player.wait_until(edit game, 8 * 60)
  expect game.town.at(gate).is_propped() and game.town.at(gate).walkers().is_empty()
  expect player.remarks_at(game, doorstep).has(:followed_arrow)

  // She keeps it from the gardener, and props the door again next Monday.
  player.use_prop(edit game, :gnome)
  game.sleep()
  player.use_prop(edit game, :gnome)
  player.wait_until(edit game, 8 * 60)
  expect game.town.at(gate).walkers() == [:collector]
}

// Lets two seconds go by, and returns how far the town's clock moved.
fn minutes_in_two_seconds(edit seat: Sitting) -> Int {
  start = seat.app.game.minute
  for _ in 0..40 {
    seat.session.advance(50ms)
    _ = seat.press("")
  }

  seat.app.game.minute - start
}

test "a Monday that she watches waits while she reads or chooses" {
  var game = mended(Game.new())
  player.pin(edit game, Spot(34, 6), :leave_open)
  var seat = Sitting(App { game })
  _ = seat.press("z1")
  player.wait_until(edit seat.app.game, 15 * 60)

  for (key, sign) in [
    ("", "You've won"),
    ("j", "Journal"),
    ("?", "Help"),
    ("h", "Hint 1"),
    ("n", "Pin which note"),
    ("x", "Tab next change"),
    (" ", "In full"),
    ("u", "return to Sunday"),
    ("q", "Leave town?"),
  ] {
    expect seat.text_after(key).contains(sign)
    expect (sign, minutes_in_two_seconds(edit seat)) == (sign, 0)
    expect seat.text_after("\r").contains("arrows walk")
    expect (sign, minutes_in_two_seconds(edit seat)) == (sign, 13)
  }
}

type MinutesWatched = Int where 0 <= it <= 12 * 60

test "a game that's read back in the middle of a Monday goes on just as it would have" (
  progress: WeeksSolved,
  meddlings: FewMeddlings,
  minutes: MinutesWatched,
  teases: Teases,
) {
  set_time_limit(120s)
  var game = player.after_weeks(progress)
  for meddling in meddlings { player.meddle(edit game, meddling) }
  game = mended(game)
  game.sleep()
  player.wait_until(edit game, calendar.dawn + minutes)

  var resumed = bytes.try_decode<Game>(bytes.encode(game)) else panic("it doesn't read back")
  for tease in teases {
    game.tease(tease)
    resumed.tease(tease)
  }

  expect resumed == game
  game.sleep()
  resumed.sleep()
  expect resumed == game
}

test "the game can be won in two Mondays" {
  var game = Game.new()
  player.move(edit game, :gnome, plan.Gate.garden.spot)
  player.pin(edit game, Spot(11, 6), :this_way(:north))
  player.pin(edit game, Spot(11, 2), :this_way(:west))
  player.pin(edit game, Spot(8, 2), :prune)
  player.pin(edit game, Spot(34, 6), :leave_open)
  player.pin(edit game, Spot(34, 7), :this_way(:north))
  player.pin(edit game, Spot(28, 11), :prune)
  game.sleep()
  player.solve(edit game, player.weeks_in_solution - 1)
  player.walk_to(edit game, player.whereabouts(game, :crate))
  expect game.mend() and game.mondays_missed == 2
}
