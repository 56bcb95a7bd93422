import ./calendar
import ./grid
import ./plan
import ./player
import ./sitting { Sitting, after_typing, to_dump, to_street, under_map }

test "u names the moment that she'd return to, and any key but y changes nothing" {
  var seat = Sitting(App.new())
  tuesday = seat.press(" asz1 as")
  before = copy seat.app
  expect under_map(seat.press("u")) == "Take back a Monday, and return to Sunday 15:02?"
  expect seat.press(each("n", "u", "s", " ", "\r", "Y")).runs() == tuesday.runs()
  expect seat.app == before
}

test "with no Monday left, u says so and takes no time" {
  var seat = Sitting(App.new())
  screen = seat.text_after(each(" su", " sz1 uyu"))
  expect screen.contains("There's no Monday to take back.") and screen.contains("Sunday 15:01")
  expect seat.app.mode is :walking
}

test "she goes back to before her action in Sunday's last minute" {
  brick = Spot(8, 7)
  var seat = Sitting(App { game: Game.new() })
  player.walk_to(edit seat.app.game, brick)
  _ = seat.press("e")
  player.wait_until(edit seat.app.game, calendar.midnight - 1)
  sunday = copy seat.app.game
  expect seat.text_after("e").contains("Tuesday 06:00")

  screen = seat.text_after(" uy")
  expect screen.contains("Sunday 23:59") and screen.contains("Carrying the brick")
  expect seat.app.game == sunday and sunday.here() == brick
}

// The Tuesday after the crate arrives, and the game as it was before she slept.
fn with_crate_delivered() -> (Sitting, Game) {
  last_week = player.weeks_in_solution - 1
  var game = player.after_weeks(last_week)
  player.prepare_week(edit game, last_week)
  var seat = Sitting(App { game })
  _ = seat.press("z1 a")
  (seat, game)
}

test "she goes back through a Monday that she watched, to before the machine was mended" {
  var (seat, week_before) = with_crate_delivered()
  expect seat.text_after("e").contains("The flywheel")
  tuesday = copy seat.app.game
  _ = seat.press(" z1 ")
  while seat.app.game.minute < 10 * 60 { seat.app.tick() }
  monday = copy seat.app.game
  expect seat.text_after("z1").contains("Monday 06:00")

  expect tuesday.is_mended and not week_before.is_mended
  expect not player.is_at(week_before, :crate, :attic)
  for (moment, game) in [("Monday 10:00", monday), ("Tuesday", tuesday), ("Tuesday", week_before)] {
    expect seat.text_after("u").contains("return to {moment}")
    _ = seat.press("y")
    expect seat.app.game == game and seat.app.mode is :walking
  }
}

test "going back to a Monday from a later day doesn't tell her again that she has won" {
  var (seat, _) = with_crate_delivered()
  _ = seat.press("e z1 z1")
  while seat.app.game.day is :monday { seat.app.tick() }
  expect seat.text_after("uy").contains("Monday 06:00") and seat.app.mode is :walking
}

test "a flywheel that's fitted in Sunday's last minute is taken back with the Monday" {
  var (seat, _) = with_crate_delivered()
  while seat.app.game.day_and_time() != "Sunday 23:59" { seat.app.tick() }
  sunday = copy seat.app.game
  expect seat.text_after("e").contains("You've won")
  _ = seat.press(" uy")
  expect seat.app.game == sunday and not sunday.is_mended
}

fn Sitting.restart(self) -> Sitting { Sitting(App.resume(@app.to_keep())) }

test "a kept game opens on a page where no time passes, and Space goes on" {
  var (seat, _) = with_crate_delivered()
  _ = seat.press("e z1 sssff")
  var next = seat.restart()
  page = next.text_after("")
  expect page.contains("It's Monday 06:03, with 4 Mondays missed.")
  next.session.advance(5s)
  expect next.text_after("sezuyq\t") == page

  _ = next.press(" ")
  expect next.app.game == seat.app.game and next.app.mode is :walking
  expect next.app.following is none
}

test "n and then y starts a new game, and n and any other key keeps the old one" {
  var seat = after_typing("asz1 ")
  var next = seat.restart()
  page = next.text_after("")
  expect under_map(next.press("n")).starts_with("Start a new game?")
  expect next.text_after(each("x", " ", "n", "\r")) == page and next.app == seat.restart().app

  screen = sitting.joined(next.text_after("ny").lines())
  expect screen.contains("cracked flywheel") and screen.contains("Sunday 15:00")
  expect next.app.game == Game.new()
  expect next.text_after(" u").contains("no Monday to take back")
}

type Move = walk(Direction) | use_hands | pin | wait_for_midnight | sleep | go_back
type Moves = List<Move> where it.size <= 30

table keys_for(move: Move) -> Str {
  :walk(:north)      => "w"
  :walk(:south)      => "s"
  :walk(:west)       => "a"
  :walk(:east)       => "d"
  :use_hands         => "e1"
  :pin               => "n6"
  :wait_for_midnight => ""
  :sleep             => "z1"
  :go_back           => "uy"
}

test "whatever she does, going back gives each game that she ended a week in" (moves: Moves) {
  set_time_limit(120s)
  var app = App { game: Game.new() }, ended = List<Game>()
  player.walk_to(edit app.game, plan.Gate.front.spot)
  for move in moves {
    while move is :wait_for_midnight and app.game.minute < calendar.midnight - 1 { app.tick() }
    before = copy app.game
    for key in "{keys_for(move)} ".chars { app.press(:char(key)) }
    if move is :go_back {
      expect app.game == (ended.pop() else before)
    } else if move is :sleep or (before.day is :sunday and app.game.day is not :sunday) {
      ended.push(before)
    }
  }

  for game in reverse ended { expect app.history.pop() == game }
  expect app.history.latest() is none
}

test "a capital moves the look as five of its small letter do, and takes no time" {
  (game, key) = (Game.new(), each("WASD".char_list()))
  for spot in grid.all_spots {
    var by_one = App { game, mode: :looking(spot) }, by_five = App { game, mode: :looking(spot) }
    for _ in 0..5 { by_one.press(:char(key.lower_ascii())) }
    by_five.press(:char(key))
    expect by_five == by_one and by_five.game == game
  }
}

test "the capitals are named while she's looking, and do nothing while she's walking" {
  var seat = Sitting(App { game: Game.new() })
  walking = seat.text_after("")
  expect seat.text_after("WASD") == walking
  expect seat.text_after("xDS").contains("W A S D") and seat.app.mode == :looking(Spot(9, 6))
}

const no_way = "There's no way there."

fn Sitting.enter_on(edit self, spot: Spot) -> Text {
  @app.mode = :looking(spot)
  @text_after("\r")
}

fn Sitting.is_walking_at(self, spot: Spot, day_and_time: Str) -> Bool {
  @app.mode is :walking and @app.game.here() == spot and @app.game.day_and_time() == day_and_time
}

test "Enter walks her home from the dump" {
  var seat = after_typing(to_dump)
  expect seat.text_after("xAAAAAAW").contains("15:37") and seat.app.mode == :looking(Spot(4, 1))
  expect under_map(seat.press("\r")).starts_with("To do: ")
  expect seat.is_walking_at(Spot(4, 1), "Sunday 16:14")
  expect seat.text_after("xWA").contains("16:14") and seat.app.mode == :looking(Spot(0, 0))
}

test "a slip that she passes on the way goes into her journal" {
  var seat = after_typing("z1 {to_street}")
  expect seat.text_after("ja").contains("Nothing yet")
  _ = seat.press(" xDs\r")
  expect seat.is_walking_at(Spot(8, 7), "Tuesday 06:12")
  page = seat.text_after("ja")
  expect page.contains("14:09") and page.contains("Van out")
}

test "Enter takes her through the wedged gate to a change that Tab shows" {
  var seat = after_typing("{to_dump}n1z1 {to_dump}")
  expect seat.text_after("\t").contains("New: the brick") and seat.app.mode == :looking(Spot(34, 1))
  screen = seat.text_after("\r")
  expect seat.is_walking_at(Spot(34, 1), "Tuesday 06:42")
  expect screen.contains("collector, 07:17") and screen.contains("Dumped the brick.")
}

test "with no way there, she's told so and is still looking, and her own square ends the look" {
  var seat = after_typing("{to_dump}dddddaaaaa")
  before = copy seat.app
  for spot in [Spot(33, 5), Spot(34, 5), Spot(34, 3)] {
    expect seat.enter_on(spot).contains(no_way)
    expect seat.app == App { ..before, mode: :looking(spot), message: no_way }
  }

  expect not seat.enter_on(Spot(34, 6)).contains(no_way) and seat.app == before
  expect seat.is_walking_at(Spot(34, 6), "Sunday 15:47")
}

fn at_dump_until(keys: Str, day_and_time: Str) -> Sitting {
  var seat = after_typing(keys + to_dump)
  while seat.app.game.day_and_time() != day_and_time { seat.app.tick() }
  seat
}

test "a walk ends with the week, and u returns her to before its last step" {
  var seat = at_dump_until("", "Sunday 23:50")
  expect seat.enter_on(Spot(3, 6)).contains("Monday has been and gone")
  _ = seat.press(" ")
  expect seat.is_walking_at(Spot(4, 1), "Tuesday 06:00")
  _ = seat.press("uy")
  expect seat.is_walking_at(Spot(25, 6), "Sunday 23:59")
}

test "a walk goes on through an ordinary midnight" {
  var seat = at_dump_until("z1 ", "Tuesday 23:50")
  _ = seat.enter_on(Spot(3, 6))
  expect seat.is_walking_at(Spot(3, 6), "Wednesday 06:21")
}

test "a walk ends with the week even once the machine is mended" {
  var (seat, _) = with_crate_delivered()
  _ = seat.press("e ")
  player.walk_to(edit seat.app.game, Spot(34, 6))
  while seat.app.game.day_and_time() != "Sunday 23:50" { seat.app.tick() }
  expect seat.enter_on(Spot(3, 6)).contains("You've won")
  _ = seat.press(" ")
  expect seat.is_walking_at(Spot(24, 6), "Monday 06:00")
}

test "on a Monday that she watches, the workers get each minute of her walk" {
  var (seat, _) = with_crate_delivered()
  _ = seat.press("e z1 ")
  player.walk_to(edit seat.app.game, Spot(3, 6))
  player.wait_until(edit seat.app.game, 14 * 60)
  var by_hand = Sitting(seat.app)
  expect seat.press("xDD\r").runs() == by_hand.press("d".repeat(10)).runs()
  expect seat.is_walking_at(Spot(13, 6), "Monday 14:10") and seat.app == by_hand.app
}

const in_the_yard = Spot(34, 9)

// She props the gate of No. 6 from inside, with the brick, which the collector will take.
fn prop_number_six(edit game: Game) {
  player.move(edit game, :brick, plan.Gate.number_six.spot)
  expect game.town.at(plan.Gate.number_six.spot).has(:brick)
}

test "if a worker shuts the way while she's walking, she stops at the gate and is told why" {
  gate = plan.Gate.number_six.spot
  var (seat, _) = with_crate_delivered()
  _ = seat.press("e ")
  prop_number_six(edit seat.app.game)
  player.walk_to(edit seat.app.game, Spot(14, 7))
  _ = seat.press("z1 ")

  // She sets out ten minutes before he takes it, and has twenty steps to go.
  var idle = copy seat.app.game
  while idle.town.at(gate).is_propped() { idle.wait() }
  player.wait_until(edit seat.app.game, idle.minute - 10)

  var by_hand = Sitting(seat.app)
  expect seat.enter_on(in_the_yard).contains("You have no key to the gate of No. 6.")
  expect seat.is_walking_at(Spot(34, 7), "Monday {calendar.clock_face(idle.minute + 10)}")
  _ = by_hand.press("d".repeat(20) + "s")
  expect seat.app == by_hand.app
}

test "she sets out for a gate that she last saw propped, though Monday has shut it" {
  var seat = Sitting(App { game: player.after_weeks(1) })
  prop_number_six(edit seat.app.game)
  _ = seat.press("z1 ")
  expect seat.enter_on(in_the_yard).contains("You have no key to the gate of No. 6.")
  expect seat.is_walking_at(Spot(34, 7), "Tuesday 06:38")

  // Now that her map has it locked, the way is through the gap in the hedge.
  _ = seat.enter_on(in_the_yard)
  expect seat.app.game.here() == in_the_yard
}

test "Enter doesn't give away that Monday has opened a gate" {
  var wedged = after_typing("{to_dump}n1z1 "), locked = after_typing("{to_dump}n2z1 ")
  expect wedged.app.game.town.at(plan.Gate.dump.spot).is_wedged
  screen = wedged.enter_on(Spot(34, 3))
  expect screen.contains(no_way) and screen.contains("Tuesday 06:00")
  expect under_map(wedged.press("")) == under_map(locked.press("x" + "D".repeat(6) + "ss\r"))
}

test "Enter says the same of every square that she has never seen" {
  set_time_limit(120s)
  var seat = after_typing("")
  before = copy seat.app.game
  for spot in grid.all_spots.filter(unseen => before.chart.last_seen(unseen) is none) {
    _ = seat.enter_on(spot)
    expect under_map(seat.press("")) == "{no_way} You haven't seen this part of town."
    expect seat.app.game == before
  }
}

// Where she points, as a position among the squares on her map, and when.
data Errand { square: u16, is_at_midnight: Bool }
type Errands = List<Errand> where it.size <= 8

test "wherever she points, Enter does just what the arrows would" (
  is_mended: Bool,
  errands: Errands,
) {
  set_time_limit(120s)
  var app = if is_mended { with_crate_delivered().0.app } else { after_typing(to_dump).app }
  if is_mended {
    for key in "e z1 ".chars { app.press(:char(key)) }
  }

  for errand in errands {
    while errand.is_at_midnight and app.game.minute < calendar.midnight - 5 { app.tick() }
    chart = copy app.game.chart
    seen = grid.all_spots.filter(spot => {
      chart.last_seen(spot) is not none and plan.terrain(spot).is_walkable
    })

    goal = seen[errand.square % seen.size]
    var by_hand = copy app
    if way.find(chart, app.game.body(), goal) is some(steps) {
      for direction in steps {
        by_hand.press(:char(keys_for(:walk(direction)).char_list()[0]))
        if by_hand.mode is not :walking or not by_hand.message.is_empty() { break }
      }
    } else {
      by_hand = App { ..by_hand, mode: :looking(goal), message: no_way }
    }

    app.mode = :looking(goal)
    app.press(:enter)
    expect app == by_hand
    app.press(:char(' '))
  }
}
