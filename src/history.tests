// Taking back a Monday by `u` (rule 10).
import ./app { App }
import ./calendar
import ./grid { Direction, Spot }
import ./plan
import ./player
import ./sitting { Sitting, under_map, with_crate_delivered }

test "u names the moment that she'd return to, and any key but y changes nothing" {
  var seat = Sitting(App.new())
  tuesday = seat.press(" asz1 as")
  before = copy seat.app
  expect under_map(seat.press("u")) == "Take back a Monday, and return to Sunday 15:02?"
  expect seat.press(each("n", "u", "s", " ", "\r", "Y")).runs() == tuesday.runs()
  expect seat.app == before
}

test "with no Monday left, u says so and takes no time" {
  var seat = Sitting(App.new())
  screen = seat.text_after(each(" su", " sz1 uyu"))
  expect screen.contains("There's no Monday to take back.") and screen.contains("Sunday 15:01")
  expect seat.app.mode is :walking
}

test "the worker that f picked out opens the journal, and is still picked out after u" {
  var seat = sitting.after_typing("z1 {sitting.to_street}sffff")
  expect seat.app.game.here() == Spot(3, 7)
  expect seat.text_after("j").contains("Van out") and seat.app.mode == :journal(:movers)
  expect seat.text_after(" uy").contains("Sunday 15:00")
  expect seat.text_after("f").contains("The map shows the footprints of everyone.")
}

test "she goes back to before her action in Sunday's last minute" {
  brick = Spot(8, 7)
  var seat = Sitting(App { game: Game.new() })
  player.walk_to(edit seat.app.game, brick)
  _ = seat.press("e")
  player.wait_until(edit seat.app.game, calendar.midnight - 1)
  sunday = copy seat.app.game
  expect seat.text_after("e").contains("Tuesday 06:00")

  screen = seat.text_after(" uy")
  expect screen.contains("Sunday 23:59") and screen.contains("Carrying the brick")
  expect seat.app.game == sunday and sunday.here() == brick
}

test "she goes back through a Monday that she watched, to before the machine was mended" {
  var (seat, week_before) = with_crate_delivered()
  expect seat.text_after("e").contains("The flywheel")
  tuesday = copy seat.app.game
  _ = seat.press(" z1 ")
  while seat.app.game.minute < 10 * 60 { seat.app.tick() }
  monday = copy seat.app.game
  expect seat.text_after("z1").contains("Monday 06:00")

  expect tuesday.is_mended and not week_before.is_mended
  expect not player.is_at(week_before, :crate, :attic)
  for (moment, game) in [("Monday 10:00", monday), ("Tuesday", tuesday), ("Tuesday", week_before)] {
    expect seat.text_after("u").contains("return to {moment}")
    _ = seat.press("y")
    expect seat.app.game == game and seat.app.mode is :walking
  }
}

test "going back to a Monday from a later day doesn't tell her again that she has won" {
  var (seat, _) = with_crate_delivered()
  _ = seat.press("e z1 z1")
  while seat.app.game.day is :monday { seat.app.tick() }
  expect seat.text_after("uy").contains("Monday 06:00") and seat.app.mode is :walking
}

test "a flywheel that's fitted in Sunday's last minute is taken back with the Monday" {
  var (seat, _) = with_crate_delivered()
  while seat.app.game.day_and_time() != "Sunday 23:59" { seat.app.tick() }
  sunday = copy seat.app.game
  expect seat.text_after("e").contains("You've won")
  _ = seat.press(" uy")
  expect seat.app.game == sunday and not sunday.is_mended
}

type Move = walk(Direction) | use_hands | pin | wait_for_midnight | sleep | go_back
type Moves = List<Move> where it.size <= 30

table keys_for(move: Move) -> Text {
  :walk(direction)   => "{sitting.letter_for(direction)}"
  :use_hands         => "e1"
  :pin               => "n6"
  :wait_for_midnight => ""
  :sleep             => "z1"
  :go_back           => "uy"
}

test "whatever she does, going back gives each game that she ended a week in" (moves: Moves) {
  set_time_limit(120s)
  var app = App { game: Game.new() }, ended = List<Game>()
  player.walk_to(edit app.game, plan.Gate.front.spot)
  for move in moves {
    while move is :wait_for_midnight and app.game.minute < calendar.midnight - 1 { app.tick() }
    before = copy app.game
    for key in "{keys_for(move)} ".chars { app.press(:char(key)) }
    if move is :go_back {
      expect app.game == (ended.pop() else before)
    } else if move is :sleep or (before.day is :sunday and app.game.day is not :sunday) {
      ended.push(before)
    }
  }

  for game in reverse ended { expect app.history.pop() == game }
  expect app.history.latest() is none
}
