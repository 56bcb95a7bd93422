import ./app { App }
import ./game { Game }
import ./player
import ./sitting { Sitting, under_map }

const to_the_dump = "Get the claim ticket back from the dump, at the far end of the street."
const find_the_crate = "Find out where the crate has gone."

// The to-do line, on a terminal that's too tall to cut it off.
fn to_do(game: Game) -> Text {
  var seat = Sitting(App { game }, (80, 120))
  text = under_map(seat.press(""))
  text.cut_text("To do: ").1 else panic("there's no to-do line")
}

// The arrow leads the clerk through the wedged gate to the ticket.
fn with_clerk_sent_to_dump() -> Game {
  var game = Game.new()
  player.pin(edit game, Spot(34, 6), :leave_open)
  player.pin(edit game, Spot(34, 7), :this_way(:north))
  game.sleep()
  game
}

test "a slip about the crate ends the search for the ticket, and seeing the crate moves her on" {
  var game = with_clerk_sent_to_dump()
  for (x, line) in [
    (18, to_the_dump),
    (19, find_the_crate),
    (28, find_the_crate),
    (34, "Reach the crate, and label it for the attic."),
  ] {
    player.walk_to(edit game, Spot(x, 6))
    expect (x, to_do(game)) == (x, line)
  }
}

test "seeing the ticket in the vault ends the search for it, though she has read no such slip" {
  var game = with_clerk_sent_to_dump()
  game.sleep()
  player.walk_to(edit game, Spot(27, 6))
  expect to_do(game) == to_the_dump
  player.walk_to(edit game, Spot(27, 2))
  expect to_do(game) == find_the_crate
  game.sleep()
  expect to_do(game) == find_the_crate
}

test "the clerk's slip on the bench tells her that he has the ticket" {
  var game = Game.new()
  for week in 0..2 { player.solve_week(edit game, week) }
  player.walk_to(edit game, Spot(14, 10))
  expect to_do(game).starts_with("Get the ticket to the bank clerk")
  player.walk_to(edit game, Spot(23, 13))
  expect to_do(game) == find_the_crate
}
