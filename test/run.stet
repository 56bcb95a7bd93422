// Wins the game in three Mondays, by typing into the built program on a terminal of its own.
import ./window { Window }

// What to type, and what the screen then shows.
fn walkthrough() -> List<(Text, Text)> {
  to_dump = "asssss" + "d".repeat(31)
  dump_to_park = "a".repeat(11) + "sssss"
  park_to_garden = "wwwww" + "a".repeat(12) + "w"
  [
    (" asssssdddde" + "d".repeat(27) + "n1", "your note (LEAVE GATE OPEN)"),
    ("{dump_to_park}dddddn2z1", "1 Monday missed"),
    (" sddeaaw{to_dump}", "Wedged it open"),
    (" ", "footprints (collector, clerk, movers)"),
    (" wwwe1sss{dump_to_park}sssez1", "2 Mondays missed"),
    (" {to_dump}wwwl1esss", "Carrying the hatbox"),
    (dump_to_park + "d".repeat(9) + "l1", "the crate (to No. 9, ATTIC)"),
    ("a".repeat(9) + "{park_to_garden}en3wwwn5aaan2z1 ", "Delivered the crate"),
    ("ae z1", "You've won"),
    (" ", "See a Monday"),
  ]
}

fn main() {
  var game = Window.open()
  game.wait_for("Sunday 15:00")
  for (keys, outcome) in walkthrough() { game.press(keys, outcome) }
  game.quit()
}
