import ./app { App }
import ./sitting { Sitting, joined, under_map }

const to_dump = "asssss" + "d".repeat(31)

// Her first Tuesday, at the dump gate, if she follows the hints.
fn at_dump_gate(size: (Int, Int) = (80, 24)) -> Sitting {
  var seat = Sitting(App.new(), size)
  _ = seat.press(" {to_dump}n1z1 {to_dump}")
  seat
}

const notice = "Space shows the rest"

test "Space shows all that's at the dump gate on the first Tuesday, and takes no time" {
  var seat = at_dump_gate()
  on_map = seat.press("").text()
  expect on_map.contains("Tuesday 06:37") and on_map.contains(notice)

  page = joined(seat.press(" ").text().lines())
  for part in [
    "collector, 06:07: Wedged it open for you. Mind the rats.",
    "collector, 06:15: Want something back from the dump? Leave a note by the gate.",
    "clerk, 10:05: No wedges here. Only the trash collector carries those.",
    "movers, 14:55: No wedges here. Only the trash collector carries those.",
    "your note (LEAVE GATE OPEN)",
    "the dump gate (propped open)",
    "footprints (collector, clerk, movers)",
    "To do: Get the claim ticket back from the dump, at the far end of the street.",
  ] {
    expect page.contains(part)
  }

  expect seat.press(" ").text() == on_map
}

test "a tall terminal has the to-do line, even beside four slips" {
  var seat = at_dump_gate((80, 40))
  text = under_map(seat.press(""))
  expect text.contains("To do: Get the claim ticket") and not text.contains(notice)
}
