// All of the text under the map can be read, with Space if need be (rule 7).
import ./player { Meddling }
import ./sitting { Sitting, after_typing, joined, to_dump, under_map, whole_caption }

// Her first Tuesday, at the dump gate, if she follows the hints.
fn at_dump_gate(size: (Int, Int) = (80, 24)) -> Sitting {
  after_typing("{to_dump}n1z1 {to_dump}", size)
}

const notice = "Space shows the rest"

test "Space shows all that's at the dump gate on the first Tuesday, and takes no time" {
  var seat = at_dump_gate()
  on_map = seat.text_after("")
  expect on_map.contains("Tuesday 06:37") and on_map.contains(notice)

  page = joined(seat.text_after(" ").lines())
  for part in [
    "collector, 06:07: Wedged it open for you. Mind the rats.",
    "collector, 06:15: Want something back from the dump? Leave a note by the gate.",
    "clerk, 10:05: No wedges here. Only the trash collector carries those.",
    "movers, 14:55: No wedges here. Only the trash collector carries those.",
    "your note (LEAVE GATE OPEN)",
    "the dump gate (propped open)",
    "footprints (collector, clerk, movers)",
    "To do: Get the claim ticket back from the dump, at the far end of the street.",
  ] {
    expect page.contains(part)
  }

  expect seat.text_after(" ") == on_map
}

test "a tall terminal has the to-do line, even beside four slips" {
  var seat = at_dump_gate((80, 40))
  text = under_map(seat.press(""))
  expect text.contains("To do: Get the claim ticket") and not text.contains(notice)
}

test "every slip at a busy note can be read on an ordinary terminal" {
  screen = at_dump_gate().text_after("")
  expect screen.contains("Mind the rats.") and screen.count("carries those.") == 2
}

// Each of these arrows brings every worker who passes it to the east end of the street.
type Arrows = Int where 0 <= it <= 8
type Meddlings = List<Meddling> where it.size <= 3
type Columns = Int where 30 <= it <= 100
type Rows = Int where 9 <= it <= 32

const street_end = Spot(39, 6)

test "on any terminal, she can read all the text, and come back to just where she was" (
  arrows: Arrows,
  meddlings: Meddlings,
  columns: Columns,
  rows: Rows,
) {
  set_time_limit(120s)
  var game = Game.new()
  for x in 0..arrows { player.pin(edit game, Spot(5 + x, 6), :this_way(:east)) }
  for meddling in meddlings { player.meddle(edit game, meddling) }
  game.sleep()
  player.walk_to(edit game, street_end)

  // She's walking, has been told something, or is looking at her own square or the next.
  for size in [(80, 24), (columns, rows)] {
    for keys in ["", "d", "x", "xa"] {
      var seat = Sitting(App { game }, size)
      before = seat.press(keys)
      whole = whole_caption(seat.app)
      expect whole.contains("To do: ") == (seat.app.mode is :walking)

      on_screen = joined(before.text().lines())
      expect on_screen.contains(notice) != on_screen.contains(whole)
      if on_screen.contains(notice) {
        _ = seat.press(" ")
        expect seat.read_panel() == whole
        expect seat.press(" ").runs() == before.runs()
      }
    }
  }
}

test "a long text scrolls, by the row or by the page" {
  var game = Game.new()
  for x in 5..13 { player.pin(edit game, Spot(x, 6), :this_way(:east)) }
  game.sleep()
  player.walk_to(edit game, street_end)

  var seat = Sitting(App { game })
  expect not seat.text_after(" ").contains("To do")
  expect seat.press(each("\x1b[B".repeat(40), "\x1b[6~\x1b[6~")).text().contains("To do")
  _ = seat.press("\x1b[5~\x1b[5~")
  expect seat.read_panel() == whole_caption(App { game })
}

test "w, a, s and d leave the full text open, and Enter closes it without starting a walk" {
  here = Spot(34, 6)
  var seat = at_dump_gate((40, 12))
  looking = seat.text_after("x")
  expect seat.text_after(" ").contains("In full")
  for key in ["w", "a", "s", "d"] { expect seat.text_after(key).contains("In full") }
  expect seat.text_after("\r") == looking and looking.contains("Tuesday 06:37")
  expect seat.app.mode == :looking(here) and seat.app.game.here() == here
}

test "while the text fits, Space is like any key that has no job" {
  var seat = Sitting(App { game: Game.new() })
  walking = seat.text_after("")
  expect seat.text_after(each(" ", "x ")) == walking
}
