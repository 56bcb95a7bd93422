// The screen as a whole: its edges, its pages of story and Monday's clock.
import ./app { Saving }
import ./game { Game, mended }
import ./grid { Spot }
import ./player
import ./sitting { Sitting, screen_after, to_dump, to_street }

test "the page after her first jump names Tab and u" {
  page = sitting.joined(screen_after("z1").lines())
  expect page.contains("Tab goes") and page.contains("press u") and page.contains("Press Space")
}

test "README.md's first Monday ends as it says" {
  lines = screen_after("{to_dump}n1z1 {to_dump}").lines()
  expect sitting.joined(lines[..1]) == "Tuesday 06:37 1 Monday missed"
  expect lines[grid.rows + 1..23] == [
    "collector, 06:07: Wedged it open for you. Mind the rats.",
    "collector, 06:15: Want something back from the dump? Leave a note by the gate.",
    "clerk, 10:05: No wedges here. Only the trash collector carries those.",
    "movers, 14:55: No wedges here. Only the trash collector carries those.",
    "… Space shows the rest",
  ]
}

test "every screen says so if a save has failed, however full its status line is" {
  var game = player.after_weeks(1)
  player.relabel(edit game, :hatbox, :attic)
  game.play(:pick_up(game.here(), :hatbox))
  (keys, size) = (each("", "x", " ", "j", "?", "h", "n", "z1", "q"), each((80, 24), (30, 9)))
  for saving in [Saving.done, :due, :failed] {
    screen = Sitting(App { game, saving }, size).text_after(keys)
    expect screen.contains("Not saved") == (saving is :failed)
  }
}

test "the line of keys fits while she's looking" {
  expect screen_after("x").lines()[23].trim()
    == "arrows look around  W A S D by 5  Enter walk there  Tab next change  Esc back"
}

test "with the flywheel fitted, she wakes on a Monday that goes by on its own" {
  var seat = Sitting(App.new())
  player.solve(edit seat.app.game)
  expect seat.text_after(" ae").contains("in 4 Mondays")
  expect seat.text_after(" z1").contains("You've won")

  var screen = seat.text_after(" sssss")
  while not screen.contains("the one with the notes") {
    expect seat.app.game.minute < 8 * 60
    seat.session.advance(monday_minute)
    screen = seat.text_after("")
  }

  expect screen.contains("@T")
}

// Lets two seconds go by, and returns how far the town's clock moved.
fn minutes_in_two_seconds(edit seat: Sitting) -> Int {
  start = seat.app.game.minute
  for _ in 0..40 {
    seat.session.advance(50ms)
    _ = seat.press("")
  }

  seat.app.game.minute - start
}

test "a Monday that she watches waits while she reads or chooses" {
  var game = mended(Game.new())
  player.pin(edit game, Spot(34, 6), :leave_open)
  var seat = Sitting(App { game })
  _ = seat.press("z1")
  player.wait_until(edit seat.app.game, 15 * 60)

  for (key, sign) in [
    ("", "You've won"),
    ("j", "Journal"),
    ("?", "Help"),
    ("h", "Hint 1"),
    ("n", "Pin which note"),
    ("x", "Tab next change"),
    (" ", "In full"),
    ("u", "return to Sunday"),
    ("q", "Leave town?"),
  ] {
    expect seat.text_after(key).contains(sign)
    expect (sign, minutes_in_two_seconds(edit seat)) == (sign, 0)
    expect seat.text_after("\r").contains("arrows walk")
    expect (sign, minutes_in_two_seconds(edit seat)) == (sign, 13)
  }
}

type Typing = List<u8> where it.size <= 60

test "any keys can be pressed on a terminal of any size" (typing: Typing, columns: u8, rows: u8) {
  known = "wasdwasdWASDelnzxfjhuy?q1234567 \t\r".char_list()
  typed = typing.map(choice => "{known[choice % known.size]}").join("")
  var seat = Sitting(App.new(), (columns, rows))
  frame = seat.press(" {to_street}d{typed}")
  expect seat.app.game.day is not :monday and frame.columns == columns
}
