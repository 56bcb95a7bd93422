import ./app { Saving }
import ./game { Game, mended }
import ./goals { Goal }
import ./grid { Spot }
import ./menu
import ./plan
import ./player
import ./sitting { Sitting, screen_after, to_dump, to_street }
import ./things

test "the page after her first jump names Tab and u" {
  page = sitting.joined(screen_after("z1").lines())
  expect page.contains("Tab goes") and page.contains("press u") and page.contains("Press Space")
}

test "every screen says so if a save has failed, however full its status line is" {
  var game = player.after_weeks(1)
  player.relabel(edit game, :hatbox, :attic)
  game.play(:pick_up(game.here(), :hatbox))
  (keys, size) = (each("", "x", " ", "j", "?", "h", "n", "z1", "q"), each((80, 24), (30, 9)))
  for saving in [Saving.done, :due, :failed] {
    screen = Sitting(App { game, saving }, size).text_after(keys)
    expect screen.contains("Not saved") == (saving is :failed)
  }
}

test "the help fits on the screen" {
  expect screen_after("?").contains("Space   show the rest")
  expect screen_after("?").contains("u       take back")
  expect screen_after("?").contains("W A S D move five squares, and Enter walks there")
  expect screen_after("?").contains("from inside") and not screen_after("?").contains("…")
}

test "the line of keys fits while she's looking" {
  expect screen_after("x").lines()[23].trim()
    == "arrows look around  W A S D by 5  Enter walk there  Tab next change  Esc back"
}

test "with the flywheel fitted, she wakes on a Monday that goes by on its own" {
  var seat = Sitting(App.new())
  player.solve(edit seat.app.game)
  expect seat.text_after(" ae").contains("in 4 Mondays")
  expect seat.text_after(" z1").contains("You've won")

  var screen = seat.text_after(" sssss")
  while not screen.contains("the one with the notes") {
    expect seat.app.game.minute < 8 * 60
    seat.session.advance(monday_minute)
    screen = seat.text_after("")
  }

  expect screen.contains("@T")
}

// Lets two seconds go by, and returns how far the town's clock moved.
fn minutes_in_two_seconds(edit seat: Sitting) -> Int {
  start = seat.app.game.minute
  for _ in 0..40 {
    seat.session.advance(50ms)
    _ = seat.press("")
  }

  seat.app.game.minute - start
}

test "a Monday that she watches waits while she reads or chooses" {
  var game = mended(Game.new())
  player.pin(edit game, Spot(34, 6), :leave_open)
  var seat = Sitting(App { game })
  _ = seat.press("z1")
  player.wait_until(edit seat.app.game, 15 * 60)

  for (key, sign) in [
    ("", "You've won"),
    ("j", "Journal"),
    ("?", "Help"),
    ("h", "Hint 1"),
    ("n", "Pin which note"),
    ("x", "Tab next change"),
    (" ", "In full"),
    ("u", "return to Sunday"),
    ("q", "Leave town?"),
  ] {
    expect seat.text_after(key).contains(sign)
    expect (sign, minutes_in_two_seconds(edit seat)) == (sign, 0)
    expect seat.text_after("\r").contains("arrows walk")
    expect (sign, minutes_in_two_seconds(edit seat)) == (sign, 13)
  }
}

test "every slip at a busy note can be read on an ordinary terminal" {
  screen = screen_after("{to_dump}n1z1 {to_dump}")
  expect screen.contains("Mind the rats.") and screen.count("carries those.") == 2
}

type Typing = List<u8> where it.size <= 60

test "any keys can be pressed on a terminal of any size" (typing: Typing, columns: u8, rows: u8) {
  known = "wasdwasdWASDelnzxfjhuy?q1234567 \t\r".char_list()
  typed = typing.map(choice => "{known[choice % known.size]}").join("")
  var seat = Sitting(App.new(), (columns, rows))
  frame = seat.press(" {to_street}d{typed}")
  expect seat.app.game.day is not :monday and frame.columns == columns
}

const smallest = (30, 9)

test "in the smallest window she can tell the notes apart, and pin the one that she means" {
  var seat = Sitting(App { game: Game.new() }, each(smallest, (36, 9)))
  screen = seat.text_after("n")
  for choice in [
    "1 LEAVE GATE OPEN",
    "2 PLEASE PRUNE",
    "3 THIS WAY ↑",
    "4 THIS WAY ↓",
    "5 THIS WAY ←",
    "6 THIS WAY →",
  ] {
    expect screen.contains(choice)
  }

  expect seat.text_after("5").contains("Sunday 15:01")
  expect seat.app.game.town.at(plan.bedside).note == :this_way(:west)
}

test "in the smallest window she can read the last hint to its end" {
  var game = player.after_weeks(2)
  player.relabel(edit game, :crate, :attic)
  var seat = Sitting(App { game }, smallest)
  screen = sitting.joined(seat.text_after("hhhh").lines())
  expect screen.contains("Hint 4 of 4: Relabel") and screen.contains("take the arrows down.")
}

fn help_at(size: (Int, Int)) -> Text { sitting.after_typing("?", size).read_panel() }

test "in a small window the help has every word that it has at 80 by 24" {
  whole = help_at((80, 24))
  expect whole.starts_with("arrows walk") and whole.ends_with("always open from inside.")
  expect help_at(each(smallest, (60, 20))) == whole
}

// Every width up to where the margins begin, at heights from the least to where the map is whole.
fn window_sizes() -> List<(Int, Int)> {
  List
    .filled_by(53, extra => 30 + extra)
    .flat_map(columns => { [9, 10, 12, 20, 23, 24, 25].map(rows => (columns, rows)) })
}

// The words on the screen, apart from the top line and the line of keys, which may be cut.
fn body_at(size: (Int, Int), app: App) -> Text {
  sitting.joined(Sitting(app, size).text_after("").lines()[1..size.1 - 1])
}

// A menu to pick up any of these things, which might all lie within her reach.
fn heap_menu(kinds: [things.Kind]) -> Menu {
  choices = kinds.map(kind => menu.Choice { text: kind.title, effect: :sleep })
  Menu { question: "Pick up what?", choices }
}

test "from 30 by 9 up, each menu has its whole question, and each choice whole with its number" {
  set_time_limit(120s)
  game = Game.new()
  var beside_note = copy game
  beside_note.play(:pin(:prune))
  menus = [menu.bedtime, menu.notes(game), menu.notes(beside_note), heap_menu(things.Kind.all)]
    + [things.Kind.crate, :hatbox].map(kind => menu.labels(plan.bedside, kind))
  for offered in menus {
    var whole = copy offered.question
    for index, choice in offered.choices { whole.add(" {index + 1} {choice.text}") }
    for size in window_sizes() {
      expect body_at(size, App { game, mode: :choosing(offered) }).ends_with(whole)
    }
  }
}

// A game at each step of the way to mending the machine, and one just after.
fn games_by_goal() -> List<Game> {
  var game = Game.new(), games: List<Game> = [game]
  for week in 0..player.weeks_in_solution {
    if week == 2 {
      player.walk_to(edit game, Spot(21, 6))
      games.push(game)
      player.walk_to(edit game, Spot(34, 6))
      games.push(game)
    }

    player.prepare_week(edit game, week)
    games.push(game)
    game.sleep()
  }

  games.push(game)
  player.walk_to(edit game, player.whereabouts(game, :crate))
  expect game.mend()
  games + [game]
}

test "from 30 by 9 up, each hint can be read to its end" {
  set_time_limit(120s)
  var unread = Set.of(Goal.all.flat_map(goal => goal.hints()))
  for game in games_by_goal() {
    hints = game.goal().hints()
    for index, hint in hints {
      if not unread.has(hint) { continue }
      _ = unread.swap_remove(hint)
      for size in window_sizes() {
        expect body_at(size, App { game, mode: :hint(index) })
          .ends_with("Hint {index + 1} of {hints.size}: {hint}")
      }
    }
  }

  expect unread.is_empty()
}

test "from 30 by 9 up, all of the help can be read by the keys that it names, and no time passes" {
  set_time_limit(120s)
  (game, whole) = (Game.new(), help_at((80, 24)))
  for size in window_sizes().filter(((_, rows)) => rows is 9 | 24 | 25) {
    var seat = Sitting(App { game }, size)
    walking = seat.text_after("")
    _ = seat.press("?")
    expect (size, seat.read_panel()) == (size, whole)
    expect seat.text_after("q") == walking
  }
}

test "at 80 by 24 the choices go three to a row under the whole map, and the help doesn't scroll" {
  expect screen_after("n").lines()[grid.rows + 1..grid.rows + 4].map(row => row.trim()) == [
    "Pin which note where you're standing?",
    "1 LEAVE GATE OPEN         2 PLEASE PRUNE            3 THIS WAY ↑",
    "4 THIS WAY ↓              5 THIS WAY ←              6 THIS WAY →",
  ]

  expect screen_after("?").contains("any key goes back")
  expect screen_after("?\x1b[B") == screen_after("")
}
