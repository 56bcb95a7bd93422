// Menus, hints and the help can be read from 30 by 9 up. The text under the map is in
// caption.tests.
import extra/tui
import ./app { App }
import ./game { Game }
import ./goals { Goal }
import ./grid { Spot }
import ./menu { Menu }
import ./plan
import ./player
import ./sitting { Sitting, screen_after, under_map }
import ./styles { headed, key_style }
import ./things

test "the help fits on the screen" {
  expect screen_after("?").contains("Space   show the rest")
  expect screen_after("?").contains("u       take back")
  expect screen_after("?").contains("W A S D move five squares, and Enter walks there")
  expect screen_after("?").contains("from inside") and not screen_after("?").contains("…")
}

test "at 80 by 24 the choices go three to a row under the whole map, and the help doesn't scroll" {
  expect screen_after("n").lines()[grid.rows + 1..grid.rows + 4].map(row => row.trim()) == [
    "Pin which note where you're standing?",
    "1 LEAVE GATE OPEN         2 PLEASE PRUNE            3 THIS WAY ↑",
    "4 THIS WAY ↓              5 THIS WAY ←              6 THIS WAY →",
  ]

  expect screen_after("?").contains("any key goes back")
  expect screen_after("?\x1b[B") == screen_after("")
}

test "every hint and menu fits under the map, since Space doesn't help with those" {
  for goal in Goal.all {
    for hint in goal.hints() {
      expect tui.wrap(headed("Hint 1 of 4", key_style, hint), 80).size <= 5
    }
  }

  var game = player.after_weeks(1)
  for kind in things.Kind.all.filter(light => not light.is_heavy) {
    player.move(edit game, kind, Spot(34, 3))
  }

  var seat = Sitting(App { game })
  (keys, last_choice) =
    each(("e", "5 the claim ticket"), ("l", "6 DUMP"), ("n1n", "7 take the nearest down"))
  text = under_map(seat.press(keys))
  expect text.ends_with(last_choice) and not text.contains("…")
}

const smallest = (30, 9)

test "in the smallest window she can tell the notes apart, and pin the one that she means" {
  var seat = Sitting(App { game: Game.new() }, each(smallest, (36, 9)))
  screen = seat.text_after("n")
  for choice in [
    "1 LEAVE GATE OPEN",
    "2 PLEASE PRUNE",
    "3 THIS WAY ↑",
    "4 THIS WAY ↓",
    "5 THIS WAY ←",
    "6 THIS WAY →",
  ] {
    expect screen.contains(choice)
  }

  expect seat.text_after("5").contains("Sunday 15:01")
  expect seat.app.game.town.at(plan.bedside).note == :this_way(:west)
}

test "in the smallest window she can read the last hint to its end" {
  var game = player.after_weeks(2)
  player.relabel(edit game, :crate, :attic)
  var seat = Sitting(App { game }, smallest)
  screen = sitting.joined(seat.text_after("hhhh").lines())
  expect screen.contains("Hint 4 of 4: Relabel") and screen.contains("take the arrows down.")
}

fn help_at(size: (Int, Int)) -> Text { sitting.after_typing("?", size).read_panel() }

test "in a small window the help has every word that it has at 80 by 24" {
  whole = help_at((80, 24))
  expect whole.starts_with("arrows walk") and whole.ends_with("always open from inside.")
  expect help_at(each(smallest, (60, 20))) == whole
}

test "Page Down scrolls the help, until the window is large enough for all of it" {
  var seat = sitting.after_typing("?", smallest)
  expect sitting.joined(seat.text_after("\x1b[6~").lines()[1..2]) == "down. Put it in"

  seat.session.resize((80, 24))
  screen = seat.text_after("")
  expect sitting.joined(screen.lines()).contains(help_at((80, 24)))
  expect screen.lines()[23].trim() == "any key goes back"
  _ = seat.press("\x1b[B")
  expect seat.is_walking_at(Spot(4, 1), "Sunday 15:00")
}

test "s closes the help, even where the down arrow would scroll it" {
  expect sitting.after_typing("?s", smallest).is_walking_at(Spot(4, 1), "Sunday 15:00")
}

// Every width up to where the margins begin, at heights from the least to where the map is whole.
fn window_sizes() -> List<(Int, Int)> {
  List
    .filled_by(53, extra => 30 + extra)
    .flat_map(columns => { [9, 10, 12, 20, 23, 24, 25].map(rows => (columns, rows)) })
}

// The words on the screen, apart from the top line and the line of keys, which may be cut.
fn body_at(size: (Int, Int), app: App) -> Text {
  sitting.joined(Sitting(app, size).text_after("").lines()[1..size.1 - 1])
}

// A menu to pick up any of these things, which might all lie within her reach.
fn heap_menu(kinds: [things.Kind]) -> Menu {
  choices = kinds.map(kind => menu.Choice { text: kind.title, effect: :sleep })
  Menu { question: "Pick up what?", choices }
}

test "from 30 by 9 up, each menu has its whole question, and each choice whole with its number" {
  set_time_limit(120s)
  game = Game.new()
  var beside_note = copy game
  beside_note.play(:pin(:prune))
  menus = [menu.bedtime, menu.notes(game), menu.notes(beside_note), heap_menu(things.Kind.all)]
    + [things.Kind.crate, :hatbox].map(kind => menu.labels(plan.bedside, kind))
  for offered in menus {
    var whole = copy offered.question
    for index, choice in offered.choices { whole.add(" {index + 1} {choice.text}") }
    for size in window_sizes() {
      expect body_at(size, App { game, mode: :choosing(offered) }).ends_with(whole)
    }
  }
}

// A game at each step of the way to mending the machine, and one just after.
fn games_by_goal() -> List<Game> {
  var game = Game.new(), games: List<Game> = [game]
  for week in 0..player.weeks_in_solution {
    if week == 2 {
      player.walk_to(edit game, Spot(21, 6))
      games.push(game)
      player.walk_to(edit game, Spot(34, 6))
      games.push(game)
    }

    player.prepare_week(edit game, week)
    games.push(game)
    game.sleep()
  }

  games.push(game)
  player.walk_to(edit game, player.whereabouts(game, :crate))
  expect game.mend()
  games + [game]
}

test "from 30 by 9 up, each hint can be read to its end" {
  set_time_limit(120s)
  var unread = Set.of(Goal.all.flat_map(goal => goal.hints()))
  for game in games_by_goal() {
    hints = game.goal().hints()
    for index, hint in hints {
      if not unread.has(hint) { continue }
      _ = unread.swap_remove(hint)
      for size in window_sizes() {
        expect body_at(size, App { game, mode: :hint(index) })
          .ends_with("Hint {index + 1} of {hints.size}: {hint}")
      }
    }
  }

  expect unread.is_empty()
}

test "from 30 by 9 up, all of the help can be read by the keys that it names, and no time passes" {
  set_time_limit(120s)
  (game, whole) = (Game.new(), help_at((80, 24)))
  for size in window_sizes().filter(((_, rows)) => rows is 9 | 24 | 25) {
    var seat = Sitting(App { game }, size)
    walking = seat.text_after("")
    _ = seat.press("?")
    expect (size, seat.read_panel()) == (size, whole)
    expect seat.text_after("q") == walking
  }
}
