// The format of a save, and going on from one (rule 10). The file is in save_file.tests, and when
// it's written is in autosave.tests.
// The save of a new game in which she has done nothing but sleep.
import ./app { App }
import ./calendar
import ./game { mended }
import ./player { Meddling, Teases }
import ./sitting { Sitting, after_typing, under_map, with_crate_delivered }
import ./grid { Spot }

pub fn after_sleeping(weeks: Int) -> Saved {
  var game = Game.new(), history = History.new()
  for _ in 0..weeks {
    history.push(game)
    game.sleep()
  }

  Saved { game, history }
}

test "a save reads back, with the Monday that can be taken back" {
  saved = decode(after_sleeping(1).encode()) else panic("it was refused")
  expect saved == after_sleeping(1) and saved.history.latest() == Game.new()
}

test "a save that's cut short anywhere is refused, and so is one with more on the end" {
  set_time_limit(120s)
  good = after_sleeping(1).encode()
  for size in 0..good.size { expect decode(good[..size]) is none }
  expect decode(good + [0]) is none
}

test "a save with one byte changed is refused" (place: u32, byte: u8) {
  var contents = after_sleeping(1).encode()
  for at in [place % body_start, place % contents.size] {
    was = replace(edit contents[at], byte)
    expect (decode(contents) is none) == (byte != was)
    contents[at] = was
  }
}

expect decode("hello") is none
expect decode(seal("hello")) is none

type MinutesWatched = Int where 0 <= it <= 12 * 60
type Meddlings = List<Meddling> where it.size <= 4

test "a game that's read back in the middle of a Monday goes on just as it would have" (
  progress: player.WeeksIntoSolution,
  meddlings: Meddlings,
  minutes: MinutesWatched,
  teases: Teases,
) {
  set_time_limit(120s)
  var game = player.after_weeks(progress)
  for meddling in meddlings { player.meddle(edit game, meddling) }
  game = mended(game)
  game.sleep()
  player.wait_until(edit game, calendar.dawn + minutes)

  var resumed = bytes.try_decode<Game>(bytes.encode(game)) else panic("it doesn't read back")
  for tease in teases {
    player.tease(edit game, tease)
    player.tease(edit resumed, tease)
  }

  expect resumed == game
  game.sleep()
  resumed.sleep()
  expect resumed == game
}

fn Sitting.restart(self) -> Sitting { Sitting(App.resume(@app.to_keep())) }

test "a kept game opens on a page where no time passes, and Space goes on" {
  var (seat, _) = with_crate_delivered()
  _ = seat.press("e z1 sssff")
  var next = seat.restart()
  page = next.text_after("")
  expect page.contains("It's Monday 06:03, with 4 Mondays missed.")
  next.session.advance(5s)
  expect next.text_after("sezuyq\t") == page

  _ = next.press(" ")
  expect next.app.game == seat.app.game and next.app.mode is :walking
  expect next.app.following is none
}

test "n and then y starts a new game, and n and any other key keeps the old one" {
  var seat = after_typing("asz1 ")
  var next = seat.restart()
  page = next.text_after("")
  expect under_map(next.press("n")).starts_with("Start a new game?")
  expect next.text_after(each("x", " ", "n", "\r")) == page and next.app == seat.restart().app

  screen = sitting.joined(next.text_after("ny").lines())
  expect screen.contains("cracked flywheel") and screen.contains("Sunday 15:00")
  expect next.app.game == Game.new()
  expect next.text_after(" u").contains("no Monday to take back")
}

// An earlier build wrote this, after Space, `a` and two sleeps. Don't make it again with a later
// one.
const earlier_save: [u8] = embed "samples/two_mondays.save"

test "an earlier build's save opens, and both of its Mondays can be taken back" {
  var seat = Sitting(App.resume(decode(earlier_save) else panic("it was refused")))
  expect seat.text_after("").contains("It's Tuesday 06:00, with 2 Mondays missed.")
  expect seat.text_after(" uy").contains("1 Monday missed")
  expect seat.is_walking_at(Spot(4, 1), "Tuesday 06:00")
  _ = seat.press("uy")
  expect seat.is_walking_at(Spot(3, 1), "Sunday 15:01")
}
