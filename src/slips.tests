// What she knows of a slip: when she can read it, and when its wording counts as a change (rule 8).
import ./app { App, Mode }
import ./changes
import ./game { Game }
import ./grid { Spot }
import ./player
import ./saved
import ./sight
import ./sitting { Sitting, under_map }
import ./tile { Tile }

test "a slip can be seen from two squares away, but read only from one" {
  var app = App { game: Game.new() }
  app.game.sleep()
  for (spot, is_read) in [(Spot(3, 6), false), (Spot(3, 7), true)] {
    player.walk_to(edit app.game, spot)
    screens = [Mode.walking, :looking(Spot(3, 8)), :journal(:movers)].map(mode => {
      app.mode = mode
      Sitting(app).text_after("")
    })

    expect screens[1].contains("Now: a slip (movers")
    expect screens.map(screen => screen.contains("Van out")) == [is_read, false, is_read]
  }
}

const depot = Spot(3, 10)
const by_depot = Spot(3, 9)
const street = Spot(3, 7)

// The second Tuesday. She read the movers' answer to one note, and hasn't seen the next.
fn with_note_swapped() -> Game {
  var game = Game.new()
  for note in [Note.prune, :leave_open] {
    player.pin(edit game, depot, note)
    game.sleep()
  }

  game
}

fn text_at_depot(game: Game) -> Text {
  under_map(Sitting(App { game, mode: :looking(depot) }).press(""))
}

test "a slip that's worded differently from last week's is marked once she has read it" {
  var game = with_note_swapped()
  player.walk_to(edit game, street)
  (some(before), some(now)) =
    (game.chart.on_sunday(depot), game.chart.last_seen(depot)) else panic("she has been there")
  expect before.slips.map(slip => slip.heading()) == now.slips.map(slip => slip.heading())
  expect Tile { ..before, slips: now.slips } == now and not game.chart.is_marked(depot)

  for spot in [by_depot, street] {
    player.walk_to(edit game, spot)
    expect game.chart.bright_marks().has(depot)
  }
}

test "a slip that's marked for its wording alone says so" {
  var game = with_note_swapped()
  for (spot, is_read) in [(street, false), (by_depot, true)] {
    player.walk_to(edit game, spot)
    expect text_at_depot(game).contains("Reworded: the slip (movers, 14:") == is_read
  }
}

test "a slip's wording isn't a change if she never read last week's" {
  (hedge, path) = (Spot(28, 11), Spot(23, 11))
  var game = Game.new()
  game.sleep()
  player.pin(edit game, hedge, :prune)
  for (spot, remark) in [(path, Remark.pruned), (hedge, Remark.puzzled)] {
    game.sleep()
    player.walk_to(edit game, spot)
    expect player.remarks_at(game, hedge).has(remark)
  }

  expect not game.chart.is_marked(hedge)
}

test "a slip isn't reworded if she saw last week's only from afar, whatever she read before that" {
  var game = with_note_swapped()
  player.walk_to(edit game, street)
  game.sleep()
  player.walk_to(edit game, by_depot)

  var seat = Sitting(App { game })
  expect under_map(seat.press("")).contains("No wedges here.")
  expect not game.chart.is_marked(depot)
  expect under_map(seat.press("\t"))
    .starts_with("Footprints aside, you've seen nothing change since Sunday.")
}

test "a slip that differs from the one she read on Sunday's map stays reworded as she walks away" {
  reworded = "Reworded: the slip (movers, 14:06)"
  var game = with_note_swapped()
  if each(false, true) { game.sleep() }
  for spot in [by_depot, street] {
    player.walk_to(edit game, spot)
    expect text_at_depot(game).starts_with(reworded)
  }

  var resumed = (saved.decode(App { game }.to_keep().encode()) else panic("it was refused")).game
  resumed.wait()
  expect text_at_depot(resumed).starts_with(reworded)
}

// The slips that really lay on a square when she last saw it, and which Monday left them.
data Glimpse { monday: Int, slips: List<Slip> }

// Someone who follows her about, and notes what she has seen and what she has read.
type Witness {
  latest: Map<Spot, Glimpse> = Map(),
  sunday: Map<Spot, Glimpse> = Map(),
  read: Set<(Int, Spot, Slip)> = Set(),
}

fn Witness.watch(edit self, game: Game) {
  for spot in grid.all_spots.filter(square => sight.can_see(game.here(), square)) {
    slips = game.town.at(spot).slips
    @latest[spot] = Glimpse { monday: game.monday, slips }
    if game.here().reaches(spot) { @read.extend(slips.map(slip => (game.monday, spot, slip))) }
  }
}

fn Witness.read_in(self, glimpse: Glimpse, spot: Spot) -> List<Slip> {
  glimpse.slips.filter(slip => @read.has((glimpse.monday, spot, slip)))
}

fn Witness.check(self, game: Game) {
  for spot, glimpse in @latest {
    now = game.chart.last_seen(spot) else panic("she has seen it")
    read_now = @read_in(glimpse, spot)
    expect (spot, now.slips.filter(slip => slip.remark is not :unread)) == (spot, read_now)

    before = game.chart.on_sunday(spot) else continue
    read_before = @read_in(@sunday[spot], spot)
    reworded = read_now.filter(slip => {
      read_before.any(was => was.heading() == slip.heading() and was != slip)
    })

    expect (spot, changes.between(spot, before, now).reworded) == (spot, reworded)
  }
}

// A row on the straight way from the attic to the depot.
type Stop = Int where 4 <= it <= 10

// She walks to each stop in turn, and pins the note if she gets as far as the depot.
data Week { stops: List<Stop>, note: Note } where stops.size <= 3
type Weeks = List<Week> where it.size <= 6

test "however she comes and goes, only the very slips that she has read have their wording" (
  weeks: Weeks,
) {
  set_time_limit(120s)
  var game = Game.new(), witness = Witness {}
  witness.watch(game)
  for week in [Week { stops: [10], note: :prune }] + weeks {
    for row in week.stops {
      while game.here() != Spot(3, row) {
        here = game.here()
        game.play(:step(if here.x > 3 { :west } else if here.y < row { :south } else { :north }))
        witness.watch(game)
        witness.check(game)
      }

      if game.here() == depot { game.play(:pin(week.note)) }
    }

    game.sleep()
    witness.sunday = witness.latest
    witness.watch(game)
    witness.check(game)
  }
}
