import ./app { App }
import ./game { Game }
import ./model
import ./plan { Address }
import ./player
import ./saved
import ./sight
import ./sitting { Sitting, to_dump, under_map }
import ./things { Kind }
import ./tile { Note }

test "on the second Tuesday, the dump gate has lost one slip and gained another" {
  var seat = Sitting(App.new())
  expect under_map(seat.press(" {to_dump}n1z1 {to_dump}z1 {to_dump}x"))
    == "Gone: a slip (movers, 14:55) New: a slip (movers, 14:47) Now in sight. "
      + "Unchanged: your note (LEAVE GATE OPEN), a slip (collector, 06:07), "
      + "a slip (collector, 06:15), a slip (clerk, 10:05), footprints (collector, clerk, movers)"
}

test "where many slips have changed, the boot still comes first" {
  street_end = Spot(39, 7)
  var game = Game.new()
  for x in [10, 20] { player.pin(edit game, Spot(x, 7), :this_way(:east)) }
  game.sleep()
  player.walk_to(edit game, street_end)
  player.move(edit game, :boot, street_end)
  game.sleep()
  player.walk_to(edit game, street_end)

  var seat = Sitting(App { game })
  differences = "Gone: the old boot, a slip (collector, 06:49), a slip (collector, 07:51), "
    + "a slip (movers, 15:28), a slip (movers, 16:28) "
    + "New: a slip (collector, 06:01), a slip (collector, 06:55), a slip (collector, 07:57), "
    + "a slip (movers, 14:48), a slip (movers, 15:30)"
  expect under_map(seat.press("x")) == "{differences} … Space shows the rest"

  _ = seat.press(" ")
  page = seat.read_panel()
  rest = page.strip_prefix("{differences} Now in sight. Unchanged: ") else panic("it has {page}")
  expect (rest.count("(gardener, "), rest.count("(clerk, "), rest.count("footprints")) == (2, 1, 1)
}

test "things that only lie in another order aren't gone or new" {
  corner = Spot(2, 2)
  var game = Game.new()
  player.move(edit game, :brick, corner)
  player.move(edit game, :boot, corner)
  game.sleep()
  player.move(edit game, :brick, corner)

  var seat = Sitting(App { game })
  expect under_map(seat.press("\t"))
    == "Reordered: the things here lie in another order Now in sight. Unchanged: the old boot, the brick"
}

test "a relabeled box is gone with its old label, and new with its new one" {
  var game = Game.new()
  player.walk_to(edit game, player.whereabouts(game, :piano))
  game.sleep()
  player.relabel(edit game, :piano, :bandstand)

  var seat = Sitting(App { game })
  expect under_map(seat.press("x"))
    == "Gone: the piano (to DEPOT) New: the piano (to BANDSTAND) Now in sight."
}

// She meddles in few places, so that changes pile up. The last is on nobody's round.
table Place   | spot: Spot {
  dump_gate   | plan.Gate.dump.spot
  by_dump     | Spot(34, 6)
  garden_gate | plan.Gate.garden.spot
  by_brambles | Spot(28, 11)
  depot       | Spot(3, 10)
  attic       | Spot(2, 2)
}

type Light = Kind where not it.is_heavy
type Step = move(Light, Place) | pin(Place, Note) | relabel(Address) | visit(Place) | sleep
type Steps = List<Step> where it.size <= 12

fn take_step(edit game: Game, step: Step) {
  match step {
    :move(kind, place) => player.meddle(edit game, :move(kind, place.spot))
    :pin(place, note) => player.meddle(edit game, :pin(place.spot, note))
    :relabel(address) => player.meddle(edit game, :relabel(:hatbox, address))
    :visit(place) => player.walk_to(edit game, place.spot)
    :sleep => game.sleep()
  }
}

test "a marked square gives every difference on her map, at least one, and no others" (
  has_a_heap: Bool,
  last_week: Steps,
  this_week: Steps,
) {
  set_time_limit(120s)
  var game = player.after_weeks(if has_a_heap { 1 } else { 0 })
  if has_a_heap {
    for kind in [Kind.brick, :hatbox, :ticket] { player.move(edit game, kind, Place.attic.spot) }
  }

  for step in last_week + [Step.sleep] + this_week { take_step(edit game, step) }

  var seat = Sitting(App { game }, (80, 60))
  chart = game.chart
  quiet = chart.marks().filter(spot => not chart.differs_beyond_footprints(spot))
  for spot in chart.notable_marks() + quiet.last_items(3) {
    (some(before), some(now)) =
      (chart.on_sunday(spot), chart.last_seen(spot)) else panic("it's marked")
    seat.app.mode = :looking(spot)
    expect under_map(seat.press(""))
      == model.comparison(spot, before, now, sight.can_see(game.here(), spot))
  }
}

const depot = Spot(3, 10)
const by_depot = Spot(3, 9)
const street = Spot(3, 7)

// The second Tuesday. She read the movers' answer to one note, and hasn't seen the next.
fn with_note_swapped() -> Game {
  var game = Game.new()
  for note in [Note.prune, :leave_open] {
    player.pin(edit game, depot, note)
    game.sleep()
  }

  game
}

fn text_at_depot(game: Game) -> Text {
  under_map(Sitting(App { game, mode: :looking(depot) }).press(""))
}

test "a slip isn't reworded if she saw last week's only from afar, whatever she read before that" {
  var game = with_note_swapped()
  player.walk_to(edit game, street)
  game.sleep()
  player.walk_to(edit game, by_depot)

  var seat = Sitting(App { game })
  expect under_map(seat.press("")).contains("No wedges here.")
  expect not game.chart.is_marked(depot)
  expect under_map(seat.press("\t"))
    .starts_with("Footprints aside, you've seen nothing change since Sunday.")
}

test "a slip that differs from the one she read on Sunday's map stays reworded as she walks away" {
  reworded = "Reworded: the slip (movers, 14:06)"
  var game = with_note_swapped()
  if each(false, true) { game.sleep() }
  for spot in [by_depot, street] {
    player.walk_to(edit game, spot)
    expect text_at_depot(game).starts_with(reworded)
  }

  var resumed = (saved.decode(App { game }.to_keep().encode()) else panic("it was refused")).game
  resumed.wait()
  expect text_at_depot(resumed).starts_with(reworded)
}

// The slips that really lay on a square when she last saw it, and which Monday left them.
data Glimpse { monday: Int, slips: List<Slip> }

// Someone who follows her about, and notes what she has seen and what she has read.
type Witness {
  latest: Map<Spot, Glimpse> = Map(),
  sunday: Map<Spot, Glimpse> = Map(),
  read: Set<(Int, Spot, Slip)> = Set(),
}

fn Witness.watch(edit self, game: Game) {
  for spot in grid.all_spots.filter(square => sight.can_see(game.here(), square)) {
    slips = game.town.at(spot).slips
    @latest[spot] = Glimpse { monday: game.mondays, slips }
    if game.here().reaches(spot) { @read.extend(slips.map(slip => (game.mondays, spot, slip))) }
  }
}

fn Witness.read_in(self, glimpse: Glimpse, spot: Spot) -> List<Slip> {
  glimpse.slips.filter(slip => @read.has((glimpse.monday, spot, slip)))
}

fn Witness.check(self, game: Game) {
  for spot, glimpse in @latest {
    now = game.chart.last_seen(spot) else panic("she has seen it")
    read_now = @read_in(glimpse, spot)
    expect (spot, now.slips.filter(slip => slip.remark is not :unread)) == (spot, read_now)

    before = game.chart.on_sunday(spot) else continue
    read_before = @read_in(@sunday[spot], spot)
    reworded = read_now.filter(slip => {
      read_before.any(was => was.heading() == slip.heading() and was != slip)
    })

    expect (spot, between(spot, before, now).reworded) == (spot, reworded)
  }
}

// A row on the straight way from the attic to the depot.
type Stop = Int where 4 <= it <= 10

// She walks to each stop in turn, and pins the note if she gets as far as the depot.
data Week { stops: List<Stop>, note: Note } where stops.size <= 3
type Weeks = List<Week> where it.size <= 6

test "however she comes and goes, only the very slips that she has read have their wording" (
  weeks: Weeks,
) {
  set_time_limit(120s)
  var game = Game.new(), witness = Witness {}
  witness.watch(game)
  for week in [Week { stops: [10], note: :prune }] + weeks {
    for row in week.stops {
      while game.here() != Spot(3, row) {
        here = game.here()
        game.play(:step(if here.x > 3 { :west } else if here.y < row { :south } else { :north }))
        witness.watch(game)
        witness.check(game)
      }

      if game.here() == depot { game.play(:pin(week.note)) }
    }

    game.sleep()
    witness.sunday = witness.latest
    witness.watch(game)
    witness.check(game)
  }
}
