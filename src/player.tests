// A scripted player, who can do only what someone at the keyboard can.
import ./calendar { Minute }
import ./game { Game }
import ./grid { Spot }
import ./movement { Body }
import ./people { Role }
import ./plan { Address }
import ./route
import ./slips { Remark }
import ./things { Kind }
import ./tile { Note }
import ./town { Action }

pub fn walk_to(edit game: Game, goal: Spot) {
  var whole_town = route.Memory.new()
  for spot in grid.all_spots { whole_town.record(spot, game.town.at(spot)) }
  while route.first_step(:lodger, game.town.body(:lodger), goal, whole_town) is some(direction) {
    game.play(:step(direction))
  }
}

pub fn whereabouts(game: Game, kind: Kind) -> Spot {
  grid.all_spots.first_where(spot => game.town.at(spot).has(kind)) else panic("it's being carried")
}

pub fn is_at(game: Game, kind: Kind, address: Address) -> Bool {
  address.spot.reaches(whereabouts(game, kind))
}

pub fn remarks_at(game: Game, spot: Spot) -> List<Remark> {
  game.town.at(spot).slips.map(slip => slip.remark)
}

pub fn is_everyone_home(game: Game) -> Bool {
  Role.all.all(role => game.town.body(:worker(role)) == Body { spot: plan.entrance(role) })
}

pub fn move(edit game: Game, kind: Kind, to: Spot) {
  from = whereabouts(game, kind)
  walk_to(edit game, from)
  game.play(:pick_up(from, kind))
  walk_to(edit game, to)
  game.play(:put_down(to))
}

pub fn relabel(edit game: Game, kind: Kind, address: Address) {
  spot = whereabouts(game, kind)
  walk_to(edit game, spot)
  game.play(:relabel(spot, kind, address))
}

pub fn pin(edit game: Game, spot: Spot, note: Note) {
  walk_to(edit game, spot)
  expect game.here() == spot
  game.play(:pin(note))
}

pub fn wait_until(edit game: Game, minute: Minute) {
  while game.minute < minute { game.play(:wait) }
}

// Puts it down where she stands, or picks it up again. She waits if it has been taken.
pub fn use_prop(edit game: Game, kind: Kind) {
  action: Action = if game.load() is none {
    :pick_up(game.here(), kind)
  } else {
    :put_down(game.here())
  }

  game.play(action) catch :not_there { game.play(:wait) }
}

// What a player might try. A spot stands for the nearest one that she can walk to.
pub type Meddling =
  | move(Kind, Spot)
  | prop(Kind, plan.Gate)
  | relabel(Kind, Address)
  | pin(Spot, Note)
  | pin_in_street(grid.Column, Note)
  | sleep

fn walk_near(edit game: Game, spot: Spot) {
  for candidate in grid.all_spots
      .filter(near => plan.terrain(near).is_walkable)
      .sorted_by(near => near.distance(spot)) {
    walk_to(edit game, candidate)
    if game.here() == candidate and plan.terrain(candidate) is not :ladder { return }
  }
}

// Does nothing with a thing that she can't get to, lift or label.
pub fn meddle(edit game: Game, meddling: Meddling) {
  match meddling {
    :move(kind, spot) => try_to_move(edit game, kind, spot)
    :prop(kind, gate) => try_to_move(edit game, kind, gate.spot)
    :relabel(kind, address) => relabel(edit game, kind, address) catch :out_of_reach | :not_there {}
    :pin(spot, note) => {
      walk_near(edit game, spot)
      game.play(:pin(note))
    }
    :pin_in_street(x, note) => pin(edit game, Spot(x, 6), note)
    :sleep => game.sleep()
  }
}

fn try_to_move(edit game: Game, kind: Kind, spot: Spot) {
  from = whereabouts(game, kind)
  walk_to(edit game, from)
  game.play(:pick_up(from, kind)) catch :out_of_reach | :too_heavy { return }
  walk_near(edit game, spot)
  game.play(:put_down(game.here()))
}

pub type OwnGate = plan.Gate where it.key_holder is :lodger
pub type Pause = Int where 1 <= it <= 12

// What she might do to a worker while she's there to do it.
pub type Tease = use_prop | wait(Pause) | go_to(OwnGate) | pin(Note) | relabel(Address)
pub type Teases = List<Tease> where it.size <= 6

pub fn tease(edit game: Game, trick: Tease) {
  match trick {
    :use_prop => use_prop(edit game, :brick)
    :wait(minutes) => for _ in 0..minutes { game.play(:wait) }
    :go_to(gate) => walk_to(edit game, gate.spot)
    :pin(note) => game.play(:pin(note))
    :relabel(address) => for (spot, near) in game.at_hand() {
      for thing in near.things {
        game.play(:relabel(spot, thing.kind, address)) catch :not_there {}
      }
    }
  }
}

fn take_down_notes(edit game: Game) {
  for spot in grid.all_spots {
    if game.town.at(spot).note is none { continue }
    walk_to(edit game, spot)
    game.play(:unpin(spot))
  }
}

pub const weeks_in_solution = 4

// How many weeks of the solution she has played, short of all of them.
pub type WeeksIntoSolution = Int where 0 <= it < weeks_in_solution

// A new game, once she has played the first `weeks` weeks of the solution.
pub fn after_weeks(weeks: Int) -> Game {
  var game = Game.new()
  for week in 0..weeks { solve_week(edit game, week) }
  game
}

// Plays the solution from `first_week` to its end, when the crate is in the attic.
pub fn solve(edit game: Game, first_week: Int = 0) {
  for week in first_week..weeks_in_solution { solve_week(edit game, week) }
}

// One week of a plan that delivers the crate, whatever state the town starts in.
pub fn solve_week(edit game: Game, week: Int) {
  prepare_week(edit game, week)
  game.sleep()
}

pub fn prepare_week(edit game: Game, week: Int) {
  take_down_notes(edit game)
  match week {
    0 => {
      pin(edit game, Spot(34, 6), :leave_open)
      pin(edit game, Spot(28, 11), :prune)
    }
    1 => try_to_move(edit game, :ticket, Spot(24, 14))
    2 => {
      move(edit game, :gnome, plan.Gate.garden.spot)
      pin(edit game, Spot(11, 6), :this_way(:north))
      pin(edit game, Spot(11, 2), :this_way(:west))
      pin(edit game, Spot(8, 2), :prune)
    }
    else => {
      // With nothing else to bring to No. 9, the movers won't meet the hatbox before the crate.
      for kind in [Kind.trunk, :piano] { relabel(edit game, kind, :bandstand) }
      relabel(edit game, :crate, :attic)
      if is_at(game, :crate, :dump) { pin(edit game, Spot(34, 6), :this_way(:north)) }
      relabel(edit game, :hatbox, :attic)
      move(edit game, :hatbox, plan.Gate.garden.spot)
      move(edit game, :brick, plan.Gate.attic.spot)
    }
  }
}

// A Tuesday whose map has squares of every sort: in sight and out of it, changed and unchanged, out
// of date, new this week, and never seen.
pub fn well_traveled() -> Game {
  var game = Game.new()
  walk_to(edit game, Spot(3, 10))
  solve_week(edit game, 0)
  for spot in [Spot(34, 2), Spot(33, 11), Spot(24, 14)] { walk_to(edit game, spot) }
  game
}
