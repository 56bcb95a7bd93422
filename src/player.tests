// A scripted player, who can do only what someone at the keyboard can.
import ./game { Game }
import ./grid { Spot }
import ./plan { Address }
import ./route
import ./slips { Remark }
import ./things { Kind }
import ./tile { Note }

pub fn walk_to(edit game: Game, goal: Spot) {
  whole_town = Map.of(grid.all_spots, spot => (spot, copy game.town.at(spot)))
  while route.first_step(:lodger, game.town.body(:lodger), goal, whole_town) is some(direction) {
    game.play(:step(direction))
  }
}

pub fn whereabouts(game: Game, kind: Kind) -> Spot {
  grid.all_spots.first_where(spot => game.town.at(spot).things.any(thing => thing.kind == kind))
    else panic("it's being carried")
}

pub fn is_at(game: Game, kind: Kind, address: Address) -> Bool {
  address.spot.reaches(whereabouts(game, kind))
}

pub fn remarks_at(game: Game, spot: Spot) -> List<Remark> {
  game.town.at(spot).slips.map(slip => slip.remark)
}

pub fn move(edit game: Game, kind: Kind, to: Spot) {
  from = whereabouts(game, kind)
  walk_to(edit game, from)
  game.play(:pick_up(from, kind))
  walk_to(edit game, to)
  game.play(:put_down(to))
}

pub fn relabel(edit game: Game, kind: Kind, address: Address) {
  spot = whereabouts(game, kind)
  walk_to(edit game, spot)
  game.play(:relabel(spot, kind, address))
}

pub fn pin(edit game: Game, spot: Spot, note: Note) {
  walk_to(edit game, spot)
  expect game.here() == spot
  game.play(:pin(note))
}
