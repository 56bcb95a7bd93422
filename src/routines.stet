// Each worker's habits: where he walks on a Monday, and what he does with what he finds.
import ./calendar { Minute }
import ./grid { Direction, Spot }
import ./people { Role }
import ./plan { Address }
import ./slips { Remark }
import ./things { Kind, Thing }
import ./tile { Note }

pub type Task =
  | go(Spot)
  | stay_until(Spot, Minute)
  | report(Spot, Remark)
  | fetch(Spot, Kind)
  | follow(Spot, Direction)
  | prune_beside(Spot)
  | wedge_beside(Spot)

pub fn Task.place(self) -> Spot {
  match self {
    :go(spot) | :stay_until(spot, _) | :report(spot, _) | :fetch(spot, _) => spot
    :follow(spot, _) | :prune_beside(spot) | :wedge_beside(spot) => spot
  }
}

pub table start_time(role: Role) -> Minute {
  :collector => 6 * 60
  :gardener  => 9 * 60
  :clerk     => 10 * 60
  :movers    => 14 * 60
}

// From this time on, a worker only delivers what he's holding and goes home.
pub const quitting_time: Minute = 19 * 60

// The clerk won't leave a ticket half redeemed, or it would be shut in the vault with the crate.
pub fn stays_late_for(role: Role, task: Task) -> Bool { role is :clerk and task is :fetch(_, _) }

const desk = Spot(19, 2)
const bench = Spot(24, 14)

pub fn round(role: Role) -> List<Task> {
  match role {
    :collector => [
      :go(Spot(34, 3)),
      :report(Spot(34, 6), :routine),
      :go(Spot(1, 6)),
      :go(Spot(1, 7)),
    ]
    :gardener => [
      :go(Spot(15, 3)),
      :go(Spot(18, 10)),
      :report(Spot(28, 11), :routine),
      :go(Spot(14, 15)),
      :go(Spot(14, 6)),
    ]
    :clerk => [
      :stay_until(desk, 12 * 60),
      :report(bench, :routine),
      :stay_until(bench, 13 * 60),
      :stay_until(desk, 16 * 60),
    ]
    :movers => [
      :go(Address.depot.spot),
      :report(Spot(3, 8), :routine),
      :go(Spot(21, 7)),
      :go(Address.bank.spot),
      :go(Address.number_six.spot),
      :go(Spot(23, 7)),
      :go(Address.bandstand.spot),
    ]
  }
}

// Where a worker thinks that a thing belongs, or none if it's no business of his. `handled` is all
// that he has picked up today.
pub fn destination(role: Role, thing: Thing, handled: [Kind]) -> Spot? {
  match (role, thing.kind) {
    (:collector, :brick | :boot | :ticket) => Address.dump.spot
    (:collector, _) if thing.label is some(:dump) => Address.dump.spot
    (:gardener, :gnome) => plan.gnome_home
    (:clerk, :ticket) => plan.vault
    (:clerk, :crate) if handled.has(:ticket) => Address.bank.spot
    (:movers, _) => thing.label?.spot
    else => none
  }
}

// What a worker makes of a note that's pinned at `spot`.
pub fn response(role: Role, note: Note, spot: Spot) -> Task {
  match (role, note) {
    (_, :this_way(direction)) => :follow(spot, direction)
    (:gardener, :prune) => :prune_beside(spot)
    (:collector, :leave_open) => :wedge_beside(spot)
    else => :report(spot, :declined(note))
  }
}
