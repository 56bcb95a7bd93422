// The town as it really is. The lodger and the workers all change it through `Town.act`.
import ./grid { Direction, Spot }
import ./movement { Body, Obstacle }
import ./people { Person }
import ./plan { Address, Gate }
import ./slips { Slip }
import ./things { Kind, Thing }
import ./tile { Note, Tile }

// Each of these takes a minute.
pub type Action =
  | wait
  | step(Direction)
  | pick_up(Spot, Kind)
  | put_down(Spot)
  | relabel(Spot, Kind, Address)
  | leave_slip(Slip)
  | pin(Note)
  | unpin(Spot)
  | prune(Spot)
  | wedge(Gate)

pub type Refusal =
  | edge_of_town
  | blocked(Obstacle)
  | out_of_reach
  | not_there
  | hands_full
  | hands_empty
  | too_heavy
  | no_room
  | no_tool

type Tiles = List<Tile> where it.size == grid.area

pub type Town { tiles: Tiles, bodies: [Body; people.head_count] }
  // Nothing is ever lost or duplicated.
  claim every kind: Kind { lying(@tiles, kind) + carried(@bodies, kind) == 1 }

spec fn lying(tiles: [Tile], kind: Kind) -> Int {
  tiles.sum(tile => tile.things.count(thing => thing.kind == kind))
}

spec fn carried(bodies: [Body], kind: Kind) -> Int {
  bodies.count(body => body.load is some(thing) and thing.kind == kind)
}

table first_place(kind: Kind) -> (Spot, Address?) {
  :crate  => (Spot(25, 2), :number_six)
  :trunk  => (Spot(5, 6), :number_six)
  :piano  => (Spot(2, 15), :depot)
  :hatbox => (Spot(35, 2), :dump)
  :brick  => (Spot(8, 7), none)
  :boot   => (Spot(20, 15), none)
  :gnome  => (Spot(13, 6), none)
  :ticket => (Spot(33, 2), none)
}

pub fn Town.new() -> Town {
  var tiles = List.filled(grid.area, Tile {})
  tiles[plan.top_stair.index()].has_brambles = true
  tiles[plan.hedge_gap.index()].has_brambles = true
  for placed, kind in Kind.all {
    invariant every other: Kind {
      lying(tiles, other) == if Int(other) < placed { 1 } else { 0 }
    }

    (spot, label) = first_place(kind)
    tiles[spot.index()].things.push(Thing { kind, label })
  }

  Town {
    tiles,
    bodies: [
      Body { spot: plan.bedside },
      Body { spot: plan.entrance(:collector) },
      Body { spot: plan.entrance(:gardener) },
      Body { spot: plan.entrance(:clerk) },
      Body { spot: plan.entrance(:movers) },
    ],
  }
}

pub fn Town.at(self, spot: Spot) -> read Tile { @tiles[spot.index()] }

pub fn Town.body(self, person: Person) -> Body { @bodies[person.index()] }

// All that someone can tell about the town at close quarters.
pub data Senses { body: Body, nearby: List<(Spot, Tile)> }

pub fn Town.senses(self, person: Person) -> Senses {
  body = @body(person)
  Senses { body, nearby: body.spot.within_reach().map(spot => (spot, copy @at(spot))) }
}

// It rains every Sunday night, so the traces in town are always the latest Monday's.
pub fn Town.wash_away_traces(edit self) {
  for index in 0..grid.area {
    @tiles[index].footprints = [false; 4]
    @tiles[index].slips.clear()
  }
}

// The time machine's jump, which is the only move that isn't a step.
pub fn Town.throw_lodger_home(edit self) { @bodies[Person.lodger.index()].spot = plan.bedside }

// Whether the town lets `person` go to `to` in one minute. This is the rule in the player's words.
spec fn is_fair_step(town: Town, person: Person, to: Spot) -> Bool {
  from = town.body(person).spot
  from.distance(to) == 1
    and plan.terrain(to).is_walkable
    and not town.at(to).has_brambles
    and not (plan.terrain(to) is :ladder and town.body(person).load?.kind.is_heavy == true)
    and every gate: Gate {
      if gate.spot == to {
        town.at(to).things.size > 0
          or town.at(to).is_wedged
          or gate.key_holder == person
          or gate.inside == from
      }
    }
}

pub fn Town.act(edit self, person: Person, action: Action) {
  claim if fails { identical(self, old self) }
  claim every other: Person {
    if other != person { @body(other) == (old self).body(other) }
  }

  // Nobody changes what they can't reach.
  claim every spot: Spot {
    if not (old self).body(person).spot.reaches(spot) { @at(spot) == (old self).at(spot) }
  }

  // Every move is a fair step, and every fair step is allowed.
  claim @body(person).spot == (old self).body(person).spot
    or is_fair_step(old self, person, @body(person).spot)
  claim if action is :step(direction) and (old self).body(person).spot.next(direction) is some(to) {
    if is_fair_step(old self, person, to) { succeeds and @body(person).spot == to }
  }

  match action {
    :wait => {}
    :step(direction) => @step(person, direction)
    :pick_up(spot, kind) => @pick_up(person, spot, kind)
    :put_down(spot) => @put_down(person, spot)
    :relabel(spot, kind, address) => @relabel(person, spot, kind, address)
    :leave_slip(slip) => @tiles[@body(person).spot.index()].slips.push(slip)
    :pin(note) => @tiles[@body(person).spot.index()].note = note
    :unpin(spot) => @tiles[@reach(person, spot)].note = none
    :prune(spot) => {
      if person is not :worker(:gardener) { fail Refusal.no_tool }
      @tiles[@reach(person, spot)].has_brambles = false
    }
    :wedge(gate) => {
      if person is not :worker(:collector) { fail Refusal.no_tool }
      if person != gate.key_holder { fail Refusal.blocked(:locked(gate)) }
      @tiles[@reach(person, gate.spot)].is_wedged = true
    }
  }
}

fn Town.step(edit self, person: Person, direction: Direction) {
  body = @body(person)
  to = body.spot.next(direction) else fail Refusal.edge_of_town
  if movement.obstacle(person, body, to, @at(to)) is some(found) { fail Refusal.blocked(found) }
  @bodies[person.index()].spot = to
  if person is :worker(role) { @tiles[to.index()].footprints[Int(role)] = true }
}

// The index of `spot`, if `person` can reach it.
fn Town.reach(self, person: Person, spot: Spot) -> grid.Index {
  if not @body(person).spot.reaches(spot) { fail Refusal.out_of_reach }
  spot.index()
}

fn Town.pick_up(edit self, person: Person, spot: Spot, kind: Kind) {
  index = @reach(person, spot)
  position =
    @tiles[index].things.find_where(thing => thing.kind == kind) else fail Refusal.not_there
  if @body(person).load is not none { fail Refusal.hands_full }

  // Every worker has a cart, a barrow or a trolley.
  if kind.is_heavy and person is :lodger { fail Refusal.too_heavy }
  @bodies[person.index()].load = @tiles[index].things.remove(position)
}

fn Town.put_down(edit self, person: Person, spot: Spot) {
  index = @reach(person, spot)
  thing = @body(person).load else fail Refusal.hands_empty
  if not movement.has_room(@body(person).spot, spot, @at(spot)) { fail Refusal.no_room }
  @bodies[person.index()].load = none
  @tiles[index].things.push(thing)
}

fn Town.relabel(edit self, person: Person, spot: Spot, kind: Kind, address: Address) {
  index = @reach(person, spot)
  position = @tiles[index].things.find_where(
    thing => thing.kind == kind and thing.label is not none
  ) else fail Refusal.not_there
  @tiles[index].things[position].label = address
}
