// The town as it really is. The lodger and the workers all change it through `Town.act`.
import bytes { Bytes }
import ./grid { Direction, Spot }
import ./movement { Body, Obstacle }
import ./people { Person, Role }
import ./plan { Address, Gate }
import ./slips { Slip }
import ./things { Kind, Thing }
import ./tile { Note, Tile }

// Each of these takes a minute.
pub type Action =
  | wait
  | step(Direction)
  | pick_up(Spot, Kind)
  | put_down(Spot)
  | relabel(Spot, Kind, Address)
  | leave_slip(Slip)
  | pin(Note)
  | unpin(Spot)
  | prune(Spot)
  | wedge(Gate)

pub type Refusal =
  | edge_of_town
  | blocked(Obstacle)
  | out_of_reach
  | not_there
  | hands_full
  | hands_empty
  | too_heavy
  | no_room
  | no_tool

type Tiles = List<Tile> where it.size == grid.area

pub type Town { tiles: Tiles, bodies: [Body; people.head_count] }
  // Nothing is ever lost or duplicated.
  claim every kind in Kind.all { lying(@tiles, kind) + carried(@bodies, kind) == 1 }

  // Only relabeling changes a label.
  claim every method except [act, relabel] {
    every thing: Thing { copies(self, thing) == copies(old self, thing) }
  }

pub Town is Bytes

spec fn lying(tiles: [Tile], kind: Kind) -> Int {
  tiles.sum(tile => tile.things.count(thing => thing.kind == kind))
}

spec fn carried(bodies: [Body], kind: Kind) -> Int {
  bodies.count(body => body.load is some(thing) and thing.kind == kind)
}

// How many of this very thing there are, label and all, on the ground or in someone's hands.
spec fn copies(town: Town, thing: Thing) -> Int {
  town.tiles.sum(tile => tile.things.count(other => other == thing))
    + town.bodies.count(body => body.load == thing)
}

table first_place(kind: Kind) -> (Spot, Address?) {
  :crate  => (Spot(25, 2), :number_six)
  :trunk  => (Spot(5, 6), :number_six)
  :piano  => (Spot(2, 15), :depot)
  :hatbox => (Spot(35, 2), :dump)
  :brick  => (Spot(8, 7), none)
  :boot   => (Spot(20, 15), none)
  :gnome  => (Spot(13, 6), none)
  :ticket => (Spot(33, 2), none)
}

pub fn Town.new() -> Town {
  var tiles = List.filled(grid.area, Tile {})
  tiles[plan.top_stair.index()].has_brambles = true
  tiles[plan.hedge_gap.index()].has_brambles = true
  for placed, kind in Kind.all {
    invariant every other: Kind {
      lying(tiles, other) == if Int(other) < placed { 1 } else { 0 }
    }

    (spot, label) = first_place(kind)
    tiles[spot.index()].things.push(Thing { kind, label })
  }

  Town {
    tiles,
    bodies: [
      Body { spot: plan.bedside },
      Body { spot: plan.entrance(:collector) },
      Body { spot: plan.entrance(:gardener) },
      Body { spot: plan.entrance(:clerk) },
      Body { spot: plan.entrance(:movers) },
    ],
  }
}

pub fn Town.at(self, spot: Spot) -> read Tile { @tiles[spot.index()] }

pub fn Town.body(self, person: Person) -> Body { @bodies[person.index()] }

// All that someone can tell about the town at close quarters.
pub data Senses { body: Body, nearby: List<(Spot, Tile)> }

pub fn Town.senses(self, person: Person) -> Senses {
  body = @body(person)
  Senses { body, nearby: body.spot.within_reach().map(spot => (spot, copy @at(spot))) }
}

// It rains every Sunday night, so the traces in town are always the latest Monday's.
pub fn Town.wash_away_traces(edit self) {
  claim every spot: Spot {
    @at(spot) == Tile { ..(old self).at(spot), slips: [], footprints: [false; 4] }
  }

  claim every person: Person { @body(person) == (old self).body(person) }

  for index in 0..grid.area {
    @tiles[index].footprints = [false; 4]
    @tiles[index].slips.clear()
  }
}

// The time machine's jump, which is the only move that isn't a step.
pub fn Town.throw_lodger_home(edit self) {
  claim @body(:lodger) == Body { spot: plan.bedside, load: (old self).body(:lodger).load }
  claim every role: Role { @body(:worker(role)) == (old self).body(:worker(role)) }
  claim every spot: Spot { @at(spot) == (old self).at(spot) }

  @bodies[Person.lodger.index()].spot = plan.bedside
}

// Whether the town lets `person` go to `to` in one minute. This is the rule in the player's words.
spec fn is_fair_step(town: Town, person: Person, to: Spot) -> Bool {
  from = town.body(person).spot
  from.distance(to) == 1
    and plan.terrain(to).is_walkable
    and not town.at(to).has_brambles
    and not (plan.terrain(to) is :ladder and town.body(person).load?.kind.is_heavy == true)
    and every gate: Gate {
      if gate.spot == to {
        town.at(to).things.size > 0
          or town.at(to).is_wedged
          or gate.key_holder == person
          or gate.inside == from
      }
    }
}

// Whether the town lets `person` do this.
pub spec fn is_allowed(town: Town, person: Person, action: Action) -> Bool {
  Body { spot: here, load } = town.body(person)
  match action {
    :wait | :leave_slip(_) | :pin(_) => true
    :step(direction) => here.next(direction) is some(to) and is_fair_step(town, person, to)
    :pick_up(spot, kind) => here.reaches(spot)
      and town.at(spot).things.any(thing => thing.kind == kind)
      and load is none
      and not (person is :lodger and kind is :crate | :trunk | :piano)
    :put_down(spot) => here.reaches(spot)
      and load is not none
      and plan.terrain(spot).is_walkable
      and plan.terrain(spot) is not :ladder
      and not town.at(spot).has_brambles
      and (plan.terrain(spot) is not :gate or spot == here)
    :relabel(spot, kind, _) => here.reaches(spot)
      and town.at(spot).things.any(thing => thing.kind == kind and thing.label is not none)
    :unpin(spot) => here.reaches(spot)
    :prune(spot) => here.reaches(spot) and person is :worker(:gardener)
    :wedge(gate) => here.reaches(gate.spot) and person is :worker(:collector) and gate is :dump
  }
}

// Whether `action` accounts for all that differs between `before` and `after` on `spot`.
spec fn is_outcome(before: Town, person: Person, action: Action, after: Town, spot: Spot) -> Bool {
  (was, now) = (before.at(spot), after.at(spot))
  here = before.body(person).spot
  match action {
    :step(_) if spot == after.body(person).spot => now == Tile { ..was, footprints: now.footprints }
      and every role: Role {
        now.footprints[Int(role)] == (was.footprints[Int(role)] or person == :worker(role))
      }
    :pick_up(target, kind) if spot == target => now == Tile { ..was, things: now.things }
      and was.things.find_where(thing => thing.kind == kind) is some(position)
      and after.body(person).load == was.things[position]
      and now.things == was.things.without(position)
    :put_down(target) if spot == target => now == Tile { ..was, things: now.things }
      and before.body(person).load is some(thing)
      and after.body(person).load is none
      and now.things == was.things + [thing]
    :relabel(target, kind, address) if spot == target => now == Tile { ..was, things: now.things }
      and was.things.find_where(thing => thing.kind == kind and thing.label is not none)
        is some(position)
      and now.things == was.things.with_item_at(position, Thing { kind, label: address })
    :leave_slip(slip) if spot == here =>
      now == Tile { ..was, slips: now.slips } and now.slips == was.slips + [slip]
    :pin(note) if spot == here => now == Tile { ..was, note }
    :unpin(target) if spot == target => now == Tile { ..was, note: none }
    :prune(target) if spot == target => now == Tile { ..was, has_brambles: false }
    :wedge(gate) if spot == gate.spot => now == Tile { ..was, is_wedged: true }
    else => now == was
  }
}

// Whether `after` is just what `before` becomes when `person` does this.
pub spec fn is_result(before: Town, person: Person, action: Action, after: Town) -> Bool {
  opaque
  (was, now) = (before.body(person), after.body(person))
  is_allowed(before, person, action)
    and (every spot: Spot { is_outcome(before, person, action, after, spot) })
    and (every other: Person { other == person or after.body(other) == before.body(other) })
    and (if action is :step(direction) {
      was.spot.next(direction) == now.spot
    } else {
      now.spot == was.spot
    })
    and (action is :pick_up(_, _) | :put_down(_) or now.load == was.load)
}

pub fn Town.act(edit self, person: Person, action: Action) {
  claim if fails { identical(self, old self) }
  claim every other: Person {
    if other != person { @body(other) == (old self).body(other) }
  }

  // Nobody changes what they can't reach.
  claim every spot: Spot {
    if not (old self).body(person).spot.reaches(spot) { @at(spot) == (old self).at(spot) }
  }

  // Every move is a fair step, and every fair step is allowed.
  claim @body(person).spot == (old self).body(person).spot
    or is_fair_step(old self, person, @body(person).spot)
  claim if action is :step(direction) and (old self).body(person).spot.next(direction) is some(to) {
    if is_fair_step(old self, person, to) { succeeds and @body(person).spot == to }
  }

  // An action is refused only for a reason, and otherwise does what it says and no more.
  claim succeeds == is_allowed(old self, person, action)
  claim if succeeds { is_result(old self, person, action, self) }

  // Wherever a thing goes, it keeps its label until someone relabels that very thing.
  claim every thing: Thing {
    (action is :relabel(_, kind, _) and kind == thing.kind)
      or copies(self, thing) == copies(old self, thing)
  }

  match action {
    :wait => {}
    :step(direction) => @step(person, direction)
    :pick_up(spot, kind) => @pick_up(person, spot, kind)
    :put_down(spot) => @put_down(person, spot)
    :relabel(spot, kind, address) => @relabel(person, spot, kind, address)
    :leave_slip(slip) => @tiles[@body(person).spot.index()].slips.push(slip)
    :pin(note) => @tiles[@body(person).spot.index()].note = note
    :unpin(spot) => @tiles[@reach(person, spot)].note = none
    :prune(spot) => {
      if person is not :worker(:gardener) { fail Refusal.no_tool }
      @tiles[@reach(person, spot)].has_brambles = false
    }
    :wedge(gate) => {
      if person is not :worker(:collector) { fail Refusal.no_tool }
      if person != gate.key_holder { fail Refusal.blocked(:locked(gate)) }
      @tiles[@reach(person, gate.spot)].is_wedged = true
    }
  }
}

fn Town.step(edit self, person: Person, direction: Direction) {
  body = @body(person)
  to = body.spot.next(direction) else fail Refusal.edge_of_town
  if movement.obstacle(person, body, to, @at(to)) is some(found) { fail Refusal.blocked(found) }
  @bodies[person.index()].spot = to
  if person is :worker(role) { @tiles[to.index()].footprints[Int(role)] = true }
}

// The index of `spot`, if `person` can reach it.
fn Town.reach(self, person: Person, spot: Spot) -> grid.Index {
  if not @body(person).spot.reaches(spot) { fail Refusal.out_of_reach }
  spot.index()
}

fn Town.pick_up(edit self, person: Person, spot: Spot, kind: Kind) {
  index = @reach(person, spot)
  position =
    @tiles[index].things.find_where(thing => thing.kind == kind) else fail Refusal.not_there
  if @body(person).load is not none { fail Refusal.hands_full }

  // Every worker has a cart, a barrow or a trolley.
  if kind.is_heavy and person is :lodger { fail Refusal.too_heavy }
  @bodies[person.index()].load = @tiles[index].things.remove(position)
}

fn Town.put_down(edit self, person: Person, spot: Spot) {
  index = @reach(person, spot)
  thing = @body(person).load else fail Refusal.hands_empty
  if not movement.has_room(@body(person).spot, spot, @at(spot)) { fail Refusal.no_room }
  @bodies[person.index()].load = none
  @tiles[index].things.push(thing)
}

fn Town.relabel(edit self, person: Person, spot: Spot, kind: Kind, address: Address) {
  index = @reach(person, spot)
  position = @tiles[index].things.find_where(
    thing => thing.kind == kind and thing.label is not none
  ) else fail Refusal.not_there
  @tiles[index].things[position].label = address
}

// Whether each square and each person that was alike in two towns is still alike afterward.
pub spec fn stay_alike(here: Town, there: Town, next_here: Town, next_there: Town) -> Bool {
  (every spot: Spot {
    if here.at(spot) == there.at(spot) { next_here.at(spot) == next_there.at(spot) }
  })
    and every person: Person {
      if here.body(person) == there.body(person) {
        next_here.body(person) == next_there.body(person)
      }
    }
}

// Whether `person` is in the same state in two towns, and so is all that's within reach.
pub spec fn are_alike_around(person: Person, here: Town, there: Town) -> Bool {
  center = here.body(person).spot
  here.body(person) == there.body(person) and every spot: Spot {
    if (spot.x - center.x).abs() <= 1 and (spot.y - center.y).abs() <= 1 {
      here.at(spot) == there.at(spot)
    }
  }
}

pub proof fn senses_are_local(person: Person, here: Town, there: Town) {
  require are_alike_around(person, here, there)
  claim identical(here.senses(person), there.senses(person))
}

pub proof fn results_are_local(
  person: Person,
  action: Action,
  here: Town,
  there: Town,
  next_here: Town,
  next_there: Town,
) {
  require are_alike_around(person, here, there)
  claim if is_result(here, person, action, next_here)
      and is_result(there, person, action, next_there) {
    stay_alike(here, there, next_here, next_there)
  }
}
