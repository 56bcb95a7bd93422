// How a worker finds his way. He knows the street plan, and expects a gate or a gap to be open
// until he has come up against it himself.
import bytes { Bytes }
import ./grid { Direction, Spot }
import ./movement { Body }
import ./people { Person }
import ./plan { Gate }
import ./tile { Tile }

pub type Memory {
  // Each square that he has been within reach of today, as he last found it.
  pub readonly squares: Map<Spot, Tile> = Map(),
  // The gates that he has found propped, and later shut. If he went back to one each time that it
  // opened, she could keep him dithering until midnight.
  distrusted: List<Gate> = [],
}
  claim every gate in @distrusted { @squares.has(gate.spot) }

pub Memory is Bytes

pub fn Memory.new() -> Memory { Memory {} }

pub fn Memory.record(edit self, spot: Spot, tile: Tile) {
  claim @squares.get(spot) == tile
  claim every other: Spot {
    other == spot or @squares.get(other) == (old @squares).get(other)
  }

  claim every gate: Gate {
    was_propped = (old @squares).get(gate.spot) is some(known) and known.is_propped()
    @distrusted.has(gate)
      == ((old @distrusted).has(gate)
        or (gate.spot == spot and was_propped and not tile.is_propped()))
  }

  if plan.gate_at(spot) is some(gate)
      and @squares.get(spot) is some(known)
      and known.is_propped()
      and not tile.is_propped() {
    @distrusted.push_unique(gate)
  }

  @squares[spot] = tile
}

// Whether he thinks that he can step onto `to`.
pub fn Memory.seems_open(self, person: Person, body: Body, to: Spot) -> Bool {
  // A gate that he distrusts is no way through, except with his key or from inside.
  claim every gate in @distrusted {
    if gate.spot == to {
      result
        == (not @squares[to].has_brambles
          and (gate.key_holder == person or gate.inside == body.spot))
    }
  }

  ahead = @squares.get(to)
    else return movement.obstacle(person, body, to, Tile {}) is none | some(:locked(_))
  if @distrusted.any(gate => gate.spot == to) {
    return movement.obstacle(person, body, to, Tile { ..ahead, things: [], is_wedged: false })
      is none
  }

  movement.obstacle(person, body, to, ahead) is none
}

// The first step of a shortest way to `goal`. Returns none if he's there, or knows of no way.
pub fn first_step(person: Person, body: Body, goal: Spot, memory: Memory) -> Direction? {
  search(body.spot, goal, (from, to) => memory.seems_open(person, Body { ..body, spot: from }, to))
}

// The first step of a shortest way that takes only steps that `is_open` allows. Where several are
// as short, it prefers north, then south, west and east.
pub fn search(start: Spot, goal: Spot, is_open: fn(Spot, Spot) -> Bool) -> Direction? {
  claim if result is some(direction) { start.next(direction) is some(to) and is_open(start, to) }

  var is_reached = [false; grid.area], frontier = Deque<(Spot, Direction?)>()
  is_reached[start.index()] = true
  frontier.push_back((start, none))
  while frontier.pop_front() is some((spot, opening)) {
    invariant every (reached, first) in frontier {
      if first is some(step) {
        start.next(step) is some(next) and is_open(start, next)
      } else {
        reached == start
      }
    }

    if spot == goal { return opening }
    for direction in Direction.all {
      to = spot.next(direction) else continue
      if not is_reached[to.index()] and is_open(spot, to) {
        is_reached[to.index()] = true
        frontier.push_back((to, opening else direction))
      }
    }
  }

  none
}

test "he heads for a locked gate until he has found it locked" {
  (mover, body, garden) = (Person.worker(:movers), Body { spot: Spot(9, 6) }, Spot(11, 3))
  var memory = Memory.new()
  memory.record(Gate.front.spot, Tile {})
  expect first_step(mover, body, garden, memory) == :east

  memory.record(Gate.garden.spot, Tile {})
  expect first_step(mover, body, garden, memory) is none
  expect first_step(:lodger, body, garden, memory) == :east
}

test "he goes around brambles that he has met" {
  (mover, body, park) = (Person.worker(:movers), Body { spot: Spot(30, 11) }, Spot(28, 11))
  var memory = Memory.new()
  expect first_step(mover, body, park, memory) == :west

  memory.record(plan.hedge_gap, Tile { has_brambles: true })
  expect first_step(mover, body, park, memory) == :north
}

test "a gate that he found propped and then shut opens only to its key, or from inside" {
  (outside, dump) = (Spot(34, 6), Gate.dump)
  var memory = Memory.new()
  for (is_wedged, is_used) in [(false, false), (true, true), (false, false), (true, false)] {
    memory.record(dump.spot, Tile { is_wedged })
    expect (first_step(:worker(:movers), Body { spot: outside }, dump.inside, memory) is not none)
      == is_used
    expect first_step(:worker(:movers), Body { spot: dump.inside }, outside, memory) == :south
    expect first_step(:worker(:collector), Body { spot: outside }, dump.inside, memory) == :north
  }
}
