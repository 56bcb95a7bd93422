// How a worker finds his way. He knows the street plan, and expects a gate or a gap to be open
// until he has come up against it himself.
import ./grid { Direction, Spot }
import ./movement { Body }
import ./people { Person }
import ./plan
import ./tile { Tile }

// Each square that he has been within reach of today, as he last found it.
pub type Memory = Map<Spot, Tile>

fn seems_open(person: Person, body: Body, to: Spot, memory: Memory) -> Bool {
  if memory.get(to) is some(ahead) { return movement.obstacle(person, body, to, ahead) is none }
  movement.obstacle(person, body, to, Tile {}) is none | some(:locked(_))
}

// The first step of a shortest way to `goal`. Returns none if he's there, or knows of no way.
pub fn first_step(person: Person, body: Body, goal: Spot, memory: Memory) -> Direction? {
  var is_reached = [false; grid.area], frontier = Deque<(Spot, Direction?)>()
  is_reached[body.spot.index()] = true
  frontier.push_back((body.spot, none))
  while frontier.pop_front() is some((spot, opening)) {
    if spot == goal { return opening }
    for direction in Direction.all {
      to = spot.next(direction) else continue
      if not is_reached[to.index()] and seems_open(person, Body { ..body, spot }, to, memory) {
        is_reached[to.index()] = true
        frontier.push_back((to, opening else direction))
      }
    }
  }

  none
}

test "he heads for a locked gate until he has found it locked" {
  (mover, body, garden) = (Person.worker(:movers), Body { spot: Spot(9, 6) }, Spot(11, 3))
  var memory = Map.of_pairs([(plan.Gate.front.spot, Tile {})])
  expect first_step(mover, body, garden, memory) == :east

  memory[plan.Gate.garden.spot] = Tile {}
  expect first_step(mover, body, garden, memory) is none
  expect first_step(:lodger, body, garden, memory) == :east
}

test "he goes around brambles that he has met" {
  (mover, body, park) = (Person.worker(:movers), Body { spot: Spot(30, 11) }, Spot(28, 11))
  expect first_step(mover, body, park, Map()) == :west
  expect first_step(mover, body, park, Map.of_pairs([
    (plan.hedge_gap, Tile { has_brambles: true }),
  ])) == :north
}
