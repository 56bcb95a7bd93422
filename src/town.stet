// The town as it really is. The lodger and the workers all change it through `Town.act`.
import ./grid { Direction, Spot }
import ./movement { Body, Obstacle }
import ./people { Person }
import ./plan { Gate }
import ./tile { Tile }

// Each of these takes a minute.
pub type Action = wait | step(Direction)

pub type Refusal = edge_of_town | blocked(Obstacle)

type Tiles = List<Tile> where it.size == grid.area

pub type Town { tiles: Tiles, bodies: [Body; people.head_count] }

pub fn Town.new() -> Town {
  var tiles = List.filled(grid.area, Tile {})
  for spot in [plan.top_stair, plan.hedge_gap] { tiles[spot.index()].has_brambles = true }
  Town {
    tiles,
    bodies: [
      Body { spot: plan.bedside },
      Body { spot: plan.entrance(:collector) },
      Body { spot: plan.entrance(:gardener) },
      Body { spot: plan.entrance(:clerk) },
      Body { spot: plan.entrance(:movers) },
    ],
  }
}

pub fn Town.at(self, spot: Spot) -> read Tile { @tiles[spot.index()] }

pub fn Town.body(self, person: Person) -> Body { @bodies[person.index()] }

// Whether the town lets `person` go to `to` in one minute. This is the rule in the player's words.
spec fn is_fair_step(town: Town, person: Person, to: Spot) -> Bool {
  from = town.body(person).spot
  from.distance(to) == 1
    and plan.terrain(to).is_walkable
    and not town.at(to).has_brambles
    and every gate: Gate {
      if gate.spot == to { gate.key_holder == person or gate.inside == from }
    }
}

pub fn Town.act(edit self, person: Person, action: Action) {
  claim if fails { identical(self, old self) }
  claim every other: Person {
    if other != person { @body(other) == (old self).body(other) }
  }

  // Every move is a fair step, and every fair step is allowed.
  claim @body(person).spot == (old self).body(person).spot
    or is_fair_step(old self, person, @body(person).spot)
  claim if action is :step(direction) and (old self).body(person).spot.next(direction) is some(to) {
    if is_fair_step(old self, person, to) { succeeds and @body(person).spot == to }
  }

  match action {
    :wait => {}
    :step(direction) => @step(person, direction)
  }
}

fn Town.step(edit self, person: Person, direction: Direction) {
  body = @body(person)
  to = body.spot.next(direction) else fail Refusal.edge_of_town
  if movement.obstacle(person, body, to, @at(to)) is some(found) { fail Refusal.blocked(found) }
  @bodies[person.index()].spot = to
}
