// The rule for taking a step. It's the same for everyone, and doesn't know what day it is.
import ./grid { Spot }
import ./people { Person }
import ./plan { Gate }
import ./things { Thing }
import ./tile { Tile }

pub data Body { spot: Spot, load: Thing? = none }

pub type Obstacle = solid | brambles | too_steep | locked(Gate)

// What stops `person` from stepping onto `to`, which is next to them and holds `ahead`.
pub fn obstacle(person: Person, body: Body, to: Spot, ahead: Tile) -> Obstacle? {
  terrain = plan.terrain(to)
  if not terrain.is_walkable { return :solid }
  if ahead.has_brambles { return :brambles }
  if terrain is :ladder and body.load is some(thing) and thing.kind.is_heavy { return :too_steep }

  gate = try plan.gate_at(to)
  opens = ahead.is_propped() or gate.key_holder == person or gate.inside == body.spot
  if opens { none } else { :locked(gate) }
}

// Whether someone at `from` can put a thing down on `spot`. To prop a gate, they have to stand in
// it.
pub fn has_room(from: Spot, spot: Spot, there: Tile) -> Bool {
  terrain = plan.terrain(spot)
  terrain.is_walkable
    and terrain is not :ladder
    and not there.has_brambles
    and (terrain is not :gate or spot == from)
}
