// The rule for taking a step. It's the same for everyone, and doesn't know what day it is.
import ./grid { Spot }
import ./people { Person }
import ./plan { Gate }
import ./tile { Tile }

pub data Body { spot: Spot }

pub type Obstacle = solid | brambles | locked(Gate)

// What stops `person` from stepping onto `to`, which is next to them and holds `ahead`.
pub fn obstacle(person: Person, body: Body, to: Spot, ahead: Tile) -> Obstacle? {
  terrain = plan.terrain(to)
  if not terrain.is_walkable { return :solid }
  if ahead.has_brambles { return :brambles }

  gate = try plan.gate_at(to)
  opens = gate.key_holder == person or gate.inside == body.spot
  if opens { none } else { :locked(gate) }
}
