// What she can tell about a square without reading its slips, one item at a time.
import ./grid { Spot }
import ./people { Role }
import ./plan { Gate }
import ./slips { Slip }
import ./things { Thing }
import ./tile { Note, Tile }

pub type Detail =
  | thing(Thing)
  | note(Note)
  | brambles
  | gate(Gate, is_propped: Bool)
  | wedge
  | slip(Slip)
  | footprints(Role)

// In the order that she's told of them.
pub fn on(spot: Spot, tile: Tile) -> List<Detail> {
  var found = tile.things.map(thing => Detail.thing(thing))
  if tile.note is some(note) { found.push(:note(note)) }
  if tile.has_brambles { found.push(:brambles) }
  if plan.gate_at(spot) is some(gate) { found.push(:gate(gate, tile.is_propped())) }
  if tile.is_wedged { found.push(:wedge) }
  found
    + tile.slips.map(slip => Detail.slip(slip.unread()))
    + tile.walkers().map(role => Detail.footprints(role))
}
