// What she can tell about a square without reading its slips, one item at a time.
import ./chart { are_same_but_for_wording }
import ./grid { Spot }
import ./people { Role }
import ./plan { Gate }
import ./slips { Slip }
import ./things { Thing }
import ./tile { Note, Tile }

pub type Detail =
  | thing(Thing)
  | note(Note)
  | brambles
  | gate(Gate, is_propped: Bool)
  | wedge
  | slip(Slip)
  | footprints(Role)

pub spec fn is_on(detail: Detail, spot: Spot, tile: Tile) -> Bool {
  match detail {
    :thing(thing) => tile.things.has(thing)
    :note(note) => tile.note == note
    :brambles => tile.has_brambles
    :gate(gate, is_propped) =>
      gate.spot == spot and is_propped == (tile.is_wedged or tile.things.size > 0)
    :wedge => tile.is_wedged
    :slip(slip) => slip.remark is :unread
      and any other in tile.slips { other.author == slip.author and other.minute == slip.minute }
    :footprints(role) => tile.footprints[Int(role)]
  }
}

// In the order that she's told of them.
pub fn on(spot: Spot, tile: Tile) -> List<Detail> {
  claim every detail: Detail { result.has(detail) == is_on(detail, spot, tile) }

  // Things come first, and slips just before the footprints, each in the order that they lie in.
  claim result.size >= tile.things.size + tile.slips.size + tile.walkers().size
  claim every index, detail in result {
    first_slip = result.size - tile.walkers().size - tile.slips.size
    if index < tile.things.size {
      detail == :thing(tile.things[index])
    } else if index < first_slip {
      detail is :note(_) | :brambles | :gate(_, _) | :wedge
    } else if index < first_slip + tile.slips.size {
      detail == :slip(tile.slips[index - first_slip].unread())
    } else {
      detail is :footprints(_)
    }
  }

  var found = tile.things.map(thing => Detail.thing(thing))
  if tile.note is some(note) { found.push(:note(note)) }
  if tile.has_brambles { found.push(:brambles) }
  if plan.gate_at(spot) is some(gate) { found.push(:gate(gate, tile.is_propped())) }
  if tile.is_wedged { found.push(:wedge) }
  found
    + tile.slips.map(slip => Detail.slip(slip.unread()))
    + tile.walkers().map(role => Detail.footprints(role))
}

// The details leave out nothing but what the slips say.
pub proof fn are_complete(spot: Spot, one: Tile, other: Tile) {
  require on(spot, one) == on(spot, other)
  claim are_same_but_for_wording(one, other)

  prove is_on(:brambles, spot, one) == is_on(:brambles, spot, other)
  prove is_on(:wedge, spot, one) == is_on(:wedge, spot, other)
  prove every note: Note {
    is_on(:note(note), spot, one) == is_on(:note(note), spot, other)
  }

  prove one.note == other.note
  prove every role in Role.all {
    is_on(:footprints(role), spot, one) == is_on(:footprints(role), spot, other)
  }
}
