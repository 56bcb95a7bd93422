// Puts what's in the town into words.
import ./details { Detail }
import ./grid { Direction, Spot }
import ./plan
import ./things { Thing }
import ./tile { Note, Tile }
import ./town { Action, Refusal }
import ./people { Role }

pub fn refusal(reason: Refusal) -> Text {
  match reason {
    :edge_of_town => "The road leaves town here. You'd only be thrown back on Sunday."
    :blocked(:solid) => ""
    :blocked(:brambles) => "Nobody could get through those brambles."
    :blocked(:locked(gate)) => "You have no key to {gate.title}."
    :blocked(:too_steep) => "That won't go up a ladder."
    :out_of_reach => "That's out of reach."
    :not_there => "There's nothing like that within reach."
    :hands_full => "Your hands are full."
    :hands_empty => "You aren't carrying anything."
    :too_heavy => "It's far too heavy for you. That's what movers are for."
    :no_tool => "You don't have the tool for that."
    :no_room => "You can't leave it here."
  }
}

// What to tell her once she's done something.
pub fn deed(action: Action) -> Text {
  match action {
    :wait | :step(_) | :leave_slip(_) | :prune(_) | :wedge(_) => ""
    :pin(_) => "You pin up the note. It stays until you take it down."
    :unpin(_) => "You take the note down."
    :pick_up(_, :ticket) => "\"One crate, held in our vault. Present this ticket to the clerk.\""
    :pick_up(_, kind) => "You pick up {kind.title}."
    :put_down(spot) => if plan.gate_at(spot) is some(gate) { "You prop {gate.title}." } else { "" }
    :relabel(_, kind, _) => "You paste a new label on {kind.title}."
  }
}

pub fn thing(item: Thing) -> Text {
  address = item.label else return item.kind.title
  "{item.kind.title} (to {address.title})"
}

pub table note(pinned: Note) -> Text {
  :leave_open          => "LEAVE GATE OPEN"
  :prune               => "PLEASE PRUNE"
  :this_way(direction) => "THIS WAY {arrow(direction)}"
}

pub table arrow(direction: Direction) -> Str {
  :north => "↑"
  :south => "↓"
  :west  => "←"
  :east  => "→"
}

// Everyone's footprints are given together, at the end.
pub fn list(found: [Detail]) -> Text {
  var parts = List<Text>(), walkers = List<Text>()
  for detail in found {
    match detail {
      :thing(item) => parts.push(thing(item))
      :note(pinned) => parts.push("your note ({note(pinned)})")
      :brambles => parts.push("brambles")
      :gate(gate, true) => parts.push("{gate.title} (propped open)")
      :gate(gate, false) => parts.push("{gate.title} (locked)")
      :wedge => parts.push("a wedge")
      :slip(slip) => parts.push("a slip ({slip.heading()})")
      :footprints(role) => walkers.push(role.name)
    }
  }

  if not walkers.is_empty() { parts.push("footprints ({walkers.join(", ")})") }
  parts.join(", ")
}

// A square as it looks from too far away to read a slip. A wedge goes without saying.
pub fn square(spot: Spot, tile: Tile) -> Text {
  found = details.on(spot, tile).filter(detail => detail is not :wedge)
  if found.is_empty() { plan.terrain(spot).title } else { list(found) }
}

pub table greeting(role: Role) -> Str {
  :collector => `"So you're the one with the notes."`
  :gardener  => `"Morning! You haven't seen a gnome, have you?"`
  :clerk     => `"No. 9? We had you down as a clerical error."`
  :movers    => `"Look at that, Stan. Somebody's in."`
}
