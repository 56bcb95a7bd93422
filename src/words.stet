// Puts what's in the town into words.
import ./town { Refusal }

pub fn refusal(reason: Refusal) -> Text {
  match reason {
    :edge_of_town => "The road leaves town here. You'd only be thrown back on Sunday."
    :blocked(:solid) => ""
    :blocked(:brambles) => "Nobody could get through those brambles."
    :blocked(:locked(gate)) => "You have no key to {gate.title}."
    :blocked(:too_steep) => "That won't go up a ladder."
    :out_of_reach => "That's out of reach."
    :not_there => "There's nothing like that within reach."
    :hands_full => "Your hands are full."
    :hands_empty => "You aren't carrying anything."
    :too_heavy => "It's far too heavy for you. That's what movers are for."
    :no_room => "You can't leave it here."
  }
}
