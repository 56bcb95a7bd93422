// Puts what's in the town into words.
import ./town { Refusal }

pub fn refusal(reason: Refusal) -> Text {
  match reason {
    :edge_of_town => "The road leaves town here. You'd only be thrown back on Sunday."
    :blocked(:solid) => ""
    :blocked(:brambles) => "Nobody could get through those brambles."
    :blocked(:locked(gate)) => "You have no key to {gate.title}."
  }
}
