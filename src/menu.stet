// The numbered choices that a key offers, given what's within the lodger's reach.
import ./game { Game }
import ./grid { Direction, Spot }
import ./plan { Address }
import ./things { Kind, Thing }
import ./tile { Note }
import ./town { Action }
import ./words

pub type Effect = act(Action) | choose_label(Spot, Kind) | sleep
pub data Choice { text: Text, effect: Effect }
pub data Menu { question: Text, choices: List<Choice> }

fn things_in_reach(game: Game) -> List<(Spot, Thing)> {
  game.at_hand().flat_map(((spot, tile)) => tile.things.map(thing => (spot, thing)))
}

pub fn things_to_lift(game: Game) -> Menu {
  choices = things_in_reach(game).map(((spot, thing)) => {
    Choice { text: thing.kind.title, effect: :act(:pick_up(spot, thing.kind)) }
  })

  Menu { question: "Pick up what?", choices }
}

pub fn boxes_to_label(game: Game) -> Menu {
  boxes = things_in_reach(game).filter(((_, thing)) => thing.label is not none)
  choices = boxes.map(((spot, thing)) => {
    Choice { text: thing.kind.title, effect: :choose_label(spot, thing.kind) }
  })

  Menu { question: "Relabel what?", choices }
}

pub fn labels(spot: Spot, kind: Kind) -> Menu {
  choices = Address.all.map(address => {
    Choice { text: address.title, effect: :act(:relabel(spot, kind, address)) }
  })

  Menu { question: "Where should {kind.title} go?", choices }
}

pub fn notes(game: Game) -> Menu {
  wordings = [Note.leave_open, :prune] + Direction.all.map(direction => Note.this_way(direction))
  var choices = wordings.map(note => Choice { text: words.note(note), effect: :act(:pin(note)) })
  if game.at_hand().first_where(((_, tile)) => tile.note is not none) is some((spot, _)) {
    choices.push(Choice { text: "take the nearest down", effect: :act(:unpin(spot)) })
  }

  Menu { question: "Pin which note where you're standing?", choices }
}

pub const bedtime = Menu {
  question: "Is everything ready for Monday?",
  choices: [Choice { text: "Let the week run out", effect: :sleep }],
}
