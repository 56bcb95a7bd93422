// What the lodger is trying to do next. It goes by her map, so it gives nothing away.
import ./chart { Chart }
import ./grid { Spot }
import ./plan { Address }
import ./things { Kind, Thing }

// In the order that she meets them.
pub table Goal  | wording: Str {
  get_ticket    | "Get the claim ticket back from the dump, at the far end of the street."
  redeem_ticket | "Get the ticket to the bank clerk, and find out where the crate goes."
  relabel_crate | "Reach the crate, and label it for the attic."
  deliver_crate | "See that the movers can get the crate up to the attic."
  fit_flywheel  | "Stand beside the crate, and press e to fit the flywheel."
  move_piano    | "See a Monday. And for an encore, get the chapel's piano to the bandstand."
  rest          | "Nothing at all. There's a concert on Monday."
}

// The furthest goal that what she knows now would justify.
pub fn reached(chart: Chart, load: Thing?, is_mended: Bool) -> Goal {
  if is_mended {
    return if shows(chart, :piano, (spot, _) => Address.bandstand.spot.reaches(spot)) {
      :rest
    } else {
      :move_piano
    }
  }

  if shows(chart, :crate, (spot, _) => Address.attic.spot.reaches(spot)) { return :fit_flywheel }
  if shows(chart, :crate, (_, label) => label is some(:attic)) { return :deliver_crate }
  if shows(chart, :crate, (spot, _) => not plan.vault.reaches(spot)) { return :relabel_crate }
  if load?.kind is some(:ticket) { :redeem_ticket } else { :get_ticket }
}

fn shows(chart: Chart, kind: Kind, matches: fn(Spot, Address?) -> Bool) -> Bool {
  grid.all_spots.any(spot => {
    chart.last_seen(spot) is some(tile)
      and tile.things.any(thing => thing.kind == kind and matches(spot, thing.label))
  })
}

// From a nudge to the answer.
pub fn Goal.hints(self) -> List<Text> {
  match self {
    :get_ticket => [
      "Somebody has a key to the dump. Sleep through a Monday, and see whose footprints go in.",
      "Pin LEAVE GATE OPEN right beside the dump gate, and sleep.",
    ]
    :redeem_ticket => [
      "The collector sweeps the street before the clerk is up. Where else does the clerk go? Press f to pick out his footprints.",
      "Leave the ticket on the bench in the park. Next Tuesday, look over the fence of No. 6.",
    ]
    :relabel_crate => [
      "The gate isn't the only gap in the boundary of No. 6.",
      "Pin PLEASE PRUNE beside the brambles at the east end of the park.",
    ]
    :deliver_crate => [
      "The movers will have to pass the garden gate, the brambles on the stairs and the attic door. They have no key to No. 9.",
      "The gardener never goes into your garden, but he follows arrows, and one arrow can lead to another.",
      "Who passes the garden gate before the movers do, and what would each of them carry off?",
      "Relabel the hatbox from the dump, and prop the garden gate with it. Anything will do for the attic door. Once the stairs are pruned, take the arrows down.",
    ]
    :move_piano => [
      "The movers never pass the chapel. Label the piano, and lay a trail of arrows down the lane.",
    ]
    :fit_flywheel | :rest => ["You don't need any help with that."]
  }
}
