// What the lodger is trying to do next. It goes by her map and journal, so it gives nothing away.
import bytes { Bytes }
import ./chart { Chart }
import ./grid { Spot }
import ./journal { Journal }
import ./plan { Address }
import ./sight
import ./slips { Slip }
import ./things { Kind, Thing }

// In the order that she meets them.
pub table Goal  | wording: Str {
  get_ticket    | "Get the claim ticket back from the dump, at the far end of the street."
  redeem_ticket | "Get the ticket to the bank clerk, and find out where the crate goes."
  find_crate    | "Find out where the crate has gone."
  relabel_crate | "Reach the crate, and label it for the attic."
  deliver_crate | "See that the movers can get the crate up to the attic."
  fit_flywheel  | "Stand beside the crate, and press e to fit the flywheel."
  move_piano    | "See a Monday. And for an encore, get the chapel's piano to the bandstand."
  rest          | "Nothing at all. There's a concert on Monday."
}

// Where she saw a box, and what its label said.
data Sighting { kind: Kind, spot: Spot, label: Address? }

// Her map can show a box in each of the places where it has been, so this keeps the latest.
pub type Progress {
  has_held_ticket: Bool = false,
  crate: Sighting? = none,
  piano: Sighting? = none,
}

pub Progress is Bytes

pub fn Progress.new() -> Progress { Progress {} }

// `chart` has to be up to date with what she can see from `here`.
pub fn Progress.update(edit self, chart: Chart, here: Spot, load: Thing?) {
  if load?.kind is some(:ticket) { @has_held_ticket = true }
  @crate = in_sight(chart, here, :crate) else @crate
  @piano = in_sight(chart, here, :piano) else @piano
}

pub fn Progress.goal(self, chart: Chart, journal: Journal, is_mended: Bool) -> Goal {
  if is_mended {
    is_in_place = @piano is some(piano) and piano.is_still_at(:bandstand, chart)
    return if is_in_place { :rest } else { :move_piano }
  }

  if @crate is some(crate) and not plan.vault.reaches(crate.spot) {
    if crate.is_still_at(:attic, chart) { return :fit_flywheel }
    return if crate.label is some(:attic) { :deliver_crate } else { :relabel_crate }
  }

  if is_ticket_in_vault(chart) or journal.has_any(tells_of_redemption) { return :find_crate }
  if @has_held_ticket { :redeem_ticket } else { :get_ticket }
}

// Nobody takes the ticket out again, so once her map has it there, it always does.
fn is_ticket_in_vault(chart: Chart) -> Bool {
  plan.vault.within_reach().any(spot => chart.last_seen(spot) is some(tile) and tile.has(:ticket))
}

fn tells_of_redemption(slip: Slip) -> Bool {
  slip.remark is :took(:crate) | :delivered(:crate) | :no_way(:crate)
    or (slip.author is :clerk and slip.remark is :took(:ticket))
}

fn in_sight(chart: Chart, here: Spot, kind: Kind) -> Sighting? {
  for spot in grid.all_spots {
    if chart.last_seen(spot) is some(tile)
        and tile.things.first_where(thing => thing.kind == kind) is some(box)
        and sight.can_see(here, spot) {
      return Sighting { kind, spot, label: box.label }
    }
  }

  none
}

// Whether she saw it at `address`, and hasn't found it gone since.
fn Sighting.is_still_at(self, address: Address, chart: Chart) -> Bool {
  address.spot.reaches(@spot) and chart.last_seen(@spot) is some(tile) and tile.has(@kind)
}

// From a nudge to the answer.
pub fn Goal.hints(self) -> List<Text> {
  match self {
    :get_ticket => [
      "Somebody has a key to the dump. Sleep through a Monday, and see whose footprints go in.",
      "Pin LEAVE GATE OPEN right beside the dump gate, and sleep.",
    ]
    :redeem_ticket => [
      "The collector sweeps the street before the clerk is up. Where else does the clerk go? Press f to pick out his footprints.",
      "Leave the ticket on the bench in the park. Next Tuesday, look over the fence of No. 6.",
    ]
    :find_crate => [
      "The clerk only puts the crate out. Who would carry it off? Press f to pick out their footprints.",
      "Look over the fence of No. 6, across the street from the dump. If the movers haven't brought the crate yet, it's on the bank steps.",
    ]
    :relabel_crate => [
      "The gate isn't the only gap in the boundary of No. 6.",
      "Pin PLEASE PRUNE beside the brambles at the east end of the park.",
    ]
    :deliver_crate => [
      "The movers will have to pass the garden gate, the brambles on the stairs and the attic door. They have no key to No. 9.",
      "The gardener never goes into your garden, but he follows arrows, and one arrow can lead to another.",
      "Who passes the garden gate before the movers do, and what would each of them carry off?",
      "Relabel the hatbox from the dump, and prop the garden gate with it. The brick or the old boot will do for the attic door. Once the stairs are pruned, take the arrows down.",
    ]
    :move_piano => [
      "The movers never pass the chapel. Label the piano, and lay a trail of arrows down the lane.",
    ]
    :fit_flywheel | :rest => ["You don't need any help with that."]
  }
}
