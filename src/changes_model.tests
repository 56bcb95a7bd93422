// A plain model of the text for a marked square, which works on the words alone.
import ./grid { Spot }
import ./people { Role }
import ./plan
import ./tile { Tile }
import ./words

fn contents(spot: Spot, tile: Tile) -> List<Text> {
  var found = tile.things.map(thing => words.thing(thing))
  if tile.note is some(note) { found.push("your note ({words.note(note)})") }
  if tile.has_brambles { found.push("brambles") }
  if plan.gate_at(spot) is some(gate) {
    is_open = tile.is_wedged or tile.things.size > 0
    found.push("{gate.title} ({if is_open { "propped open" } else { "locked" }})")
  }

  if tile.is_wedged { found.push("a wedge") }
  found
    + tile.slips.map(slip => "a slip ({slip.heading()})")
    + tile.walkers().map(role => Text(role.name))
}

fn paragraph(heading: Str, items: [Text]) -> List<Text> {
  if items.is_empty() { return [] }
  walkers = items.filter(item => Role.from_name(item) is not none)
  var parts = items.filter(item => not walkers.has(item))
  if not walkers.is_empty() { parts.push("footprints ({walkers.join(", ")})") }
  ["{heading}: {parts.join(", ")}"]
}

pub fn comparison(spot: Spot, before: Tile, now: Tile, is_in_sight: Bool) -> Text {
  (had, has) = (contents(spot, before), contents(spot, now))
  var reworded = List<Text>(), kept = has.filter(item => had.has(item))
  is_reordered = kept != had.filter(item => has.has(item))
  for slip in now.slips {
    for was in before.slips {
      are_read = was.remark is not :unread and slip.remark is not :unread
      if are_read and was.heading() == slip.heading() and was != slip {
        reworded.push("Reworded: the slip ({slip.heading()})")
        kept.retain(item => item != "a slip ({slip.heading()})")
      }
    }
  }

  var text = paragraph("Gone", had.filter(item => not has.has(item)))
    + paragraph("New", has.filter(item => not had.has(item)))
    + reworded
  if is_reordered { text.push("Reordered: the things here lie in another order") }
  expect not text.is_empty()
  text.push(if is_in_sight { "Now in sight." } else { "Last seen earlier." })
  (text + paragraph("Unchanged", kept)).join(" ")
}
