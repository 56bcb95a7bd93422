// How the lodger finds her way. She goes by her map alone, since a way through the real town, or
// the lack of one, would give away what she hasn't seen.
import ./chart { Chart }
import ./grid { Direction, Spot }
import ./movement { Body }
import ./route

// The steps of the shortest way to `goal`, or none if her map shows no way.
pub fn find(chart: Chart, body: Body, goal: Spot) -> List<Direction>? {
  claim if result is some(steps) { end_of(chart, body, steps) == goal }

  var steps = List<Direction>(), spot = body.spot
  while spot != goal {
    invariant end_of(chart, body, steps) == spot

    direction = try route.search(spot, goal, (from, to) => {
      looks_open(chart, Body { ..body, spot: from }, to)
    })

    steps.push(direction)
    spot = spot.next(direction) else panic("the search stays in town")
  }

  steps
}

fn looks_open(chart: Chart, body: Body, to: Spot) -> Bool {
  chart.last_seen(to) is some(tile) and movement.obstacle(:lodger, body, to, tile) is none
}

// Where these steps lead, or none if one of them is onto a square that she has never seen, or that
// was shut to her when she last saw it.
spec fn end_of(chart: Chart, body: Body, steps: [Direction]) -> Spot? {
  last = steps.last() else return body.spot
  from = try end_of(chart, body, steps[..steps.size - 1])
  to = try from.next(last)
  tile = try chart.last_seen(to)
  if movement.obstacle(:lodger, Body { ..body, spot: from }, to, tile) is none { to } else { none }
}
