// How the lodger finds her way. She goes by her map alone, since a way through the real town, or
// the lack of one, would give away what she hasn't seen.
import ./chart { Chart }
import ./grid { Direction, Spot }
import ./movement { Body }
import ./route

// The steps of the shortest way to `goal`, or none if her map shows no way.
pub fn find(chart: Chart, body: Body, goal: Spot) -> List<Direction>? {
  var steps = List<Direction>(), spot = body.spot
  while spot != goal {
    direction = try route.search(spot, goal, (from, to) => {
      looks_open(chart, Body { ..body, spot: from }, to)
    })

    steps.push(direction)
    spot = spot.next(direction) else panic("the search stays in town")
  }

  steps
}

fn looks_open(chart: Chart, body: Body, to: Spot) -> Bool {
  chart.last_seen(to) is some(tile) and movement.obstacle(:lodger, body, to, tile) is none
}
