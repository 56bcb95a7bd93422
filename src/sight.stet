// What the lodger can see from where she stands. Walls, hedges and the attic's hatch block her
// view, and fences, gates and windows don't.
import ./grid { Spot }
import ./plan

const range_squared = 42  // About six and a half squares.

// The square that's `step` steps along a line of `steps` steps.
fn along(from: Spot, to: Spot, step: Int, steps: Int) -> Spot {
  x = from.x * (steps - step) + to.x * step
  y = from.y * (steps - step) + to.y * step
  Spot((2 * x + steps) / (2 * steps), (2 * y + steps) / (2 * steps))
}

fn is_clear_between(from: Spot, to: Spot) -> Bool {
  steps = max((to.x - from.x).abs(), (to.y - from.y).abs())
  for step in 1..steps {
    if not plan.terrain(along(from, to, step, steps)).is_clear { return false }
  }

  true
}

// A wall that she looks along would hide itself, so it shows wherever the ground before it does.
fn is_face_in_view(from: Spot, wall: Spot) -> Bool {
  nearer = Spot(wall.x + (from.x - wall.x).sign(), wall.y + (from.y - wall.y).sign())
  [Spot(nearer.x, wall.y), Spot(wall.x, nearer.y), nearer].any(ground => {
    plan.terrain(ground).is_clear and is_clear_between(from, ground)
  })
}

pub fn can_see(from: Spot, to: Spot) -> Bool {
  if from.reaches(to) { return true }
  (dx, dy) = (to.x - from.x, to.y - from.y)
  if dx * dx + dy * dy > range_squared { return false }
  if plan.terrain(to).is_clear { is_clear_between(from, to) } else { is_face_in_view(from, to) }
}

test "she sees through fences and windows, but not walls or hedges" {
  expect can_see(Spot(33, 6), Spot(33, 2))
  expect can_see(Spot(27, 2), Spot(24, 2))
  expect not can_see(Spot(24, 6), Spot(24, 2))
  expect not can_see(Spot(18, 7), Spot(18, 10))
}

test "she sees six squares down the street" {
  expect can_see(Spot(10, 6), Spot(16, 6)) and not can_see(Spot(10, 6), Spot(17, 6))
}

test "she sees all that she can reach" {
  for here in grid.all_spots.filter(spot => plan.terrain(spot).is_walkable) {
    expect here.within_reach().all(spot => can_see(here, spot))
  }
}
