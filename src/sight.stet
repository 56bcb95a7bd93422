// What the lodger can see from where she stands. Walls, hedges and the attic's hatch block her
// view, and fences, gates and windows don't.
import ./grid { Spot }
import ./plan

const range_squared = 42  // About six and a half squares.

// Whether the straight line between two squares' centers passes through `square` on its way. It
// passes through one square in each column that it crosses, or in each row if it's steep.
spec fn is_on_the_way(from: Spot, to: Spot, square: Spot) -> Bool {
  (dx, dy) = (to.x - from.x, to.y - from.y)
  (x, y) = (square.x - from.x, square.y - from.y)
  if dx.abs() >= dy.abs() { is_on_line(dx, dy, x, y) } else { is_on_line(dy, dx, y, x) }
}

// Whether (`ahead`, `aside`) is within half a square of the line from (0, 0) to (`run`, `rise`).
// Where the line runs exactly between two squares, the one to the south or east counts.
spec fn is_on_line(run: Int, rise: Int, ahead: Int, aside: Int) -> Bool {
  (0 < ahead < run or run < ahead < 0)
    and -run.abs() < 2 * (aside * run.abs() - rise * ahead.abs()) <= run.abs()
}

spec fn is_in_plain_view(from: Spot, to: Spot) -> Bool {
  plan.terrain(to).is_clear and every square: Spot {
    if is_on_the_way(from, to, square) { plan.terrain(square).is_clear }
  }
}

// Whether `ground` touches `wall` on a side or a corner that faces `from`.
spec fn is_in_front_of(ground: Spot, wall: Spot, from: Spot) -> Bool {
  ground.reaches(wall)
    and min(from.x, wall.x) <= ground.x <= max(from.x, wall.x)
    and min(from.y, wall.y) <= ground.y <= max(from.y, wall.y)
}

// How many of the line's columns, or rows if it's steep, it takes to get to `square`.
spec fn steps_along(from: Spot, to: Spot, square: Spot) -> Int {
  is_steep = (to.x - from.x).abs() < (to.y - from.y).abs()
  if is_steep { (square.y - from.y).abs() } else { (square.x - from.x).abs() }
}

// The square that's `step` steps along a line of `steps` steps.
fn along(from: Spot, to: Spot, step: Int, steps: Int) -> Spot {
  proved require 0 < step < steps and steps == steps_along(from, to, to)
  claim every square: Spot {
    (square == result)
      == (is_on_the_way(from, to, square) and steps_along(from, to, square) == step)
  }

  Spot(part_way(from.x, to.x, step, steps), part_way(from.y, to.y, step, steps))
}

// The whole number that's nearest to `step` parts in `steps` of the way from `start` to `end`.
fn part_way(start: Size, end: Size, step: Int, steps: Int) -> Int {
  proved require 0 < step < steps
  claim every other: Int {
    (other == result) == (-steps < 2 * ((other - start) * steps - (end - start) * step) <= steps)
  }

  claim if (end - start).abs() == steps {
    result == start + if end > start { step } else { -step }
  }

  (2 * (start * (steps - step) + end * step) + steps) / (2 * steps)
}

fn is_clear_between(from: Spot, to: Spot) -> Bool {
  claim result == every square: Spot {
    if is_on_the_way(from, to, square) { plan.terrain(square).is_clear }
  }

  steps = max((to.x - from.x).abs(), (to.y - from.y).abs())
  for step in 1..steps {
    invariant every square: Spot {
      if is_on_the_way(from, to, square) and steps_along(from, to, square) < step {
        plan.terrain(square).is_clear
      }
    }

    if not plan.terrain(along(from, to, step, steps)).is_clear { return false }
  }

  true
}

// A wall that she looks along would hide itself, so it shows wherever the ground before it does.
fn is_face_in_view(from: Spot, wall: Spot) -> Bool {
  nearer = Spot(wall.x + (from.x - wall.x).sign(), wall.y + (from.y - wall.y).sign())
  [Spot(nearer.x, wall.y), Spot(wall.x, nearer.y), nearer].any(ground => {
    plan.terrain(ground).is_clear and is_clear_between(from, ground)
  })
}

pub fn can_see(from: Spot, to: Spot) -> Bool {
  // She sees what she can reach. Within range, she also sees what's in plain view, and the face of
  // whatever blocks it.
  claim result
    == (from.reaches(to)
      or ((to.x - from.x) * (to.x - from.x) + (to.y - from.y) * (to.y - from.y) <= 42
        and if plan.terrain(to).is_clear {
          is_in_plain_view(from, to)
        } else {
          any ground: Spot {
            is_in_front_of(ground, to, from) and is_in_plain_view(from, ground)
          }
        }))

  // Along a row or a column, she never sees past a wall or a hedge.
  claim every between: Spot {
    if from.distance(between) + between.distance(to) == from.distance(to)
        and (from.x == to.x or from.y == to.y)
        and between != from
        and between != to
        and not plan.terrain(between).is_clear {
      not result
    }
  }

  if from.reaches(to) { return true }
  (dx, dy) = (to.x - from.x, to.y - from.y)
  if dx * dx + dy * dy > range_squared { return false }
  if plan.terrain(to).is_clear { is_clear_between(from, to) } else { is_face_in_view(from, to) }
}
