test "she sees through fences and windows, but not walls or hedges" {
  expect can_see(Spot(33, 6), Spot(33, 2))
  expect can_see(Spot(27, 2), Spot(24, 2))
  expect not can_see(Spot(24, 6), Spot(24, 2))
  expect not can_see(Spot(18, 7), Spot(18, 10))
}

test "she sees six squares down the street" {
  expect can_see(Spot(10, 6), Spot(16, 6)) and not can_see(Spot(10, 6), Spot(17, 6))
}

test "she sees all that she can reach" {
  for here in grid.all_spots.filter(spot => plan.terrain(spot).is_walkable) {
    expect here.within_reach().all(spot => can_see(here, spot))
  }
}

// The clear squares that light could spread to, if it went sideways or up and down, and always away
// from `from`. It can't squeeze between two walls that meet at a corner.
fn lit_from(from: Spot) -> List<Spot> {
  var lit: List<Spot> = [from], done = 0
  while lit.get(done) is some(spot) {
    done += 1
    for next in grid.Direction.all.filter_map(direction => spot.next(direction)) {
      is_onward = from.distance(spot) < from.distance(next) <= 9
      if is_onward and plan.terrain(next).is_clear { lit.push_unique(next) }
    }
  }

  lit
}

test "from nowhere in town does she see round a corner or through a crack" {
  for here in grid.all_spots.filter(spot => plan.terrain(spot).is_walkable) {
    lit = lit_from(here)
    unlit = grid.all_spots.filter(spot => can_see(here, spot)).filter(spot => {
      if plan.terrain(spot).is_clear {
        not lit.has(spot)
      } else {
        not lit.any(near => near.reaches(spot))
      }
    })

    expect (here, unlit.filter(spot => not here.reaches(spot))) == (here, [])
  }
}

test "walls, hedges and the attic's hatch block her view, and nothing else does" {
  expect plan.Terrain.all.filter(kind => not kind.is_clear) == [:ladder, :wall, :hedge]
}
