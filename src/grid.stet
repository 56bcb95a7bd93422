// The squares that the town is laid out on.

pub const columns = 40
pub const rows = 17
pub const area = columns * rows

pub type Column = Int where 0 <= it < columns
pub type Row = Int where 0 <= it < rows
pub type Index = Int where 0 <= it < area

pub data Spot { x: Column, y: Row }

pub table Direction | dx: Int | dy: Int {
  north             | 0       | -1
  south             | 0       | 1
  west              | -1      | 0
  east              | 1       | 0
}

pub fn Spot.new(x: Column, y: Row) -> Spot { Spot { x, y } }

// The spot's position in a list that has an item for each square, in reading order.
pub fn Spot.index(self) -> Index { @y * columns + @x }

pub fn spot_at(index: Index) -> Spot {
  claim result.index() == index

  Spot(index % columns, index / columns)
}

// No two squares share an index.
claim every spot: Spot { spot_at(spot.index()) == spot }

pub const all_spots: List<Spot> = List.filled_by(area, index => spot_at(index))

pub proof fn all_spots_is_complete() {
  claim every spot: Spot { all_spots.has(spot) }
  prove every spot: Spot { all_spots[spot.index()] == spot }
}

// Returns none past the edge of town.
pub fn Spot.shifted(self, dx: Int, dy: Int) -> Spot? {
  Spot(try Column.of(@x + dx), try Row.of(@y + dy))
}

pub fn Spot.next(self, direction: Direction) -> Spot? { @shifted(direction.dx, direction.dy) }

// Stops at the edge of town.
pub fn Spot.toward(self, direction: Direction, squares: u8) -> Spot {
  Spot(
    (@x + direction.dx * squares).clamp(0, columns - 1),
    (@y + direction.dy * squares).clamp(0, rows - 1),
  )
}

// The number of steps between two spots, if nothing is in the way.
pub fn Spot.distance(self, other: Spot) -> Int { (@x - other.x).abs() + (@y - other.y).abs() }

// Someone can reach their own square and the eight around it.
pub fn Spot.reaches(self, other: Spot) -> Bool {
  claim result == (max((@x - other.x).abs(), (@y - other.y).abs()) <= 1)

  -1 <= @x - other.x <= 1 and -1 <= @y - other.y <= 1
}

const nearest_first = [(0, 0), (0, -1), (-1, 0), (1, 0), (0, 1), (-1, -1), (1, -1), (-1, 1), (1, 1)]

// The spots that can be reached from this one, nearest first.
pub fn Spot.within_reach(self) -> List<Spot> {
  claim every spot in result { @reaches(spot) }
  claim every spot: Spot {
    if @reaches(spot) { result.has(spot) }
  }

  nearest_first.filter_map(((dx, dy)) => @shifted(dx, dy))
}

expect Spot(0, 0).next(:west) is none
expect Spot(0, 0).next(:south) == Spot(0, 1)

test "within_reach lists every spot in reach, once" (here: Spot) {
  expect here.within_reach().sorted_by(spot => spot.index())
    == all_spots.filter(spot => here.reaches(spot))
}
