// The street plan: all that never changes, and that every worker knows by heart.
import ./grid { Spot }
import ./people { Person, Role }

pub table Terrain | symbol: u8 | is_walkable: Bool | is_clear: Bool | title: Str {
  street          | '.'        | true              | true           | "paving"
  grass           | ','        | true              | true           | "grass"
  yard            | ';'        | true              | true           | "bare earth"
  floor           | '_'        | true              | true           | "floorboards"
  stage           | '='        | true              | true           | "the stage"
  stairs          | 's'        | true              | true           | "the garden stairs"
  ladder          | 'H'        | true              | false          | "a ladder"
  bench           | 'b'        | true              | true           | "a bench"
  gate            | 'G'        | true              | true           | "a gate"
  wall            | '#'        | false             | false          | "a wall"
  hedge           | '%'        | false             | false          | "a hedge"
  tree            | 'T'        | false             | true           | "a tree"
  fence           | '+'        | false             | true           | "a fence"
  window          | 'o'        | false             | true           | "a window"
  water           | '~'        | false             | true           | "the pond"
  flowers         | '*'        | false             | true           | "a flower bed"
  heap            | '^'        | false             | true           | "a heap of trash"
  counter         | 'c'        | false             | true           | "the counter"
  bed             | 'B'        | false             | true           | "your bed"
  machine         | 'M'        | false             | true           | "the time machine"
}

const drawing: [Str; grid.rows] = [
  "#######%%%%%%%,T,##########,T,++++++++++",
  "#M___B#%%%,,T%,,,#____#___#,,,+^;;;;;^^+",
  "#_____Gsss,,,%,,,#____G___o,,,+;;;;;;;^+",
  "###H###%%%,,*%T,,#_cc_#___#,,T+;;;;;;;;+",
  "#_____#*,,,,*%,,,#____#####,,,+^;;;;;;;+",
  "#o#G###++++G++,,,#oGo######,,,++++G+++++",
  "........................................",
  "........................................",
  "+++;;+++,%%%%%.%%%%%%%%.%%%%%%++++G+++++",
  "+;;;;;;+,%T,,,.,,*,*,,,.,,,,,%*,,,.,,,*+",
  "+;;;;;;+,%,,,,..........,,T,,%,,,,.,,,*+",
  "########,%,,,,.,,,,,,,,.,,,,,,,,,,.,,,,+",
  ",,T,,,,,,%===,.,,~~~~,,.,**,,%,T,,.,,T,+",
  "#####_##,%===..,~~~~~~,.,,,,,%##o####o##",
  "#______#,%===,,,~~~~~,,.b,,,,%##########",
  "#______o,%,,,*,,,~~,,,,,,,,T,%##########",
  "########T%%%%%%%%%%%%%%%%%%%%%##########",
]

fn drawn_at(spot: Spot) -> Terrain {
  symbol = drawing[spot.y][spot.x]
  Terrain.all.first_where(kind => kind.symbol == symbol)
    else panic("the drawing has a stray symbol")
}

const terrains: List<Terrain> = grid.all_spots.map(spot => drawn_at(spot))

pub fn terrain(spot: Spot) -> Terrain { terrains[spot.index()] }

// Every gate and door swings shut and locks itself. It opens for the one who has its key, and for
// anyone who comes from `inside`, so nobody can be locked in.
pub table Gate | spot: Spot  | inside: Spot | key_holder: Person  | title: Str {
  attic        | Spot(6, 2)  | Spot(5, 2)   | :lodger             | "the attic door"
  front        | Spot(3, 5)  | Spot(3, 4)   | :lodger             | "the front door"
  garden       | Spot(11, 5) | Spot(11, 4)  | :lodger             | "the garden gate"
  bank         | Spot(19, 5) | Spot(19, 4)  | :worker(:clerk)     | "the bank door"
  vault        | Spot(22, 2) | Spot(23, 2)  | :worker(:clerk)     | "the vault door"
  dump         | Spot(34, 5) | Spot(34, 4)  | :worker(:collector) | "the dump gate"
  number_six   | Spot(34, 8) | Spot(34, 9)  | :worker(:movers)    | "the gate of No. 6"
}

pub fn gate_at(spot: Spot) -> Gate? { Gate.all.first_where(gate => gate.spot == spot) }

// What a box's label can say. A box has arrived once it's within reach of `spot`.
pub table Address | spot: Spot   | title: Str {
  attic           | Spot(3, 1)   | "No. 9, ATTIC"
  number_six      | Spot(34, 10) | "No. 6"
  bank            | Spot(21, 6)  | "BANK STEPS"
  bandstand       | Spot(11, 13) | "BANDSTAND"
  depot           | Spot(3, 10)  | "DEPOT"
  dump            | Spot(34, 2)  | "DUMP"
}

pub const bedside = Spot(4, 1)
pub const vault = Spot(24, 2)
pub const gnome_home = Spot(18, 9)
pub const top_stair = Spot(7, 2)
pub const hedge_gap = Spot(29, 11)

pub table district(x: grid.Column, y: grid.Row) -> Str {
  0..=6   | 0..=5  => "No. 9"
  7..=13  | 0..=5  => "the garden"
  17..=26 | 0..=5  => "the bank"
  30..=39 | 0..=5  => "the dump"
  _       | 0..=7  => "the street"
  0..=7   | 8..=11 => "the depot"
  0..=8   | _      => "the chapel"
  9..=29  | _      => "the park"
  _       | _      => "No. 6"
}

// Where each worker comes into town, and leaves it.
pub table entrance(role: Role) -> Spot {
  :collector => Spot(39, 7)
  :gardener  => Spot(0, 6)
  :clerk     => Spot(39, 6)
  :movers    => Spot(0, 7)
}

expect drawing.all(row => row.size == grid.columns)

test "the drawing and the table agree on where the gates are" {
  for spot in grid.all_spots {
    expect (terrain(spot) is :gate) == (gate_at(spot) is not none)
  }
}

test "each gate's inside is the ground next to it" {
  gate = each(Gate.all)
  expect gate.spot.distance(gate.inside) == 1 and terrain(gate.inside).is_walkable
}

test "nobody can reach through the corner of a wall" {
  for here in grid.all_spots.filter(spot => terrain(spot).is_walkable) {
    for there in here.within_reach().filter(spot => terrain(spot).is_walkable) {
      expect terrain(Spot(here.x, there.y)).is_walkable
        or terrain(Spot(there.x, here.y)).is_walkable
    }
  }
}
