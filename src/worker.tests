import ./game { Game }
import ./plan { Address, Gate }
import ./player { is_at, move, relabel, remarks_at, whereabouts }

// Where someone who comes from the doorstep first has the garden gate within reach.
const by_garden_gate = Spot(10, 6)

test "left alone, Monday tidies the street and touches nothing else" {
  var game = Game.new()
  game.sleep()
  expect is_at(game, :brick, :dump) and is_at(game, :trunk, :number_six)
  expect plan.gnome_home.reaches(whereabouts(game, :gnome))
  for kind in [Kind.crate, :piano, :boot, :ticket, :hatbox] {
    expect whereabouts(game, kind) == whereabouts(Game.new(), kind)
  }
}

test "the collector takes trash beside his path, and misses it one square further" {
  (spot, is_taken) = each((Spot(28, 5), true), (Spot(28, 4), false))
  var game = Game.new()
  move(edit game, :brick, spot)
  game.sleep()
  expect is_at(game, :brick, :dump) == is_taken
  expect remarks_at(game, spot).has(:took(:brick)) == is_taken
}

test "a box goes where its label says" {
  address = each(Address.number_six, :bank, :bandstand, :depot, :dump)
  var game = Game.new()
  relabel(edit game, :trunk, address)
  game.sleep()
  expect is_at(game, :trunk, address)
}

test "the movers turn back at a locked gate, and say so there" {
  var game = Game.new()
  relabel(edit game, :trunk, :attic)
  game.sleep()
  expect is_at(game, :trunk, :depot) and remarks_at(game, by_garden_gate) == [:no_way(:trunk)]
}

test "a prop that's taken in the morning is no use to the movers" {
  var game = Game.new()
  relabel(edit game, :trunk, :attic)
  move(edit game, each(Kind.brick, :gnome), Gate.garden.spot)
  game.sleep()
  expect remarks_at(game, by_garden_gate) == [:no_way(:trunk)]
}
