import ./game { Game }
import ./plan { Address, Gate }
import ./player { is_at, move, pin, relabel, remarks_at, whereabouts }

// Where someone who comes from the doorstep first has the garden gate within reach.
const by_garden_gate = Spot(10, 6)

test "left alone, Monday tidies the street and touches nothing else" {
  var game = Game.new()
  game.sleep()
  expect is_at(game, :brick, :dump) and is_at(game, :trunk, :number_six)
  expect plan.gnome_home.reaches(whereabouts(game, :gnome))
  for kind in [Kind.crate, :piano, :boot, :ticket, :hatbox] {
    expect whereabouts(game, kind) == whereabouts(Game.new(), kind)
  }
}

test "the collector takes trash beside his path, and misses it one square further" {
  (spot, is_taken) = each((Spot(28, 5), true), (Spot(28, 4), false))
  var game = Game.new()
  move(edit game, :brick, spot)
  game.sleep()
  expect is_at(game, :brick, :dump) == is_taken
  expect remarks_at(game, spot).has(:took(:brick)) == is_taken
}

test "a box goes where its label says" {
  address = each(Address.number_six, :bank, :bandstand, :depot, :dump)
  var game = Game.new()
  relabel(edit game, :trunk, address)
  game.sleep()
  expect is_at(game, :trunk, address)
}

test "the movers turn back at a locked gate, and say so there" {
  var game = Game.new()
  relabel(edit game, :trunk, :attic)
  game.sleep()
  expect is_at(game, :trunk, :depot) and remarks_at(game, by_garden_gate) == [:no_way(:trunk)]
}

test "a prop that's taken in the morning is no use to the movers" {
  var game = Game.new()
  relabel(edit game, :trunk, :attic)
  move(edit game, each(Kind.brick, :gnome), Gate.garden.spot)
  game.sleep()
  expect remarks_at(game, by_garden_gate) == [:no_way(:trunk)]
}

test "the collector wedges his own gate when asked, and no other" {
  var game = Game.new()
  pin(edit game, Spot(33, 6), :leave_open)
  pin(edit game, Spot(19, 6), :leave_open)
  game.sleep()
  expect Gate.all.filter(gate => game.town.at(gate.spot).is_wedged) == [:dump]

  // The gardener turns off before the bank.
  expect remarks_at(game, Spot(19, 6)) == [:puzzled, :declined(:leave_open), :declined(:leave_open)]
}

test "the gardener prunes for a note on his round, and not for one that he never passes" {
  var game = Game.new()
  pin(edit game, Spot(28, 12), :prune)
  pin(edit game, Spot(8, 2), :prune)
  game.sleep()
  expect not game.town.at(plan.hedge_gap).has_brambles
  expect game.town.at(plan.top_stair).has_brambles and remarks_at(game, Spot(8, 2)).is_empty()
}

test "arrows lead the gardener to the stairs, if the gate is still propped when he comes" {
  (prop, is_pruned) = each((Kind.gnome, true), (Kind.brick, false))
  var game = Game.new()
  move(edit game, prop, Gate.garden.spot)
  pin(edit game, Spot(11, 6), :this_way(:north))
  pin(edit game, Spot(11, 2), :this_way(:west))
  pin(edit game, Spot(8, 2), :prune)
  game.sleep()
  expect game.town.at(plan.top_stair).has_brambles != is_pruned
}

test "a ring of arrows is walked only once" {
  var game = Game.new()
  pin(edit game, Spot(15, 6), :this_way(:east))
  pin(edit game, Spot(20, 6), :this_way(:west))
  game.sleep()
  expect remarks_at(game, Spot(0, 6)) == List.filled(4, Remark.followed_arrow)
  expect is_at(game, :trunk, :number_six)
}

test "the ticket reaches the clerk on his bench, but is swept from the bank's door" {
  (spot, is_redeemed) = each((Spot(24, 14), true), (Spot(19, 6), false))
  var game = Game.new()
  pin(edit game, Spot(34, 6), :leave_open)
  game.sleep()
  move(edit game, :ticket, spot)
  game.sleep()
  expect is_at(game, :crate, :number_six) == is_redeemed
  expect is_at(game, :ticket, :dump) != is_redeemed
}
