const everyone: [Person; 5] = [
  :lodger,
  :worker(:collector),
  :worker(:gardener),
  :worker(:clerk),
  :worker(:movers),
]

fn town_with(person: Person, spot: Spot) -> Town {
  var town = Town.new()
  town.bodies[person.index()].spot = spot
  town
}

test "walls, brambles and the edge of town stop everyone" {
  person = each(everyone)
  (spot, refusal) = each(
    (Spot(1, 2), Refusal.blocked(:solid)),
    (Spot(8, 2), Refusal.blocked(:brambles)),
    (Spot(0, 6), Refusal.edge_of_town),
  )
  var town = town_with(person, spot)
  expect town.act(person, :step(:west)) fails found and found == refusal
}

test "only the collector can open the dump gate from the street" {
  person = each(everyone)
  var town = town_with(person, Spot(34, 6))
  if person is :worker(:collector) {
    town.act(person, :step(:north))
  } else {
    expect town.act(person, :step(:north)) fails :blocked(:locked(:dump))
  }
}

test "anyone can walk out of the dump" {
  person = each(everyone)
  var town = town_with(person, Spot(34, 4))
  for _ in 0..2 { town.act(person, :step(:south)) }
  expect town.body(person).spot == Spot(34, 6)
}

// Moves a thing from wherever it lies, without anyone carrying it.
fn Town.plant(edit self, kind: Kind, spot: Spot) {
  from = @tiles.find_where(tile => tile.has(kind)) else panic("it's being carried")
  position = @tiles[from].things.find_where(thing => thing.kind == kind) else panic("it was there")
  thing = @tiles[from].things.remove(position)
  @tiles[spot.index()].things.push(thing)
}

test "a propped gate lets anyone in, until the prop is taken" {
  mover = Person.worker(:movers)
  var town = town_with(mover, Spot(11, 6))
  town.plant(each(Kind.all), Gate.garden.spot)
  town.act(mover, :step(:north))
  town.act(mover, :step(:south))
  town.act(mover, :pick_up(Gate.garden.spot, town.at(Gate.garden.spot).things[0].kind))
  expect town.act(mover, :step(:north)) fails :blocked(:locked(:garden))
}

test "a locked gate can't be propped from the street" {
  var town = town_with(:lodger, Spot(34, 6))
  town.plant(:brick, Spot(34, 6))
  town.act(:lodger, :pick_up(Spot(34, 6), :brick))
  expect town.act(:lodger, :put_down(Gate.dump.spot)) fails :no_room
}

test "she can relabel the trunk, but not lift it" {
  var town = town_with(:lodger, Spot(4, 7))
  expect town.act(:lodger, :pick_up(Spot(5, 6), :trunk)) fails :too_heavy
  town.act(:lodger, :relabel(Spot(5, 6), :trunk, :dump))
  expect town.at(Spot(5, 6)).things == [Thing { kind: :trunk, label: :dump }]
}

test "hands hold one thing, and only a box takes a label" {
  var town = town_with(:lodger, Spot(8, 7))
  town.plant(:boot, Spot(8, 6))
  expect town.act(:lodger, :relabel(Spot(8, 7), :brick, :attic)) fails :not_there
  town.act(:lodger, :pick_up(Spot(8, 7), :brick))
  expect town.act(:lodger, :pick_up(Spot(8, 6), :boot)) fails :hands_full
}

test "a heavy load won't go up the ladder" {
  mover = Person.worker(:movers)
  var town = town_with(mover, Spot(3, 4))
  town.plant(:crate, Spot(3, 4))
  town.act(mover, :pick_up(Spot(3, 4), :crate))
  expect town.act(mover, :step(:north)) fails :blocked(:too_steep)
}

test "a thing keeps its label when it's picked up, carried and set down" {
  (mover, kind) = (Person.worker(:movers), each(Kind.all))
  var town = town_with(mover, Spot(20, 7))
  town.plant(kind, Spot(20, 7))
  town.act(mover, :pick_up(Spot(20, 7), kind))
  town.act(mover, :step(:east))
  town.act(mover, :put_down(Spot(22, 7)))
  expect town.at(Spot(22, 7)).things == [Thing { kind, label: first_place(kind).1 }]
}
