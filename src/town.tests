const everyone: [Person; 5] = [
  :lodger,
  :worker(:collector),
  :worker(:gardener),
  :worker(:clerk),
  :worker(:movers),
]

fn town_with(person: Person, spot: Spot) -> Town {
  var town = Town.new()
  town.bodies[person.index()].spot = spot
  town
}

test "walls, brambles and the edge of town stop everyone" {
  person = each(everyone)
  (spot, refusal) = each(
    (Spot(1, 2), Refusal.blocked(:solid)),
    (Spot(8, 2), Refusal.blocked(:brambles)),
    (Spot(0, 6), Refusal.edge_of_town),
  )
  var town = town_with(person, spot)
  expect town.act(person, :step(:west)) fails found and found == refusal
}

test "only the collector can open the dump gate from the street" {
  person = each(everyone)
  var town = town_with(person, Spot(34, 6))
  if person is :worker(:collector) {
    town.act(person, :step(:north))
  } else {
    expect town.act(person, :step(:north)) fails :blocked(:locked(:dump))
  }
}

test "anyone can walk out of the dump" {
  person = each(everyone)
  var town = town_with(person, Spot(34, 4))
  for _ in 0..2 { town.act(person, :step(:south)) }
  expect town.body(person).spot == Spot(34, 6)
}
