// Where the lodger copies out each slip that she reads, and so pieces the routines together.
import bytes { Bytes }
import ./grid { Spot }
import ./people { Role }
import ./slips { Slip }
import ./tile { Tile }

// `monday` counts from the first one of the game.
pub data Entry { monday: Int, spot: Spot, slip: Slip }

pub type Journal { entries: List<Entry> = [] }

pub Journal is Bytes

pub fn Journal.new() -> Journal { Journal {} }

pub spec fn Journal.lists(self, monday: Int, spot: Spot, slip: Slip) -> Bool {
  @entries.has(Entry { monday, spot, slip })
}

pub fn Journal.has_any(self, matches: fn(Slip) -> Bool) -> Bool {
  @entries.any(entry => matches(entry.slip))
}

// What she remembers reading of the slips that one Monday left.
pub type Recollection { journal: read Journal, monday: Int }

pub fn Journal.recollection(self, monday: Int) -> Recollection {
  Recollection { journal: self, monday }
}

pub spec fn Recollection.has(self, spot: Spot, slip: Slip) -> Bool {
  @journal.lists(@monday, spot, slip)
}

pub spec fn Recollection.has_heading(self, spot: Spot, slip: Slip) -> Bool {
  any entry in @journal.entries {
    entry.monday == @monday
      and entry.spot == spot
      and entry.slip.author == slip.author
      and entry.slip.minute == slip.minute
  }
}

// A slip on `spot`, as she knows it from its heading alone.
pub fn Recollection.recall(self, spot: Spot, slip: Slip) -> Slip {
  entry = @journal.entries.first_where(known => {
    known.monday == @monday and known.spot == spot and known.slip.has_same_heading(slip)
  })

  entry?.slip else slip.unread()
}

// `at_hand` has the squares within her reach.
pub fn Journal.read_slips(edit self, at_hand: [(Spot, Tile)], monday: Int) {
  // She copies out every slip there under this Monday, loses none that she had, and adds no others.
  claim every any_monday: Int, spot: Spot, slip: Slip {
    if lies_on(at_hand, spot, slip) {
      @lists(any_monday, spot, slip) == (any_monday == monday)
    } else {
      @lists(any_monday, spot, slip) == (old self).lists(any_monday, spot, slip)
    }
  }

  claim every any_monday: Int, spot: Spot, slip: Slip {
    if every (place, _) in at_hand { place != spot } {
      @recollection(any_monday).recall(spot, slip)
        == (old self).recollection(any_monday).recall(spot, slip)
    }
  }

  for (place, tile) in at_hand { @copy_out(tile.slips, place, monday) }
}

spec fn lies_on(squares: [(Spot, Tile)], spot: Spot, slip: Slip) -> Bool {
  any (place, tile) in squares { place == spot and tile.slips.has(slip) }
}

// A slip that turns up week after week is kept only once.
fn Journal.copy_out(edit self, slips: [Slip], place: Spot, monday: Int) {
  claim every any_monday: Int, spot: Spot, slip: Slip {
    if spot == place and slips.has(slip) {
      @lists(any_monday, spot, slip) == (any_monday == monday)
    } else {
      @lists(any_monday, spot, slip) == (old self).lists(any_monday, spot, slip)
    }
  }

  claim every any_monday: Int, spot: Spot, slip: Slip {
    if spot != place {
      @recollection(any_monday).recall(spot, slip)
        == (old self).recollection(any_monday).recall(spot, slip)
    }
  }

  @entries.retain(known => not (known.spot == place and slips.has(known.slip)))
  @entries.append(slips.map(slip => Entry { monday, spot: place, slip }))
}

// One worker's slips in the order of his day, with the latest Monday first.
pub fn Journal.page(self, role: Role) -> List<Entry> {
  claim every entry: Entry {
    result.has(entry) == (@entries.has(entry) and entry.slip.author == role)
  }

  claim every index in 1..result.size {
    (above, below) = (result[index - 1], result[index])
    above.monday > below.monday
      or (above.monday == below.monday and above.slip.minute <= below.slip.minute)
  }

  @entries
    .filter(entry => entry.slip.author == role)
    .sorted_by(entry => (-entry.monday, entry.slip.minute))
}
