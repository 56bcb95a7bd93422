// Where the lodger copies out each slip that she reads, and so pieces the routines together.
import bytes { Bytes }
import ./chart { Chart }
import ./grid { Spot }
import ./people { Role }
import ./slips { Slip }

// `monday` counts from the first one of the game.
pub data Entry { monday: Int, spot: Spot, slip: Slip }

pub type Journal { entries: List<Entry> = [] }

pub Journal is Bytes

pub fn Journal.new() -> Journal { Journal {} }

spec fn Journal.has(self, spot: Spot, slip: Slip) -> Bool {
  any entry in @entries { entry.spot == spot and entry.slip == slip }
}

pub fn Journal.read_slips(edit self, chart: Chart, here: Spot, monday: Int) {
  // She copies out every slip within reach, loses none that she had, and adds no others.
  claim every spot: Spot, slip: Slip {
    @has(spot, slip)
      == ((old self).has(spot, slip)
        or (here.reaches(spot) and chart.last_seen(spot) is some(tile) and tile.slips.has(slip)))
  }

  nearby = here.within_reach()
  for done, near in nearby {
    invariant every spot: Spot, slip: Slip {
      @has(spot, slip)
        == ((old self).has(spot, slip)
          or (nearby[..done].has(spot)
            and chart.last_seen(spot) is some(tile)
            and tile.slips.has(slip)))
    }

    tile = chart.last_seen(near) else panic("she sees all that she can reach")
    @copy_out(tile.slips, near, monday)
  }
}

// A slip that turns up week after week is kept only once.
fn Journal.copy_out(edit self, slips: [Slip], place: Spot, monday: Int) {
  claim every spot: Spot, slip: Slip {
    @has(spot, slip) == ((old self).has(spot, slip) or (spot == place and slips.has(slip)))
  }

  @entries.retain(known => not (known.spot == place and slips.has(known.slip)))
  @entries.append(slips.map(slip => Entry { monday, spot: place, slip }))
}

// One worker's slips in the order of his day, with the latest Monday first.
pub fn Journal.page(self, role: Role) -> List<Entry> {
  claim every entry: Entry {
    result.has(entry) == (@entries.has(entry) and entry.slip.author == role)
  }

  claim every index in 1..result.size {
    (above, below) = (result[index - 1], result[index])
    above.monday > below.monday
      or (above.monday == below.monday and above.slip.minute <= below.slip.minute)
  }

  @entries
    .filter(entry => entry.slip.author == role)
    .sorted_by(entry => (-entry.monday, entry.slip.minute))
}
