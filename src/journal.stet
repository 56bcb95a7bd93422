// Where the lodger copies out each slip that she reads, and so pieces the routines together.
import ./chart { Chart }
import ./grid { Spot }
import ./people { Role }
import ./slips { Slip }

// `monday` counts from the first one of the game.
pub data Entry { monday: Int, spot: Spot, slip: Slip }

pub type Journal { entries: List<Entry> = [] }

pub fn Journal.new() -> Journal { Journal {} }

spec fn Journal.has(self, spot: Spot, slip: Slip) -> Bool {
  any entry in @entries { entry.spot == spot and entry.slip == slip }
}

// A slip that turns up week after week is kept only once.
pub fn Journal.read_slips(edit self, chart: Chart, here: Spot, monday: Int) {
  // She copies out every slip within reach, loses none that she had, and adds no others.
  claim every spot: Spot, slip: Slip {
    @has(spot, slip)
      == ((old self).has(spot, slip)
        or (here.reaches(spot) and chart.last_seen(spot) is some(tile) and tile.slips.has(slip)))
  }

  for spot in here.within_reach() {
    tile = chart.last_seen(spot) else panic("she sees all that she can reach")
    for slip in tile.slips {
      @entries.retain(
        known => (known.spot, known.slip.author, known.slip.remark)
          != (spot, slip.author, slip.remark)
      )
      @entries.push(Entry { monday, spot, slip })
    }
  }
}

// One worker's slips in the order of his day, with the latest Monday first.
pub fn Journal.page(self, role: Role) -> List<Entry> {
  claim every entry: Entry {
    result.has(entry) == (@entries.has(entry) and entry.slip.author == role)
  }

  @entries
    .filter(entry => entry.slip.author == role)
    .sorted_by(entry => (-entry.monday, entry.slip.minute))
}
