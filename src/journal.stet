// Where the lodger copies out each slip that she reads, and so pieces the routines together.
import ./chart { Chart }
import ./grid { Spot }
import ./people { Role }
import ./slips { Slip }

// `monday` counts from the first one of the game.
pub data Entry { monday: Int, spot: Spot, slip: Slip }

pub type Journal { entries: List<Entry> = [] }

pub fn Journal.new() -> Journal { Journal {} }

// A slip that turns up week after week is kept only once.
pub fn Journal.read_slips(edit self, chart: Chart, here: Spot, monday: Int) {
  for spot in here.within_reach() {
    tile = chart.last_seen(spot) else panic("she sees all that she can reach")
    for slip in tile.slips {
      @entries.retain(
        known => (known.spot, known.slip.author, known.slip.remark)
          != (spot, slip.author, slip.remark)
      )
      @entries.push(Entry { monday, spot, slip })
    }
  }
}

// One worker's slips in the order of his day, with the latest Monday first.
pub fn Journal.page(self, role: Role) -> List<Entry> {
  @entries
    .filter(entry => entry.slip.author == role)
    .sorted_by(entry => (-entry.monday, entry.slip.minute))
}
