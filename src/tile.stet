// Everything about a square that can change.
import ./people { Role }
import ./slips { Slip }
import ./things { Thing }

pub data Tile {
  things: List<Thing> = [],
  slips: List<Slip> = [],
  has_brambles: Bool = false,
  // Whether each role has walked here since Sunday.
  footprints: [Bool; 4] = [false; 4],
}

// A gate can't swing shut on anything that's lying in it.
pub fn Tile.is_propped(self) -> Bool { not @things.is_empty() }

pub fn Tile.walkers(self) -> List<Role> { Role.all.filter(role => @footprints[Int(role)]) }
