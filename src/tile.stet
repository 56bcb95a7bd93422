// Everything about a square that can change.
import ./grid { Direction }
import ./people { Role }
import ./slips { Slip }
import ./things { Kind, Thing }

pub type Note = leave_open | prune | this_way(Direction)

pub data Tile {
  things: List<Thing> = [],
  note: Note? = none,
  slips: List<Slip> = [],
  has_brambles: Bool = false,
  is_wedged: Bool = false,
  // Whether each role has walked here since Sunday.
  footprints: [Bool; 4] = [false; 4],
}

// A gate can't swing shut on a wedge, or on anything that's lying in it.
pub fn Tile.is_propped(self) -> Bool { @is_wedged or not @things.is_empty() }

pub fn Tile.walkers(self) -> List<Role> { Role.all.filter(role => @footprints[Int(role)]) }

pub fn Tile.has(self, kind: Kind) -> Bool { @things.any(thing => thing.kind == kind) }
