// Everything about a square that can change.
import ./things { Thing }

pub data Tile { things: List<Thing> = [], has_brambles: Bool = false }

// A gate can't swing shut on anything that's lying in it.
pub fn Tile.is_propped(self) -> Bool { not @things.is_empty() }
