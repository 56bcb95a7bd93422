// Everything about a square that can change.

pub data Tile { has_brambles: Bool = false }
