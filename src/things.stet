// What can be carried around town. There's one of each kind.
import ./plan { Address }

pub table Kind | title: Str         | is_heavy: Bool {
  crate        | "the crate"        | true
  trunk        | "the trunk"        | true
  piano        | "the piano"        | true
  hatbox       | "the hatbox"       | false
  brick        | "the brick"        | false
  boot         | "the old boot"     | false
  gnome        | "the gnome"        | false
  ticket       | "the claim ticket" | false
}

// Only boxes have labels.
pub data Thing { kind: Kind, label: Address? = none }
