// Everyone who walks the town. The movers go everywhere together, so they count as one.

pub table Role | title: Str {
  collector    | "the trash collector"
  gardener     | "the gardener"
  clerk        | "the bank clerk"
  movers       | "the movers"
}

pub type Person = lodger | worker(Role)

pub const head_count = 5

// The person's position in a list that has an item for each.
pub fn Person.index(self) -> Int {
  claim 0 <= result < head_count

  match self {
    :lodger => 0
    :worker(role) => 1 + Int(role)
  }
}
