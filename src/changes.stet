// How a square on her map differs from the same square on Sunday's.
import ./details { Detail }
import ./grid { Spot }
import ./slips { Slip }
import ./tile { Tile }

pub data Changes {
  gone: List<Detail>,
  added: List<Detail>,
  reworded: List<Slip>,
  // Whether what was there both times lies in another order.
  is_reordered: Bool,
  unchanged: List<Detail>,
}

pub fn between(spot: Spot, before: Tile, now: Tile) -> Changes {
  (had, has) = (details.on(spot, before), details.on(spot, now))
  kept = has.filter(detail => had.has(detail))
  reworded = now.slips.filter(slip => {
    before.slips.any(was => was.looks_like(slip) and was.is_told_from(slip))
  })

  Changes {
    gone: had.filter(detail => not has.has(detail)),
    added: has.filter(detail => not had.has(detail)),
    reworded,
    is_reordered: kept != had.filter(detail => has.has(detail)),
    unchanged: kept.filter(detail => not reworded.any(slip => detail == :slip(slip.unread()))),
  }
}
