// How a square on her map differs from the same square on Sunday's.
import ./chart { is_seen_to_differ, are_same_but_for_wording }
import ./details { Detail, is_on }
import ./grid { Spot }
import ./slips { Slip }
import ./tile { Tile }

pub data Changes {
  gone: List<Detail>,
  added: List<Detail>,
  reworded: List<Slip>,
  // Whether what was there both times lies in another order.
  is_reordered: Bool,
  unchanged: List<Detail>,
}

pub fn between(spot: Spot, before: Tile, now: Tile) -> Changes {
  // What's gone and what's new are exactly that.
  claim every detail: Detail {
    (was_there, is_there) = (is_on(detail, spot, before), is_on(detail, spot, now))
    result.gone.has(detail) == (was_there and not is_there)
      and result.added.has(detail) == (is_there and not was_there)
  }

  // A wording counts only if she read both slips.
  claim every slip: Slip {
    result.reworded.has(slip)
      == (now.slips.has(slip) and slip.remark is not :unread and any was in before.slips {
        was.author == slip.author
          and was.minute == slip.minute
          and was.remark != slip.remark
          and was.remark is not :unread
      })
  }

  // She's never sent to a marked square to be told nothing.
  claim if is_seen_to_differ(before, now) {
    result.gone.size + result.added.size + result.reworded.size > 0 or result.is_reordered
  }

  (had, has) = (details.on(spot, before), details.on(spot, now))
  kept = has.filter(detail => had.has(detail))
  reworded = now.slips.filter(slip => before.slips.any(was => slip.is_rewording_of(was)))

  // If no detail differs, then only a slip's wording can.
  prove if had == has { are_same_but_for_wording(before, now) } by {
    details.are_complete(spot, before, now)
  }

  Changes {
    gone: had.filter(detail => not has.has(detail)),
    added: has.filter(detail => not had.has(detail)),
    reworded,
    is_reordered: kept != had.filter(detail => has.has(detail)),
    unchanged: kept.filter(detail => not reworded.any(slip => detail == :slip(slip.unread()))),
  }
}
