// The lodger's map: each square as she last saw it, and as the map had it on Sunday night.
import bytes { Bytes }
import ./grid { Spot }
import ./journal { Recollection }
import ./sight
import ./slips { Slip }
import ./tile { Tile }
import ./town { Town }

// A square that she has never seen is none.
type Sheet = List<Tile?> where it.size == grid.area

pub type Chart { latest: Sheet, sunday: Sheet }
  // The map never forgets a square.
  claim every index in 0..grid.area { @sunday[index] is none or @latest[index] is not none }

pub Chart is Bytes

pub fn Chart.new() -> Chart {
  claim every spot: Spot {
    result.last_seen(spot) is none and not result.is_marked(spot)
  }

  blank: List<Tile?> = List.filled(grid.area, none)
  Chart { latest: blank, sunday: blank }
}

pub fn Chart.last_seen(self, spot: Spot) -> Tile? { @latest[spot.index()] }

pub fn Chart.on_sunday(self, spot: Spot) -> Tile? { @sunday[spot.index()] }

// Whether two sightings of a square show a difference.
pub spec fn is_seen_to_differ(before: Tile, now: Tile) -> Bool {
  Tile { ..before, slips: now.slips } != now or have_slips_changed_spec(before.slips, now.slips)
}

// What `have_slips_changed` has to return. A slip's wording counts only if she read it both times.
spec fn have_slips_changed_spec(before: [Slip], now: [Slip]) -> Bool {
  before.size != now.size or any index in 0..now.size {
    (was, slip) = (before[index], now[index])
    was.author != slip.author
      or was.minute != slip.minute
      or (was.remark != slip.remark and was.remark is not :unread and slip.remark is not :unread)
  }
}

pub fn Chart.is_marked(self, spot: Spot) -> Bool {
  claim result
    == (@on_sunday(spot) is some(before)
      and @last_seen(spot) is some(now)
      and is_seen_to_differ(before, now))

  (some(before), some(now)) = (@on_sunday(spot), @last_seen(spot)) else return false
  before.footprints != now.footprints or @has_bright_mark(spot)
}

// A mark is bright if more than footprints have changed, and is otherwise quiet.
pub fn Chart.has_bright_mark(self, spot: Spot) -> Bool {
  claim result
    == (@on_sunday(spot) is some(before)
      and @last_seen(spot) is some(now)
      and (before.things != now.things
        or before.note != now.note
        or have_slips_changed_spec(before.slips, now.slips)
        or before.has_brambles != now.has_brambles
        or before.is_wedged != now.is_wedged))

  // A mark that's left quiet hides nothing but footprints.
  claim if not result and @on_sunday(spot) is some(before) and @last_seen(spot) is some(now) {
    not is_seen_to_differ(Tile { ..before, footprints: now.footprints }, now)
  }

  (some(before), some(now)) = (@on_sunday(spot), @last_seen(spot)) else return false
  Tile { ..before, footprints: now.footprints, slips: now.slips } != now
    or have_slips_changed(before.slips, now.slips)
}

fn have_slips_changed(before: [Slip], now: [Slip]) -> Bool {
  claim result == have_slips_changed_spec(before, now)

  if before.size != now.size { return true }
  for index, slip in now {
    was = before[index]
    if not slip.has_same_heading(was) or slip.is_rewording_of(was) { return true }
  }

  false
}

pub fn Chart.marks(self) -> List<Spot> {
  claim every spot: Spot { result.has(spot) == @is_marked(spot) }

  proof grid.all_spots_is_complete()
  grid.all_spots.filter(spot => @is_marked(spot))
}

pub fn Chart.bright_marks(self) -> List<Spot> {
  claim every spot: Spot { result.has(spot) == @has_bright_mark(spot) }

  @marks().filter(spot => @has_bright_mark(spot))
}

// How a square looks from too far away to read. The wordings come from what she has read this week,
// since a slip that's already on her map may be an earlier Monday's with the same heading.
pub fn from_afar(tile: Tile, spot: Spot, this_week: Recollection) -> Tile {
  claim are_same_but_for_wording(result, tile)

  // Reading one Monday's slip never counts as reading another's, and one that she read stays read.
  claim every slip in result.slips {
    if this_week.has_heading(spot, slip) {
      this_week.has(spot, slip)
    } else {
      slip.remark is :unread
    }
  }

  Tile { ..tile, slips: tile.slips.map(slip => this_week.recall(spot, slip)) }
}

// What a map that has `known` for a square should have, once she has looked round `town`.
pub spec fn after_look(known: Tile?, town: Town, spot: Spot, this_week: Recollection) -> Tile? {
  here = town.body(:lodger).spot
  if here.reaches(spot) {
    town.at(spot)
  } else if sight.can_see(here, spot) {
    from_afar(town.at(spot), spot, this_week)
  } else {
    known
  }
}

// Copies down what she can see from where she stands.
pub fn Chart.survey(edit self, town: Town, this_week: Recollection) {
  claim every spot: Spot { @on_sunday(spot) == (old self).on_sunday(spot) }

  // A square in sight is marked exactly if it differs from Sunday's map.
  claim every spot: Spot {
    if sight.can_see(town.body(:lodger).spot, spot) {
      @last_seen(spot) == after_look((old self).last_seen(spot), town, spot, this_week)
        and @last_seen(spot) is some(now)
        and are_same_but_for_wording(now, town.at(spot))
        and @is_marked(spot)
          == (@on_sunday(spot) is some(before) and is_seen_to_differ(before, now))
    }
  }

  // The map gives nothing away about the others.
  claim every spot: Spot {
    if not sight.can_see(town.body(:lodger).spot, spot) {
      @last_seen(spot) == (old self).last_seen(spot)
        and @is_marked(spot) == (old self).is_marked(spot)
    }
  }

  here = town.body(:lodger).spot
  for index in 0..grid.area {
    spot = grid.spot_at(index)
    if here.reaches(spot) {
      @latest[index] = town.at(spot)
    } else if sight.can_see(here, spot) {
      @latest[index] = from_afar(town.at(spot), spot, this_week)
    }
  }
}

// On Sunday night, the map becomes the one that next week's is compared with.
pub fn Chart.close_week(edit self) {
  claim every spot: Spot { not @is_marked(spot) }
  claim every spot: Spot {
    @on_sunday(spot) == (old self).last_seen(spot) and @last_seen(spot) == @on_sunday(spot)
  }

  @sunday = @latest
}

// Whether two squares differ in nothing but what their slips say.
pub spec fn are_same_but_for_wording(one: Tile, other: Tile) -> Bool {
  Tile { ..one, slips: other.slips } == other
    and one.slips.size == other.slips.size
    and every index in 0..one.slips.size {
      one.slips[index].author == other.slips[index].author
        and one.slips[index].minute == other.slips[index].minute
    }
}

// If she can't tell a square in one town from that square in another, then neither can her map. A
// claim can't edit, so this surveys copies.
pub fn shows_only_what_she_can_tell(
  chart: Chart,
  this_week: Recollection,
  here: Town,
  there: Town,
  spot: Spot,
) -> ProofOnly<Bool> {
  spec viewpoint = here.body(:lodger).spot
  proved require there.body(:lodger).spot == viewpoint
  proved require if viewpoint.reaches(spot) {
    here.at(spot) == there.at(spot)
  } else {
    are_same_but_for_wording(here.at(spot), there.at(spot)) or not sight.can_see(viewpoint, spot)
  }

  claim result

  var map_here = copy chart, map_there = copy chart
  map_here.survey(here, this_week)
  map_there.survey(there, this_week)
  proof_only(
    map_here.last_seen(spot) == map_there.last_seen(spot)
      and map_here.is_marked(spot) == map_there.is_marked(spot)
  )
}

test "the map starts blank, and a first look marks nothing" {
  var chart = Chart.new()
  chart.survey(Town.new(), journal.Journal.new().recollection(0))
  expect chart.last_seen(Spot(2, 2)) is not none and chart.last_seen(Spot(20, 6)) is none
  expect chart.marks().is_empty()
}
