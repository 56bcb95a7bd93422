// One playing of the game: the town, the time, and what the lodger knows.
import bytes { Bytes }
import ./calendar { Day, Minute }
import ./chart { Chart, after_look, from_afar, is_seen_to_differ }
import ./crew { Crew, after_minute, at_midnight }
import ./goals { Goal, Progress }
import ./grid { Spot }
import ./journal { Journal, Recollection }
import ./movement { Body }
import ./people { Role }
import ./plan { Address }
import ./sight
import ./slips { Slip }
import ./things { Thing }
import ./tile { Tile }
import ./town { Action, Town, is_allowed }

pub type Game {
  pub readonly town: Town,
  pub readonly chart: Chart,
  pub readonly journal: Journal = Journal.new(),
  pub readonly day: Day = :sunday,
  pub readonly minute: Minute = 15 * 60,
  pub readonly mondays_missed: Int = 0,
  pub readonly is_mended: Bool = false,
  // The number of the latest Monday to begin, whether she missed it or watched it, or 0 before the
  // first.
  pub readonly monday: Int = 0,
  progress: Progress = Progress.new(),
  crew: Crew = Crew.new(),
}

pub Game is Bytes {
  is_saved = true
  monday as "mondays"  // This is its name in every save.
}

// Nothing is left out, down to what each worker has in mind.
claim every game: Game { bytes.try_decode<Game>(bytes.encode(game)) == game }

pub fn Game.new() -> Game {
  claim result.day is :sunday and not result.is_mended
  claim every spot: Spot {
    result.chart.on_sunday(spot) is none and result.has_charted(spot, none, false)
  }

  var game = Game { town: Town.new(), chart: Chart.new() }
  game.look_around()
  game
}

pub fn Game.body(self) -> Body { @town.body(:lodger) }

pub fn Game.here(self) -> Spot { @town.body(:lodger).spot }

pub fn Game.load(self) -> Thing? { @town.body(:lodger).load }

pub fn Game.day_and_time(self) -> Text { "{@day.title} {calendar.clock_face(@minute)}" }

pub fn Game.goal(self) -> Goal { @progress.goal(@chart, @journal, @is_mended) }

// The squares within her reach, nearest first. The screen learns of all the others from her map.
pub fn Game.at_hand(self) -> List<(Spot, Tile)> {
  claim every (spot, tile) in result { @here().reaches(spot) and tile == @town.at(spot) }
  claim result.map(((spot, _)) => spot) == @here().within_reach()

  @town.senses(:lodger).nearby
}

// The workers whom she can see.
pub fn Game.passers_by(self) -> List<(Role, Spot)> {
  claim every role: Role, spot: Spot {
    result.has((role, spot))
      == (@day is :monday
        and @crew.in_town(@minute).has(role)
        and @town.body(:worker(role)).spot == spot
        and sight.can_see(@here(), spot))
  }

  if @day is not :monday { return [] }
  workers = @crew.in_town(@minute).map(role => (role, @town.body(:worker(role)).spot))
  workers.filter(((_, spot)) => sight.can_see(@here(), spot))
}

// Fits the flywheel, if the crate is in the attic and within her reach. Returns whether she did.
pub fn Game.mend(edit self) -> Bool {
  claim @is_mended == (old @is_mended or result)
  claim result
    == (not old @is_mended and any spot: Spot {
      Address.attic.spot.reaches(spot)
        and (old self).here().reaches(spot)
        and (old @town).at(spot).has(:crate)
    })

  // It takes a minute, like any other action, and none if it's refused.
  claim identical(
    self,
    if result { after_waiting(Game { ..old self, is_mended: true }) } else { old self },
  )

  is_at_hand = @here()
    .within_reach()
    .any(spot => Address.attic.spot.reaches(spot) and @town.at(spot).has(:crate))
  if @is_mended or not is_at_hand { return false }
  @is_mended = true
  @wait()
  true
}

pub fn Game.wait(edit self) {
  @play(:wait) catch _ { panic("waiting is always allowed") }
}

// She's never there on a Monday until the machine is mended.
spec fn Game.is_awake(self) -> Bool { @is_mended or @day is not :monday }

spec fn Game.is_week_ending(self) -> Bool { @day is :sunday and @minute == 23 * 60 + 59 }

spec fn Game.next_minute(self) -> (Day, Int) {
  if @minute == 23 * 60 + 59 { (@day.next(), 6 * 60) } else { (@day, @minute + 1) }
}

// The town as it will be at midnight, if she does no more than wait.
spec fn Game.town_tonight(self) -> Town {
  if @day is :monday { at_midnight(@crew, @town, @minute) } else { @town }
}

// Whether Sunday's town has had a whole Monday, from 06:00 to midnight, or is about to while she
// watches. The outcome is the same either way, but for where she is.
spec fn Game.has_monday_after(self, sunday: Town) -> Bool {
  outcome = at_midnight(Crew.new(), washed(sunday), 6 * 60)
  @minute == 6 * 60
    and if @is_mended {
      @day is :monday and identical(@town_tonight(), outcome)
    } else {
      @day is :tuesday and identical(@town, with_lodger_home(outcome))
    }
}

// What she has read of the slips that now lie in town.
spec fn Game.this_week(self) -> Recollection { @journal.recollection(@monday) }

spec fn is_in_sight(town: Town, spot: Spot) -> Bool { sight.can_see(town.body(:lodger).spot, spot) }

// Whether the map has a square in sight as it looks from here, and marked exactly if it differs
// from Sunday's map. A square that's out of sight has to be as it was `before`, and `was_marked`.
spec fn Game.has_charted(self, spot: Spot, before: Tile?, was_marked: Bool) -> Bool {
  if is_in_sight(@town, spot) {
    @chart.last_seen(spot) == after_look(before, @town, spot, @this_week())
      and @chart.last_seen(spot) is some(now)
      and @chart.is_marked(spot)
        == (@chart.on_sunday(spot) is some(then) and is_seen_to_differ(then, now))
  } else {
    @chart.last_seen(spot) == before and @chart.is_marked(spot) == was_marked
  }
}

spec fn Game.is_blank(self, spot: Spot) -> Bool {
  @chart.last_seen(spot) is none and @chart.on_sunday(spot) is none and not @chart.is_marked(spot)
}

// An action that's refused takes no time.
pub fn Game.play(edit self, action: Action) {
  claim if succeeds and not @is_mended { @day is not :monday }
  claim succeeds == is_allowed(old @town, :lodger, action)
  claim if fails { identical(self, old self) }
  claim @is_mended == old @is_mended
  claim @monday == old @monday + if succeeds and (old self).is_week_ending() { 1 } else { 0 }

  // An action takes one minute, in which she does that one thing. The workers get the same minute
  // if it's a Monday, and otherwise nothing else happens.
  claim if succeeds and (old self).is_awake() {
    acted = after_action(old @town, action)
    if (old self).is_week_ending() {
      @has_monday_after(acted)
    } else {
      (@day, @minute) == (old self).next_minute()
        and if old @day is :monday {
          identical((@crew, @town), after_minute(old @crew, acted, old @minute))
        } else {
          identical(@town, acted)
        }
    }
  }

  // Watching Monday makes no difference to how it comes out.
  claim if action is :wait and old @day is :monday and @is_mended {
    identical(@town_tonight(), (old self).town_tonight())
  }

  // An action brings the map up to date where she can see, and leaves the rest alone.
  claim if succeeds and (old self).is_awake() and not (old self).is_week_ending() {
    acted = after_action(old @town, action)
    every spot: Spot {
      first_look = after_look((old @chart).last_seen(spot), acted, spot, (old self).this_week())
      @chart.on_sunday(spot) == (old @chart).on_sunday(spot)
        and @has_charted(spot, first_look, (old @chart).is_marked(spot))
    }
  }

  // In Sunday's last minute, her last look round goes on Sunday's map, and the marks start afresh.
  claim if succeeds and (old self).is_week_ending() {
    acted = after_action(old @town, action)
    every spot: Spot {
      on_sunday = after_look((old @chart).last_seen(spot), acted, spot, (old self).this_week())
      @chart.on_sunday(spot) == on_sunday and @has_charted(spot, on_sunday, false)
    }
  }

  // A square that she has never seen stays blank until it comes into sight.
  claim every spot: Spot {
    if succeeds
        and (old @chart).last_seen(spot) is none
        and not is_in_sight(after_action(old @town, action), spot)
        and not is_in_sight(@town, spot) {
      @is_blank(spot)
    }
  }

  @town.act(:lodger, action)

  // What she does in Sunday's last minute belongs on Sunday's map.
  @look_around()

  // These steps keep the proof about Sunday's last minute short.
  spec last_look = @chart
  prove identical(@town, after_action(old @town, action))
  @pass_minute()
  prove if (old self).is_week_ending() {
    every spot: Spot {
      @chart.on_sunday(spot) == last_look.last_seen(spot)
        and @chart.last_seen(spot) == last_look.last_seen(spot)
    }
  }

  @skip_monday()
  @look_around()
}

// Lets the rest of the week go by.
pub fn Game.sleep(edit self) {
  claim @day == if @is_mended { Day.monday } else { :tuesday }
  claim @is_mended == old @is_mended and @has_monday_after((old self).town_tonight())
  claim @monday == old @monday + 1

  // She wakes with the map as she left it, and no marks but for what she can see from where she is.
  claim every spot: Spot {
    @chart.on_sunday(spot) == (old @chart).last_seen(spot)
      and @has_charted(spot, (old @chart).last_seen(spot), false)
  }

  claim every spot: Spot {
    if (old @chart).last_seen(spot) is none and not is_in_sight(@town, spot) { @is_blank(spot) }
  }

  @finish_monday()
  @begin_monday()
  @skip_monday()
  @look_around()
}

fn Game.pass_minute(edit self) {
  claim @is_mended == old @is_mended
  claim @day == if old @minute == calendar.midnight - 1 { (old @day).next() } else { old @day }
  claim @monday == old @monday + if (old self).is_week_ending() { 1 } else { 0 }
  claim identical(@chart, old @chart) or (old @day is :sunday and @day is :monday)
  claim if old @day is :monday { identical(@town_tonight(), (old self).town_tonight()) }

  if @day is :monday { @crew.work(edit @town, @minute) }
  if Minute.of(@minute + 1) is some(next) {
    @minute = next
  } else if @day is :sunday {
    @begin_monday()
  } else {
    (@day, @minute) = (@day.next(), calendar.dawn)
  }
}

fn Game.begin_monday(edit self) {
  @chart.close_week()
  @town.wash_away_traces()
  @crew = Crew.new()
  @monday += 1
  (@day, @minute) = (:monday, calendar.dawn)
}

fn Game.finish_monday(edit self) {
  claim @day == if old @day is :monday { Day.tuesday } else { old @day }
  claim identical(@chart, old @chart) and @is_mended == old @is_mended
  claim @monday == old @monday
  claim identical(@town, (old self).town_tonight())
  claim if old @day is :monday { @minute == calendar.dawn }

  while @day is :monday {
    // No minute that passes changes how the day will come out.
    invariant identical(@town_tonight(), (old self).town_tonight())

    @pass_minute()
  }
}

// Monday goes by a minute at a time, like any other day. She just isn't there to look at it.
fn Game.skip_monday(edit self) {
  if @day is not :monday or @is_mended { return }
  @finish_monday()
  @town.throw_lodger_home()
  @mondays_missed += 1
}

fn Game.look_around(edit self) {
  claim every spot: Spot {
    known = (old @chart).last_seen(spot)
    @chart.last_seen(spot) == after_look(known, @town, spot, (old self).this_week())
      and @chart.last_seen(spot) == after_look(known, @town, spot, @this_week())
  }

  // The journal has a slip under this Monday only once she has been within reach of that very slip.
  claim every any_monday: Int, spot: Spot, slip: Slip {
    @journal.lists(any_monday, spot, slip)
      == if @here().reaches(spot) and @town.at(spot).slips.has(slip) {
        any_monday == @monday
      } else {
        (old @journal).lists(any_monday, spot, slip)
      }
  }

  @chart.survey(@town, @journal.recollection(@monday))
  @journal.read_slips(@at_hand(), @monday)

  // What she has just read is within reach, so it makes no difference to how the rest looks.
  prove every spot: Spot {
    if not @here().reaches(spot) {
      from_afar(@town.at(spot), spot, @this_week())
        == from_afar(@town.at(spot), spot, (old self).this_week())
    }
  }

  @progress.update(@chart, @here(), @load())
}

// The rest is only for the claims, which can't edit, and so make these calls on copies.

fn after_waiting(game: Game) -> Game {
  var next = copy game
  next.play(:wait)
  next
}

fn after_action(town: Town, action: Action) -> Town {
  var next = copy town
  next.act(:lodger, action)
  next
}

fn washed(town: Town) -> Town {
  var next = copy town
  next.wash_away_traces()
  next
}

fn with_lodger_home(town: Town) -> Town {
  var next = copy town
  next.throw_lodger_home()
  next
}
