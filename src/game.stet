// One playing of the game: the town, the time, and what the lodger knows.
import ./calendar { Day, Minute }
import ./chart { Chart }
import ./crew { Crew }
import ./goals { Goal }
import ./grid { Spot }
import ./journal { Journal }
import ./people { Role }
import ./plan { Address }
import ./sight
import ./things { Thing }
import ./tile { Tile }
import ./town { Action, Town }

pub type Game {
  pub readonly town: Town,
  pub readonly chart: Chart,
  pub readonly journal: Journal = Journal.new(),
  pub readonly goal: Goal = :get_ticket,
  pub readonly day: Day = :sunday,
  pub readonly minute: Minute = 15 * 60,
  pub readonly mondays_missed: Int = 0,
  pub readonly is_mended: Bool = false,
  mondays: Int = 0,
  crew: Crew = Crew.new(),
}

pub fn Game.new() -> Game {
  var game = Game { town: Town.new(), chart: Chart.new() }
  game.look_around()
  game
}

pub fn Game.here(self) -> Spot { @town.body(:lodger).spot }

pub fn Game.load(self) -> Thing? { @town.body(:lodger).load }

// The squares within her reach, nearest first. The screen learns of all the others from her map.
pub fn Game.at_hand(self) -> List<(Spot, Tile)> {
  claim every (spot, tile) in result { @here().reaches(spot) and tile == @town.at(spot) }
  claim result.map(((spot, _)) => spot) == @here().within_reach()

  @town.senses(:lodger).nearby
}

// The workers whom she can see.
pub fn Game.passers_by(self) -> List<(Role, Spot)> {
  claim every role: Role, spot: Spot {
    result.has((role, spot))
      == (@day is :monday
        and @crew.in_town(@minute).has(role)
        and @town.body(:worker(role)).spot == spot
        and sight.can_see(@here(), spot))
  }

  if @day is not :monday { return [] }
  workers = @crew.in_town(@minute).map(role => (role, @town.body(:worker(role)).spot))
  workers.filter(((_, spot)) => sight.can_see(@here(), spot))
}

// Fits the flywheel, if the crate is in the attic and within her reach. Returns whether she did.
pub fn Game.mend(edit self) -> Bool {
  claim @is_mended == (old @is_mended or result)
  claim if result {
    any spot: Spot {
      Address.attic.spot.reaches(spot) and @town.at(spot).has(:crate)
    }
  }

  is_at_hand = @here()
    .within_reach()
    .any(spot => Address.attic.spot.reaches(spot) and @town.at(spot).has(:crate))
  if @is_mended or not is_at_hand { return false }
  @is_mended = true
  true
}

// An action that's refused takes no time.
pub fn Game.play(edit self, action: Action) {
  claim if succeeds and not @is_mended { @day is not :monday }

  // From Tuesday on, an action brings the marks in sight up to date, and leaves the rest alone.
  claim if succeeds
      and old @day is not :monday
      and not (old @day is :sunday and old @minute == calendar.midnight - 1) {
    every spot: Spot {
      @chart.on_sunday(spot) == (old @chart).on_sunday(spot)
        and @chart.is_marked(spot)
          == if sight.can_see(@here(), spot) {
            @chart.on_sunday(spot) is some(before) and before != @town.at(spot)
          } else {
            (old @chart).is_marked(spot)
          }
    }
  }

  @town.act(:lodger, action)

  // What she does in Sunday's last minute belongs on Sunday's map.
  @look_around()
  @pass_minute()
  @skip_monday()
  @look_around()
}

// Lets the rest of the week go by.
pub fn Game.sleep(edit self) {
  claim @day == if @is_mended { Day.monday } else { :tuesday }

  // She wakes with no marks but for what she can see from her bed.
  claim every spot: Spot {
    @chart.is_marked(spot)
      == (sight.can_see(@here(), spot)
        and (old @chart).last_seen(spot) is some(before)
        and before != @town.at(spot))
  }

  @finish_monday()
  @begin_monday()
  @skip_monday()
  @look_around()
}

fn Game.pass_minute(edit self) {
  claim @is_mended == old @is_mended
  claim @day == if old @minute == calendar.midnight - 1 { (old @day).next() } else { old @day }
  claim identical(@chart, old @chart) or (old @day is :sunday and @day is :monday)

  if @day is :monday { @crew.work(edit @town, @minute) }
  if Minute.of(@minute + 1) is some(next) {
    @minute = next
  } else if @day is :sunday {
    @begin_monday()
  } else {
    (@day, @minute) = (@day.next(), calendar.dawn)
  }
}

fn Game.begin_monday(edit self) {
  @chart.close_week()
  @town.wash_away_traces()
  @crew = Crew.new()
  @mondays += 1
  (@day, @minute) = (:monday, calendar.dawn)
}

fn Game.finish_monday(edit self) {
  claim @day == if old @day is :monday { Day.tuesday } else { old @day }
  claim identical(@chart, old @chart) and @is_mended == old @is_mended

  while @day is :monday { @pass_minute() }
}

// Monday goes by a minute at a time, like any other day. She just isn't there to look at it.
fn Game.skip_monday(edit self) {
  if @day is not :monday or @is_mended { return }
  @finish_monday()
  @town.throw_lodger_home()
  @mondays_missed += 1
}

fn Game.look_around(edit self) {
  @chart.survey(@town)
  @journal.read_slips(@chart, @here(), @mondays)
  reached = goals.reached(@chart, @load(), @is_mended)
  if Int(reached) > Int(@goal) { @goal = reached }
}
