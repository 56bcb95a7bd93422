// One playing of the game: the town, the time, and what the lodger knows.
import ./calendar { Day, Minute }
import ./chart { Chart }
import ./grid { Spot }
import ./things { Thing }
import ./town { Action, Town }

pub type Game {
  pub readonly town: Town,
  pub readonly chart: Chart,
  pub readonly day: Day = :sunday,
  pub readonly minute: Minute = 15 * 60,
}

pub fn Game.new() -> Game {
  var game = Game { town: Town.new(), chart: Chart.new() }
  game.look_around()
  game
}

pub fn Game.here(self) -> Spot { @town.body(:lodger).spot }

pub fn Game.load(self) -> Thing? { @town.body(:lodger).load }

// An action that's refused takes no time.
pub fn Game.play(edit self, action: Action) {
  @town.act(:lodger, action)
  if Minute.of(@minute + 1) is some(next) { @minute = next } else { @end_day() }
  @look_around()
}

fn Game.end_day(edit self) {
  @day = @day.next()
  @minute = calendar.dawn
}

fn Game.look_around(edit self) { @chart.survey(@town) }
