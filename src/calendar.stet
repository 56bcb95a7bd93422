// The town's clock. Nothing happens between midnight and dawn, so it skips those hours.

pub const dawn = 6 * 60
pub const midnight = 24 * 60

pub type Minute = Int where dawn <= it < midnight

pub table Day | title: Str {
  monday      | "Monday"
  tuesday     | "Tuesday"
  wednesday   | "Wednesday"
  thursday    | "Thursday"
  friday      | "Friday"
  saturday    | "Saturday"
  sunday      | "Sunday"
}

pub fn Day.next(self) -> Day { Day.all[(Int(self) + 1) % Day.all.size] }

pub fn clock_face(minute: Minute) -> Text {
  "{(minute / 60).zero_pad(2)}:{(minute % 60).zero_pad(2)}"
}

expect Day.sunday.next() == :monday
expect clock_face(dawn + 5) == "06:05"
