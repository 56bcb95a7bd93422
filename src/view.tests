fn frame_after(edit app: App, typed: Str, size: (Int, Int) = (80, 24)) -> tui.Frame {
  var session = ui.Session.new(size)
  session.send_keys(typed, uses_alt: false)
  session.render((edit provider) => with ui.View = edit provider { show(edit app) })
}

fn screen_after(typed: Str, size: (Int, Int) = (80, 24)) -> Text {
  var app = App.new()
  frame_after(edit app, typed, size).text()
}

// From the bedside, down the ladder and out of the front door.
const to_street = "asssss"

test "the map fills in as she walks, at a minute a step" {
  expect screen_after("").contains("ATTIC") and not screen_after("").contains("DEPOT")
  outside = screen_after(to_street)
  expect outside.contains("DEPOT") and outside.contains("Sunday 15:06")
}

test "a refused step says why, and takes no time" {
  screen = screen_after("sdddd")
  expect screen.contains("those brambles") and screen.contains("15:03")
}

test "on a small terminal the map follows her" {
  expect screen_after(to_street + "d".repeat(35), (30, 12)).contains("@")
}
