// The help, in place of the map.
import extra/term_ui as ui
import extra/tui { Run }
import ./layout { Line }
import ./styles { key_style, plain }

const keys: List<(Text, Text)> = [
  ("arrows", "walk, at a minute a step (or w a s d)"),
  ("e", "pick something up, or put it down. Put it in a gateway to prop it"),
  ("l", "relabel a box"),
  ("n", "pin a note where you stand, or take one down"),
  ("z", "let the rest of the week go by"),
  ("u", "take back the latest Monday"),
  ("x", "look over your map. W A S D move five squares, and Enter walks there"),
  ("Tab", "go through what has changed since Sunday"),
  ("Space", "show the rest of the text under the map, if it doesn't fit"),
  ("f", "pick out one worker's footprints"),
  ("j", "open your journal, which has every slip that you've read"),
  ("h", "get a hint"),
  ("q", "quit"),
]

const key_width = 8

// Each line is in pieces, so that a narrow window never parts a symbol from its meaning.
const legend: List<List<Text>> = [
  [
    "@  you       ", "[] box    ", "() hatbox   ", "$ ticket   ", "▬ brick   ", "L boot   ",
    "Å gnome",
  ],
  ["╬╬ gate      ", "&& brambles           ", "! slip     ", "¶ note    ", "→ arrow  ", "♪♪ piano"],
  ["Footprints:  ", ": collector   ", "\" gardener   ", "· clerk   ", "= movers"],
]

const marks = "Yellow: changed since Sunday. Underlined: only the footprints have."

const advice = "A worker notices only what's on or beside his own square. Gates lock behind you unless they're propped, but always open from inside."

// What the panel's border and padding take.
const edge_columns = 4
const edge_rows = 2

// Whether all of the help shows in this much room, without scrolling.
pub fn fits(columns: Size, rows: Size) -> Bool { lines_in_panel(columns).size <= rows - edge_rows }

pub fn draw(columns: Size, scrolls: Bool) {
  ui.panel("Help", height: :fill, padding: (1, 0), () => {
    if not scrolls { return layout.draw(lines_in_panel(columns)) }

    // The scroll bar takes some of the width, and the text keeps a column clear of it.
    layout.in_room_left(() => ui.scroll("help", () => ui.with_size(height: :fit, (room, _) => {
      layout.draw(lines_at(max(room - 1, 0)))
    })))
  })
}

fn lines_in_panel(columns: Size) -> List<Line> { lines_at(max(columns - edge_columns, 0)) }

fn lines_at(columns: Size) -> List<Line> {
  var lines = List<Line>()
  for (key, meaning) in keys {
    for index, line in layout.wrap([plain(meaning)], max(columns - key_width, 0)) {
      heading = if index == 0 { key[..] } else { "" }
      lines.push([Run { text: heading.pad_end(key_width), style: key_style }] + line)
    }
  }

  lines.push([])
  for pieces in legend {
    lines += layout.pack(pieces.map(piece => plain(piece)), columns)
  }

  lines += layout.wrap([plain(marks)], columns)
  lines.push([])
  lines + layout.wrap([plain(advice)], columns)
}
