// The screens that take the map's place: the journal and the help.
import extra/term_ui as ui
import extra/tui { Run, Style }
import ./calendar
import ./layout { Row }
import ./map_view
import ./journal { Entry, Journal }
import ./people { Role }
import ./plan
import ./styles { faint, key_style, plain, role_style, strong }

pub fn journal_page(book: Journal, open_at: Role) {
  ui.panel("Journal", height: :fill, gap: 1, padding: (1, 0), () => {
    ui.row(
      gap: 2,
      () => for role in Role.all {
        ui.label(" {role.name} {map_view.footprint(role).repeat(3)} ", style: Style {
          ..role_style(role),
          reverse: role == open_at,
        })
      },
    )
    ui.scroll(open_at.name, () => timetable(book.page(open_at)))
  })
}

fn timetable(entries: [Entry]) {
  if entries.is_empty() {
    ui.text("Nothing yet. Follow the footprints, and walk up to any slip (!) to copy it here.")
  }

  for index, entry in entries {
    if index == 0 or entries[index - 1].monday != entry.monday {
      ui.label("Monday {entry.monday}", style: strong)
    }

    ui.row(() => {
      place = plan.district(entry.spot.x, entry.spot.y)
      ui.label(" {calendar.clock_face(entry.slip.minute)} {place}", style: faint, width: :fixed(19))
      ui.text(entry.slip.wording(), width: :fill)
    })
  }
}

const keys: List<(Text, Text)> = [
  ("arrows", "walk, at a minute a step (or w a s d)"),
  ("e", "pick something up, or put it down. Put it in a gateway to prop it"),
  ("l", "relabel a box"),
  ("n", "pin a note where you stand, or take one down"),
  ("z", "let the rest of the week go by"),
  ("u", "take back the latest Monday"),
  ("x", "look over your map. W A S D move five squares, and Enter walks there"),
  ("Tab", "go through what has changed since Sunday"),
  ("Space", "show the rest of the text under the map, if it doesn't fit"),
  ("f", "pick out one worker's footprints"),
  ("j", "open your journal, which has every slip that you've read"),
  ("h", "get a hint"),
  ("q", "quit"),
]

const key_width = 8

// Each line is in pieces, so that a narrow window never parts a symbol from its meaning.
const legend: List<List<Text>> = [
  [
    "@  you       ", "[] box    ", "() hatbox   ", "$ ticket   ", "▬ brick   ", "L boot   ",
    "Å gnome",
  ],
  ["╬╬ gate      ", "&& brambles           ", "! slip     ", "¶ note    ", "→ arrow  ", "♪♪ piano"],
  ["Footprints:  ", ": collector   ", "\" gardener   ", "· clerk   ", "= movers"],
]

const marks = "Yellow: changed since Sunday. Underlined: only the footprints have."

const advice = "A worker notices only what's on or beside his own square. Gates lock behind you unless they're propped, but always open from inside."

// Draws the help, and returns whether it fits without scrolling.
pub fn help() -> Bool {
  var fits = true
  ui.panel("Help", height: :fill, padding: (1, 0), () => ui.with_size((columns, rows) => {
    whole = help_rows(columns)
    fits = whole.size <= rows
    if fits { return layout.draw(whole) }

    // The scroll bar takes some of the width, and the text keeps a column clear of it.
    ui.scroll("help", () => ui.with_size(height: :fit, (room, _) => {
      layout.draw(help_rows(max(room - 1, 0)))
    }))
  }))

  fits
}

fn help_rows(columns: Size) -> List<Row> {
  var rows = List<Row>()
  for (key, meaning) in keys {
    for index, row in layout.wrap([plain(meaning)], max(columns - key_width, 0)) {
      heading = if index == 0 { key[..] } else { "" }
      rows.push([Run { text: heading.pad_end(key_width), style: key_style }] + row)
    }
  }

  rows.push([])
  for line in legend {
    rows += layout.pack(line.map(piece => plain(piece)), columns)
  }

  rows += layout.wrap([plain(marks)], columns)
  rows.push([])
  rows + layout.wrap([plain(advice)], columns)
}
