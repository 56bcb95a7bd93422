// The journal, open at one worker's page, in place of the map.
import extra/term_ui as ui
import extra/tui { Style }
import ./calendar
import ./journal { Entry, Journal }
import ./map_view
import ./people { Role }
import ./plan
import ./styles { faint, role_style, strong }

pub fn draw(book: Journal, open_at: Role) {
  ui.panel("Journal", height: :fill, gap: 1, padding: (1, 0), () => {
    ui.row(
      gap: 2,
      () => for role in Role.all {
        ui.label(" {role.name} {map_view.footprint(role).repeat(3)} ", style: Style {
          ..role_style(role),
          reverse: role == open_at,
        })
      },
    )
    ui.scroll(open_at.name, () => timetable(book.page(open_at)))
  })
}

fn timetable(entries: [Entry]) {
  if entries.is_empty() {
    ui.text("Nothing yet. Follow the footprints, and walk up to any slip (!) to copy it here.")
  }

  for index, entry in entries {
    if index == 0 or entries[index - 1].monday != entry.monday {
      ui.label("Monday {entry.monday}", style: strong)
    }

    ui.row(() => {
      place = plan.district(entry.spot.x, entry.spot.y)
      ui.label(" {calendar.clock_face(entry.slip.minute)} {place}", style: faint, width: :fixed(19))
      ui.text(entry.slip.wording(), width: :fill)
    })
  }
}
