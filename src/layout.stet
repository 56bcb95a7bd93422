// Breaks text into rows, so that the screen can tell how much room it needs before drawing it.
import extra/term_ui as ui
import extra/tui { Run }
import ./styles { Paragraph }

pub type Row = List<Run>

pub fn wrap(paragraphs: [Paragraph], columns: Size) -> List<Row> {
  trimmed(paragraphs.flat_map(paragraph => tui.wrap(paragraph, columns)))
}

// Puts as many items on each row as fit, and breaks none. The spaces that an item ends with keep it
// from the next, and may pass the edge.
pub fn pack(items: [Row], columns: Size) -> List<Row> {
  var rows = List<Row>()
  for item in items {
    var shown = copy item
    tui.trim_row_end(edit shown)
    if rows.last() is some(row) and tui.row_width(row) + tui.row_width(shown) <= columns {
      rows[rows.size - 1] += item
    } else {
      rows.push(item)
    }
  }

  trimmed(rows)
}

fn trimmed(take rows: List<Row>) -> List<Row> {
  for edit row in rows { tui.trim_row_end(edit row) }
  rows
}

pub fn draw(rows: [Row]) {
  for row in rows { ui.styled_text(row, wraps: false) }
}
