// Breaks text into lines, so that the screen can tell how much room it needs before drawing it.
import extra/term_ui as ui
import extra/tui { Run }
import ./styles { Paragraph }

pub type Line = List<Run>

pub fn wrap(paragraphs: [Paragraph], columns: Size) -> List<Line> {
  trimmed(paragraphs.flat_map(paragraph => tui.wrap(paragraph, columns)))
}

// Puts as many items on each line as fit, and breaks none. The spaces that an item ends with keep
// it from the next, and may pass the edge.
pub fn pack(items: [Line], columns: Size) -> List<Line> {
  var lines = List<Line>()
  for item in items {
    var shown = copy item
    tui.trim_row_end(edit shown)
    if lines.last() is some(line) and tui.row_width(line) + tui.row_width(shown) <= columns {
      lines[lines.size - 1] += item
    } else {
      lines.push(item)
    }
  }

  trimmed(lines)
}

fn trimmed(take lines: List<Line>) -> List<Line> {
  for edit line in lines { tui.trim_row_end(edit line) }
  lines
}

pub fn draw(lines: [Line]) {
  for line in lines { ui.styled_text(line, wraps: false) }
}

// Unlike a column, this asks for no room of its own, so it never crowds out a border or a line.
pub fn in_room_left(children: fn()) { ui.with_size((_, _) => children()) }
