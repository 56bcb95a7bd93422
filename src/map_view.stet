// Draws the lodger's map. Each square is two columns wide, and reads without color too.
import extra/tui { Frame, Style }
import ./chart { Chart }
import ./grid { Spot }
import ./people { Role }
import ./plan { Terrain }
import ./sight
import ./things { Kind }
import ./tile { Note, Tile }
import ./words

pub const width = 2 * grid.columns

// Colors are numbers in the terminal's palette of 256.
data Glyph { text: Text, color: u8 }

fn Glyph.new(text: Str, color: u8) -> Glyph { Glyph { text, color } }

const unexplored: u8 = 16
const out_of_sight: u8 = 233

// Footprints change by the dozen, so a square where only they did gets the quieter mark.
const bright_mark = Style {
  color: :numbered(220),
  background: :numbered(16),
  reverse: true,
  bold: true,
}

const quiet_mark: u8 = 58

// Her `@` takes only half of its square, so the other half can keep the bright mark.
const lodger_on_mark = Style {
  color: :numbered(231),
  background: :numbered(21),
  bold: true,
  underline: true,
}

const cursor_style = Style { color: :numbered(16), background: :numbered(51), bold: true }

// The text, its color, and the color behind it while it's in sight.
table ground(terrain: Terrain) -> (Str, u8, u8) {
  :street  => ("  ", 244, 238)
  :grass   => (" ,", 28, 22)
  :yard    => ("  ", 101, 236)
  :floor   => ("  ", 137, 236)
  :stage   => ("──", 137, 236)
  :stairs  => ("||", 180, 236)
  :ladder  => ("├┤", 180, 236)
  :bench   => ("╥╥", 180, 22)
  :gate    => ("╬╬", 214, 236)
  :wall    => ("██", 131, 236)
  :hedge   => ("▓▓", 28, 22)
  :tree    => ("♣♣", 77, 22)
  :fence   => ("┼┼", 246, 236)
  :window  => ("░░", 117, 236)
  :water   => ("~~", 75, 24)
  :flowers => ("**", 218, 22)
  :heap    => ("▲▲", 101, 236)
  :counter => ("▄▄", 137, 236)
  :bed     => ("o▄", 153, 236)
  :machine => ("Ω≈", 51, 236)
}

const signs: [(Spot, Str); 9] = [
  (Spot(2, 0), "ATTIC "),
  (Spot(4, 5), "No. 9 "),
  (Spot(19, 0), "BANK"),
  (Spot(23, 0), "VAULT "),
  (Spot(36, 5), "DUMP"),
  (Spot(2, 11), " DEPOT  "),
  (Spot(1, 13), "CHAPEL"),
  (Spot(9, 16), "BANDSTAND "),
  (Spot(33, 13), "No. 6 "),
]

// The two letters of a sign that are on this square.
fn lettering(spot: Spot) -> Str? {
  for (start, text) in signs {
    offset = 2 * (spot.x - start.x)
    if spot.y == start.y and 0 <= offset < text.size { return text[offset..offset + 2] }
  }

  none
}

table picture(kind: Kind) -> Glyph {
  :crate  => Glyph("[]", 51)
  :trunk  => Glyph("[]", 215)
  :piano  => Glyph("♪♪", 255)
  :hatbox => Glyph("()", 213)
  :brick  => Glyph("▬ ", 203)
  :boot   => Glyph("L ", 179)
  :gnome  => Glyph("Å ", 196)
  :ticket => Glyph("$ ", 51)
}

pub table role_color(role: Role) -> u8 {
  :collector => 208
  :gardener  => 119
  :clerk     => 117
  :movers    => 213
}

pub table footprint(role: Role) -> Str {
  :collector => ":"
  :gardener  => "\""
  :clerk     => "·"
  :movers    => "="
}

table note_symbol(note: Note) -> Str {
  :leave_open or :prune => "¶"
  :this_way(direction)  => words.arrow(direction)
}

// A thing, a slip and a note can share a square, and then the first two get a column each.
fn belongings(tile: Tile) -> Glyph? {
  var glyphs = List<Glyph>()
  if tile.things.last() is some(thing) { glyphs.push(picture(thing.kind)) }
  if tile.slips.last() is some(slip) { glyphs.push(Glyph("! ", role_color(slip.author))) }
  if tile.note is some(note) { glyphs.push(Glyph("{note_symbol(note)} ", 230)) }

  [first, second, ..] = glyphs else return glyphs.first()
  Glyph("{first.text.char_list()[0]}{second.text.char_list()[0]}", first.color)
}

// If she's `following` one worker, the others' footprints are left out.
fn contents(spot: Spot, tile: Tile, following: Role?) -> Glyph? {
  if belongings(tile) is some(glyph) { return glyph }
  if tile.has_brambles { return Glyph("&&", 168) }
  if tile.is_wedged { return Glyph("╡╞", 214) }
  if plan.terrain(spot) is :gate | :bench | :ladder and following is none { return none }

  role = try tile.walkers().last_where(walker => following is none or following == walker)
  Glyph(footprint(role).repeat(if following is none { 1 } else { 2 }).pad_end(2), role_color(role))
}

fn square(spot: Spot, on_top: Glyph?, is_in_sight: Bool) -> (Text, Style) {
  if lettering(spot) is some(letters) {
    return (letters, Style { color: :numbered(230), background: :numbered(52), bold: true })
  }

  (text, color, behind) = ground(plan.terrain(spot))
  background: tui.Color = :numbered(if is_in_sight { behind } else { out_of_sight })
  if on_top is some(glyph) {
    return (glyph.text, Style { color: :numbered(glyph.color), background, bold: true })
  }

  (text, Style { color: :numbered(color), background, dim: not is_in_sight })
}

fn marked(style: Style, chart: Chart, spot: Spot) -> Style {
  claim if chart.has_bright_mark(spot) {
    result == bright_mark
  } else if chart.is_marked(spot) {
    result.underline and result.reverse == style.reverse
  } else {
    result == style
  }

  if not chart.is_marked(spot) { return style }
  if chart.has_bright_mark(spot) { return bright_mark }
  Style { ..style, background: :numbered(quiet_mark), underline: true }
}

// On a terminal that's too small for the town, the map scrolls to keep `focus` in view.
fn scroll(focus: Int, visible: Int, total: Int) -> Int {
  (focus - visible / 2).clamp(0, max(total - visible, 0))
}

// What's drawn over the map.
pub data Overlay { here: Spot, workers: List<(Role, Spot)>, following: Role?, cursor: Spot? }

table badge(role: Role) -> Str {
  :collector => "@T"
  :gardener  => "@G"
  :clerk     => "@C"
  :movers    => "@@"
}

fn Overlay.figure(self, spot: Spot) -> Glyph? {
  if spot == @here { return Glyph("@ ", 231) }
  (role, _) = try @workers.first_where(((_, standing)) => standing == spot)
  Glyph(badge(role), role_color(role))
}

// This isn't given the town, so it can't show anything that she hasn't seen.
pub fn draw(edit frame: Frame, chart: Chart, overlay: Overlay) {
  Overlay { here, following, cursor, .. } = overlay
  focus = cursor else here
  left = scroll(focus.x, frame.columns / 2, grid.columns)
  top = scroll(focus.y, frame.rows, grid.rows)
  for spot in grid.all_spots {
    (text, style) = if chart.last_seen(spot) is some(tile) {
      square(
        spot,
        overlay.figure(spot) else contents(spot, tile, following),
        sight.can_see(here, spot),
      )
    } else {
      ("  ", Style { background: :numbered(unexplored) })
    }

    (column, row) = (2 * (spot.x - left), spot.y - top)
    if spot == cursor {
      frame.put(column, row, text, cursor_style)
      frame.cursor = (column, row)
    } else {
      frame.put(column, row, text, marked(style, chart, spot))
      if spot == here and chart.has_bright_mark(spot) {
        frame.put(column, row, "@", lodger_on_mark)
      }
    }
  }
}
