// The look of the text around the map.
import extra/tui { Run, Style }
import ./map_view
import ./people { Role }

pub const strong = Style { bold: true }
pub const faint = Style { dim: true }
pub const alarm = Style { color: :red, bold: true }
pub const key_style = Style { color: :cyan, bold: true }

pub fn role_style(role: Role) -> Style {
  Style { color: :numbered(map_view.role_color(role)), bold: true }
}

pub type Paragraph = List<Run>

pub fn plain(text: Str) -> Paragraph { [Run { text }] }

pub fn headed(heading: Str, style: Style, text: Str) -> Paragraph {
  [Run { text: "{heading}: ", style }, Run { text }]
}
