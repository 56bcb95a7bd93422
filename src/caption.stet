// The text under the map while she's walking or looking, which can be longer than its room.
import extra/term_ui as ui
import extra/tui { Run }
import ./app { App }
import ./changes { Changes }
import ./details { Detail }
import ./game { Game }
import ./grid { Spot }
import ./layout
import ./sight
import ./styles { Paragraph, faint, headed, key_style, plain, role_style, strong }
import ./words

// `footer` goes at the bottom, if there's room to spare.
pub type Caption { body: List<Paragraph>, footer: List<Paragraph> }

const earshot = 6

pub fn Caption.new(app: App) -> Caption {
  var body = List<Paragraph>()
  if not app.message.is_empty() { body.push([Run { text: app.message, style: strong }]) }
  if app.cursor() is some(spot) {
    return Caption { body: body + description(app.game, spot), footer: [] }
  }

  to_do = headed("To do", key_style, app.game.goal().wording)
  Caption { body: body + surroundings(app.game), footer: [to_do] }
}

// Draws as much as there's room for, and returns whether that was all of it.
pub fn Caption.draw(self, columns: Size, rows: Size) -> Bool {
  (body, footer) = (layout.wrap(@body, columns), layout.wrap(@footer, columns))
  fits = body.size + footer.size <= rows
  if fits {
    layout.draw(body)
    ui.spacer()
    layout.draw(footer)
  } else {
    layout.draw((body + footer).first_items(max(rows - 1, 0)))
    ui.label("… Space shows the rest", style: key_style)
  }

  fits
}

// Draws all of it, in place of the map.
pub fn Caption.draw_in_full(self) {
  ui.panel("In full", height: :fill, padding: (1, 0), () => ui.scroll("caption", () => {
    for paragraph in @body + @footer { ui.styled_text(paragraph) }
  }))
}

fn surroundings(game: Game) -> List<Paragraph> {
  var text = List<Paragraph>()
  for (role, spot) in game.passers_by() {
    if game.here().distance(spot) <= earshot {
      text.push(headed(role.name, role_style(role), words.greeting(role)))
    }
  }

  at_hand = game.at_hand()
  for slip in at_hand.flat_map(((_, tile)) => tile.slips) {
    text.push(headed(slip.heading(), role_style(slip.author), slip.wording()))
  }

  sights = at_hand.flat_map(((spot, tile)) => {
    details.on(spot, tile).filter(detail => detail is not :wedge | :slip(_) | :footprints(_))
  })

  (_, underfoot) = at_hand[0]
  found = sights + underfoot.walkers().map(role => Detail.footprints(role))
  if not found.is_empty() { text.push(plain("Within reach: {words.list(found)}.")) }
  text
}

fn description(game: Game, spot: Spot) -> List<Paragraph> {
  tile = game.chart.last_seen(spot) else return [plain("You haven't seen this part of town.")]
  is_in_sight = sight.can_see(game.here(), spot)
  if game.chart.is_marked(spot) and game.chart.on_sunday(spot) is some(before) {
    return comparison(changes.between(spot, before, tile), is_in_sight)
  }

  [headed(if is_in_sight { "Now" } else { "Last seen" }, key_style, words.square(spot, tile))]
}

fn comparison(found: Changes, is_in_sight: Bool) -> List<Paragraph> {
  var text = List<Paragraph>()
  if not found.gone.is_empty() { text.push(headed("Gone", key_style, words.list(found.gone))) }
  if not found.added.is_empty() { text.push(headed("New", key_style, words.list(found.added))) }
  for slip in found.reworded {
    text.push(headed("Reworded", key_style, "the slip ({slip.heading()})"))
  }

  if found.is_reordered {
    text.push(headed("Reordered", key_style, "the things here lie in another order"))
  }

  var rest = plain(if is_in_sight { "Now in sight. " } else { "Last seen earlier. " })
  if not found.unchanged.is_empty() {
    rest += headed("Unchanged", faint, words.list(found.unchanged))
  }

  text + [rest]
}
