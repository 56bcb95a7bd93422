// The to-do line and its hints.
import ./app { App }
import ./calendar
import ./game { Game, mended, ready_to_mend }
import ./people { Role }
import ./player { Meddling }
import ./sitting { screen_after, whole_caption }

const to_the_dump = "Get the claim ticket back from the dump, at the far end of the street."
const find_the_crate = "Find out where the crate has gone."

fn to_do(game: Game) -> Text {
  whole_caption(App { game }).cut_text("To do: ").1 else panic("there's no to-do line")
}

test "the goal moves on when she sees the crate, and not when it's moved" {
  var game = player.after_weeks(2)
  expect player.is_at(game, :crate, :number_six) and game.goal() is :redeem_ticket
  player.walk_to(edit game, Spot(34, 7))
  expect game.goal() is :relabel_crate
  player.relabel(edit game, :crate, :attic)
  expect game.goal() is :deliver_crate
}

test "the goal goes back if she gives the crate another label" {
  var game = player.after_weeks(2)
  for address in [plan.Address.attic, :depot] { player.relabel(edit game, :crate, address) }
  expect game.goal() is :relabel_crate
}

test "the goal goes back if she wakes to find the crate gone from the attic" {
  var game = ready_to_mend(calendar.dawn)
  player.relabel(edit game, :crate, :dump)
  player.move(edit game, :hatbox, plan.Gate.garden.spot)
  player.move(edit game, :brick, plan.bedside)
  player.move(edit game, :gnome, plan.Gate.attic.spot)
  player.pin(edit game, Spot(11, 6), :this_way(:north))
  player.pin(edit game, Spot(11, 2), :this_way(:west))
  game.sleep()
  expect not player.is_at(game, :crate, :attic)
  expect game.goal() is :relabel_crate
}

// A new label for the crate, and whether she then sleeps.
type Relabelings = List<(plan.Address, Bool)> where it.size <= 4

test "wherever she finds the crate, the goal is the step that it needs next" (
  is_delivered: Bool,
  relabelings: Relabelings,
) {
  set_time_limit(120s)
  var game = player.after_weeks(if is_delivered { player.weeks_in_solution } else { 2 })
  for (address, sleeps) in relabelings {
    player.relabel(edit game, :crate, address)
    if sleeps { game.sleep() }
    player.walk_to(edit game, player.whereabouts(game, :crate))

    var trial = copy game
    expect game.goal()
      == if trial.mend() {
        Goal.fit_flywheel
      } else if address is :attic {
        :deliver_crate
      } else {
        :relabel_crate
      }
  }
}

test "arrows can bring the movers to the piano, and the concert is on for as long as it stays" {
  var game = mended(Game.new())
  player.relabel(edit game, :piano, :bandstand)
  player.pin(edit game, Spot(8, 7), :this_way(:south))
  player.pin(edit game, Spot(8, 12), :this_way(:west))
  player.pin(edit game, Spot(5, 12), :this_way(:south))
  player.pin(edit game, Spot(5, 15), :this_way(:west))
  game.sleep()
  game.sleep()
  player.walk_to(edit game, plan.Address.bandstand.spot)
  expect game.goal() is :rest

  player.relabel(edit game, :piano, each(plan.Address.all))
  game.sleep()
  player.walk_to(edit game, plan.Address.bandstand.spot)
  expect game.goal() == if player.is_at(game, :piano, :bandstand) { Goal.rest } else { :move_piano }
}

// The arrow leads the clerk through the wedged gate to the ticket.
fn with_clerk_sent_to_dump() -> Game {
  var game = Game.new()
  player.pin(edit game, Spot(34, 6), :leave_open)
  player.pin(edit game, Spot(34, 7), :this_way(:north))
  game.sleep()
  game
}

test "a slip about the crate ends the search for the ticket, and seeing the crate moves her on" {
  var game = with_clerk_sent_to_dump()
  for (x, line) in [
    (18, to_the_dump),
    (19, find_the_crate),
    (27, find_the_crate),
    (34, "Reach the crate, and label it for the attic."),
  ] {
    player.walk_to(edit game, Spot(x, 6))
    expect (x, to_do(game)) == (x, line)
  }
}

test "seeing the ticket in the vault ends the search for it, though she has read no such slip" {
  var game = with_clerk_sent_to_dump()
  game.sleep()
  player.walk_to(edit game, Spot(27, 6))
  expect to_do(game) == to_the_dump
  player.walk_to(edit game, Spot(27, 2))
  expect to_do(game) == find_the_crate
  game.sleep()
  expect to_do(game) == find_the_crate
}

test "the clerk's slip on the bench tells her that he has the ticket" {
  var game = player.after_weeks(2)
  player.walk_to(edit game, Spot(14, 10))
  expect to_do(game).starts_with("Get the ticket to the bank clerk")
  player.walk_to(edit game, Spot(23, 13))
  expect to_do(game) == find_the_crate
}

fn places_on_map(game: Game, kind: Kind) -> List<Spot> {
  grid.all_spots.filter(spot => game.chart.last_seen(spot) is some(tile) and tile.has(kind))
}

fn is_behind_vault_door(spot: Spot) -> Bool { 23 <= spot.x <= 25 and 1 <= spot.y <= 3 }

fn has_telling_words(slip: Slip) -> Bool {
  slip.wording().contains("crate") or slip.wording().starts_with("A claim ticket!")
}

test "a slip counts exactly if it names the crate, or is the clerk's about the ticket" (
  slip: Slip,
) {
  // The gardener has the same words for any delivery, but he carries only the gnome.
  if slip.author is :gardener and slip.remark is :delivered(:crate) { return }
  expect tells_of_redemption(slip) == has_telling_words(slip)
}

fn knows_of_redemption(game: Game) -> Bool {
  Role.all.any(role => game.journal.page(role).any(entry => has_telling_words(entry.slip)))
    or places_on_map(game, :ticket).any(spot => is_behind_vault_door(spot))
}

table Lookout | spot: Spot {
  bank_steps  | Spot(21, 6)
  window      | Spot(27, 2)
  bench       | Spot(24, 14)
  dump        | Spot(34, 2)
  depot       | Spot(3, 10)
}

type Opening = arrow | ticket_left_at(Lookout) | gate_open
type Deed = visit(Lookout) | meddle(Meddling) | sleep
type Deeds = List<Deed> where it.size <= 8

test "whatever she does, she's sent for the ticket only until she knows that it's redeemed" (
  opening: Opening,
  deeds: Deeds,
) {
  set_time_limit(120s)
  var game = if opening is :arrow { with_clerk_sent_to_dump() } else { player.after_weeks(1) }
  if opening is :ticket_left_at(lookout) { player.move(edit game, :ticket, lookout.spot) }

  var knows = false, has_seen_crate = false
  for deed in [Deed.sleep] + deeds + Lookout.all.map(lookout => Deed.visit(lookout)) {
    match deed {
      :visit(lookout) => player.walk_to(edit game, lookout.spot)
      :meddle(meddling) => player.meddle(edit game, meddling)
      :sleep => game.sleep()
    }

    if knows_of_redemption(game) { knows = true }
    if places_on_map(game, :crate).any(spot => not is_behind_vault_door(spot)) {
      has_seen_crate = true
    }

    line = to_do(game)
    advice = "{line} {game.goal().hints().join(" ")}"
    expect (line == find_the_crate) == (knows and not has_seen_crate)
    expect advice.contains("ticket") == not (knows or has_seen_crate)

    // The last hint gives both places where it can be.
    if line == find_the_crate {
      expect player.is_at(game, :crate, :number_six) or player.is_at(game, :crate, :bank)
      answer = game.goal().hints().last() else panic("it has no hints")
      expect answer.contains("No. 6") and answer.contains("bank steps")
    }
  }
}

test "h gives one hint at a time" {
  expect screen_after("h").contains("Hint 1 of 2") and screen_after("hh").contains("Hint 2 of 2")
  expect screen_after("hhh").contains("To do: Get the claim ticket")
}

test "whatever the last hint offers for the attic door is still there when the movers come" {
  hint = Goal.deliver_crate.hints().last() else panic("it has hints")
  props = [Kind.brick, :boot, :gnome].filter(kind => hint.lower_ascii().contains(kind.title))
  expect not props.is_empty()

  prop = each(props)
  var game = player.after_weeks(2)
  for kind in [Kind.crate, :hatbox] { player.relabel(edit game, kind, :attic) }
  player.move(edit game, :hatbox, plan.Gate.garden.spot)
  player.move(edit game, prop, plan.Gate.attic.spot)
  player.pin(edit game, plan.Gate.garden.spot, :this_way(:north))
  player.pin(edit game, Spot(11, 2), :this_way(:west))
  player.pin(edit game, Spot(8, 2), :prune)
  game.sleep()
  expect player.is_at(game, :crate, :attic)
}
