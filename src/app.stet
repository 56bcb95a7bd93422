// The state of the interface, and what each key does to it.
import extra/tui { Key }
import ./game { Game }
import ./grid { Direction, Spot }
import ./history { History }
import ./menu { Effect, Menu }
import ./people { Role }
import ./saved { Saved }
import ./story { Page }
import ./town { Action }
import ./way
import ./words

pub type Mode =
  | resuming  // The page that a kept game opens on.
  | starting_over
  | walking
  | looking(Spot)
  | full_text(Spot?)  // All of the text under the map, and the square that she was looking at.
  | hint(Size)
  | choosing(Menu)
  | reading(Page)
  | journal(Role)
  | help
  | going_back(Text)  // The day and time that she'd return to.
  | leaving
  | gone

// A game whose save has failed is still due to be saved.
pub type Saving = done | due | failed

pub data App {
  game: Game,
  history: History = History.new(),
  mode: Mode = :walking,
  message: Text = "",
  // The worker whose footprints the map picks out.
  following: Role? = none,
  saving: Saving = :done,
}

pub fn App.new() -> App { App { game: Game.new(), mode: :reading(story.opening) } }

pub fn App.resume(take kept: Saved) -> App {
  App { game: kept.game, history: kept.history, mode: :resuming }
}

pub fn App.to_keep(self) -> Saved { Saved { game: @game, history: @history } }

table direction_of(key: Key) -> Direction? {
  :up or :char('w')    => :north
  :down or :char('s')  => :south
  :left or :char('a')  => :west
  :right or :char('d') => :east
  else                 => none
}

table arrow_for(direction: Direction) -> Key {
  :north => :up
  :south => :down
  :west  => :left
  :east  => :right
}

table leap_of(key: Key) -> Direction? {
  :char('W') => :north
  :char('S') => :south
  :char('A') => :west
  :char('D') => :east
  else       => none
}

const squares_in_leap = 5

pub fn App.press(edit self, key: Key) {
  // Where she's asked to give up a game or a Monday, only y does.
  claim if key is not :char('y') and old @mode is :resuming | :starting_over | :going_back(_) {
    @game == old @game and @history == old @history
  }

  // No other key undoes a Monday, and each Monday that begins leaves one more to take back.
  claim if key is not :char('y') {
    0 <= @game.monday - old @game.monday == @history.size() - (old @history).size()
  }

  // Whatever changes the game leaves it due to be saved.
  claim if @saving is :done { old @saving is :done and @game == old @game }

  // Enter does what the arrows would for the way on her map, and changes nothing if there's none.
  claim if key is :enter and old @mode is :looking(goal) {
    @has_walked_to(goal, old self)
  } else {
    identical(self, after_key(old self, key))
  }

  if key is :enter and @mode is :looking(goal) { @walk_to(goal) } else { @respond(key) }
}

// Presses the arrow for each step, so that a week which ends on the way is kept as it was before
// its last step, and not before the whole walk.
fn App.walk_to(edit self, goal: Spot) {
  claim @has_walked_to(goal, old self)
  claim @game.monday <= old @game.monday + 1
  claim 0 <= @game.monday - old @game.monday == @history.size() - (old @history).size()
  claim if @saving is :done { old @saving is :done and @game == old @game }

  steps = way.find(@game.chart, @game.body(), goal) else {
    @message = "There's no way there."
    return
  }

  @message.clear()
  @mode = :walking
  spec start = self
  for taken, direction in steps {
    invariant identical(self, after_arrows(start, steps[..taken]))
    invariant @game.monday == start.game.monday and @history.size() == start.history.size()
    invariant if @saving is :done { start.saving is :done and @game == start.game }

    (from, monday) = (@game.here(), @game.monday)
    @respond(arrow_for(direction))
    if @game.here() == from or @game.monday != monday { return }
  }
}

// Any key but the Enter that starts a walk. None of these takes more than one action.
fn App.respond(edit self, key: Key) {
  before = copy @game
  @press_in_mode(key)
  @record_since(before)
}

// Keeps the history and the need to save in step with the game, which was `before` a key ago.
fn App.record_since(edit self, before: Game) {
  if @game.monday > before.monday { @begin_week(before) }
  if @game != before { @note_change() }
}

// `before` is the game as it was before the key that ended last week.
fn App.begin_week(edit self, before: Game) {
  @history.push(before)
  if @game.mondays_missed > before.mondays_missed {
    @mode = :reading(story.jump(@game.mondays_missed))
  }

  if @game.day is :monday and before.day is not :monday { @mode = :reading(story.first_monday) }
}

fn App.note_change(edit self) {
  if @saving is :done { @saving = :due }
}

// The square that she's looking at, if she isn't walking.
pub fn App.cursor(self) -> Spot? {
  match @mode {
    :looking(spot) => spot
    :full_text(cursor) => cursor
    else => none
  }
}

// What Space does when the text under the map doesn't fit, which only the screen can tell.
pub fn App.open_full_text(edit self) { @mode = :full_text(@cursor()) }

// Once she gets to see a Monday, it goes by without waiting for her.
pub fn App.is_clock_running(self) -> Bool { @game.day is :monday and @mode is :walking }

pub fn App.tick(edit self) {
  @game.wait()
  @note_change()
}

fn App.press_in_mode(edit self, key: Key) {
  // The message is part of the full text, and is still there when she comes back from that.
  if @mode is not :full_text(_) { @message.clear() }
  match @mode {
    :resuming => @press_while_resuming(key)
    :starting_over => @press_while_starting_over(key)
    :walking => @press_while_walking(key)
    :looking(cursor) => @press_while_looking(cursor, key)
    :full_text(cursor) => @press_in_full_text(cursor, key)
    :choosing(offered) => @press_in_menu(offered, key)
    :reading(_) => @press_while_reading(key)
    :journal(role) => @press_in_journal(role, key)
    :hint(index) => @press_in_hint(index, key)
    :help => @mode = :walking
    :going_back(_) => @press_while_going_back(key)
    :leaving => @press_while_leaving(key)
    :gone => {}
  }
}

fn App.press_while_resuming(edit self, key: Key) {
  match key {
    :char(' ') => @mode = :walking
    :char('n') => @mode = :starting_over
    else => {}
  }
}

fn App.press_while_starting_over(edit self, key: Key) {
  if key is :char('y') { self = App { ..App.new(), saving: @saving } } else { @mode = :resuming }
}

fn App.press_while_walking(edit self, key: Key) {
  claim @has_only_played_since(old self)

  if direction_of(key) is some(direction) { return @attempt(:step(direction)) }
  match key {
    :char('e') => @use_hands()
    :char('l') => @offer_labels()
    :char('n') => @mode = :choosing(menu.notes(@game))
    :char('x') => @mode = :looking(@game.here())
    :tab => @look_at_next_mark(none)
    :char('j') => @mode = :journal(@following else :collector)
    :char('?') => @mode = :help
    :char('h') => @mode = :hint(0)
    :char('f') => @follow_next()
    :char('z') => @mode = :choosing(menu.bedtime)
    :char('u') => @offer_to_go_back()
    :char('q') => @mode = :leaving
    else => {}
  }
}

fn App.press_while_looking(edit self, cursor: Spot, key: Key) {
  if direction_of(key) is some(direction) {
    if cursor.next(direction) is some(next) { @mode = :looking(next) }
  } else if leap_of(key) is some(direction) {
    @mode = :looking(cursor.toward(direction, squares_in_leap))
  } else if key is :tab {
    @look_at_next_mark(cursor)
  } else {
    @mode = :walking
  }
}

fn App.press_in_full_text(edit self, cursor: Spot?, key: Key) {
  if direction_of(key) is not none { return }
  @mode = if cursor is some(spot) { :looking(spot) } else { :walking }
}

fn App.press_in_menu(edit self, offered: Menu, key: Key) {
  claim @has_only_played_since(old self)

  @mode = :walking
  :char(typed) = key else return
  number = typed.to_digit(10) else return
  if offered.choices.get(Int(number) - 1) is some(choice) { @apply(choice.effect) }
}

fn App.press_while_reading(edit self, key: Key) {
  if key is :enter | :escape | :char(' ') { @mode = :walking }
}

fn App.press_in_journal(edit self, role: Role, key: Key) {
  @mode = if direction_of(key) is some(direction) {
    :journal(Role.all[(Int(role) + direction.dx).floor_mod(Role.all.size)])
  } else {
    :walking
  }
}

fn App.press_in_hint(edit self, index: Size, key: Key) {
  wants_next = key is :char('h') and index + 1 < @game.goal().hints().size
  @mode = if wants_next { :hint(index + 1) } else { :walking }
}

fn App.press_while_going_back(edit self, key: Key) {
  if key is :char('y') { @game = @history.pop() else panic("it was offered") }
  @mode = :walking
}

fn App.press_while_leaving(edit self, key: Key) {
  @mode = if key is :char('y') { :gone } else { :walking }
}

fn App.look_at_next_mark(edit self, cursor: Spot?) {
  marks = @game.chart.bright_marks()
  later = marks.first_where(spot => cursor is some(current) and spot.index() > current.index())
  if (later else marks.first()) is some(next) {
    @mode = :looking(next)
  } else {
    @message = "Footprints aside, you've seen nothing change since Sunday."
  }
}

fn App.use_hands(edit self) {
  if @game.mend() {
    @mode = :reading(story.mended(@game.mondays_missed))
    return
  }

  if @game.load() is not none { return @attempt(:put_down(@game.here())) }
  @offer(menu.things_to_lift(@game), "There's nothing within reach to pick up.")
}

fn App.offer_labels(edit self) {
  if_empty: Text = if @game.load() is some(thing) and thing.label is not none {
    "Put {thing.kind.title} down to relabel it."
  } else {
    "There's no box within reach."
  }

  @offer(menu.boxes_to_label(@game), if_empty)
}

fn App.offer_to_go_back(edit self) {
  if @history.latest() is some(earlier) {
    @mode = :going_back(earlier.day_and_time())
  } else {
    @message = "There's no Monday to take back."
  }
}

fn App.follow_next(edit self) {
  @following = Role.all.get(if @following is some(role) { Int(role) + 1 } else { 0 })
  @message = "The map shows the footprints of {@following?.title else "everyone"}."
}

// Asks only if there's more than one choice.
fn App.offer(edit self, take offered: Menu, if_empty: Str) {
  match offered.choices {
    [] => @message = if_empty
    [only] => @apply(only.effect)
    else => @mode = :choosing(offered)
  }
}

fn App.apply(edit self, effect: Effect) {
  match effect {
    :act(action) => @attempt(action)
    :sleep => @game.sleep()
    :choose_label(spot, kind) => @mode = :choosing(menu.labels(spot, kind))
  }
}

fn App.attempt(edit self, action: Action) {
  @message = words.deed(action)
  @game.play(action) catch reason { @message = words.refusal(reason) }
}

// The rest is only for the claims.

// Whether at most one Monday has begun, and the history and the need to save have been left to
// `record_since`.
spec fn App.has_only_played_since(self, earlier: App) -> Bool {
  0 <= @game.monday - earlier.game.monday <= 1
    and @history.size() == earlier.history.size()
    and @saving == earlier.saving
}

fn after_key(app: App, key: Key) -> App {
  var next = copy app
  next.respond(key)
  next
}

spec fn after_arrows(app: App, steps: [Direction]) -> App {
  last = steps.last() else return app
  after_key(after_arrows(app, steps[..steps.size - 1]), arrow_for(last))
}

// Whether she has taken the steps of the way in turn, and has stopped short only if one of them
// left her where she was, or ended the week.
spec fn App.has_walked_to(self, goal: Spot, before: App) -> Bool {
  steps = way.find(before.game.chart, before.game.body(), goal)
    else return identical(self, App { ..before, message: @message })
  start = App { ..before, mode: :walking, message: "" }
  any taken in 0..=steps.size {
    identical(self, after_arrows(start, steps[..taken]))
      and (taken == steps.size
        or @game.monday > before.game.monday
        or (taken > 0 and @game.here() == after_arrows(start, steps[..taken - 1]).game.here()))
  }
}

claim every direction: Direction { direction_of(arrow_for(direction)) == direction }
