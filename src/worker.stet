// A worker's mind. It's never given the town, only what's within his reach each minute.
import bytes { Bytes }
import ./calendar { Minute }
import ./grid { Direction, Spot }
import ./movement { Body }
import ./people { Role }
import ./plan
import ./route { Memory }
import ./routines { Task }
import ./slips { Remark, Slip }
import ./things { Kind, Thing }
import ./tile { Note }
import ./town { Action, Senses }

type Urgency = errand | round

// He starts afresh each Monday, and remembers nothing of the last.
pub type Worker {
  pub readonly role: Role,
  memory: Memory = Memory.new(),
  // What he has yet to do, in order: the errands that he has come across, and then his round.
  agenda: List<(Urgency, Task)>,
  // He deals with each thing only once a day, so nothing can keep him going round in circles.
  noticed: List<Kind> = [],
  handled: List<Kind> = [],
  // Whether he has given up on getting his load to where it belongs.
  is_turning_back: Bool = false,
  // What he's about to write on a slip.
  remark: Remark? = none,
  has_gone_home: Bool = false,
}

pub Worker is Bytes

pub fn Worker.new(role: Role) -> Worker {
  Worker { role, agenda: routines.round(role).map(task => (Urgency.round, task)) }
}

pub fn Worker.is_in_town(self, minute: Minute) -> Bool {
  minute >= routines.start_time(@role) and not @has_gone_home
}

// Takes in what's around him, and chooses how to spend this minute.
pub fn Worker.decide(edit self, senses: Senses, minute: Minute) -> Action {
  for (spot, tile) in senses.nearby {
    if tile.note is some(note) { @notice_note(spot, note) }
    @memory.record(spot, tile)
    for thing in tile.things { @notice_thing(spot, thing) }
  }

  body = senses.body
  if @remark.take() is some(remark) { return :leave_slip(Slip { author: @role, minute, remark }) }
  if body.load is some(thing) { return @carry(thing, senses) }

  if minute >= routines.quitting_time {
    role = @role
    @agenda.retain(((_, planned)) => routines.stays_late_for(role, planned))
  }

  (urgency, task) = @agenda.first() else return @head_home(body)
  (action, rest) = @pursue(task, body, minute)
  if rest is some(unfinished) { @agenda[0] = (urgency, unfinished) } else { _ = @agenda.remove(0) }
  action
}

// He sees to a note the first time that he meets it, as soon as his hands are free.
fn Worker.notice_note(edit self, spot: Spot, note: Note) {
  if @memory.squares.get(spot) is some(known) and known.note == note { return }
  @agenda.insert(0, (:errand, routines.response(@role, note, spot)))
}

// He'll move a thing before he goes on with his round, but after what he found earlier.
fn Worker.notice_thing(edit self, spot: Spot, thing: Thing) {
  goal = routines.destination(@role, thing, @handled) else return
  if goal.reaches(spot) or @noticed.has(thing.kind) { return }
  @noticed.push(thing.kind)
  position = @agenda.count(((urgency, _)) => urgency is :errand)
  @agenda.insert(position, (:errand, :fetch(spot, thing.kind)))
}

// What he can't deliver goes to the depot, where the movers will find it.
fn Worker.carry(edit self, thing: Thing, senses: Senses) -> Action {
  body = senses.body
  destination = routines.destination(@role, thing, @handled) else panic("he took it for a reason")
  goal = if @is_turning_back { plan.Address.depot.spot } else { destination }
  if @walk(body, goal) is some(step) { return step }

  if @is_turning_back {
    @is_turning_back = false
  } else if body.spot == goal {
    @remark = :delivered(thing.kind)
  } else {
    (@is_turning_back, @remark) = (true, :no_way(thing.kind))
    return :wait
  }

  :put_down(clear_space(senses) else body.spot)
}

// An empty square beside him, which leaves his own free for the slip.
fn clear_space(senses: Senses) -> Spot? {
  (spot, _) = try senses.nearby.first_where(((near, tile)) => {
    near != senses.body.spot
      and tile.things.is_empty()
      and movement.has_room(senses.body.spot, near, tile)
  })

  spot
}

// Returns a minute's work on a task, and what's left of it after that.
fn Worker.pursue(edit self, task: Task, body: Body, minute: Minute) -> (Action, Task?) {
  if @walk(body, task.place()) is some(step) { return (step, task) }

  // He skips a task that he can't get to.
  if body.spot != task.place() { return (:wait, none) }
  match task {
    :go(_) => (:wait, none)
    :stay_until(_, end) => (:wait, if minute < end { task } else { none })
    :report(_, remark) => (:leave_slip(Slip { author: @role, minute, remark }), none)
    :fetch(spot, kind) => (@lift(spot, kind), none)
    :follow(_, direction) => @follow_arrow(body, direction)
    :prune_beside(spot) => @prune_beside(spot)
    :wedge_beside(spot) => wedge_beside(spot)
  }
}

// He walks straight on until something stops him.
fn Worker.follow_arrow(self, body: Body, direction: Direction) -> (Action, Task?) {
  if body.spot.next(direction) is some(to) and @memory.seems_open(:worker(@role), body, to) {
    return (:step(direction), :follow(to, direction))
  }

  (:wait, :report(body.spot, :followed_arrow))
}

fn Worker.prune_beside(self, spot: Spot) -> (Action, Task?) {
  brambles = spot.within_reach().first_where(near => @memory.squares[near].has_brambles)
    else return (:wait, :report(spot, :puzzled))
  (:prune(brambles), :report(spot, :pruned))
}

fn wedge_beside(spot: Spot) -> (Action, Task?) {
  if not spot.reaches(plan.Gate.dump.spot) { return (:wait, :report(spot, :puzzled)) }
  (:wedge(:dump), :report(spot, :wedged))
}

// Someone else may have taken it or relabeled it since he noticed it.
fn Worker.lift(edit self, spot: Spot, kind: Kind) -> Action {
  thing = @memory.squares[spot].things.first_where(lying => lying.kind == kind) else return :wait
  if routines.destination(@role, thing, @handled) is none { return :wait }
  @handled.push(kind)
  @remark = :took(kind)
  :pick_up(spot, kind)
}

fn Worker.head_home(edit self, body: Body) -> Action {
  if @walk(body, plan.entrance(@role)) is some(step) { return step }
  @has_gone_home = true
  :wait
}

// Returns none if he's there, or knows of no way.
fn Worker.walk(self, body: Body, goal: Spot) -> Action? {
  :step(try route.first_step(:worker(@role), body, goal, @memory))
}
