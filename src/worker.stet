// A worker's mind. It's never given the town, only what's within his reach each minute.
import ./calendar { Minute }
import ./grid { Spot }
import ./movement { Body }
import ./people { Role }
import ./plan
import ./route { Memory }
import ./routines { Task }
import ./town { Action, Senses }

// He starts afresh each Monday, and remembers nothing of the last.
pub type Worker {
  pub readonly role: Role,
  memory: Memory = Map(),
  // What's left of his round. The next task is last.
  round: List<Task>,
  has_gone_home: Bool = false,
}

pub fn Worker.new(role: Role) -> Worker { Worker { role, round: routines.round(role).reversed() } }

pub fn Worker.is_in_town(self, minute: Minute) -> Bool {
  minute >= routines.start_time(@role) and not @has_gone_home
}

// Takes in what's around him, and chooses how to spend this minute.
pub fn Worker.decide(edit self, senses: Senses, minute: Minute) -> Action {
  for (spot, tile) in senses.nearby { @memory[spot] = tile }

  body = senses.body
  if @round.pop() is some(task) {
    (action, rest) = @pursue(task, body, minute)
    if rest is some(unfinished) { @round.push(unfinished) }
    return action
  }

  @head_home(body)
}

// Returns a minute's work on a task, and what's left of it after that.
fn Worker.pursue(self, task: Task, body: Body, minute: Minute) -> (Action, Task?) {
  if @walk(body, task.place()) is some(step) { return (step, task) }

  // He skips a task that he can't get to.
  if body.spot != task.place() { return (:wait, none) }
  match task {
    :go(_) => (:wait, none)
    :stay_until(_, end) => (:wait, if minute < end { task } else { none })
  }
}

fn Worker.head_home(edit self, body: Body) -> Action {
  if @walk(body, plan.entrance(@role)) is some(step) { return step }
  @has_gone_home = true
  :wait
}

// Returns none if he's there, or knows of no way.
fn Worker.walk(self, body: Body, goal: Spot) -> Action? {
  :step(try route.first_step(:worker(@role), body, goal, @memory))
}
