// Monday's four workers, and how a minute passes for them.
import bytes { Bytes }
import ./calendar { Minute }
import ./grid { Spot }
import ./people { Person, Role }
import ./town {
  Action, Senses, Town, are_alike_around, is_result, results_are_local, senses_are_local,
  stay_alike,
}
import ./worker { Worker }

pub type Crew { workers: [Worker; 4] }
  claim every index in 0..4 { Int(@workers[index].role) == index }

pub Crew is Bytes

pub fn Crew.new() -> Crew {
  Crew { workers: [Worker(:collector), Worker(:gardener), Worker(:clerk), Worker(:movers)] }
}

pub fn Crew.in_town(self, minute: Minute) -> List<Role> {
  @workers.filter_map(worker => if worker.is_in_town(minute) { worker.role } else { none })
}

pub fn Crew.work(edit self, edit town: Town, minute: Minute) {
  claim town.body(:lodger) == (old town).body(:lodger)
  claim every person: Person {
    town.body(person).spot.distance((old town).body(person).spot) <= 1
  }

  // Each worker gets one turn, always in the same order, and nothing else happens.
  claim {
    (collector, first) = after_turn(old @workers[0], old town, minute)
    (gardener, second) = after_turn(old @workers[1], first, minute)
    (clerk, third) = after_turn(old @workers[2], second, minute)
    (movers, fourth) = after_turn(old @workers[3], third, minute)
    identical(@workers, [collector, gardener, clerk, movers]) and identical(town, fourth)
  }

  for index in 0..4 { take_turn(edit @workers[index], edit town, minute) }
}

fn take_turn(edit worker: Worker, edit town: Town, minute: Minute) {
  // A worker who's in town does just what he chooses from what's within his reach.
  claim if (old worker).is_in_town(minute) {
    person = Person.worker(old worker.role)
    (mind, action) = choice(old worker, (old town).senses(person), minute)
    identical(worker, mind) and is_result(old town, person, action, town)
  } else {
    identical(worker, old worker) and identical(town, old town)
  }

  if not worker.is_in_town(minute) { return }
  person = Person.worker(worker.role)
  action = worker.decide(town.senses(person), minute)
  town.act(person, action) catch _ { panic("a worker chose what he could see was impossible") }
}

// The rest is only here to be proved. A claim can't edit, so these make their calls on copies.

fn choice(worker: Worker, senses: Senses, minute: Minute) -> (Worker, Action) {
  var mind = copy worker
  action = mind.decide(senses, minute)
  (mind, action)
}

fn after_turn(worker: Worker, town: Town, minute: Minute) -> (Worker, Town) {
  var mind = copy worker, next = copy town
  take_turn(edit mind, edit next, minute)
  (mind, next)
}

// If two towns are alike within a worker's reach, his turn goes the same in both, however they
// differ elsewhere.
pub fn acts_only_on_what_he_meets(
  worker: Worker,
  here: Town,
  there: Town,
  minute: Minute,
) -> ProofOnly<Bool> {
  proved require are_alike_around(:worker(worker.role), here, there)
  claim result

  (mind_here, next_here) = after_turn(worker, here, minute)
  (mind_there, next_there) = after_turn(worker, there, minute)
  spec person = Person.worker(worker.role)
  proof senses_are_local(person, here, there)
  proof results_are_local(
    person,
    choice(worker, here.senses(person), minute).1,
    here,
    there,
    next_here,
    next_there,
  )
  proof_only(identical(mind_here, mind_there) and stay_alike(here, there, next_here, next_there))
}

pub fn after_minute(crew: Crew, town: Town, minute: Minute) -> (Crew, Town) {
  var next_crew = copy crew, next_town = copy town
  next_crew.work(edit next_town, minute)
  (next_crew, next_town)
}

// The town once the crew has worked `minute`, and each minute after it, up to and including 23:59.
pub spec fn at_midnight(crew: Crew, town: Town, minute: Minute) -> Town {
  decreases 24 * 60 - minute

  (next_crew, next_town) = after_minute(crew, town, minute)
  if minute == 23 * 60 + 59 { next_town } else { at_midnight(next_crew, next_town, minute + 1) }
}
