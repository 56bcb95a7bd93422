// Monday's four workers, and how a minute passes for them.
import ./calendar { Minute }
import ./grid { Spot }
import ./people { Person, Role }
import ./town { Town }
import ./worker { Worker }

pub type Crew { workers: [Worker; 4] }
  claim every index in 0..4 { Int(@workers[index].role) == index }

pub fn Crew.new() -> Crew {
  Crew { workers: [Worker(:collector), Worker(:gardener), Worker(:clerk), Worker(:movers)] }
}

pub fn Crew.in_town(self, minute: Minute) -> List<Role> {
  @workers.filter_map(worker => if worker.is_in_town(minute) { worker.role } else { none })
}

pub fn Crew.work(edit self, edit town: Town, minute: Minute) {
  claim town.body(:lodger) == (old town).body(:lodger)
  claim every person: Person {
    town.body(person).spot.distance((old town).body(person).spot) <= 1
  }

  for index in 0..4 { take_turn(edit @workers[index], edit town, minute) }
}

fn take_turn(edit worker: Worker, edit town: Town, minute: Minute) {
  if not worker.is_in_town(minute) { return }
  person = Person.worker(worker.role)
  action = worker.decide(town.senses(person), minute)
  town.act(person, action) catch _ { panic("a worker chose what he could see was impossible") }
}

// If two towns are alike within a worker's reach, he does and thinks the same in both, however
// they differ elsewhere. This is here to be proved, and nothing calls it.
pub fn acts_only_on_what_he_meets(
  worker: Worker,
  here: Town,
  there: Town,
  minute: Minute,
) -> ProofOnly<Bool> {
  proved require are_alike_around(:worker(worker.role), here, there)
  claim result

  person = Person.worker(worker.role)
  var mind_here = copy worker, mind_there = copy worker
  action_here = mind_here.decide(here.senses(person), minute)
  action_there = mind_there.decide(there.senses(person), minute)
  proof_only(action_here == action_there and identical(mind_here, mind_there))
}

spec fn are_alike_around(person: Person, here: Town, there: Town) -> Bool {
  center = here.body(person).spot
  here.body(person) == there.body(person) and every spot: Spot {
    if (spot.x - center.x).abs() <= 1 and (spot.y - center.y).abs() <= 1 {
      here.at(spot) == there.at(spot)
    }
  }
}
