// What each worker does on a Monday when nothing distracts him.
import ./calendar { Minute }
import ./grid { Spot }
import ./people { Role }
import ./plan { Address }

pub type Task = go(Spot) | stay_until(Spot, Minute)

pub fn Task.place(self) -> Spot {
  match self {
    :go(spot) | :stay_until(spot, _) => spot
  }
}

pub table start_time(role: Role) -> Minute {
  :collector => 6 * 60
  :gardener  => 9 * 60
  :clerk     => 10 * 60
  :movers    => 14 * 60
}

const desk = Spot(19, 2)
const bench = Spot(24, 14)

pub fn round(role: Role) -> List<Task> {
  match role {
    :collector => [:go(Spot(34, 3)), :go(Spot(1, 6)), :go(Spot(1, 7))]
    :gardener => [
      :go(Spot(15, 3)),
      :go(Spot(18, 10)),
      :go(Spot(28, 11)),
      :go(Spot(14, 15)),
      :go(Spot(14, 6)),
    ]
    :clerk => [:stay_until(desk, 12 * 60), :stay_until(bench, 13 * 60), :stay_until(desk, 16 * 60)]
    :movers => [
      :go(Address.depot.spot),
      :go(Spot(21, 7)),
      :go(Address.bank.spot),
      :go(Address.number_six.spot),
      :go(Spot(23, 7)),
      :go(Address.bandstand.spot),
    ]
  }
}
