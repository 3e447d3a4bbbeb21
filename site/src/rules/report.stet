// A day's figures. A rider counts in the hour that they board, or give up.
import ./balance { bucket_kg }
import ./cargo { Cargo }
import ./crowds { Crowd }
import ./day { Day, Shortage, trip_cost }
import ./timetable { Direction, Hour, hour_count }
import ./trips { Trip }

pub data Flow { rode: Size = 0, rode_kg: Int = 0, walked: Size = 0, walked_kg: Int = 0 }

pub data Tally {
  // There's a flow for each crowd, in the order of `Crowd.all`.
  flows: List<Flow> = List.filled(Crowd.all.size, Flow {}),
  trips: Int = 0,
  margins_kg: Int = 0,
  poured: Int = 0,
  returned: Int = 0,
  fares: Int = 0,
  shortages: List<Shortage> = [],
  carried: List<Cargo> = [],
  forfeited: List<Cargo> = [],
} where flows.size == Crowd.all.size

pub data Report { whole_day: Tally, hours: List<Tally> }

pub fn Report.new(day: Day) -> Report {
  // The day's books agree with the till, the reservoir and the stairs.
  claim result.whole_day.profit() == day.profit()
  claim result.whole_day.poured == day.water.poured
    and result.whole_day.returned == day.water.returned
  claim result.whole_day.rode() == day.trips.sum(trip => trip.down.size + trip.up.size)
  claim result.whole_day.walked() == day.walkers.size
  claim every cargo: Cargo {
    result.whole_day.carried.has(cargo) == day.has_carried(cargo)
  }

  // By closing time, each booked load is in the books in just one way, and no other is in them.
  claim if day.is_over() {
    every cargo: Cargo {
      result.whole_day.carried.count_of(cargo) + result.whole_day.forfeited.count_of(cargo)
        == Int(day.bookings.cargoes.has(cargo))
    }
  }

  Report {
    whole_day: tally(day, _ => true),
    hours: List.filled_by(hour_count, hour => tally(day, minute => minute / 60 == hour)),
  }
}

pub fn Report.rode(self, crowd: Crowd, hour: Hour) -> Size { @hours[hour].of(crowd).rode }

spec fn adds_up(sum: Tally, trips: [Trip]) -> Bool {
  sum.trips == trips.size
    and sum.fares == trips.sum(trip => trip.fares())
    and sum.poured == trips.sum(trip => trip.poured)
    and sum.returned == trips.sum(trip => trip.returned)
    and sum.flows.sum(flow => flow.rode) == trips.sum(trip => trip.down.size + trip.up.size)
}

fn tally(day: Day, includes: fn(Int) -> Bool) -> Tally {
  spec trips = day.trips.filter(trip => includes(trip.departure.minute))
  claim adds_up(result, trips)
  claim result.flows.sum(flow => flow.walked) == day.walkers.count(walker => includes(walker.left))
  claim if every cargo: Cargo { includes(cargo.hour_on(day.bookings.day) * 60) } {
    result.carried == day.carried() and result.forfeited == day.left_before(day.minute / 60)
  }

  today = day.bookings.day
  var sum = Tally {
    carried: day.carried().filter(cargo => includes(cargo.hour_on(today) * 60)),
    forfeited: day.left_before(day.minute / 60)
      .filter(cargo => includes(cargo.hour_on(today) * 60)),
  }

  for at, trip in day.trips {
    invariant adds_up(sum, day.trips[..at].filter(done => includes(done.departure.minute)))
    invariant sum.flows.sum(flow => flow.walked) == 0

    if not includes(trip.departure.minute) { continue }
    sum.trips += 1
    sum.margins_kg += trip.margin_kg
    sum.poured += trip.poured
    sum.returned += trip.returned
    sum.fares += trip.fares()
    spec rode_before = sum.flows.sum(flow => flow.rode)
    for counted, rider in trip.down + trip.up {
      invariant sum.flows.sum(flow => flow.rode) == rode_before + counted

      edit flow = sum.flows[Int(rider.crowd)]
      flow.rode += 1
      flow.rode_kg += rider.kg
    }
  }

  for walker in day.walkers {
    if not includes(walker.left) { continue }
    edit flow = sum.flows[Int(walker.rider.crowd)]
    flow.walked += 1
    flow.walked_kg += walker.rider.kg
  }

  for holdup in day.holdups {
    if includes(holdup.minute) { sum.shortages.push_unique(holdup.short_of) }
  }

  sum
}

pub fn Tally.of(self, crowd: Crowd) -> Flow { @flows[Int(crowd)] }

pub fn Tally.going(self, direction: Direction) -> Flow {
  flows = Crowd.all.filter(crowd => crowd.direction == direction).map(crowd => @of(crowd))
  Flow {
    rode: flows.sum(flow => flow.rode),
    rode_kg: flows.sum(flow => flow.rode_kg),
    walked: flows.sum(flow => flow.walked),
    walked_kg: flows.sum(flow => flow.walked_kg),
  }
}

pub fn Tally.rode(self) -> Int { @flows.sum(flow => flow.rode) }
pub fn Tally.walked(self) -> Int { @flows.sum(flow => flow.walked) }
pub fn Tally.running_costs(self) -> Int { @trips * trip_cost }
pub fn Tally.cargo_kg(self) -> Int { @carried.sum(cargo => cargo.kg) }
pub fn Tally.fees(self) -> Int { @carried.sum(cargo => cargo.fee()) }
pub fn Tally.forfeits(self) -> Int { @forfeited.sum(cargo => cargo.forfeit()) }
pub fn Tally.profit(self) -> Int { @fares + @fees() - @forfeits() - @running_costs() }

// The percentage of the lifting that was done by downhill traffic, and not by the spring's water.
// Water that the return tank brought back was lifted by that traffic, so it counts in its favor.
pub fn Tally.balance(self) -> Int {
  claim 0 <= result <= 100

  up_kg = @going(:up).rode_kg + @cargo_kg()
  if up_kg == 0 { return 0 }
  lifted_kg = up_kg + @margins_kg
  water_kg = (@poured - @returned) * bucket_kg
  ((lifted_kg - water_kg) * 100 / lifted_kg).clamp(0, 100)
}
