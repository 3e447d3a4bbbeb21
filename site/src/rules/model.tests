// A slow, plain railway, written from README.md. It shares no code or constant with the real one,
// so that a slip in either shows up as a difference.
import random
import ./cargo { Bookings, Cargo }
import ./crowds { Crowd }
import ./day { Day, Holdup, Shortage }
import ./game { Game }
import ./habits { Habits }
import ./report { Flow, Report, Tally }
import ./reservoir { Reservoir }
import ./riders { Rider }
import ./timetable { Service, Timetable }
import ./town { Town }
import ./trips { Rig }
import ./weather { Weather }
import ./works { Work }

data Ride {
  minute: Int,
  riders: List<Rider>,
  poured: Int,
  returned: Int,
  fares: Int,
  cargo: Cargo? = none,
}

// A booked load. `shorts` has the kilograms that each car lacked to lift it.
data Job {
  cargo: Cargo,
  kg: Int,
  fee: Int,
  hour: Int,
  has_gone: Bool = false,
  shorts: List<Int> = [],
}

fn jobs(bookings: Bookings) -> List<Job> {
  var piano = 11 - 6
  for _ in 1..bookings.day { piano = (piano + 5) % 16 }
  offers = [
    Job { cargo: :piano, kg: 800, fee: 800, hour: piano },
    Job { cargo: :boiler, kg: 1600, fee: 2400, hour: (piano + 6) % 16 },
    Job { cargo: :bell, kg: 2800, fee: 6000, hour: (piano + 11) % 16 },
  ]
  offers.filter(job => bookings.cargoes.has(job.cargo))
}

data Model {
  rig: Rig,
  capacity: Int,
  level: Int,
  jobs: List<Job>,
  // The spring's water that hasn't yet filled a bucket, in sixtieths of one.
  drips: Int = 0,
  waiting: List<Rider> = [],
  rides: List<Ride> = [],
  walks: List<(Int, Rider)> = [],
  holdups: List<Holdup> = [],
  levels: List<Int> = [],
}

fn car_minutes(hours: [Service]) -> List<Int> {
  past_the_hour: List<List<Int>> = [
    [],
    [55],
    [25, 55],
    [15, 35, 55],
    [10, 25, 40, 55],
    [7, 19, 31, 43, 55],
    [5, 15, 25, 35, 45, 55],
  ]
  var minutes = List<Int>()
  for hour, service in hours {
    for minute in past_the_hour[service.trips] { minutes.push(hour * 60 + minute) }
  }

  minutes
}

fn goes_down(rider: Rider) -> Bool { rider.crowd.direction == :down }

fn fare(rider: Rider, service: Service) -> Int {
  if goes_down(rider) { service.down_fare } else { service.up_fare }
}

fn weight(riders: [Rider]) -> Int { riders.sum(rider => Int(rider.kg)) }

fn Model.play(edit self, now: Int, hours: [Service], spring: Int, riders: [Rider]) {
  @drips += spring
  while @drips >= 60 {
    @drips -= 60
    if @level < @capacity { @level += 1 }
  }

  next = car_minutes(hours)
    .first_where(minute => minute >= now and @rides.all(ride => ride.minute + 5 <= minute))
  everyone = @waiting + riders.filter(rider => rider.arrived == now)
  @waiting = []
  for rider in everyone {
    if next is some(car) and fare(rider, hours[car / 60]) + car - rider.arrived <= rider.limit {
      @waiting.push(rider)
    } else {
      @walks.push((now, rider))
    }
  }

  if next == now and not @send_load(now, hours[now / 60]) { @send_car(now, hours[now / 60]) }
  @levels.push(@level)
}

// Returns whether a load went.
fn Model.send_load(edit self, now: Int, service: Service) -> Bool {
  at = @jobs.find_where(job => job.hour == now / 60 and not job.has_gone) else return false
  top = @waiting.filter(goes_down)
  down = top[..min(top.size, @rig.places)]
  var lacking = @jobs[at].kg + @rig.margin_kg - weight(down), poured = 0, returned = 0
  while lacking > 0 and poured < @level and poured < @rig.tank {
    poured += 1
    lacking -= 20
  }

  if lacking > 0 {
    @jobs[at].shorts.push(lacking)
    return false
  }

  while lacking <= -20 and returned < @rig.return_tank and @level + returned < @capacity {
    returned += 1
    lacking += 20
  }

  fares = down.size * service.down_fare
  @rides.push(Ride { minute: now, riders: down, poured, returned, fares, cargo: @jobs[at].cargo })
  @jobs[at].has_gone = true
  @level += returned - poured
  @waiting = top[down.size..] + @waiting.filter(rider => not goes_down(rider))
  @hold_up(Holdup { minute: now, riders: top.size - down.size, short_of: :places })
  true
}

fn Model.send_car(edit self, now: Int, service: Service) {
  (top, foot) = (@waiting.filter(goes_down), @waiting.filter(rider => not goes_down(rider)))
  down = top[..min(top.size, @rig.places)]
  var up: List<Rider> = foot[..min(foot.size, @rig.places)]

  // The operator pours until the cars move. If the water runs out, the last in line steps off.
  var poured = 0, can_move = true, lacking = Shortage.water
  while can_move and weight(down) + poured * 20 < weight(up) + @rig.margin_kg {
    poured += 1
    if poured > @level or poured > @rig.tank {
      would_fit = weight(down) + @rig.tank * 20 >= weight(up) + @rig.margin_kg
      if down.size + up.size > 0 {
        lacking = if would_fit { :water } else { :tank }
      }

      poured = 0
      can_move = up.pop() is not none
    }
  }

  if not can_move or down.size + up.size == 0 {
    @hold_up(Holdup { minute: now, riders: @waiting.size, short_of: lacking })
    return
  }

  var returned = 0
  while returned < @rig.return_tank
      and @level + returned < @capacity
      and weight(down) >= weight(up) + (returned + 1) * 20 + @rig.margin_kg {
    returned += 1
  }

  riders = down + up
  @rides.push(Ride {
    minute: now,
    riders,
    poured,
    returned,
    fares: riders.sum(rider => fare(rider, service)),
  })

  @level += returned - poured
  @waiting = top[down.size..] + foot[up.size..]
  @hold_up(Holdup { minute: now, riders: top.size - down.size, short_of: :places })
  @hold_up(Holdup {
    minute: now,
    riders: foot.size - up.size,
    short_of: if up.size < @rig.places { lacking } else { :places },
  })
}

fn Model.hold_up(edit self, holdup: Holdup) {
  if holdup.riders > 0 { @holdups.push(holdup) }
}

// The figures for the minutes from `from` until `to`.
fn Model.books(self, from: Int, to: Int) -> Tally {
  rides = @rides.filter(ride => from <= ride.minute < to)
  flows = Crowd.all.map(crowd => {
    rode = rides.flat_map(ride => ride.riders.filter(rider => rider.crowd == crowd))
    walked =
      @walks.filter(walk => from <= walk.0 < to and walk.1.crowd == crowd).map(walk => walk.1)
    Flow { rode: rode.size, rode_kg: weight(rode), walked: walked.size, walked_kg: weight(walked) }
  })

  var tally = Tally {
    flows,
    trips: rides.size,
    margins_kg: rides.size * @rig.margin_kg,
    poured: rides.sum(ride => ride.poured),
    returned: rides.sum(ride => ride.returned),
    fares: rides.sum(ride => ride.fares),
    carried: @jobs.map(job => job.cargo).filter(cargo => rides.any(ride => ride.cargo == cargo)),
    forfeited: @jobs
      .filter(job => not job.has_gone and from <= job.hour * 60 + 59 < to)
      .map(job => job.cargo),
  }

  for holdup in @holdups {
    if from <= holdup.minute < to { tally.shortages.push_unique(holdup.short_of) }
  }

  tally
}

// The player makes an hour's service this at the start of a minute.
data Change { minute: Int, hour: Int, service: Service }

// Plays the day on both railways, and compares all that they record.
fn compare(dawn: Day, timetable: Timetable, changes: [Change]) {
  var day = dawn, plan = timetable
  var model = Model {
    rig: dawn.rig,
    capacity: dawn.water.capacity,
    level: dawn.water.level,
    jobs: jobs(dawn.bookings),
  }

  for now in 0..960 {
    for change in changes {
      if change.minute == now { plan.hours[change.hour] = change.service }
    }

    day.play_minute(plan)
    model.play(now, plan.hours, dawn.spring, dawn.arrivals)
  }

  expect day.is_over() and model.waiting.is_empty()
  expect day.trips.map(
    trip => (trip.departure.minute, trip.down + trip.up, trip.poured, trip.returned)
  ) == model.rides.map(ride => (ride.minute, ride.riders, ride.poured, ride.returned))
  expect day.trips.map(trip => trip.cargo) == model.rides.map(ride => ride.cargo)
  for job in model.jobs { expect day.shortfall(job.cargo) == job.shorts.min() }
  expect day.holdups == model.holdups and day.levels == model.levels
  for_loads = model.jobs.sum(job => if job.has_gone { job.fee } else { -job.fee / 2 })
  expect day.profit() == model.rides.sum(ride => ride.fares - 30) + for_loads
  report = Report(day)
  expect report.whole_day == model.books(0, 960)
  for hour in 0..16 {
    expect report.hours[hour] == model.books(hour * 60, hour * 60 + 60)
  }
}

// Generated numbers lean toward the ends of their ranges, and a busy day needs the middle too, so
// these days are drawn from a seed. Everyone comes within two hours, while the timetable changes.
test "a small, busy railway agrees with the model" (seed: u32) {
  var dice = random.new(seed)
  first_hour = [0, 7, 14][dice.below(3)]
  riders = List.filled_by(dice.below(60), _ => Rider {
    crowd: Crowd.all[dice.below(12)],
    kg: 10 * (3 + dice.below(20)) + dice.below(2),
    arrived: first_hour * 60 + dice.below(120),
    limit: dice.below(120) - 25,
  })

  changes = List.filled_by(dice.below(12), _ => Change {
    minute: first_hour * 60 + dice.below(120),
    hour: first_hour + dice.below(2),
    service: any_service(edit dice),
  })

  rig = Rig {
    places: 1 + dice.below(4),
    tank: dice.below(30),
    return_tank: dice.below(12),
    margin_kg: 60 * dice.below(3),
  }

  water = Reservoir(dice.below(60), dice.below(60))
  dawn = Day(rig, water, dice.below(90), riders.sorted_by(rider => rider.arrived))
  compare(dawn, Timetable { hours: List.filled_by(16, _ => any_service(edit dice)) }, changes)
}

fn any_service(edit dice: random.Rng) -> Service {
  Service { down_fare: dice.below(96) - 25, up_fare: dice.below(96) - 25, trips: dice.below(7) }
}

test "a day in the real town agrees with the model" (
  hours: [Service; 16],
  built: List<Work>,
  weather: Weather,
) {
  riders = Town { habits: Habits(), built, weather }.arrivals()
  water = Reservoir(works.reservoir_capacity(built), 80)
  compare(Day(works.rig(built), water, weather.spring, riders), Timetable { hours }, [])
}

// The fares down are low enough to draw weight, and the timetable changes while the loads wait.
test "a day with loads booked agrees with the model" (seed: u32) {
  var dice = random.new(seed)
  bookings = Bookings { day: 1 + dice.below(40), cargoes: Cargo.all.filter(_ => dice.below(4) > 0) }
  built = Work.all.filter(_ => dice.below(2) == 0)
  rides = dice.below(8)
  riders = Town { habits: Habits().overnight((_, _) => rides), built, weather: :fair }.arrivals()
  hours =
    List.filled_by(16, _ => Service { ..any_service(edit dice), down_fare: dice.below(40) - 25 })
  changes = jobs(bookings).flat_map(job => List.filled_by(dice.below(6), _ => Change {
    minute: job.hour * 60 + dice.below(60),
    hour: job.hour,
    service: Service { ..hours[job.hour], trips: dice.below(7) },
  }))

  water = Reservoir(works.reservoir_capacity(built), dice.below(500))
  compare(
    Day(works.rig(built), water, dice.below(90), riders, bookings: bookings),
    Timetable { hours },
    changes,
  )
}

test "the first day, whose figures the page's tests expect, agrees with the model" {
  compare(Game().dawn(), Timetable(), [])
}
