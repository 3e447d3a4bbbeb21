// One day on the railway, a minute at a time.
import ./cargo { Bookings, Cargo }
import ./reservoir { Reservoir }
import ./riders { Rider, Walker, are_in_order, take_the_stairs }
import ./timetable { Departure, Direction, Timetable, closing_minute, trip_minutes }
import ./trips { Rig, Trip, can_lift, has_tank_for_more, kg_short_for, plan_trip, takes_all_it_can }

// Wages and wear, in cents.
pub const trip_cost = 30

// `water` is the reservoir's. If it's the `tank` that's too small, no reservoir would help.
pub type Shortage = places | tank | water

// Riders who were left on a platform when their car was due.
pub data Holdup { minute: Int, riders: Int, short_of: Shortage }

// A car that was due while a load waited, and was too light to lift it.
data Miss { cargo: Cargo, short_kg: Int }

pub type Day {
  pub readonly rig: Rig,
  pub readonly spring: Size,
  pub readonly arrivals: List<Rider>,
  pub readonly bookings: Bookings,
  arrived: Size = 0,
  // The next minute to be played.
  pub readonly minute: Size = 0,
  pub readonly top: List<Rider> = [],
  pub readonly foot: List<Rider> = [],
  pub readonly water: Reservoir,
  pub readonly trips: List<Trip> = [],
  pub readonly walkers: List<Walker> = [],
  pub readonly holdups: List<Holdup> = [],
  misses: List<Miss> = [],
  // The reservoir's level at the end of each minute that has been played.
  pub readonly levels: List<Int> = [],
}
  claim every rider in @top { rider.crowd.direction == :down }
  claim every rider in @foot { rider.crowd.direction == :up }
  // Every trip kept this railway's margin, and overfilled neither a car nor a tank.
  claim every trip in @trips { fits(trip, @rig) }
  // The spring gives its hourly due, as each whole bucket fills.
  claim @water.from_spring == @minute * @spring / 60
  // No trip starts until the one before it is in.
  claim every i in 1..@trips.size {
    @trips[i - 1].departure.minute + trip_minutes <= @trips[i].departure.minute
  }
  claim every trip in @trips { 0 <= trip.departure.minute < @minute }
  // All the water that the trips used or brought back went through the reservoir.
  claim @water.poured == @trips.sum(trip => trip.poured)
  claim @water.returned == @trips.sum(trip => trip.returned)
  // Everyone who has come is waiting, or has ridden, or has walked.
  claim @arrived == @top.size + @foot.size + @walkers.size + @trips.sum(trip => trip.riders())
  // That's so rider by rider: nobody crosses twice, and nobody vanishes. Two riders may be alike.
  claim @arrived <= @arrivals.size
  claim every rider: Rider {
    @arrivals[..@arrived].count_of(rider)
      == @top.count_of(rider) + @foot.count_of(rider) + crossings(rider, @trips, @walkers)
  }
  // Each rider comes at their own minute, and no sooner or later.
  claim are_in_order(@arrivals)
  claim every i, rider in @arrivals { (i < @arrived) == (rider.arrived < @minute) }
  // Nobody is carried the wrong way.
  claim every trip in @trips {
    trip.down.all(rider => rider.crowd.direction == :down)
      and trip.up.all(rider => rider.crowd.direction == :up)
  }
  // A load goes only if it's booked, only in its own hour, and only once.
  claim every trip in @trips {
    if trip.cargo is some(cargo) { @bookings.hour_of(cargo) == trip.departure.minute / 60 }
  }
  claim every cargo: Cargo { @trips.count(trip => trip.cargo == cargo) <= 1 }

// How many times this rider has crossed the hill, by car or by the stairs.
spec fn crossings(rider: Rider, trips: [Trip], walkers: [Walker]) -> Int {
  trips.sum(trip => trip.down.count_of(rider) + trip.up.count_of(rider))
    + walkers.map(walker => walker.rider).count_of(rider)
}

spec fn fits(trip: Trip, rig: Rig) -> Bool {
  trip.margin_kg == rig.margin_kg
    and trip.down.size <= rig.places
    and trip.up.size <= rig.places
    and trip.poured <= rig.tank
    and trip.returned <= rig.return_tank
}

// `spring` is in buckets an hour.
pub fn Day.new(
  rig: Rig,
  water: Reservoir,
  spring: Size,
  take arrivals: List<Rider>,
  bookings: Bookings = Bookings {},
) -> Day {
  proved require water.is_untouched()
  proved require are_in_order(arrivals)
  claim result.rig == rig and result.water == water and result.spring == spring
  claim result.arrivals == arrivals and result.bookings == bookings and result.minute == 0

  Day { rig, water, spring, arrivals, bookings }
}

pub fn Day.is_over(self) -> Bool { @minute >= closing_minute }

pub fn Day.has_carried(self, cargo: Cargo) -> Bool {
  // The claims about loads go by this, so it can't be taken on trust.
  claim result == (@trips.count(trip => trip.cargo == cargo) == 1)

  @trips.any(trip => trip.cargo == cargo)
}

// The load that's booked for this hour, unless it has gone.
pub fn Day.cargo_waiting(self, hour: Int) -> Cargo? {
  cargo = try @bookings.at(hour)
  if @has_carried(cargo) { none } else { cargo }
}

// How many kilograms short the best car was, of those that couldn't lift this load.
pub fn Day.shortfall(self, cargo: Cargo) -> Int? {
  @misses.filter(miss => miss.cargo == cargo).map(miss => miss.short_kg).min()
}

// Playing changes neither the railway nor who is to come, and what has happened stays as it was.
spec fn Day.follows(self, earlier: Day) -> Bool {
  @rig == earlier.rig
    and @spring == earlier.spring
    and @arrivals == earlier.arrivals
    and @bookings == earlier.bookings
    and @water.capacity == earlier.water.capacity
    and @water.at_dawn == earlier.water.at_dawn
    and @trips.starts_with(earlier.trips)
    and @walkers.starts_with(earlier.walkers)
}

spec fn going(direction: Direction, riders: [Rider]) -> [Rider] {
  riders.filter(rider => rider.crowd.direction == direction)
}

spec fn willing(queue: [Rider], next: Departure?) -> [Rider] {
  queue.filter(rider => rider.will_wait_for(next))
}

// The first trip that has left since the day stood as it did `earlier`.
spec fn Day.trip_since(self, earlier: Day) -> Trip? { @trips.get(earlier.trips.size) }

// Whether the day's queues are what a trip leaves of these, when it takes its riders from the
// front.
spec fn are_left_by(trip: Trip?, top: [Rider], foot: [Rider], day: Day) -> Bool {
  made = trip else return top == day.top and foot == day.foot
  top == made.down + day.top and foot == made.up + day.foot
}

pub fn Day.play_minute(edit self, timetable: Timetable) {
  // Nobody stays in a queue once the next car has stopped being worth it.
  spec next_car = timetable.next_departure((old self).cars_ready_at())
  claim every rider in @top {
    next_car is some(car) and rider.will_ride(car.down_fare, car.minute)
  }

  claim every rider in @foot {
    next_car is some(car) and rider.will_ride(car.up_fare, car.minute)
  }

  // Whoever walked in this minute turned down that very car, and any trip was that car, on time.
  claim every i in (old @walkers).size..@walkers.size {
    @walkers[i].refused == next_car and @walkers[i].left == old @minute
  }

  claim every i in (old @trips).size..@trips.size {
    @trips[i].departure == next_car and @trips[i].departure.minute == old @minute
  }

  // The day's last minute leaves nobody waiting.
  claim if @is_over() { @top.is_empty() and @foot.is_empty() }

  // One minute passes, in which at most one car leaves.
  claim @follows(old self) and @minute == old @minute + 1
  claim @trips.size <= (old @trips).size + 1

  // Newcomers join the back of their queue, the willing keep their order, and the car takes its
  // riders from the front.
  spec newcomers = (old @arrivals).filter(rider => rider.arrived == old @minute)
  spec top = willing(old @top + going(:down, newcomers), next_car)
  spec foot = willing(old @foot + going(:up, newcomers), next_car)
  claim are_left_by(@trip_since(old self), top, foot, self)

  // A car that's due takes all that it can, with the water that there is by then, unless it's still
  // on the hill. `one_timetable_misses_no_car` shows that only a change of timetable can bring that
  // about.
  spec level = min(old @water.level + (old self).trickle(), old @water.capacity)
  spec is_car_due = timetable.has_car_at(old @minute) and (old self).cars_ready_at() == old @minute
  claim if is_car_due and @trip_since(old self)?.cargo is none {
    takes_all_it_can(@trip_since(old self), @rig, level, top, foot)
  }

  // It takes a load just when that's booked for this hour, hasn't gone, and can be lifted. So a
  // load goes on the first car that can lift it, and is left only if none could.
  claim every cargo: Cargo {
    spec is_waiting =
      @bookings.hour_of(cargo) == old @minute / 60 and not (old self).has_carried(cargo)
    (@trip_since(old self)?.cargo == cargo)
      == (is_car_due and is_waiting and can_lift(cargo, @rig, level, top))
  }

  // A load keeps nobody from going down.
  claim if @trip_since(old self) is some(made) { made.down.size == min(@rig.places, top.size) }

  // Only what won't fit in the reservoir is spilled.
  claim @water.spilled == old @water.spilled + old @water.level + (old self).trickle() - level

  now = @minute
  next = timetable.next_departure(@cars_ready_at())
  @tick()
  @offer(next, now)
  if next is some(car) and car.minute == now { @dispatch(car) }
  @levels.push(@water.level)
}

// The same day, played on until closing time.
pub fn Day.played_out(take self, timetable: Timetable) -> Day {
  claim terminates
  claim result.follows(self) and result.minute == max(@minute, closing_minute)

  // Nobody is left on a platform overnight: each rider has crossed the hill, just once.
  claim if not @is_over() {
    every rider: Rider {
      crossings(rider, result.trips, result.walkers) == @arrivals.count_of(rider)
    }
  }

  spec start = self
  var day = self
  while not day.is_over() {
    invariant day.follows(start) and start.minute <= day.minute <= max(start.minute, closing_minute)
    invariant if day.is_over() and not start.is_over() {
      day.top.is_empty() and day.foot.is_empty()
    }

    day.play_minute(timetable)
  }

  prove day.arrived == day.arrivals.size
  day
}

// The first minute from now on at which both cars are at their platforms.
fn Day.cars_ready_at(self) -> Size {
  claim result >= @minute
  claim result == @minute
    or @trips.last() is some(trip) and result == trip.departure.minute + trip_minutes
  claim if @trips.last() is some(trip) { result >= trip.departure.minute + trip_minutes }

  trip = @trips.last() else return @minute
  max(@minute, trip.departure.minute + trip_minutes)
}

// If the latest trip was one of this timetable's, waiting for it to come in passes over no car.
pub proof fn one_timetable_misses_no_car(day: Day, timetable: Timetable) {
  require if day.trips.last() is some(trip) { timetable.has_car_at(trip.departure.minute) }
  claim every minute in day.minute..day.cars_ready_at() { not timetable.has_car_at(minute) }
}

// The whole buckets that the spring gives in this minute.
fn Day.trickle(self) -> Size { (@minute + 1) * @spring / 60 - @minute * @spring / 60 }

// Lets a minute pass, in which the spring runs and riders come.
fn Day.tick(edit self) {
  spec newcomers = (old @arrivals).filter(rider => rider.arrived == old @minute)
  claim @minute == old @minute + 1
  claim @top == old @top + going(:down, newcomers) and @foot == old @foot + going(:up, newcomers)
  claim @water.level == min(old @water.level + (old self).trickle(), @water.capacity)

  @water.trickle(@trickle())
  while @arrivals.get(@arrived) is some(rider) and rider.arrived <= @minute {
    invariant old @arrived <= @arrived <= @arrivals.size
    invariant every i in old @arrived..@arrived { @arrivals[i].arrived == @minute }
    invariant @top == old @top + going(:down, @arrivals[old @arrived..@arrived])
    invariant @foot == old @foot + going(:up, @arrivals[old @arrived..@arrived])

    match rider.crowd.direction {
      :down => @top.push(rider)
      :up => @foot.push(rider)
    }

    @arrived += 1
  }

  proof come_together(@arrivals, @minute, old @arrived, @arrived)
  @minute += 1
}

proof fn come_together(riders: [Rider], minute: Int, first: Int, end: Int) {
  require 0 <= first <= end <= riders.size
  require every i, rider in riders { (rider.arrived == minute) == (first <= i < end) }
  claim riders.filter(rider => rider.arrived == minute) == riders[first..end]
}

// Those for whom the next car isn't worth it leave both queues.
fn Day.offer(edit self, next: Departure?, now: Int) {
  claim @top == willing(old @top, next) and @foot == willing(old @foot, next)
  claim every rider in @top { rider.will_wait_for(next) }
  claim every rider in @foot { rider.will_wait_for(next) }
  claim @walkers.starts_with(old @walkers)
  claim every i in (old @walkers).size..@walkers.size {
    @walkers[i].refused == next and @walkers[i].left == now
  }

  @walkers += take_the_stairs(edit @top, now, next)
  @walkers += take_the_stairs(edit @foot, now, next)
}

fn Day.dispatch(edit self, car: Departure) {
  proved require every rider in @top { rider.will_wait_for(car) }
  proved require every rider in @foot { rider.will_wait_for(car) }
  proved require 0 <= car.minute < @minute
  proved require if @trips.last() is some(trip) {
    trip.departure.minute + trip_minutes <= car.minute
  }

  claim if (old self).cargo_waiting(car.minute / 60) is some(cargo)
      and can_lift(cargo, @rig, old @water.level, old @top) {
    @trip_since(old self)?.cargo == cargo
  } else {
    @trip_since(old self)?.cargo is none
      and takes_all_it_can(@trip_since(old self), @rig, old @water.level, old @top, old @foot)
  }

  claim are_left_by(@trip_since(old self), old @top, old @foot, self)
  claim if @trip_since(old self) is some(made) {
    @trips == old @trips + [made]
      and made.departure == car
      and made.down.size == min(@rig.places, (old @top).size)
  } else {
    @trips == old @trips
  }

  // The reservoir is blamed just when a whole tankful would have carried more riders.
  claim @holdups.starts_with(old @holdups)
  claim @holdups[(old @holdups).size..].any(holdup => holdup.short_of == :water)
    == (@trip_since(old self)?.cargo is none
      and not takes_all_it_can(@trip_since(old self), @rig, @rig.tank, old @top, old @foot))

  waiting = @cargo_waiting(car.minute / 60)
  planned = plan_trip(@rig, @water, car, @top, @foot, waiting)
  if waiting is some(cargo) and planned?.cargo is none {
    @misses.push(Miss { cargo, short_kg: kg_short_for(cargo, @rig, @water, @top) })
  }

  @note_holdups(car, planned)
  if planned is some(trip) {
    @water.serve_trip(trip.poured, trip.returned)
    @top.remove_range(0, trip.down.size)
    @foot.remove_range(0, trip.up.size)
    @trips.push(trip)
  }
}

// Records whom this car will leave in the queues, and for want of what.
fn Day.note_holdups(edit self, car: Departure, planned: Trip?) {
  too_little: Shortage = if has_tank_for_more(planned, @rig, @top, @foot) { :water } else { :tank }
  match planned {
    none => @note_holdup(car, @top.size + @foot.size, too_little)
    some(trip) => {
      @note_holdup(car, @top.size - trip.down.size, :places)

      // Those who make way for a load aren't held up by any shortage.
      held_at_foot = if trip.cargo is none { @foot.size - trip.up.size } else { 0 }
      @note_holdup(
        car,
        held_at_foot,
        if trip.up.size == @rig.places { :places } else { too_little },
      )
    }
  }
}

fn Day.note_holdup(edit self, car: Departure, riders: Int, short_of: Shortage) {
  if riders > 0 {
    @holdups.push(Holdup { minute: car.minute, riders, short_of })
  }
}

pub fn Day.carried(self) -> List<Cargo> { Cargo.all.filter(cargo => @has_carried(cargo)) }

// The loads that were booked for an hour before this one, and never went.
pub fn Day.left_before(self, hour: Int) -> List<Cargo> {
  Cargo.all.filter(
    cargo => @bookings.hour_of(cargo) is some(booked) and booked < hour and not @has_carried(cargo)
  )
}

// A booked load brings its fee once it has gone, or else costs half of it once its hour is over.
spec fn Day.brought_by(self, cargo: Cargo) -> Int {
  hour = @bookings.hour_of(cargo) else return 0
  if @trips.any(trip => trip.cargo == cargo) { return cargo.dollars * 100 }
  if @minute >= (hour + 1) * 60 { -cargo.dollars * 50 } else { 0 }
}

// Fares and fees taken, less fares paid out, forfeits and the cost of running the cars, in cents.
pub fn Day.profit(self) -> Int {
  claim result
    == @trips.sum(trip => trip.fares())
      - @trips.size * trip_cost
      + Cargo.all.sum(cargo => @brought_by(cargo))

  // This is the same sum, as the report sets it out.
  claim result
    == @trips.sum(trip => trip.fares())
      - @trips.size * trip_cost
      + @carried().sum(cargo => cargo.fee())
      - @left_before(@minute / 60).sum(cargo => cargo.forfeit())

  proof loads_add_up(self)
  prove @trips.sum(trip => trip.fares() - trip_cost)
    == @trips.sum(trip => trip.fares()) - @trips.size * trip_cost
  @profit_during(@minute / 60)
}

proof fn loads_add_up(day: Day) {
  claim Cargo.all.sum(cargo => day.brought_by(cargo))
    == day.carried().sum(cargo => cargo.fee())
      - day.left_before(day.minute / 60).sum(cargo => cargo.forfeit())

  prove every cargo: Cargo {
    if day.has_carried(cargo) { day.bookings.hour_of(cargo) is not none }
  }

  spec carried = day.carried()
  spec left = day.left_before(day.minute / 60)
  prove every cargo: Cargo {
    day.brought_by(cargo)
      == (if carried.has(cargo) { cargo.fee() } else { 0 })
        - (if left.has(cargo) { cargo.forfeit() } else { 0 })
  }

  prove carried.sum(cargo => cargo.fee())
    == Cargo.all.sum(cargo => if carried.has(cargo) { cargo.fee() } else { 0 })
  prove left.sum(cargo => cargo.forfeit())
    == Cargo.all.sum(cargo => if left.has(cargo) { cargo.forfeit() } else { 0 })
}

// The profit so far, while the clock is in this hour. The day plays each minute as it begins, but
// a forfeit isn't due until its hour's last minute has ended.
pub fn Day.profit_during(self, hour: Int) -> Int {
  fees = @carried().sum(cargo => cargo.fee())
  forfeits = @left_before(hour).sum(cargo => cargo.forfeit())
  @trips.sum(trip => trip.fares() - trip_cost) + fees - forfeits
}
