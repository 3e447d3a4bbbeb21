// One day on the railway, a minute at a time.
import ./reservoir { Reservoir }
import ./riders { Rider, Walker, take_the_stairs }
import ./timetable { Departure, Timetable, closing_minute }
import ./trips { Rig, Trip, load }

// Wages and wear, in cents.
pub const trip_cost = 30

pub type Shortage = places | water

// Riders who were left on a platform when their car was due.
pub data Holdup { minute: Int, riders: Int, short_of: Shortage }

pub type Day {
  pub readonly rig: Rig,
  spring: Size,
  arrivals: List<Rider>,
  arrived: Size = 0,
  // The next minute to be played.
  pub readonly minute: Size = 0,
  pub readonly top: List<Rider> = [],
  pub readonly foot: List<Rider> = [],
  pub readonly water: Reservoir,
  pub readonly trips: List<Trip> = [],
  pub readonly walkers: List<Walker> = [],
  pub readonly holdups: List<Holdup> = [],
  // The reservoir's level at the end of each minute that has been played.
  pub readonly levels: List<Int> = [],
}
  claim every rider in @top { rider.crowd.direction == :down }
  claim every rider in @foot { rider.crowd.direction == :up }
  // Every trip kept this railway's margin, and overfilled neither a car nor a tank.
  claim every trip in @trips { fits(trip, @rig) }
  // All the water that the trips used or brought back went through the reservoir.
  claim @water.poured == @trips.sum(trip => trip.poured)
  claim @water.returned == @trips.sum(trip => trip.returned)
  // Everyone who has come is waiting, or has ridden, or has walked.
  claim @arrived == @top.size + @foot.size + @walkers.size + @trips.sum(trip => trip.riders())
  // That's so rider by rider: nobody crosses twice, and nobody vanishes. Two riders may be alike.
  claim @arrived <= @arrivals.size
  claim every rider: Rider {
    @arrivals[..@arrived].count_of(rider)
      == @top.count_of(rider) + @foot.count_of(rider) + crossings(rider, @trips, @walkers)
  }
  // Nobody is carried the wrong way.
  claim every trip in @trips {
    trip.down.all(rider => rider.crowd.direction == :down)
      and trip.up.all(rider => rider.crowd.direction == :up)
  }

// How many times this rider has crossed the hill, by car or by the stairs.
spec fn crossings(rider: Rider, trips: [Trip], walkers: [Walker]) -> Int {
  trips.sum(trip => trip.down.count_of(rider) + trip.up.count_of(rider))
    + walkers.map(walker => walker.rider).count_of(rider)
}

spec fn fits(trip: Trip, rig: Rig) -> Bool {
  trip.margin_kg == rig.margin_kg
    and trip.down.size <= rig.places
    and trip.up.size <= rig.places
    and trip.poured <= rig.tank
    and trip.returned <= rig.return_tank
}

// `spring` is in buckets an hour, and `arrivals` are in the order that they come.
pub fn Day.new(rig: Rig, water: Reservoir, spring: Size, take arrivals: List<Rider>) -> Day {
  proved require water.poured == 0 and water.returned == 0

  Day { rig, water, spring, arrivals }
}

pub fn Day.is_over(self) -> Bool { @minute >= closing_minute }

pub fn Day.play_minute(edit self, timetable: Timetable) {
  // Nobody stays in a queue once the next car has stopped being worth it.
  spec next_car = timetable.next_departure(old @minute)
  claim every rider in @top {
    next_car is some(car) and rider.will_ride(car.down_fare, car.minute)
  }

  claim every rider in @foot {
    next_car is some(car) and rider.will_ride(car.up_fare, car.minute)
  }

  // Whoever walked in this minute turned down that very car, and any trip was that car, on time.
  claim every i in (old @walkers).size..@walkers.size { @walkers[i].refused == next_car }
  claim every i in (old @trips).size..@trips.size {
    @trips[i].departure == next_car and @trips[i].departure.minute == old @minute
  }

  @water.trickle((@minute + 1) * @spring / 60 - @minute * @spring / 60)
  @admit_arrivals()
  next = timetable.next_departure(@minute)
  @offer(next)
  if next is some(car) and car.minute == @minute { @dispatch(car) }
  @levels.push(@water.level)
  @minute += 1
}

// The same day, played on until closing time.
pub fn Day.played_out(take self, timetable: Timetable) -> Day {
  var day = self
  while not day.is_over() { day.play_minute(timetable) }
  day
}

fn Day.admit_arrivals(edit self) {
  while @arrivals.get(@arrived) is some(rider) and rider.arrived <= @minute {
    match rider.crowd.direction {
      :down => @top.push(rider)
      :up => @foot.push(rider)
    }

    @arrived += 1
  }
}

// Those for whom the next car isn't worth it leave both queues.
fn Day.offer(edit self, next: Departure?) {
  claim every rider in @top { rider.will_wait_for(next) }
  claim every rider in @foot { rider.will_wait_for(next) }

  @walkers += take_the_stairs(edit @top, @minute, next)
  @walkers += take_the_stairs(edit @foot, @minute, next)
}

fn Day.dispatch(edit self, car: Departure) {
  proved require every rider in @top { rider.will_wait_for(car) }
  proved require every rider in @foot { rider.will_wait_for(car) }

  trip = load(@rig, @water, car, @top, @foot) else {
    @note_holdup(@top.size + @foot.size, :water)
    return
  }

  @water.serve_trip(trip.poured, trip.returned)
  @top.remove_range(0, trip.down.size)
  @foot.remove_range(0, trip.up.size)
  @trips.push(trip)
  @note_holdup(@top.size, :places)
  @note_holdup(@foot.size, if trip.up.size == @rig.places { :places } else { :water })
}

fn Day.note_holdup(edit self, riders: Int, short_of: Shortage) {
  if riders > 0 { @holdups.push(Holdup { minute: @minute, riders, short_of }) }
}

// Fares taken, less fares paid out and the cost of running the cars, in cents.
pub fn Day.profit(self) -> Int { @trips.sum(trip => trip.fares() - trip_cost) }
