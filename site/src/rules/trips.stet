// The operator's job: who boards, how much water goes in, and whether the cars may go.
import ./balance { bucket_kg, buckets_needed, buckets_to_spare, outweighs }
import ./cargo { Cargo }
import ./reservoir { Reservoir }
import ./riders { Rider, total_kg }
import ./timetable { Departure }

// The cars and their gear. Tanks are measured in buckets, and a cart takes a place as a person
// does.
pub data Rig { places: Size, tank: Size, return_tank: Size, margin_kg: Size }

// `poured` buckets ride down in the upper car's tank, and `returned` ones ride up in the lower
// car's.
pub type Trip {
  pub readonly departure: Departure,
  pub readonly down: List<Rider>,
  pub readonly up: List<Rider>,
  pub readonly cargo: Cargo? = none,
  pub readonly margin_kg: Int,
  pub readonly poured: Int,
  pub readonly returned: Int,
}
  claim @poured >= 0 and @returned >= 0
  // A car with nothing to carry either way doesn't run, and a load fills the rising car.
  claim if @cargo is none { @down.size + @up.size > 0 } else { @up.is_empty() }
  // The descending car outweighs the rising one by the margin.
  claim outweighs(
    total_kg(@down) + @poured * bucket_kg,
    total_kg(@up) + (@cargo?.kg else 0) + @returned * bucket_kg,
    @margin_kg,
  )
  // No smaller number of buckets would have done.
  claim every fewer in 0..@poured {
    not outweighs(
      total_kg(@down) + fewer * bucket_kg,
      total_kg(@up) + (@cargo?.kg else 0),
      @margin_kg,
    )
  }
  // Nobody is carried whose fare and wait come to more than their limit.
  claim every rider in @down { rider.will_ride(@departure.down_fare, @departure.minute) }
  claim every rider in @up { rider.will_ride(@departure.up_fare, @departure.minute) }

// Whether a car that was due took all that it could from these queues, with `level` buckets to
// hand. `trip` is none if it didn't run.
pub spec fn takes_all_it_can(
  trip: Trip?,
  rig: Rig,
  level: Int,
  top: [Rider],
  foot: [Rider],
) -> Bool {
  descending = top[..min(rig.places, top.size)]
  heaviest_kg = total_kg(descending) + min(rig.tank, level) * bucket_kg

  // Nobody is left at the foot who had a place, and could have been lifted in their turn.
  lifts_all = every count in 1..=min(rig.places, foot.size) {
    if outweighs(heaviest_kg, total_kg(foot[..count]), rig.margin_kg) {
      trip is some(made) and made.up.size >= count
    }
  }

  // Nor is anyone left at the top who had a place, even for want of someone to lift.
  lowers_all = if descending.size > 0 and outweighs(heaviest_kg, 0, rig.margin_kg) {
    trip is some(made) and made.down.size == descending.size
  } else {
    true
  }

  lifts_all and lowers_all
}

// Whether those who'd board at the top, and all the water that the car could take, lift this load.
pub spec fn can_lift(cargo: Cargo, rig: Rig, level: Int, top: [Rider]) -> Bool {
  heaviest_kg = total_kg(top[..min(rig.places, top.size)]) + min(rig.tank, level) * bucket_kg
  outweighs(heaviest_kg, cargo.kg, rig.margin_kg)
}

// The trip that a car makes when it's due. A load that's `waiting` goes up alone if it can be
// lifted, even against nobody. Otherwise riders go up, and if there isn't the water to lift them
// all, the last to come are left. It's none if nothing at all can be carried.
pub fn plan_trip(
  rig: Rig,
  water: Reservoir,
  departure: Departure,
  top: [Rider],
  foot: [Rider],
  waiting: Cargo?,
) -> Trip? {
  proved require every rider in top { rider.will_ride(departure.down_fare, departure.minute) }
  proved require every rider in foot { rider.will_ride(departure.up_fare, departure.minute) }
  claim if result is some(trip) {
    trip.departure == departure
      and trip.margin_kg == rig.margin_kg
      and trip.down == top[..min(rig.places, top.size)]
      and trip.up.size <= min(rig.places, foot.size)
      and trip.up == foot[..trip.up.size]
      and trip.poured <= min(rig.tank, water.level)
      and trip.returned <= min(rig.return_tank, water.room())
  }

  claim if waiting is some(cargo) and can_lift(cargo, rig, water.level, top) {
    result?.cargo == cargo
  } else {
    result?.cargo is none and takes_all_it_can(result, rig, water.level, top, foot)
  }

  // The return tank takes all that it can: one more bucket wouldn't fit, or wouldn't be lifted.
  claim if result is some(trip) and trip.returned < min(rig.return_tank, water.room()) {
    spec rising_kg = total_kg(trip.up) + (trip.cargo?.kg else 0) + (trip.returned + 1) * bucket_kg
    not outweighs(total_kg(trip.down), rising_kg, rig.margin_kg)
  }

  most_kg = rig.heaviest_lift_kg(water, top)
  down = rig.boarding(top)
  cargo = if waiting is some(offered) and offered.kg <= most_kg { waiting } else { none }
  up = if cargo is none { front_within(rig.boarding(foot), most_kg) } else { foot[..0] }
  if most_kg < 0 or (down.is_empty() and up.is_empty() and cargo is none) { return none }

  (down_kg, up_kg) = (total_kg(down), total_kg(up) + (cargo?.kg else 0))
  poured = buckets_needed(down_kg, up_kg, rig.margin_kg)
  spare = buckets_to_spare(down_kg, up_kg, rig.margin_kg)
  returned = min(spare, min(rig.return_tank, water.room()))
  Trip { departure, down, up, cargo, margin_kg: rig.margin_kg, poured, returned }
}

// Those at the front of a queue for whom a car has places.
fn Rig.boarding(self, queue: [Rider]) -> [Rider] { queue[..min(@places, queue.size)] }

// The most that the rising car can carry, against those who board at the top and all the water that
// their car could take. It's negative if they can't even make up the margin.
fn Rig.heaviest_lift_kg(self, water: Reservoir, top: [Rider]) -> Int {
  total_kg(@boarding(top)) + min(@tank, water.level) * bucket_kg - @margin_kg
}

// As many from the front of a queue as weigh no more than this.
fn front_within(queue: [Rider], most_kg: Int) -> [Rider] {
  for count in reverse 1..=queue.size {
    if total_kg(queue[..count]) <= most_kg { return queue[..count] }
  }

  queue[..0]
}

// How much heavier the descending car would have to be to lift this load.
pub fn kg_short_for(cargo: Cargo, rig: Rig, water: Reservoir, top: [Rider]) -> Int {
  claim (result > 0) == not can_lift(cargo, rig, water.level, top)

  cargo.kg - rig.heaviest_lift_kg(water, top)
}

// Whether a whole tankful would have carried someone whom `trip` leaves in these queues.
pub fn has_tank_for_more(trip: Trip?, rig: Rig, top: [Rider], foot: [Rider]) -> Bool {
  down = rig.boarding(top)
  lifted = trip?.up.size else 0
  if trip is none and down.size > 0 {
    return buckets_needed(total_kg(down), 0, rig.margin_kg) <= rig.tank
  }

  lifted < min(rig.places, foot.size)
    and buckets_needed(total_kg(down), total_kg(foot[..lifted + 1]), rig.margin_kg) <= rig.tank
}

pub fn Trip.fares(self) -> Int {
  // Each rider pays the fare that they agreed to, or is paid it.
  claim result == @down.sum(_ => @departure.down_fare) + @up.sum(_ => @departure.up_fare)

  @down.size * @departure.down_fare + @up.size * @departure.up_fare
}

pub fn Trip.riders(self) -> Int { @down.size + @up.size }

// What went up, other than water.
pub fn Trip.up_kg(self) -> Int { total_kg(@up) + (@cargo?.kg else 0) }
