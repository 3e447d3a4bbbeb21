// Where things are in the picture, which is 800 wide and 560 high.
import ../rules/cargo { Cargo }
import ../rules/day { Day }
import ../rules/riders { Rider, Walker }
import ../rules/timetable { trip_minutes }
import ../rules/trips { Trip }

pub data Point { x: F64, y: F64 }

pub const foot = Point { x: 270.0, y: 455.0 }
pub const top = Point { x: 570.0, y: 215.0 }
pub const slope = (foot.y - top.y) / (top.x - foot.x)

// The first part of a trip's minutes is spent filling the tank.
const filling_share = 0.22
const loop_offset = 20.0

pub const stairs: List<Point> = [
  Point { x: 322.0, y: 500.0 },
  Point { x: 470.0, y: 448.0 },
  Point { x: 432.0, y: 424.0 },
  Point { x: 568.0, y: 372.0 },
  Point { x: 530.0, y: 346.0 },
  Point { x: 626.0, y: 296.0 },
  Point { x: 590.0, y: 270.0 },
  Point { x: 668.0, y: 216.0 },
]

pub fn Point.text(self) -> Text { "{@x.to_fixed(1)} {@y.to_fixed(1)}" }

fn between(from: Point, to: Point, share: F64) -> Point {
  Point { x: from.x + (to.x - from.x) * share, y: from.y + (to.y - from.y) * share }
}

fn eased(share: F64) -> F64 {
  clamped = share.clamp(0.0, 1.0)
  clamped * clamped * (3.0 - 2.0 * clamped)
}

// Each car keeps to its own side of the passing loop.
pub type Car = red | green

// `height` is 0 at the foot of the line and 1 at the top.
pub fn on_track(car: Car, height: F64) -> Point {
  point = between(foot, top, height)
  swerve = loop_offset * eased((0.36 - (height - 0.42).abs()) / 0.18)
  Point { ..point, y: point.y + (if car == :red { swerve } else { -swerve }) }
}

// `buckets` is what's in the car's tank just now.
pub data Pose {
  height: F64,
  riders: List<Rider> = [],
  cargo: Cargo? = none,
  buckets: F64 = 0.0,
  is_filling: Bool = false,
}

pub fn trip_under_way(day: Day, clock: F64) -> read Trip? {
  trip = try day.trips.last()
  if progress(trip, clock) < 1.0 { trip } else { none }
}

fn progress(trip: Trip, clock: F64) -> F64 {
  (clock - F64(trip.departure.minute)) / F64(trip_minutes)
}

// The red car starts the day at the top, and the two change places on each trip.
pub fn pose(car: Car, day: Day, clock: F64) -> Pose {
  ends_at_top = (car == :red) == (day.trips.size % 2 == 0)
  trip = trip_under_way(day, clock) else return Pose { height: if ends_at_top { 1.0 } else { 0.0 } }
  filled = min(progress(trip, clock) / filling_share, 1.0)
  traveled = eased((progress(trip, clock) - filling_share) / (1.0 - filling_share))
  buckets = if ends_at_top { trip.returned } else { trip.poured }
  Pose {
    height: if ends_at_top { traveled } else { 1.0 - traveled },
    riders: if ends_at_top { trip.up } else { trip.down },
    cargo: if ends_at_top { trip.cargo } else { none },
    buckets: F64(buckets) * filled,
    is_filling: buckets > 0 and filled < 1.0,
  }
}

// It's none once the walker is off the stairs. Heavier walkers are slower, which spreads them out.
pub fn on_stairs(walker: Walker, clock: F64) -> Point? {
  is_climbing = walker.rider.crowd.direction == :up
  minutes = F64((if is_climbing { 24 } else { 16 }) + walker.rider.kg / 12)
  done = (clock - F64(walker.left)) / minutes
  if not (0.0 <= done < 1.0) { return none }

  flights = (if is_climbing { done } else { 1.0 - done }) * F64(stairs.size - 1)
  flight = flights.floor().to_int_clamped(0, stairs.size - 2)
  between(stairs[flight], stairs[flight + 1], flights - F64(flight))
}
