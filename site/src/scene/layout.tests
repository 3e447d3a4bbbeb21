import ../rules/reservoir { Reservoir }
import ../rules/timetable { Timetable }
import ../rules/trips { Rig }

const crate = Rider { crowd: :fish, kg: 120, arrived: 10, limit: 99 }
const miser = Rider { crowd: :fish, kg: 120, arrived: 10, limit: 0 }

// The 06:15 has just left with the crate, on twelve buckets.
fn after_first_car() -> Day {
  rig = Rig { places: 6, tank: 30, return_tank: 0, margin_kg: 120 }
  var day = Day(rig, Reservoir(80, 80), 0, [crate, miser])
  for _ in 0..=15 { day.play_minute(Timetable()) }
  day
}

test "the cars wait while the tank fills, and then change places" {
  day = after_first_car()
  expect pose(:red, day, 15.5).is_filling and pose(:red, day, 15.5).height == 1.0
  expect not pose(:red, day, 18.0).is_filling and pose(:red, day, 18.0).buckets == 12.0
  expect pose(:green, day, 18.0).riders == [crate] and pose(:red, day, 18.0).riders.is_empty()
  expect pose(:red, day, 20.0) == Pose { height: 0.0 }
  expect pose(:green, day, 20.0) == Pose { height: 1.0 }
}

test "the cable never stretches" (tenths: u8) {
  (day, clock) = (after_first_car(), 15.0 + F64(tenths) / 10.0)
  expect (pose(:red, day, clock).height + pose(:green, day, clock).height).is_near(1.0, 0.0001)
}

test "someone who won't pay to go up climbs the stairs from the bottom" {
  walker = after_first_car().walkers[0]
  expect on_stairs(walker, 10.0) == stairs[0]
  expect on_stairs(walker, 43.9) is some(point) and point.y < 220.0
  expect on_stairs(walker, 44.0) is none
}
