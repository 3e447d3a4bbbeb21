// Timetables that the tests of both the rules and the page start from.
import ./timetable { Fare, Service, Timetable, TripCount, hour_count }

pub fn all_day(down_fare: Fare, up_fare: Fare, trips: TripCount) -> Timetable {
  Timetable { hours: List.filled(hour_count, Service { down_fare, up_fare, trips }) }
}

// On day 1 this carries 332 riders, among them 42 loads of stone, at a loss of $21.70. That meets
// the first two goals.
pub fn generous() -> Timetable { all_day(-25, 45, 4) }
