// The working day, and what the player sets for each hour of it: two fares and how often cars run.
import json { Json }

pub const opening_hour = 6
pub const hour_count = 16
pub const closing_minute = hour_count * 60

// Every hour's last car leaves at five to, so that it's in by the time that the fares change.
pub const last_car_minute = 55
pub const trip_minutes = 5

pub const lowest_fare = -25
pub const highest_fare = 70
pub const fare_step = 5
pub const most_trips = 6

// Hours and minutes are counted from opening time.
pub type Hour = Int where 0 <= it < hour_count

// A fare is in cents. If it's negative, the railway pays the rider.
pub type Fare = Int where lowest_fare <= it <= highest_fare
pub type TripCount = Int where 0 <= it <= most_trips

pub type Direction = down | up

pub data Service is Json { down_fare: Fare, up_fare: Fare, trips: TripCount }

pub data Departure { minute: Int, down_fare: Int, up_fare: Int }

pub data Timetable is Json { hours: List<Service> } where hours.size == hour_count

// The timetable that the last owner left behind.
pub fn Timetable.new() -> Timetable {
  Timetable { hours: List.filled(hour_count, Service { down_fare: 15, up_fare: 30, trips: 3 }) }
}

// The three things that can be set for an hour.
pub table Setting | label: Str      | lowest: Int | highest: Int | step: Int {
  down_fare       | "Downhill fare" | lowest_fare | highest_fare | fare_step
  up_fare         | "Uphill fare"   | lowest_fare | highest_fare | fare_step
  trips           | "Trips"         | 0           | most_trips   | 1
}

pub fn Timetable.get(self, setting: Setting, hour: Hour) -> Int {
  match setting {
    :down_fare => @hours[hour].down_fare
    :up_fare => @hours[hour].up_fare
    :trips => @hours[hour].trips
  }
}

// A value that's out of range is taken as the nearest one that isn't.
pub fn Timetable.set(edit self, setting: Setting, hour: Hour, wanted: Int) {
  claim @get(setting, hour) == min(max(wanted, setting.lowest), setting.highest)

  // Nothing else changes, so an hour that's past is safe from an edit to a later one.
  claim every other in 0..hour_count { other == hour or @hours[other] == (old @hours)[other] }
  claim every other: Setting {
    other == setting or @get(other, hour) == (old self).get(other, hour)
  }

  value = wanted.clamp(setting.lowest, setting.highest)
  match setting {
    :down_fare => @hours[hour].down_fare = value
    :up_fare => @hours[hour].up_fare = value
    :trips => @hours[hour].trips = value
  }
}

// This timetable up to `first_hour`, and the wanted one from then on. It's none if that would
// change nothing.
pub fn Timetable.changed_to(self, wanted: Timetable, first_hour: Int) -> Timetable? {
  claim (result is none)
    == every hour in 0..hour_count { hour < first_hour or @hours[hour] == wanted.hours[hour] }

  claim if result is some(plan) {
    every hour in 0..hour_count {
      plan.hours[hour] == if hour < first_hour { @hours[hour] } else { wanted.hours[hour] }
    }
  }

  hours = List.filled_by(hour_count, hour => {
    if hour < first_hour { @hours[hour] } else { wanted.hours[hour] }
  })

  if hours == @hours { none } else { Timetable { hours } }
}

pub fn Departure.fare(self, direction: Direction) -> Int {
  match direction {
    :down => @down_fare
    :up => @up_fare
  }
}

// An hour's cars are evenly spaced, and its last is at five to.
pub spec fn Timetable.has_car_at(self, minute: Int) -> Bool {
  if not (0 <= minute < closing_minute) { return false }
  trips = @hours[minute / 60].trips
  trips > 0 and (last_car_minute - minute % 60) % (60 / trips) == 0
}

// The first car that leaves at this minute or later, with the fares of the hour that it leaves in.
pub fn Timetable.next_departure(self, minute: Size) -> Departure? {
  // No car is made up, and one that's due now is the next.
  claim if result is some(car) { @has_car_at(car.minute) }
  claim @has_car_at(minute) == (result is some(car) and car.minute == minute)
  claim if result is some(car) {
    minute <= car.minute < closing_minute
      and @hours[car.minute / 60].trips > 0
      and car.down_fare == @hours[car.minute / 60].down_fare
      and car.up_fare == @hours[car.minute / 60].up_fare
  }

  // No earlier car is passed over.
  claim every hour in 0..hour_count {
    every cars_after in 0..@hours[hour].trips {
      spec due = hour * 60 + last_car_minute - cars_after * (60 / @hours[hour].trips)
      due < minute or (result is some(car) and car.minute <= due)
    }
  }

  for hour in minute / 60..hour_count {
    Service { down_fare, up_fare, trips } = @hours[hour]
    for cars_after in reverse 0..trips {
      leaves = hour * 60 + last_car_minute - cars_after * (60 / trips)
      if leaves >= minute { return Departure { minute: leaves, down_fare, up_fare } }
    }
  }

  none
}

pub fn clock_time(minute: Int) -> Text {
  "{(opening_hour + minute / 60).zero_pad(2)}:{(minute % 60).zero_pad(2)}"
}
