import ./samples { all_day }

fn departures(timetable: Timetable) -> List<Text> {
  var times = List<Text>(), minute = 0
  while timetable.next_departure(minute) is some(car) {
    times.push(clock_time(car.minute))
    minute = car.minute + 1
  }

  times
}

fn only_at(hour: Hour, trips: TripCount) -> Timetable {
  var timetable = all_day(0, 0, 0)
  timetable.hours[hour] = Service { down_fare: -10, up_fare: 40, trips }
  timetable
}

test "cars are spread evenly, and the last leaves at five to" {
  expect departures(only_at(0, 1)) == ["06:55"]
  expect departures(only_at(3, 4)) == ["09:10", "09:25", "09:40", "09:55"]
  expect departures(only_at(15, 5)) == ["21:07", "21:19", "21:31", "21:43", "21:55"]
  expect departures(only_at(15, 6)) == ["21:05", "21:15", "21:25", "21:35", "21:45", "21:55"]
  expect departures(only_at(3, 0)).is_empty()
}

test "someone who comes in a closed hour is offered the next open hour's car and fares" {
  expect only_at(3, 2).next_departure(10) == Departure { minute: 205, down_fare: -10, up_fare: 40 }
}

test "every car runs, and none leaves before the last is in" (trips: [TripCount; 16]) {
  timetable = Timetable { hours: trips.map(n => Service { down_fare: 0, up_fare: 0, trips: n }) }
  expect departures(timetable).size == trips.sum()
  for minute in 0..closing_minute {
    if timetable.next_departure(minute)?.minute == minute {
      next = timetable.next_departure(minute + 1)?.minute else closing_minute
      expect next >= minute + trip_minutes
    }
  }
}

test "a setting stops at the end of its range, and leaves the others alone" {
  var timetable = Timetable()
  timetable.set(:down_fare, 3, -99)
  timetable.set(:up_fare, 3, 99)
  timetable.set(:trips, 4, 7)
  expect timetable.hours[2..5] == [
    Service { down_fare: 15, up_fare: 30, trips: 3 },
    Service { down_fare: -25, up_fare: 70, trips: 3 },
    Service { down_fare: 15, up_fare: 30, trips: 6 },
  ]
}
