import ./timetable { clock_time }

fn offers_on(day: DayNumber) -> List<Text> {
  Cargo.all.map(cargo => clock_time(cargo.hour_on(day) * 60))
}

test "the offers move on five hours a day, and 06:00 follows 21:00" {
  expect offers_on(1) == ["11:00", "17:00", "06:00"]
  expect offers_on(2) == ["16:00", "06:00", "11:00"]
  expect offers_on(4) == ["10:00", "16:00", "21:00"]
  expect offers_on(17) == offers_on(1) and offers_on(Int.max_value()) == offers_on(15)
}

test "only a booked load has an hour" {
  bookings = Bookings { day: 2, cargoes: [:bell, :piano] }
  expect [0, 4, 5, 10].map(hour => bookings.at(hour)) == [none, none, :bell, :piano]
}
