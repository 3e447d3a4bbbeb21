import random
import ./samples { all_day }
import ./timetable { Fare, Service, Setting }

fn play_day(edit game: Game) -> List<Goal> { game.end_day(game.dawn().played_out(game.timetable)) }

test "a work is built once, in order, and only with the cash in hand" {
  var game = Game { cash: 11_500 }
  expect game.offer(:basin) == :needs(:cistern) and not game.build(:basin)
  expect game.build(:cistern) and not game.build(:cistern)
  expect game.build(:basin) and game.cash == 0
  expect game.offer(:sea_baths) == :too_dear and not game.build(:sea_baths)
}

test "the spring runs all night, up to the brim" {
  var game = Game { water: 0, built: [:cistern, :basin] }
  game.timetable = all_day(0, 0, 0)
  _ = play_day(edit game)
  expect game.dawn().water.level == 24 * 15
  _ = play_day(edit game)
  expect game.dawn().water.level == 450
}

test "the night's spring is that of the day that has ended" {
  (day_number, hourly) = each((3, 15), (4, 30), (5, 15), (6, 8))
  var game = Game { day_number, water: 0, built: [:cistern, :basin, :mill_pond] }
  game.timetable = all_day(0, 0, 0)
  _ = play_day(edit game)
  expect game.dawn().water.level == 24 * hourly
}

test "a larger reservoir doesn't get back what spilled in the night" {
  var game = Game()
  game.timetable = all_day(0, 0, 0)
  _ = play_day(edit game)
  expect game.build(:cistern)
  expect (game.dawn().water.level, game.dawn().water.capacity) == (80, 200)
}

test "a goal's grant is paid once" {
  var game = Game()
  game.timetable = all_day(-25, 40, 4)
  expect play_day(edit game).has(:ballast)
  cash = game.cash
  expect play_day(edit game) == [:thrift]  // The stone comes down again, but isn't paid for again.
  expect game.cash == cash + game.history[1].profit + 4000
}

test "paying everyone to ride overdraws the railway, which carries on" {
  var game = Game()
  game.timetable = all_day(-25, -25, 6)
  for _ in 0..3 { _ = play_day(edit game) }
  expect game.cash < 0 and game.day_number == 4 and not game.build(:cistern)
}

test "only the latest days are remembered" {
  var game = Game()
  game.timetable = all_day(0, 0, 0)
  for _ in 0..102 { _ = play_day(edit game) }
  expect game.history.size == 100 and game.history[0].number == 3
}

test "a game reads back as it was saved" {
  var game = Game()
  _ = play_day(edit game)
  expect game.build(:cistern)
  game.set_booked(:boiler, true)
  game.keep_as_usual()
  expect json.try_decode<Game>(json.encode(game)) == game
}

// This guards the tuning: a change to a price or a crowd mustn't put the end out of reach.
test "one good timetable meets six goals in a month, bookings meet the last, and the books add up" {
  down_fares = [15, 15, 10, 10, 5, 0, 0, -10, -10, -10, -10, -15, 0, -10, -10, -5]
  up_fares = [65, 45, 50, 45, 40, 40, 40, 45, 45, 45, 45, 40, 55, 55, 55, 55]
  shopping_list: List<Work> = [
    :cistern, :long_cars, :return_tank, :bakehouse, :bearings, :basin, :sea_baths, :market,
    :pavilion, :observatory, :saloon_cars, :mill_pond, :tea_garden,
  ]
  var game = Game()
  game.timetable = Timetable {
    hours: List.filled_by(hour_count, hour => Service {
      down_fare: down_fares[hour],
      up_fare: up_fares[hour],
      trips: 6,
    }),
  }

  for _ in 0..30 {
    if shopping_list.get(game.built.size) is some(work) { _ = game.build(work) }
    _ = play_day(edit game)
  }

  expect Goal.all.filter(goal => not game.goals_met.has(goal)) == [:haulage]

  // The six grants come to $485, and the thirteen works to $1,535.
  expect game.goals_met.size == 6 and game.built.size == 13
  expect game.cash == 2500 + game.history.sum(day => day.profit) + 48_500 - 153_500

  // The player buys weight in each load's hour, and then puts the fares back.
  usual = copy game.timetable
  for _ in 0..16 {
    for cargo in Cargo.all {
      game.set_booked(cargo, true)
      game.timetable.set(:down_fare, cargo.hour_on(game.day_number), -25)
      game.timetable.set(:trips, cargo.hour_on(game.day_number), 2)
    }

    _ = play_day(edit game)
    game.timetable = usual
  }

  expect game.goals_met.size == 7
  expect game.cash == 2500 + game.history.sum(day => day.profit) + 68_500 - 153_500
}

test "a day of any size is followed by the next, which can be saved" {
  day_number = 10.pow(each(0..=15))
  var game = Game { day_number }
  _ = play_day(edit game)
  expect game.day_number == day_number + 1 and json.try_decode<Game>(json.encode(game)) == game
}

test "yesterday isn't taken for today, though its cars and weather were the same" {
  var game = Game()
  yesterday = game.dawn().played_out(game.timetable)
  _ = game.end_day(yesterday)
  expect not game.is_today(yesterday) and game.is_today(game.dawn())
}

test "a day from a railway that differs in any one way isn't today" {
  other = [
    Game { built: [:long_cars] },
    Game { built: [:cistern] },
    Game { water: 79 },
    Game { day_number: 4 },
    Game { habits: Habits().overnight((_, _) => 9) },
    Game { booked: [:piano] },
  ][each(0..6)]
  expect not Game().is_today(other.dawn())
}

test "a booking is free, can be canceled, and is for that day alone" {
  var game = Game()
  for cargo in [Cargo.piano, Cargo.bell, Cargo.piano] { game.set_booked(cargo, true) }
  game.set_booked(:piano, false)
  expect game == Game { booked: [:bell] }
  _ = play_day(edit game)
  expect game.booked.is_empty()
}

// The figures are from the last build that had no loads.
test "with nothing booked, forty days of changing timetables go as they did before" {
  var dice = random.new(11), game = Game { cash: 60_000 }, buckets = 0, holdups = 0
  for _ in 0..40 {
    _ = game.build(Work.all[dice.below(13)])
    var day = game.dawn()
    while not day.is_over() {
      setting = Setting.all[dice.below(3)]
      wanted = setting.lowest + dice.below(14) * setting.step
      if dice.below(20) == 0 { game.timetable.set(setting, day.minute / 60, wanted) }
      day.play_minute(game.timetable)
    }

    buckets += day.levels.sum()
    holdups += day.holdups.size
    _ = game.end_day(day)
  }

  (rode, balance) = (game.history.sum(past => past.rode), game.history.sum(past => past.balance))
  expect [game.cash, rode, balance, game.habits.total_regulars(), buckets, holdups]
    == [-51_060, 13_412, 2416, 244, 1_647_738, 1708]
}

// Day 16 has the piano at 06:00, and its only trip is the 06:55.
fn lone_piano(water: Size, built: List<Work>, down_fare: Fare) -> Day {
  var game = Game { day_number: 16, water, built, booked: [:piano] }
  game.timetable = all_day(70, 70, 0)
  game.timetable.hours[0] = Service { down_fare, up_fare: 70, trips: 1 }
  game.dawn().played_out(game.timetable)
}

test "water alone lifts a load, which is no rider" {
  day = lone_piano(32, [:long_cars], 70)
  expect day.trips.map(trip => (trip.cargo, trip.poured, trip.riders())) == [(:piano, 46, 0)]
  books = Report(day)
  expect (books.whole_day.rode(), books.whole_day.profit(), books.hours[0].profit())
    == (0, 770, 770)
}

test "with a bucket less no car runs, and the forfeit counts in the load's own hour" {
  day = lone_piano(31, [:long_cars], 70)
  expect day.shortfall(:piano) == 20 and day.trips.is_empty() and day.profit() == -400
  expect Report(day).hours[..2].map(hour => hour.profit()) == [-400, 0]
}

test "riders alone lift a load, and the return tank takes what's spare" {
  day = lone_piano(0, [:long_cars, :return_tank], -25)
  expect day.trips.map(trip => (trip.down.size, trip.poured, trip.returned)) == [(12, 0, 14)]
  books = Report(day).whole_day
  expect (books.going(:down).rode_kg, books.balance(), books.profit()) == (1218, 100, 470)
}

test "a load makes no habits" {
  var game = Game { day_number: 16, water: 32, built: [:long_cars], booked: [:piano] }
  _ = game.end_day(lone_piano(32, [:long_cars], 70))
  expect game.habits == Habits() and game.cash == 2500 + 770
}
