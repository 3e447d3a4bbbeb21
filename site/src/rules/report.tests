import ./reservoir { Reservoir }
import ./riders { Rider }
import ./samples { all_day }
import ./trips { Rig }

// The 06:55 takes two stones down, a crate up and seven buckets back. The 07:55 lifts two
// sightseers on thirteen buckets, and leaves a third. A child won't pay.
fn sample() -> Report {
  arrivals: List<Rider> = [
    Rider { crowd: :stone, kg: 200, arrived: 50, limit: 20 },
    Rider { crowd: :stone, kg: 200, arrived: 50, limit: 20 },
    Rider { crowd: :fish, kg: 130, arrived: 50, limit: 50 },
    Rider { crowd: :children, kg: 30, arrived: 52, limit: -10 },
    Rider { crowd: :sightseers, kg: 70, arrived: 110, limit: 50 },
    Rider { crowd: :sightseers, kg: 70, arrived: 110, limit: 50 },
    Rider { crowd: :sightseers, kg: 75, arrived: 110, limit: 50 },
  ]
  rig = Rig { places: 2, tank: 30, return_tank: 30, margin_kg: 120 }
  Report(Day(rig, Reservoir(100, 50), 0, arrivals).played_out(all_day(-5, 40, 1)))
}

test "the day's figures add up" {
  day = sample().whole_day
  expect (day.rode(), day.walked(), day.trips) == (5, 2, 2)
  expect (day.poured, day.returned) == (13, 7)
  expect (day.fares, day.profit()) == (110, 50)
  expect day.going(:up) == Flow { rode: 3, rode_kg: 270, walked: 1, walked_kg: 75 }
  expect day.going(:down) == Flow { rode: 2, rode_kg: 400, walked: 1, walked_kg: 30 }
}

test "each hour has its own" {
  report = sample()
  expect report.hours[..3].map(hour => (hour.rode(), hour.profit())) == [(3, 0), (2, 50), (0, 0)]
  expect report.rode(:stone, 0) == 2 and report.rode(:stone, 1) == 0
  expect report.hours[0].shortages.is_empty() and report.hours[1].shortages == [:places]
}

test "balance is rounded down, and a day that lifts nobody has none" {
  var day = Tally { margins_kg: 120, poured: 1 }
  day.flows[Int(Crowd.stone)].rode_kg = 5000
  expect day.balance() == 0
  day.flows[Int(Crowd.fish)].rode_kg = 79

  // One bucket in 199 kg leaves 89.95%, which mustn't meet a goal of 90.
  expect day.balance() == 89
  day.flows[Int(Crowd.fish)].rode_kg = 80
  expect day.balance() == 90
}

test "balance is the share of the lifting that took no water from the spring" {
  report = sample()
  expect report.whole_day.balance() == 76  // Of 510 kg with the margins, six buckets lifted 120.
  expect report.hours[..3].map(hour => hour.balance()) == [100, 0, 0]
}
