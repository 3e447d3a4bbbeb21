fn town(weather: Weather, built: List<Work> = []) -> Town {
  Town { habits: Habits(), built, weather }
}

fn whole_day(today: Town, crowd: Crowd) -> Int {
  today.arrivals().count(rider => rider.crowd == crowd)
}

test "each work doubles the crowds that its card promises, and no others" {
  work = each(Work.all)
  promised: List<Crowd> = match work {
    :bakehouse => [:bread]
    :tea_garden => [:tea_parties]
    :observatory => [:sightseers]
    :market => [:shoppers, :baskets]
    :sea_baths => [:bathers, :children]
    :pavilion => [:dancers]
    else => []
  }

  for crowd in Crowd.all {
    times = if promised.has(crowd) { 2 } else { 1 }
    expect whole_day(town(:fair, built: [work]), crowd) == times * whole_day(town(:fair), crowd)
  }
}

test "an attraction doubles its own crowd and no other" {
  expect town(:fair).turnout(:bread, 0) == 14
  expect town(:fair, built: [:bakehouse]).turnout(:bread, 0) == 28
  expect town(:fair, built: [:bakehouse]).turnout(:dockers, 0) == 6
}

test "the weather moves sightseers, but bread goes out whatever it is" {
  expect Weather.all.map(weather => town(weather).turnout(:sightseers, 13)) == [22, 11, 30]
  expect Weather.all.map(weather => town(weather).turnout(:bread, 0)) == [14, 14, 14]
}

test "only pleasure-seekers stay in for rain" {
  fewer = Crowd.all.filter(crowd => whole_day(town(:rain), crowd) != whole_day(town(:fair), crowd))
  expect fewer == [:bathers, :tea_parties, :sightseers]
}

test "only rain raises people's limits" {
  expect Weather.all.map(weather => town(weather).limits(:stone)) == [(-10, 5), (-5, 10), (-10, 5)]
}

test "regulars come on top of the usual crowd" {
  habits = Habits().overnight((_, _) => 30)
  expect Town { ..town(:fair), habits }.turnout(:bread, 1) == 14 + 7
}

test "riders come in order, before their hour's last car, with their crowd's limits" (
  weather: Weather,
  built: List<Work>,
  rides: u8,
) {
  today = Town { habits: Habits().overnight((_, _) => rides / 8), built, weather }
  riders = today.arrivals()
  expect riders.map(rider => rider.arrived) == riders.map(rider => rider.arrived).sorted()
  for rider in riders {
    (lowest, highest) = today.limits(rider.crowd)
    expect rider.arrived % 60 <= 55 and lowest <= rider.limit <= highest
    expect (rider.kg - rider.crowd.kg).abs() <= 8
  }

  for hour in 0..hour_count {
    comers = riders.filter(rider => rider.arrived / 60 == hour)
    for crowd in Crowd.all {
      expect comers.count(rider => rider.crowd == crowd) == today.turnout(crowd, hour)
    }
  }
}
