fn town(weather: Weather, built: List<Work> = []) -> Town {
  Town { habits: Habits(), built, weather }
}

test "an attraction doubles its own crowd and no other" {
  expect town(:fair).turnout(:bread, 0) == 14
  expect town(:fair, built: [:bakehouse]).turnout(:bread, 0) == 28
  expect town(:fair, built: [:bakehouse]).turnout(:dockers, 0) == 6
}

test "the weather moves sightseers, but bread goes out whatever it is" {
  expect Weather.all.map(weather => town(weather).turnout(:sightseers, 13)) == [22, 11, 30]
  expect Weather.all.map(weather => town(weather).turnout(:bread, 0)) == [14, 14, 14]
}

test "regulars come on top of the usual crowd" {
  habits = Habits().overnight((_, _) => 30)
  expect Town { ..town(:fair), habits }.turnout(:bread, 1) == 14 + 7
}

test "riders come in order, before their hour's last car, with their crowd's limits" (
  weather: Weather,
  built: List<Work>,
) {
  today = town(weather, built)
  riders = today.arrivals()
  expect riders.map(rider => rider.arrived) == riders.map(rider => rider.arrived).sorted()
  for rider in riders {
    (lowest, highest) = today.limits(rider.crowd)
    expect rider.arrived % 60 <= 55 and lowest <= rider.limit <= highest
  }

  for hour in 0..hour_count {
    expect riders.count(rider => rider.arrived / 60 == hour)
      == Crowd.all.sum(crowd => today.turnout(crowd, hour))
  }
}
