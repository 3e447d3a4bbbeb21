test "the largest reservoir and cars that have been built are the ones in use" {
  expect reservoir_capacity([]) == 80
  expect reservoir_capacity([:cistern, :basin]) == 450
  expect rig([]) == Rig { places: 6, tank: 30, return_tank: 0, margin_kg: 120 }
  expect rig([:long_cars, :bearings, :saloon_cars, :return_tank])
    == Rig { places: 20, tank: 100, return_tank: 100, margin_kg: 60 }
}

test "every attraction draws a crowd that's bound for its end of the line, bar the bakehouse" {
  for work in Work.all.filter(work => work.site != :line and work != :bakehouse) {
    expect Crowd.all.any(
      crowd => attraction_for(crowd) == work and (crowd.direction == :up) == (work.site == :hilltop)
    )
  }
}
