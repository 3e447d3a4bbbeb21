test "the largest reservoir and cars that have been built are the ones in use" {
  expect reservoir_capacity([]) == 80
  expect reservoir_capacity([:cistern, :basin]) == 450
  expect reservoir_capacity([:cistern]) == 200
  expect reservoir_capacity([:cistern, :basin, :mill_pond]) == 900
  expect rig([:long_cars]) == Rig { places: 12, tank: 60, return_tank: 0, margin_kg: 120 }
  expect rig([]) == Rig { places: 6, tank: 30, return_tank: 0, margin_kg: 120 }
  expect rig([:long_cars, :bearings, :saloon_cars, :return_tank])
    == Rig { places: 20, tank: 100, return_tank: 100, margin_kg: 60 }
}

test "reservoirs and cars are built from the smallest up, and nothing else has to wait" {
  expect Work.all.filter_map(work => work.follows().map(earlier => (earlier, work)))
    == [(:cistern, :basin), (:basin, :mill_pond), (:long_cars, :saloon_cars)]
}

// Otherwise water would be lost, or money spent on making the railway worse.
test "no work shrinks the reservoir or the cars, or widens the margin" (
  built: List<Work>,
  work: Work,
) {
  (before, after) = (rig(built), rig(built + [work]))
  expect reservoir_capacity(built + [work]) >= reservoir_capacity(built)
  expect after.places >= before.places and after.tank >= before.tank
  expect after.return_tank >= before.return_tank and 0 < after.margin_kg <= before.margin_kg
}

test "every attraction draws a crowd that's bound for its end of the line, bar the bakehouse" {
  for work in Work.all.filter(work => work.site != :line and work != :bakehouse) {
    expect Crowd.all.any(
      crowd => attraction_for(crowd) == work and (crowd.direction == :up) == (work.site == :hilltop)
    )
  }
}
