const car = Departure { minute: 30, down_fare: -10, up_fare: 25 }

fn rider(crowd: Crowd, arrived: Int, limit: Int) -> Rider {
  Rider { crowd, kg: 70, arrived, limit }
}

test "a rider stays at exactly the limit, and walks at a cent over" {
  expect rider(:sightseers, 20, 35).will_wait_for(car)
  expect not rider(:sightseers, 20, 34).will_wait_for(car)
  expect not rider(:sightseers, 19, 35).will_wait_for(car)
}

test "a negative fare makes up for a wait" {
  expect rider(:stone, 25, -5).will_wait_for(car)
  expect not rider(:stone, 24, -5).will_wait_for(car)
}

test "nobody waits once the last car has gone" {
  expect not rider(:sightseers, 20, 1000).will_wait_for(none)
}

test "those who stay keep their places" {
  (first, second, third) = (rider(:fish, 0, 60), rider(:fish, 5, 40), rider(:fish, 10, 50))
  var queue: List<Rider> = [first, second, third]
  expect take_the_stairs(edit queue, 12, car) == [Walker { rider: second, left: 12, refused: car }]
  expect queue == [first, third]
}
