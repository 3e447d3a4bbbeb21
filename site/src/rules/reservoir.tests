test "the spring spills over a full reservoir" {
  var reservoir = Reservoir(capacity: 10, level: 8)
  reservoir.trickle(5)
  expect (reservoir.level, reservoir.spilled) == (10, 3)
}

test "a trip draws water, or brings it back" {
  var reservoir = Reservoir(capacity: 10, level: 8)
  reservoir.serve_trip(poured: 7, returned: 0)
  reservoir.serve_trip(poured: 0, returned: 2)
  expect reservoir.level == 3
}
