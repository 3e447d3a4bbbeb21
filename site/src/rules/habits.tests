fn bread_at_eight(crowd: Crowd, hour: Hour) -> Size {
  if crowd == :bread and hour == 2 { 60 } else { 0 }
}

test "rides breed regulars in their own hour, and a few on either side" {
  habits = Habits().overnight(bread_at_eight)
  expect [0, 1, 2, 3, 4].map(hour => habits.regulars(:bread, hour)) == [0, 2, 10, 2, 0]
  expect habits.total_regulars() == 14
}

test "a habit levels off, and dies out once nobody rides" {
  var habits = Habits()
  for _ in 0..30 { habits = habits.overnight(bread_at_eight) }
  expect habits.regulars(:bread, 2) == 29
  for _ in 0..30 { habits = habits.overnight((_, _) => 0) }
  expect habits == Habits()
}

test "the first and last hours have only one neighbor each" {
  habits = Habits().overnight((_, hour) => if hour is 0 | 15 { 30 } else { 32 })
  expect [0, 1, 14, 15].map(hour => habits.strengths[slot(:stone, hour)]) == [60, 74, 74, 60]
}

test "however many ride, a habit stops short of 200 regulars" {
  var habits = Habits()
  for _ in 0..30 { habits = habits.overnight((_, _) => 100_000) }
  expect habits.regulars(:bread, 2) == 199
}

test "the last hour's habit doesn't leak into another crowd's morning" {
  habits = Habits().overnight((crowd, hour) => if crowd == :bread and hour == 15 { 60 } else { 0 })
  expect habits.total_regulars() == 12 and habits.regulars(:dockers, 0) == 0
}
