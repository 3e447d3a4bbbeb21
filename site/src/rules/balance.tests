test "a part of a bucket is rounded up, and an exact fit isn't" {
  expect buckets_needed(100, 200, 120) == 11
  expect buckets_needed(99, 200, 120) == 12
  expect buckets_needed(119, 200, 120) == 11
}

test "two equal weights still need the margin" {
  expect buckets_needed(0, 0, 120) == 6
  expect buckets_needed(500, 500, 120) == 6
}

test "a car that's heavy enough gets no water" {
  expect buckets_needed(320, 200, 120) == 0
  expect buckets_needed(900, 0, 120) == 0
}

test "only whole buckets beyond the margin are to spare" {
  expect buckets_to_spare(359, 200, 120) == 1
  expect buckets_to_spare(360, 200, 120) == 2
  expect buckets_to_spare(100, 200, 120) == 0
}
