test "a fish on an edge goes in the class that starts there" {
  expect class_of(239, 10) == 23
  expect class_of(240, 10) == 24
  expect count_by_class([59, 20, 39, 40, 100], 20) == [0, 2, 2, 0, 0, 1]
}

test "the shortest and the longest fish have a class" {
  counts = count_by_class([10, 5000], 10)
  expect (counts.size, counts[1], counts[500]) == (501, 1, 1)
}

expect count_by_class([], 10) == []
expect [width_for(349), width_for(350), width_for(799), width_for(800)] == [10, 20, 20, 50]
