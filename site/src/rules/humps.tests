fn humps_in(measured: [Length]) -> List<Hump> {
  by_class = classes.count_by_class(measured, 10)
  find(Measured { lengths: measured, by_class, by_day: [by_class] }, 10)
}

fn found(centimetres: Str) -> List<(Int, Int)> {
  humps_in(lengths.parse_list(centimetres)).map(hump => (hump.length, hump.fish))
}

test "two crowds of lengths are two humps, each at its middle fish" {
  expect found("25 11 12 12 12 13 13 14 22 23 23 24 24") == [(120, 7), (235, 6)]
}

test "a chance gap, or a habit of rounding to even numbers, doesn't split a hump" {
  expect found("18 18 20 20 20 20 22 22 22 22 24 24") == [(210, 12)]
}

test "five stray fish aren't a hump" {
  expect found("12 12 12 12 12 12 40 40 40 40 40") == [(120, 6)]
}

test "humps that touch are split by a deep dip, but not by a shallow one" {
  expect found("20 ".repeat(10) + "24 ".repeat(10)) == [(200, 10), (240, 10)]
  expect found("20 ".repeat(10) + "23 ".repeat(10)) == [(215, 20)]
}

test "smoothing spreads a fish evenly over two classes on each side" {
  expect smooth([0, 0, 0, 1, 0, 0, 0]) == [0, 1, 4, 6, 4, 1, 0]
}

test "a dip has to fall to 70% of the lower hump" {
  expect split_at_dips([200, 70, 100]) == [Stretch { from: 0, to: 1 }, Stretch { from: 1, to: 3 }]
  expect split_at_dips([200, 71, 100]) == [Stretch { from: 0, to: 3 }]
}

type Small = Int where 100 <= it <= 300

test "no fish is in two humps" (crowds: List<Small>) {
  measured = crowds.flat_map(length => List.filled(3, Length(length)))
  all = humps_in(measured)
  expect all.sum(hump => hump.fish) <= measured.size
  for index in 1..all.size { expect all[index - 1].stretch.to <= all[index].stretch.from }
}
