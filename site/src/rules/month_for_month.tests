import ./checks
import ./fixtures { day, sample_of, tens }

fn change_of(landings: [Landing], closed_on: Str) -> F64? {
  checks.of(sample_of(landings), day(closed_on)).whole.month_for_month
}

test "a month that the closure cuts in two has a gap of its own on each side" {
  edge = tens("Edge", "2024-03", 5, 2) + tens("Edge", "2024-03", 10, 6)[5..]
  caught = edge + tens("Point", "2024-03", 5, 3) + tens("Point", "2024-03", 10, 4)[5..]
  expect change_of(caught, "2024-03-06")?.round_to(6) == 0.3
  expect change_of(caught, each("2024-03-05", "2024-03-07")) is none
}
