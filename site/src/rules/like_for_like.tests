import ./checks
import ./fixtures { day, tens, wide_sample_of }

fn changes_of(landings: [Landing], closed_on: Str = "2024-01-01") -> Changes {
  checks.of(wide_sample_of(landings), day(closed_on)).whole.like_for_like
}

test "each pair weighs as much as its smaller count" {
  found = changes_of(
    tens("Edge", "2023-03", 12, 1)
      + tens("Edge", "2024-03", 6, 5)
      + tens("Reef", "2023-03", 4, 3)
      + tens("Reef", "2024-03", 12, 9)
      + tens("Point", "2023-03", 5, 4)
      + tens("Point", "2024-03", 5, 5)
  )
  expect found.near?.round_to(6) == 0.48 and found.lead?.round_to(6) == 0.38
}

test "a month that the closure cuts in two is paired with itself, and closing day counts as since" {
  caught = tens("Edge", "2024-03", 5, 2) + tens("Edge", "2024-03", 10, 6)[5..]
  expect changes_of(caught, closed_on: "2024-03-06").near?.round_to(6) == 0.4
  expect changes_of(caught, closed_on: each("2024-03-05", "2024-03-07")).near is none
}
