import ./fixtures { day, landing }

fn days_of_twenty(adults: [Size]) -> List<Tally> {
  adults.map(count => Tally { day: day("2020-01-01"), adults: count, fish: 20 })
}

test "a day's landings make one tally, and a fish is adult from exactly the adult length" {
  landings = [
    landing("2020-01-01", "29.9 30"), landing("2020-01-02", "10"), landing("2020-01-01", "45"),
  ]
  expect tally_days(landings, 300).map(it => (it.adults, it.fish)) == [(2, 3), (0, 1)]
}

test "Student's t agrees with the printed tables" {
  (degrees, printed) = each((3.0, 3.182), (4.0, 2.776), (10.0, 2.228), (120.0, 1.98))
  expect student_t(degrees).is_near(printed, printed / 100.0)
}

test "days that disagree widen the margin" {
  // By hand, these are 2.776 × √(0.25 / 104), and 2.776 × √(400 × 5 / 4) / 100.
  steady = estimate(days_of_twenty([10, 10, 10, 10, 10]))
  patchy = estimate(days_of_twenty([0, 20, 10, 20, 0]))
  expect steady.value == 0.5 and steady.margin.is_near(0.136, 0.002)
  expect patchy.value == 0.5 and patchy.margin.is_near(0.621, 0.002)
}

test "finding no adults doesn't make it certain that there are none" {
  expect estimate(days_of_twenty([0, 0, 0, 0, 0])).margin.is_near(0.037, 0.001)
}

// Without the large day the share is 0, and without any other it's 100/130. So by hand the margin
// is 2.776 × (100/130) × 4/5.
test "one day that has most of the fish leaves the share in doubt" {
  small = Tally { day: day("2020-01-01"), adults: 0, fish: 10 }
  found = estimate(List.filled(4, small) + [Tally { ..small, adults: 100, fish: 100 }])
  expect found.value == 100.0 / 140.0 and found.margin.is_near(1.708, 0.005)
}
