import ./fixtures { day, landing, marches, sample_of, tens }

// Each row's years, and its fish near and far.
fn outline(landings: [Landing], closed_on: Str = "2021-01-01") -> List<(Int, Int, Int, Int)> {
  rows_of(sample_of(landings), day(closed_on))
    .map(it => (Int(it.first), Int(it.last), shares.fish_in(it.near), shares.fish_in(it.far)))
}

test "a closure on 29 February has its anniversary on 1 March in other years" {
  caught = [
    ("2020-02-28", 1), ("2020-02-29", 2), ("2021-02-28", 4), ("2021-03-01", 8), ("2024-02-28", 16),
    ("2024-02-29", 32),
  ].map(((date, fish)) => landing(date, "20 ".repeat(fish)))
  expect outline(caught, "2020-02-29")
    == [(0, 0, 1, 0), (1, 1, 6, 0), (2, 2, 8, 0), (3, 3, 0, 0), (4, 4, 16, 0), (5, 5, 32, 0)]
  expect first_day(4, day("2020-02-29")) == day("2023-03-01")
  expect last_day(4, day("2020-02-29")) == day("2024-02-28")
}

test "every day is between its year's first and last, and the year ends the day after that" {
  closed_on = day(each("2020-02-28", "2020-02-29", "2020-03-01", "2021-01-01", "2019-12-31"))
  for today in closed_on.through(day("2025-03-02")) {
    year = year_of(today, closed_on)
    expect first_day(year, closed_on) <= today <= last_day(year, closed_on)
    for other in 0..8 {
      expect has_ended(other, closed_on, today) == (last_day(other, closed_on) < today)
    }
  }
}

test "neighbouring years with no landings share a row" {
  expect outline(fixtures.gap_and_great_catch())
    == [(0, 0, 120, 120), (1, 1, 120, 120), (2, 3, 0, 0), (4, 4, 60, 120)]
}

test "the time before the closure always has its own row, however long or empty it is" {
  expect outline([]) == [(0, 0, 0, 0)]
  expect outline(marches("Edge", 2018, [1, 1, 1])) == [(0, 0, 360, 0)]
  expect outline(marches("Point", 2023, [1])) == [(0, 0, 0, 0), (1, 2, 0, 0), (3, 3, 0, 120)]
  expect outline([landing("2100-12-31", "20")], "1980-01-01")
    == [(0, 0, 0, 0), (1, 120, 0, 0), (121, 121, 1, 0)]
}

test "another gear's landings add no rows" {
  by_net = landing("2025-01-01", "20", gear: "Net")
  expect outline([landing("2021-01-01", "20"), by_net]) == [(0, 0, 0, 0), (1, 1, 1, 0)]
}

test "a share needs fifty fish from five days, and a full row has both shares" {
  (last, is_enough) = each(
    (landing("2020-04-01", "20 ".repeat(10)), true),
    (landing("2020-04-01", "20 ".repeat(9)), false),
    (landing("2020-03-04", "20 ".repeat(99)), false),
  )
  caught = tens("Edge", "2020-03", 4, 5) + [last] + tens("Point", "2020-03", 5, 3)
  row = rows_of(sample_of(caught), day("2021-01-01"))[0]
  expect row.share(:near)?.value == if is_enough { some(0.4) } else { none }
  expect row.share(:far)?.value == 0.3 and row.is_full() == is_enough
}
