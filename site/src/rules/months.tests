import ./fixtures { landing, sample_of }

fn months_of(landings: [Landing]) -> List<Month> {
  sample = sample_of(landings)
  of(sample, calendar_of(sample))
}

expect months_of([]) == []

test "a month is shown from 30 fish on two days, and the months between stay in the calendar" {
  found = months_of([
    landing("2021-02-03", "20 ".repeat(50)),
    landing("2021-02-03", "21 ".repeat(50), ground: "Point"),
    landing("2020-11-01", "20 ".repeat(29)),
    landing("2020-11-30", "22.9"),
    landing("2020-12-01", "20 ".repeat(28)),
    landing("2020-12-02", "20"),
    landing("2020-12-03", "20 20", gear: "Net"),
  ])
  expect found.map(it => "{it.when} {it.fish} {it.days} {it.shown is not none}")
    == ["2020-11 30 2 true", "2020-12 29 2 false", "2021-01 0 0 false", "2021-02 100 1 false"]
  november = found[0].shown else panic("November is shown")
  expect november.by_class[19..] == [0, 29, 0, 1]
}

test "the same month of two years is two months" {
  found = months_of([landing("2021-03-31", "20 21 22"), landing("2020-03-01", "20")])
  expect found.map(it => it.fish) == [1] + List.filled(11, 0) + [3]
}
