import random
import ./checks
import ./fixtures { daily, sample_of, steady_bay }
import ./trends

fn compare(landings: [Landing]) -> Comparison {
  of(sample_of(landings), fixtures.day("2021-01-01"))
}

test "the lead is the near rise less the far one, and closing day counts as since" {
  found = compare(steady_bay((4, 14), (6, 8)))
  expect Change.all.map(change => found.estimate(change).value.round_to(6)) == [0.5, 0.1, 0.4]
  expect found.tallies(each(Zone.near, Zone.far), each(Period.before, Period.since)).size == 10
}

// A few days of each zone and period. Near and far often share a day, and a day often has two
// landings.
fn ragged_bay(seed: Int) -> List<Landing> {
  var rng = random.new(seed), landings = List<Landing>()
  for month in ["2020-12", "2021-01"] {
    for ground in ["Edge", "Point"] {
      usual = rng.below(16)
      for days in [rng.between(5, 8), 2] {
        landings.append(
          daily(ground, month, List.filled_by(days, _ => usual + rng.below(6)), out_of: 20)
        )
      }
    }
  }

  landings
}

test "leaving a day out is the same as never having fished on it" (seed: Int) {
  landings = ragged_bay(seed)
  whole = compare(landings)
  checked = checks.of(sample_of(landings), fixtures.day("2021-01-01"))
  for day in samples.days_of(landings) {
    rest = compare(landings.filter(it => it.day != day))
    expect whole.without(day) == rest
    for change in Change.all {
      trend = trends.weigh(whole, checked, change) else continue
      expect rest.estimate(change).direction() == trend.direction
    }
  }
}
