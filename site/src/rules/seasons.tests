import random
import ./book { Landing }
import ./finding { Finding }
import ./fixtures { daily, day, sample_of }

fn finding_of(landings: [Landing]) -> Finding { finding.of(sample_of(landings), day("2021-01-01")) }

test "the seasons match if each of the four has three quarters of the months" {
  var landings = List<Landing>()
  for month in ["2020-01", "2020-02", "2020-03", "2021-01", "2021-02", "2021-03"] {
    for ground in ["Edge", "Point"] { landings.append(daily(ground, month, [1], out_of: 20)) }
  }

  (year, ground) = (each(2020, 2021), each("Edge", "Point"))
  landings.append(daily(ground, "{year}-04", [1], out_of: 20))
  expect are_alike(finding_of(landings).comparison)
  expect not are_alike(
    finding_of(landings + daily(ground, "{year}-05", [1], out_of: 20)).comparison
  )
}

// Each box has from 2 to 28 days in each of three months, and a month's share of adults is the same
// in every year and on every ground.
fn seasonal_bay(edit rng: random.Rng) -> List<Landing> {
  var landings = List<Landing>()
  for month in ["01", "05", "09"] {
    adults = rng.between(0, 20)
    for year in [2020, 2021] {
      for ground in ["Edge", "Point"] {
        days = if rng.chance(0.5) { 2 } else { rng.between(3, 28) }
        landings.append(daily(ground, "{year}-{month}", List.filled(days, adults), out_of: 20))
      }
    }
  }

  landings
}

test "a change that only the season made is never announced without the warning" {
  var rng = random.new(1), announced = 0
  for _ in 0..300 {
    found = finding_of(seasonal_bay(edit rng))
    if found.verdict == :no_clear_change { continue }
    expect not are_alike(found.comparison)
    announced += 1
  }

  expect announced >= 20
}
