import random
import ./book { Landing }
import ./fixtures { daily, sample_of, steady_bay, tens }

fn finding_of(landings: [Landing]) -> Finding {
  of(sample_of(landings), fixtures.day("2021-01-01"))
}

// Whether there's a trend, be it one that counts or not.
fn Finding.has_trend(self, change: Change) -> Bool {
  trends.weigh(@comparison, @checks, change) is not none
}

test "each way that a bay can change has its verdict" {
  expect finding_of(steady_bay((4, 14), (6, 6))).verdict == :returning
  expect finding_of(steady_bay((4, 14), (6, 16))).verdict == :rising_anyway
  expect finding_of(steady_bay((10, 10), (14, 4))).verdict == :holding_better
  expect finding_of(steady_bay((14, 4), (14, 4))).verdict == :falling
  expect finding_of(steady_bay((14, 9), (18, 2))).verdict == :falling_less
  expect finding_of(steady_bay((10, 10), (4, 14))).verdict == :lagging
  expect finding_of(steady_bay((14, 15), (4, 4))).verdict == :no_clear_change
  expect finding_of([]).verdict == :too_few
}

test "a change from nets to lines isn't taken for a recovery" {
  by_net = steady_bay((2, 2), (2, 2), gear: "Net").filter(it => it.day.year == 2020)
  by_line = steady_bay((16, 16), (6, 6)).filter(it => it.day.year == 2021)
  expect finding_of(by_net + by_line).verdict == :too_few
}

test "one huge landing of adults isn't a recovery, even if it's entered in parts" {
  lucky = fixtures.landing("2021-03-01", "50 ".repeat(100))
  expect finding_of(steady_bay((4, 4), (4, 4)) + List.filled(9, lucky)).verdict == :no_clear_change
}

test "a rise that needs every one of its days is too close to call" {
  others = steady_bay((4, 4), (4, 4)).filter(it => it.day.year == 2020 or it.ground == "Point")
  found = finding_of(others + daily("Edge", "2021-01", [7, 7, 7, 7, 8], out_of: 20))
  expect found.comparison.estimate(:near).direction() == :up
  expect found.verdict == :too_close
}

// Each day meets shoals of its own, so its share of adults is anywhere from none to two thirds.
fn patchy_days(edit rng: random.Rng, month: Str, ground: Str) -> List<Landing> {
  daily(ground, month, List.filled_by(12, _ => rng.below(14)), out_of: 20)
}

test "a bay in which nothing has changed is seldom said to be recovering" {
  var rng = random.new(1), false_alarms = 0
  for _ in 0..200 {
    var landings = List<Landing>()
    for month in ["2020-01", "2021-01"] {
      for ground in ["Edge", "Point"] { landings.append(patchy_days(edit rng, month, ground)) }
    }

    if finding_of(landings).verdict is :returning | :rising_anyway { false_alarms += 1 }
  }

  // A 95% range would allow a false rise 1 time in 40.
  expect false_alarms <= 5
}

// This book has two grounds in each zone, and closes on 1 January 2024.
fn wide_finding_of(landings: [Landing]) -> Finding {
  of(fixtures.wide_sample_of(landings), fixtures.day("2024-01-01"))
}

// Each ground has its own share of adults in each season, which is the same in every year. The
// boats go where they please.
fn unchanging_bay(edit rng: random.Rng) -> List<Landing> {
  var landings = List<Landing>()
  for ground in ["Edge", "Reef", "Point", "Bank"] {
    for month in ["03", "09"] {
      adults = rng.between(0, 10)
      for year in 2023..=2025 {
        if rng.chance(0.5) { continue }
        landings.append(tens(ground, "{year}-{month}", rng.between(1, 15), adults))
      }
    }
  }

  landings
}

test "where no ground changes, no change is announced, wherever and whenever the boats go" {
  var rng = random.new(1), trends = 0, announced = 0
  for _ in 0..200 {
    found = wide_finding_of(unchanging_bay(edit rng))
    if found.has_trend(:near) or found.has_trend(:lead) { trends += 1 }
    if found.verdict is :returning | :rising_anyway | :falling | :falling_less { announced += 1 }
    if found.verdict is :holding_better | :lagging { announced += 1 }
  }

  expect announced == 0
  expect trends >= 50
}

// All adult or all young, from any ground, on a day that others may have fished too.
fn odd_landing(edit rng: random.Rng) -> Landing {
  date = "{rng.between(2023, 2025)}-{["03", "09"][rng.below(2)]}-{rng.between(10, 20)}"
  centimetres = ["20 ", "35 "][rng.below(2)].repeat([1, 20, 60][rng.below(3)])
  fixtures.landing(date, centimetres, ["Edge", "Reef", "Point", "Bank"][rng.below(4)])
}

test "nor is one announced after any one more landing" {
  set_time_limit(120s)
  var rng = random.new(1), trends = 0, announced = 0
  for _ in 0..400 {
    found = wide_finding_of(unchanging_bay(edit rng) + [odd_landing(edit rng)])
    if found.has_trend(:near) or found.has_trend(:lead) { trends += 1 }
    if found.verdict is :returning | :rising_anyway | :falling | :falling_less { announced += 1 }
    if found.verdict is :holding_better | :lagging { announced += 1 }
  }

  expect announced == 0
  expect trends >= 100
}

// Each year is as good or as bad on both grounds, but either may go unmeasured in it.
fn bay_of_good_and_bad_years(edit rng: random.Rng) -> List<Landing> {
  var landings = List<Landing>()
  for year in 2021..=2026 {
    (days, adults) = (rng.between(5, 15), rng.between(0, 10))
    for ground in ["Edge", "Point"] {
      if rng.chance(0.6) { landings.append(tens(ground, "{year}-03", days, adults)) }
    }
  }

  landings
}

test "a year that's good or bad all over the bay is never put down to the reserve" {
  var rng = random.new(1), trends = 0, announced = 0
  for _ in 0..200 {
    found = wide_finding_of(bay_of_good_and_bad_years(edit rng))
    if found.has_trend(:lead) { trends += 1 }
    if found.verdict is :returning | :holding_better | :falling_less | :lagging { announced += 1 }
  }

  expect announced == 0
  expect trends >= 50
}

// Every ground has the same share in any one month, and is measured as much or as little as it
// happens to be.
fn bay_of_good_and_bad_months(edit rng: random.Rng) -> List<Landing> {
  var landings = List<Landing>()
  for year in 2022..=2025 {
    for month in ["03", "09"] {
      adults = rng.between(0, 10)
      for ground in ["Edge", "Reef", "Point", "Bank"] {
        landings.append(tens(ground, "{year}-{month}", [0, 1, 2, 20][rng.below(4)], adults))
      }
    }
  }

  landings
}

test "if both zones have the same share in every month, neither is said to have done better" {
  set_time_limit(120s)
  var rng = random.new(1), trends = 0, announced = 0
  for _ in 0..100 {
    found = wide_finding_of(bay_of_good_and_bad_months(edit rng))
    if found.has_trend(:lead) { trends += 1 }
    if found.verdict is :returning | :holding_better | :falling_less | :lagging { announced += 1 }
  }

  expect announced == 0
  expect trends >= 25
}

test "a trend counts if like for like is exactly half as large, and not if it's any less" {
  far = tens("Point", "2023-03", 12, 4) + tens("Point", "2024-03", 12, 4)
  (before, sign) = each((1, 1), (2, 1), (3, 1), (7, -1), (8, -1), (9, -1))
  edge = tens("Edge", "2023-03", 12, before) + tens("Edge", "2024-03", 12, before + 2 * sign)

  // Edge moves by 20 points. As many days at Reef take the pooled change to 40, and more past it.
  // Reef is fished in April, so that a day can be left out at Edge alone.
  (days, fault) =
    each<(Int, trends.Fault?)>((11, none), (12, :rests_on_one_day), (13, :not_borne_out))
  flaw = fault.map(it => Flaw { check: :like_for_like, fault: it })
  found = wide_finding_of(far + edge + tens("Reef", "2024-04", days, before + 6 * sign))
  expect found.has_trend(:near) and found.has_trend(:lead)
  expect found.set_aside.map(it => some(it.flaw)) == if flaw is none { [] } else { [flaw, flaw] }
  expect found.verdict
    == if flaw is not none { :too_unlike } else if sign > 0 { :returning } else { :falling }
}
