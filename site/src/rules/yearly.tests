import random
import ./book { Landing, Zone }
import ./comparison { Change }
import ./finding { Verdict }
import ./example
import ./fixtures {
  day, landing, late_start, marches, sample_of, snapper_by_line, tens, wide_sample_of,
}

fn by_year(landings: [Landing], closed_on: Str = "2021-01-01") -> Yearly {
  of(sample_of(landings), day(closed_on))
}

fn pooled(landings: [Landing]) -> Verdict {
  finding.of(sample_of(landings), day("2021-01-01")).verdict
}

fn points(share: F64) -> Int { (100.0 * share).round().to_int_clamped() }

fn Compared.range(self, change: Change) -> List<Int> {
  estimate = @finding.comparison.estimate(change)
  [estimate.value, estimate.low(), estimate.high()].map(points)
}

fn Yearly.verdicts(self) -> List<Verdict> { @compared.map(it => it.finding.verdict) }

fn Yearly.latest_on(self, today: Str = "2027-01-09") -> Year? { @latest(day(today))?.year }

test "adults that came and went are no longer said to be returning" {
  caught = fixtures.came_and_went()
  found = by_year(caught)
  expect found.baseline == 0 and found.latest_on() == 3 and pooled(caught) == :returning
  expect found.verdicts() == [:returning, :returning, :no_clear_change]
  expect found.compared.map(it => it.range(:lead)) == [[50, 32, 68], [60, 42, 78], [0, -18, 18]]

  earlier = by_year(caught.filter(it => it.day.year != 2023))
  expect earlier.compared == found.compared[..2] and earlier.latest_on() == 2
}

test "slow years don't hide a rise" {
  found = by_year(fixtures.slow_rise())
  expect pooled(fixtures.slow_rise()) == :too_close and found.latest_on() == 4
  expect found.verdicts() == [:no_clear_change, :no_clear_change, :no_clear_change, :returning]
  last = found.compared[3]
  expect last.range(:near) == [40, 27, 53] and last.range(:lead) == [40, 21, 59]
  expect last.finding.checks.whole.get(:like_for_like, each(Change.near, Change.lead)).map(points)
    == 40
}

test "with too few fish before the closure, the first full year is the baseline" {
  caught = late_start(days_before: each(0, 4))
  found = by_year(caught)
  expect pooled(caught) == :too_few and found.baseline == 1
  expect found.verdicts() == [:no_clear_change, :returning]
  expect found.compared.map(it => it.range(:lead)) == [[10, -8, 28], [50, 32, 68]]
}

test "five days before the closure are enough for a baseline" {
  found = by_year(late_start(days_before: 5))
  expect found.baseline == 0
  expect found.verdicts() == [:no_clear_change, :rising_anyway, :returning]
  expect found.compared[2].range(:lead) == [60, 34, 86]
}

test "one great catch doesn't make its year the latest" {
  found = by_year(fixtures.gap_and_great_catch())
  expect found.verdicts() == [:returning] and found.latest_on() == 1
  expect found.compared[0].range(:lead) == [50, 32, 68] and found.finding_for(4) is none
}

test "no year can be compared without a full row after the baseline" {
  (caught, baseline) = each<(List<Landing>, Int?)>(
    (List<Landing>(), none),
    (marches("Edge", 2020, [2, 7]), none),
    (marches("Edge", 2020, [2, 7]) + marches("Point", 2020, [4]), some(0)),
    (marches("Edge", 2020, [2, 7]) + marches("Point", 2021, [4]), some(1)),
  )
  found = by_year(caught)
  expect found.baseline.map(it => Int(it)) == baseline
  expect found.compared == [] and found.latest_on() is none
}

test "an unfinished year is the latest only if no compared year has ended" {
  found = by_year(fixtures.good_novembers(), "2024-10-01")
  expect found.verdicts() == [:no_clear_change, :no_clear_change, :too_unlike]
  last = found.compared[2]
  expect last.range(:lead) == [30, 10, 50]
    and last.finding.checks.whole.get(:like_for_like, :lead) == 0.0
  expect ["2027-01-09", "2027-09-30", "2027-10-01"].map(it => found.latest_on(it)) == [2, 2, 3]

  ends =
    fixtures.good_novembers().filter(it => not (day("2024-10-01") <= it.day < day("2026-10-01")))
  expect by_year(ends, "2024-10-01").latest_on() == 3
}

test "if the clock is behind the book, the latest year is the one that's under way" {
  expect by_year(fixtures.came_and_went()).latest_on("2021-06-01") == 1
}

test "the example's recovery comes in its second year" {
  found = samples.all_in(example.build()).map(it => of(it, day("2025-01-01")))
  expect found.map(it => it.baseline) == [0, 0, 1]
  expect found.map(it => it.verdicts())
    == [[:no_clear_change, :returning], [:no_clear_change, :no_clear_change], [:no_clear_change]]
  expect Zone.all.map(
    zone => found[0].rows.filter_map(it => it.share(zone)).map(it => points(it.value))
  ) == [[13, 11, 26], [13, 14, 11]]
  expect found[0].compared[1].range(:lead) == [16, 10, 22]
}

// Four grounds are fished now and then, around each 4 March, which is when the years change.
fn patchy_years(edit rng: random.Rng) -> List<Landing> {
  var landings = List<Landing>()
  for year in 2020..=2025 {
    if rng.chance(0.25) { continue }
    for ground in ["Edge", "Reef", "Point", "Bank"] {
      for month in ["03", "09"] {
        if rng.chance(0.6) {
          landings.append(tens(ground, "{year}-{month}", rng.between(1, 8), rng.between(0, 10)))
        }
      }
    }
  }

  rng.shuffle(edit landings)
  landings
}

// The model takes a year's landings by their dates, for a closure on 4 March 2021.
fn landed_in(year: Int, landings: [Landing]) -> List<Landing> {
  landings.filter(it => {
    it.day < day("{2021 + year}-03-04") and (year == 0 or it.day >= day("{2020 + year}-03-04"))
  })
}

fn is_plainly_full(landings: [Landing]) -> Bool {
  [("Edge", "Reef"), ("Point", "Bank")].all(((one, other)) => {
    there = landings.filter(it => it.ground == one or it.ground == other)
    there.sum(it => it.lengths.size) >= 50 and Set.of(there.map(it => it.day)).size >= 5
  })
}

test "each year gets what a book of just its own and the baseline's landings would" (seed: Int) {
  var rng = random.new(seed)
  caught = patchy_years(edit rng)
  found = of(wide_sample_of(caught), day("2021-03-04"))
  full = [0, 1, 2, 3, 4, 5].filter(year => is_plainly_full(landed_in(year, caught)))
  expect found.baseline.map(it => Int(it)) == full.first()
  expect found.compared.map(it => Int(it.year)) == full.filter(it => it != full[0])
  for one in found.compared {
    both = (landed_in(full[0], caught) + landed_in(one.year, caught)).sorted_by(
      it => (it.day, it.ground[..])
    )
    expect one.finding == finding.of(wide_sample_of(both), day("{2021 + full[0]}-03-04"))
    expect one.finding.verdict != :too_few
  }
}

test "no change to later years' landings moves a finding, even in its last digit" (seed: Int) {
  var rng = random.new(seed)
  var changed = fixtures.wide_book_of(patchy_years(edit rng))
  year = rng.between(1, 4)
  was = of(snapper_by_line(changed), day("2021-03-04"))
  later = day("{2021 + year}-03-04")
  for id in changed.landings.keys() {
    if changed.landings[id].day >= later and rng.chance(0.5) { _ = changed.remove_landing(id) }
  }

  for one in patchy_years(edit rng).filter(it => it.day >= later) { changed.add_landing(one) }

  now = of(snapper_by_line(changed), day("2021-03-04"))
  expect now.compared.filter(it => it.year <= year) == was.compared.filter(it => it.year <= year)
}
