// The example's fish have known ages, so it shows whether the whole method finds the truth.
import ./comparison
import ./finding
import ./growth
import ./samples
import ./seasons

test "the example has a recovery, a species without one, and a gear with too few landings" {
  made = build()
  verdicts = samples.all_in(made).map(it => finding.of(it, date_in(closing_month, 1)).verdict)
  expect verdicts == [:returning, :no_clear_change, :too_few]
}

test "the example's recovery holds up like for like" {
  sample = samples.draw(build(), "Emperor", "Basket trap") else panic("listed")
  found = finding.of(sample, date_in(closing_month, 1)).checks.whole
  expect found.like_for_like.near?.round_to(2) == 0.06
  expect found.like_for_like.lead?.round_to(2) == 0.08
}

test "the example's traps are set all year round, so their findings have no warning about seasons" {
  sample = samples.draw(build(), each("Emperor", "Rabbitfish"), "Basket trap") else panic("listed")
  expect seasons.are_alike(comparison.of(sample, date_in(closing_month, 1)))
}

// The year whose young are closest to this length in this month, where 0 is the book's first.
fn true_year(fish: Fish, month: Int, length: Int) -> Int? {
  [-3, -2, -1, 0, 1, 2].min_by(
    year => (length_at(fish, month + 2 - 12 * year) - F64(length)).abs().to_int_clamped()
  )
}

test "each year's young are found as one group, which keeps to them for as long as they're young" {
  set_time_limit(120s)
  (made, fish) = (build(seed: each(1..=5)), each(Fish.emperor, Fish.rabbitfish))
  found = growth.of(samples.draw(made, fish.label, "Basket trap") else panic("it's listed"))
  var years = List<Int?>()
  for group in found.groups {
    young = group.sightings.filter(seen => seen.length < fish.adult)
    followed = Set.of(young.map(seen => true_year(fish, seen.month, seen.length))).keys()
    expect followed.size <= 1
    years.append(followed)
  }

  expect years == [-1, 0, 1, 2]
}

test "each of the example's samples has its groups, in the whole bay and in each zone" {
  set_time_limit(120s)
  zones = [none, some(Zone.near), some(Zone.far)]
  found = samples.all_in(build()).flat_map(it => zones.map(zone => growth.of(it, zone).groups.size))
  expect found == [4, 4, 4, 4, 4, 3, 2, 0, 0]
}
