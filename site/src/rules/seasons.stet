// The share of adults dips each year as the young arrive, so the four shares should come from the
// same seasons. The page warns if they don't.
import ./book { Zone }
import ./comparison { Comparison, Period }
import ./shares { Tally }

pub fn are_alike(found: Comparison) -> Bool {
  cover_the_same_months(found) and not (found.has_enough() and is_swayed_by_season(found))
}

// Each of the four has three quarters of the months of the year that any has.
fn cover_the_same_months(found: Comparison) -> Bool {
  covered = months_of(found.joined()).size
  Zone.all.all(zone => {
    Period.all.all(period => 4 * months_of(found.tallies(zone, period)).size >= 3 * covered)
  })
}

fn months_of(tallies: [Tally]) -> Set<Int> { Set.of(tallies.map(it => Int(it.day.month))) }

// The four may have the same months in very different amounts. That matters if it would by itself
// move the near grounds, or their lead, by half a margin.
fn is_swayed_by_season(found: Comparison) -> Bool {
  (near, far) = (seasonal_rise(found, :near), seasonal_rise(found, :far))
  near.abs() > found.estimate(:near).margin / 2.0
    or (near - far).abs() > found.estimate(:lead).margin / 2.0
}

fn seasonal_rise(found: Comparison, zone: Zone) -> F64 {
  all = found.joined()
  seasonal_share(found.tallies(zone, :since), all)
    - seasonal_share(found.tallies(zone, :before), all)
}

// The share that these days would have, if each had that of `all` for its month of the year.
fn seasonal_share(tallies: [Tally], all: [Tally]) -> F64 {
  var adults = 0.0
  for month in months_of(tallies) {
    usual = all.filter(it => it.day.month == month)
    fish = shares.fish_in(tallies.filter(it => it.day.month == month))
    adults += F64(fish) * F64(shares.adults_in(usual)) / F64(shares.fish_in(usual))
  }

  adults / F64(shares.fish_in(tallies))
}
