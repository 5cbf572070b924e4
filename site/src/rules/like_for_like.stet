// Sets each ground and month of the year against itself, before the closure and since. A pooled
// share also moves when the boats go somewhere else, or in another season, and these figures don't.
import ./book { Day, Landing }
import ./lengths { Length }
import ./samples { Sample }
import ./shares

const least_weight = 50

// A fraction such as 0.3 can't be held exactly, and that mustn't decide a tie.
const rounding_error = 1e-12

// The change near the reserve, and its lead over the far grounds. Each is none if too few fish
// match.
pub data Figures { near: F64?, lead: F64? }

data Count { adults: Int, fish: Int }

// One ground in one month of the year, with the years on each side of the closure pooled.
data Pair { ground: Text, month: Int, before: Count, since: Count }

pub fn of(sample: Sample, closed_on: Day) -> Figures {
  (near, far) = (sample.within(:near).landings, sample.within(:far).landings)
  Figures {
    near: mean_change(pairs_in(near, closed_on, sample.adult_length)),
    lead: lead_of(near, far, closed_on, sample.adult_length),
  }
}

// A month in which only one zone was measured may have been good or bad all over the bay.
fn lead_of(near: [Landing], far: [Landing], closed_on: Day, adult_length: Length) -> F64? {
  near_change = try mean_change(pairs_in(in_months_of(near, far), closed_on, adult_length))
  far_change = try mean_change(pairs_in(in_months_of(far, near), closed_on, adult_length))
  near_change - far_change
}

fn in_months_of(landings: [Landing], others: [Landing]) -> List<Landing> {
  claim result == landings.filter(it => any other in others {
    other.day.year == it.day.year and other.day.month == it.day.month
  })

  measured = Set.of(others.map(it => (it.day.year, it.day.month)))
  landings.filter(it => measured.has((it.day.year, it.day.month)))
}

fn pairs_in(landings: [Landing], closed_on: Day, adult_length: Length) -> List<Pair> {
  // A pair has all the fish of its own ground and month, and no others.
  claim every pair in result {
    alike = landings.filter(it => it.ground == pair.ground and it.day.month == pair.month)
    counts(pair.before, alike.filter(it => it.day < closed_on), adult_length)
      and counts(pair.since, alike.filter(it => it.day >= closed_on), adult_length)
  }

  // Each landing is in exactly one.
  claim result.all_distinct(pair => (pair.ground, pair.month))
  claim every it in landings {
    any pair in result { pair.ground == it.ground and pair.month == it.day.month }
  }

  places = Set.of(landings.map(it => (it.ground, Int(it.day.month))))
  places.keys().map(((ground, month)) => {
    alike = landings.filter(it => it.ground == ground and it.day.month == month)
    before = count(alike.filter(it => it.day < closed_on), adult_length)
    since = count(alike.filter(it => it.day >= closed_on), adult_length)
    Pair { ground, month, before, since }
  })
}

spec fn counts(found: Count, landings: [Landing], adult_length: Length) -> Bool {
  found.fish == landings.sum(it => it.lengths.size)
    and found.adults == landings.sum(it => shares.adults_of(it, adult_length))
}

fn count(landings: [Landing], adult_length: Length) -> Count {
  claim counts(result, landings, adult_length)

  Count {
    adults: landings.sum(it => shares.count_adults(it.lengths, adult_length)),
    fish: samples.count_fish(landings),
  }
}

fn Count.share(self) -> F64 { F64(@adults) / F64(@fish) }

fn Pair.weight(self) -> Int { min(@before.fish, @since.fish) }

fn mean_change(pairs: [Pair]) -> F64? {
  claim (result is none) == (pairs.sum(it => min(it.before.fish, it.since.fish)) < 50)

  weight = pairs.sum(pair => pair.weight())
  if weight < least_weight { return none }
  matched = pairs.filter(pair => pair.weight() > 0)
  matched.sum(pair => F64(pair.weight()) * (pair.since.share() - pair.before.share())) / F64(weight)
}

// Whether a like-for-like figure goes the same way as a pooled change, and is at least half as
// large.
pub fn bears_out(figure: F64?, pooled: F64) -> Bool {
  claim result
    == (figure is some(like)
      and ((like > 0.0 and pooled > 0.0) or (like < 0.0 and pooled < 0.0))
      and like.abs() >= pooled.abs() / 2.0 - 1e-12)

  like = figure else return false
  goes_same_way = if like > 0.0 { pooled > 0.0 } else { like < 0.0 and pooled < 0.0 }
  goes_same_way and like.abs() >= pooled.abs() / 2.0 - rounding_error
}
