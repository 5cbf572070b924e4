// Sets each ground and month of the year against itself, before the closure and since. A pooled
// share also moves when the boats go somewhere else, or in another season, and these figures don't.
import ./book { Day, Landing }
import ./lengths { Length }
import ./month_for_month { Gaps }
import ./pairs { Pair, count, counts, matching, mean_gap, take_off }
import ./samples { Sample }

const least_weight = 50

// A fraction such as 0.3 can't be held exactly, and that mustn't decide a tie.
const rounding_error = 1e-12

// The change near the reserve, and its lead over the far grounds, which is also worked out month
// for month. Each is none if too few fish match.
pub data Figures { near: F64?, lead: F64?, month_for_month: F64? }

// One ground in one month of the year. Its pair runs from before the closure to since, with the
// years on each side pooled.
data Place { month: Int, ground: Text }

// A month in which only one zone was measured may have been good or bad all over the bay, so the
// lead is worked out from the shared months alone.
data Pairings {
  near: List<Pair<Place>>,
  shared_near: List<Pair<Place>>,
  shared_far: List<Pair<Place>>,
  gaps: Gaps,
}

pub fn of(sample: Sample, closed_on: Day) -> Figures {
  spec whole = pairings_of(sample, closed_on)
  claim (result.near is none) == (matching(whole.near) < 50)
  claim (result.lead is none)
    == (matching(whole.shared_near) < 50 or matching(whole.shared_far) < 50)
  claim (result.month_for_month is none) == not whole.gaps.have(50)

  pairings_of(sample, closed_on).figures(least_weight)
}

// The figures as they'd be if each day in turn had never been fished. Any number of matching fish
// will do for these. A book has thousands of days, so each one's fish are taken off the whole.
pub fn without_each_day(sample: Sample, closed_on: Day) -> Map<Day, Figures> {
  (near, far) = (sample.within(:near).landings, sample.within(:far).landings)
  whole = pairings_of(sample, closed_on)
  var figures = Map<Day, Figures>()
  for when in Set.of(sample.landings.map(it => it.day.year_month())) {
    near_then = near.filter(it => it.day.year_month() == when)
    far_then = far.filter(it => it.day.year_month() == when)
    is_shared = not near_then.is_empty() and not far_then.is_empty()
    for day in samples.days_of(near_then + far_then) {
      // Without a zone's only day in it, the whole month is no longer shared.
      is_only_day = near_then.all(it => it.day == day) or far_then.all(it => it.day == day)
      gone = pair_up(
        near_then.filter(it => it.day == day),
        near_then.filter(it => is_shared and (is_only_day or it.day == day)),
        far_then.filter(it => is_shared and (is_only_day or it.day == day)),
        closed_on,
        sample.adult_length,
      )
      figures[day] = whole.less(gone).figures(1)
    }
  }

  figures
}

fn pairings_of(sample: Sample, closed_on: Day) -> Pairings {
  (near, far) = (sample.within(:near).landings, sample.within(:far).landings)
  pair_up(near, in_months_of(near, far), in_months_of(far, near), closed_on, sample.adult_length)
}

fn pair_up(
  near: [Landing],
  shared_near: [Landing],
  shared_far: [Landing],
  closed_on: Day,
  adult_length: Length,
) -> Pairings {
  Pairings {
    near: pairs_in(near, closed_on, adult_length),
    shared_near: pairs_in(shared_near, closed_on, adult_length),
    shared_far: pairs_in(shared_far, closed_on, adult_length),
    gaps: month_for_month.of(shared_near, shared_far, closed_on, adult_length),
  }
}

fn Pairings.less(self, gone: Pairings) -> Pairings {
  Pairings {
    near: take_off(@near, gone.near),
    shared_near: take_off(@shared_near, gone.shared_near),
    shared_far: take_off(@shared_far, gone.shared_far),
    gaps: @gaps.less(gone.gaps),
  }
}

fn Pairings.figures(self, least: Int) -> Figures {
  Figures {
    near: mean_gap(@near, least),
    lead: difference(mean_gap(@shared_near, least), mean_gap(@shared_far, least)),
    month_for_month: @gaps.change(least),
  }
}

fn difference(one: F64?, other: F64?) -> F64? { (try one) - (try other) }

fn in_months_of(landings: [Landing], others: [Landing]) -> List<Landing> {
  claim result == landings.filter(it => any other in others {
    other.day.year == it.day.year and other.day.month == it.day.month
  })

  measured = Set.of(others.map(it => it.day.year_month()))
  landings.filter(it => measured.has(it.day.year_month()))
}

fn pairs_in(landings: [Landing], closed_on: Day, adult_length: Length) -> List<Pair<Place>> {
  // A pair has all the fish of its own ground and month, and no others.
  claim every pair in result {
    alike =
      landings.filter(it => it.ground == pair.common.ground and it.day.month == pair.common.month)
    counts(pair.from, alike.filter(it => it.day < closed_on), adult_length)
      and counts(pair.to, alike.filter(it => it.day >= closed_on), adult_length)
  }

  // Each landing is in exactly one.
  claim result.all_distinct(pair => pair.common)
  claim every it in landings {
    any pair in result {
      pair.common.ground == it.ground and pair.common.month == it.day.month
    }
  }

  places = Set.of(landings.map(it => (it.ground, Int(it.day.month))))
  places.keys().map(((ground, month)) => {
    alike = landings.filter(it => it.ground == ground and it.day.month == month)
    before = count(alike.filter(it => it.day < closed_on), adult_length)
    since = count(alike.filter(it => it.day >= closed_on), adult_length)
    Pair { common: Place { month, ground }, from: before, to: since }
  })
}

// Whether one of the figures goes the same way as a pooled change, and is at least half as large.
pub fn bears_out(figure: F64?, pooled: F64) -> Bool {
  claim result
    == (figure is some(like)
      and ((like > 0.0 and pooled > 0.0) or (like < 0.0 and pooled < 0.0))
      and like.abs() >= pooled.abs() / 2.0 - 1e-12)

  like = figure else return false
  goes_same_way = if like > 0.0 { pooled > 0.0 } else { like < 0.0 and pooled < 0.0 }
  goes_same_way and like.abs() >= pooled.abs() / 2.0 - rounding_error
}
