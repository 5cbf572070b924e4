// Sets the near grounds against the far ones in each calendar month. A good year all over the bay
// moves a pooled share most where it was measured most, but it opens no gap in any of its months.
import time { YearMonth }
import ./book { Day, Landing }
import ./lengths { Length }
import ./pairs { Pair, count, counts, matching, mean_gap, take_off }
import ./zones { Zones }

// A month's pair runs from the far grounds to the near ones. The month in which the closure begins
// has a part on each side.
pub type Gaps { before: List<Pair<YearMonth>>, since: List<Pair<YearMonth>> }

pub fn of(caught: Zones, closed_on: Day, adult_length: Length) -> Gaps {
  claim are_months_of(
    result.before,
    caught.near.filter(it => it.day < closed_on),
    caught.far.filter(it => it.day < closed_on),
    adult_length,
  )
  claim are_months_of(
    result.since,
    caught.near.filter(it => it.day >= closed_on),
    caught.far.filter(it => it.day >= closed_on),
    adult_length,
  )

  Gaps {
    before: months_in(
      caught.near.filter(it => it.day < closed_on),
      caught.far.filter(it => it.day < closed_on),
      adult_length,
    ),
    since: months_in(
      caught.near.filter(it => it.day >= closed_on),
      caught.far.filter(it => it.day >= closed_on),
      adult_length,
    ),
  }
}

// Each landing is in exactly one month, which has all its own fish from each zone and no others.
spec fn are_months_of(
  found: [Pair<YearMonth>],
  near: [Landing],
  far: [Landing],
  adult_length: Length,
) -> Bool {
  found.all_distinct(pair => pair.common)
    and (every it in near + far {
      any pair in found { pair.common == it.day.year_month() }
    })
    and every pair in found {
      counts(pair.from, far.filter(it => it.day.year_month() == pair.common), adult_length)
        and counts(pair.to, near.filter(it => it.day.year_month() == pair.common), adult_length)
    }
}

fn months_in(near: [Landing], far: [Landing], adult_length: Length) -> List<Pair<YearMonth>> {
  claim are_months_of(result, near, far, adult_length)

  Set.of((near + far).map(it => it.day.year_month())).keys().map(when => Pair {
    common: when,
    from: count(far.filter(it => it.day.year_month() == when), adult_length),
    to: count(near.filter(it => it.day.year_month() == when), adult_length),
  })
}

pub fn Gaps.less(self, gone: Gaps) -> Gaps {
  Gaps { before: take_off(@before, gone.before), since: take_off(@since, gone.since) }
}

// At least this many fish match on each side of the closure.
pub spec fn Gaps.have(self, least: Int) -> Bool {
  matching(@before) >= least and matching(@since) >= least
}

// The mean gap since the closure, minus that before.
pub fn Gaps.change(self, least: Int) -> F64? {
  claim (result is none) == not @have(least)

  (try mean_gap(@since, least)) - (try mean_gap(@before, least))
}
