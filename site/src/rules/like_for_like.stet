// Sets each ground and month of the year against itself, before the closure and since. A pooled
// share also moves when the boats go somewhere else, or in another season, and these figures don't.
import ./book { Day, Landing }
import ./lengths { Length }
import ./pairs { Pair, count, counts, matching, mean_gap, take_off }
import ./zones { Zones }

// One ground in one month of the year. Its pair runs from before the closure to since, with the
// years on each side pooled.
data Place { month: Int, ground: Text }

// The change near the reserve uses all its months, and the lead only those that the zones share.
pub type Places {
  near: List<Pair<Place>>,
  shared_near: List<Pair<Place>>,
  shared_far: List<Pair<Place>>,
}

// Each is none if too few fish match.
pub data Changes { near: F64?, lead: F64? }

pub fn of(near: [Landing], shared: Zones, closed_on: Day, adult_length: Length) -> Places {
  Places {
    near: pairs_in(near, closed_on, adult_length),
    shared_near: pairs_in(shared.near, closed_on, adult_length),
    shared_far: pairs_in(shared.far, closed_on, adult_length),
  }
}

fn pairs_in(landings: [Landing], closed_on: Day, adult_length: Length) -> List<Pair<Place>> {
  // A pair has all the fish of its own ground and month, and no others.
  claim every pair in result {
    alike =
      landings.filter(it => it.ground == pair.common.ground and it.day.month == pair.common.month)
    counts(pair.from, alike.filter(it => it.day < closed_on), adult_length)
      and counts(pair.to, alike.filter(it => it.day >= closed_on), adult_length)
  }

  // Each landing is in exactly one.
  claim result.all_distinct(pair => pair.common)
  claim every it in landings {
    any pair in result {
      pair.common.ground == it.ground and pair.common.month == it.day.month
    }
  }

  places = Set.of(landings.map(it => (it.ground, Int(it.day.month))))
  places.keys().map(((ground, month)) => {
    alike = landings.filter(it => it.ground == ground and it.day.month == month)
    before = count(alike.filter(it => it.day < closed_on), adult_length)
    since = count(alike.filter(it => it.day >= closed_on), adult_length)
    Pair { common: Place { month, ground }, from: before, to: since }
  })
}

pub fn Places.less(self, gone: Places) -> Places {
  Places {
    near: take_off(@near, gone.near),
    shared_near: take_off(@shared_near, gone.shared_near),
    shared_far: take_off(@shared_far, gone.shared_far),
  }
}

pub fn Places.changes(self, least: Int) -> Changes {
  claim (result.near is none) == not @have_for_near(least)
  claim (result.lead is none) == not @have_for_lead(least)

  Changes {
    near: mean_gap(@near, least),
    lead: difference(mean_gap(@shared_near, least), mean_gap(@shared_far, least)),
  }
}

fn difference(one: F64?, other: F64?) -> F64? { (try one) - (try other) }

// At least this many fish match near the reserve.
pub spec fn Places.have_for_near(self, least: Int) -> Bool { matching(@near) >= least }

// At least this many match in each zone, in the months that the two share.
pub spec fn Places.have_for_lead(self, least: Int) -> Bool {
  matching(@shared_near) >= least and matching(@shared_far) >= least
}
