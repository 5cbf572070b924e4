// Sets one lot of fish against another, and averages how their shares of adults differ.
import ./book { Landing }
import ./lengths { Length }
import ./samples
import ./shares

pub data Count { adults: Int, fish: Int }

// Two lots that have `common` in common. Their gap is the share in `to` minus the share in `from`.
pub data Pair<Common> { common: Common, from: Count, to: Count }

pub spec fn counts(found: Count, landings: [Landing], adult_length: Length) -> Bool {
  found.fish == landings.sum(it => it.lengths.size)
    and found.adults == landings.sum(it => shares.adults_of(it, adult_length))
}

pub fn count(landings: [Landing], adult_length: Length) -> Count {
  claim counts(result, landings, adult_length)

  Count {
    adults: landings.sum(it => shares.count_adults(it.lengths, adult_length)),
    fish: samples.count_fish(landings),
  }
}

fn Count.share(self) -> F64 { F64(@adults) / F64(@fish) }

fn Count.less(self, gone: Count) -> Count {
  Count { adults: @adults - gone.adults, fish: @fish - gone.fish }
}

// The pairs without some of their fish, which `gone` has paired in the same way.
pub fn take_off<Common: Equal + Copy + Owned>(
  all: [Pair<Common>],
  gone: [Pair<Common>],
) -> List<Pair<Common>> {
  all.map(pair => {
    part = gone.first_where(it => it.common == pair.common) else return pair
    Pair { ..pair, from: pair.from.less(part.from), to: pair.to.less(part.to) }
  })
}

// How many of the pairs' fish match.
pub spec fn matching<Common>(all: [Pair<Common>]) -> Int {
  all.sum(it => min(it.from.fish, it.to.fish))
}

fn weight_of<Common>(pair: Pair<Common>) -> Int { min(pair.from.fish, pair.to.fish) }

pub fn mean_gap<Common: Copy + Owned>(all: [Pair<Common>], least: Int) -> F64? {
  claim (result is none) == (matching(all) < least)

  weight = all.sum(pair => weight_of(pair))
  if weight < least { return none }
  matched = all.filter(pair => weight_of(pair) > 0)
  matched.sum(pair => F64(weight_of(pair)) * (pair.to.share() - pair.from.share())) / F64(weight)
}
