// Links each month's humps to those that came before. This file only proposes chains.
// groups.stet decides which of them could be groups, and luck.stet which of those to believe.
import ./classes
import ./groups { Group, Sighting }
import ./lengths { Length }

part proofs/linking

// A hump that could be the next in a chain, and how far it is from where that chain was heading.
data Link { chain: Size, next: Sighting, miss: Int }

// `hump_lengths` has a list for each month of the calendar. The oldest group comes first.
pub fn follow(hump_lengths: [List<Int>], adult_length: Length) -> List<Group> {
  claim every group in result { group.adult_length == adult_length }

  // The groups make up no hump, and use none more often than it was found.
  claim every seen: Sighting {
    result.sum(group => group.sightings.count_of(seen)) <= times_found(seen, hump_lengths)
  }

  // So each runs only through real humps, and no hump is in two.
  claim are_found(result, hump_lengths)
  claim if every found in hump_lengths { found.all_distinct(length => length) } {
    groups.are_apart(result)
  }

  var chains = List<List<Sighting>>()
  for month, found in hump_lengths {
    invariant every seen: Sighting {
      times_used(seen, chains) == times_found(seen, hump_lengths[..month])
    }

    add_month(edit chains, found.map(length => Sighting { month, length }), adult_length)
  }

  var followed = List<Group>()
  for index, chain in chains {
    invariant every seen: Sighting {
      followed.sum(group => group.sightings.count_of(seen)) <= times_used(seen, chains[..index])
    }

    if groups.from_chain(chain, adult_length) is some(group) { followed.push(group) }
  }

  followed.sort_by(group => (group.first().month, -group.first().length))
  proof use_each_hump_once(followed, hump_lengths)
  followed
}

pub spec fn are_found(followed: [Group], hump_lengths: [List<Int>]) -> Bool {
  every group in followed {
    every seen in group.sightings {
      seen.month < hump_lengths.size and hump_lengths[seen.month].has(seen.length)
    }
  }
}

pub spec fn times_found(seen: Sighting, hump_lengths: [List<Int>]) -> Int {
  if seen.month < hump_lengths.size { hump_lengths[seen.month].count_of(seen.length) } else { 0 }
}

spec fn times_used(seen: Sighting, chains: [List<Sighting>]) -> Int {
  chains.sum(chain => chain.count_of(seen))
}

// Makes the closest links first, and starts a new chain at each hump that's left over.
fn add_month(edit chains: List<List<Sighting>>, seen: [Sighting], adult_length: Length) {
  claim every it: Sighting {
    times_used(it, chains) == times_used(it, old chains) + seen.count_of(it)
  }

  var unlinked: List<Sighting> = seen, extended = Set<Size>()

  // A lone hump may be a fluke, so it chooses after the chains that are under way.
  links = possible_links(chains, seen, adult_length)
    .sorted_by(link => (chains[link.chain].size == 1, link.miss))
  for link in links {
    invariant every it: Sighting {
      times_used(it, chains) + unlinked.count_of(it)
        == times_used(it, old chains) + seen.count_of(it)
    }

    position = unlinked.find(link.next) else continue
    if extended.add(link.chain) { chains[link.chain].push(unlinked.remove(position)) }
  }

  for index, sighting in unlinked {
    invariant every it: Sighting {
      times_used(it, chains) + unlinked[index..].count_of(it)
        == times_used(it, old chains) + seen.count_of(it)
    }

    chains.push([sighting])
  }
}

fn possible_links(chains: [List<Sighting>], seen: [Sighting], adult_length: Length) -> List<Link> {
  var links = List<Link>()
  for index, chain in chains {
    last = chain[chain.size - 1]
    for next in seen {
      if not groups.can_follow(last, next, adult_length) { continue }

      // That's two and a half classes, and another half for each month that the chain went unseen.
      widest_miss = classes.width_for(adult_length) * (4 + next.month - last.month) / 2
      miss = (F64(next.length) - heading(chain, next.month, adult_length)).abs().to_int_clamped()
      if miss <= widest_miss { links.push(Link { chain: index, next, miss }) }
    }
  }

  links
}

// The length that a chain should reach by this month, at its recent pace. One hump has no pace, so
// it's given that of a typical young fish.
fn heading(chain: [Sighting], month: Size, adult_length: Length) -> F64 {
  recent = chain[max(0, chain.size - 5)..]
  pace = if recent.size == 1 { F64(adult_length) / 20.0 } else { max(0.0, groups.slope(recent)) }
  last = chain[chain.size - 1]
  F64(last.length) + pace * F64(month - last.month)
}
