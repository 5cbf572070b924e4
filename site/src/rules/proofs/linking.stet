// Why groups that use no hump more often than it was found are real, and share no hump.
part of linking

proof fn use_each_hump_once(followed: [Group], hump_lengths: [List<Int>]) {
  require every seen: Sighting {
    followed.sum(group => group.sightings.count_of(seen)) <= times_found(seen, hump_lengths)
  }

  claim are_found(followed, hump_lengths)
  claim if every found in hump_lengths { found.all_distinct(length => length) } {
    groups.are_apart(followed)
  }

  prove every seen: Sighting {
    if seen.month < hump_lengths.size and hump_lengths[seen.month].all_distinct(length => length) {
      times_found(seen, hump_lengths) <= 1
    }
  }
}
