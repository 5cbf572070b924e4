// Why the two zones add up to the whole sample, and why a day that's left out takes just one tally.
part of comparison

proof fn zones_add_up(sample: Sample, count: fn(Landing) -> Int) {
  claim in_zone(sample, :near).sum(count) + in_zone(sample, :far).sum(count)
    == sample.landings.sum(count)

  permutation_partition(
    sample.landings,
    it => sample.grounds.get(it.ground) == :near,
    it => sample.grounds.get(it.ground) == :far,
  )
  permutation_sum(in_zone(sample, :near) + in_zone(sample, :far), sample.landings, count)
}

proof fn loses_one_at_most(tallies: [Tally], day: Day) {
  require tallies.all_distinct(it => it.day)

  claim tallies.filter(it => it.day != day).size >= tallies.size - 1
}
