// Why the days' tallies add up to the landings' fish and adults.
part of shares

proof fn adults_add_up(landings: [Landing], adult_length: Length) {
  claim landings.flat_map(it => it.lengths).count(length => length >= adult_length)
    == landings.sum(it => adults_of(it, adult_length))
}

proof fn tallies_add_up(tallies: [Tally], landings: [Landing], adult_length: Length) {
  require are_tallies_of(tallies, landings, adult_length)

  claim tallies.sum(tally => tally.fish) == landings.sum(it => it.lengths.size)
  claim tallies.sum(tally => tally.adults) == landings.sum(it => adults_of(it, adult_length))

  sum_by_rows_or_columns(
    tallies,
    landings,
    (tally, it) => if it.day == tally.day { it.lengths.size } else { 0 },
    tally => tally.fish,
    it => it.lengths.size,
  )
  sum_by_rows_or_columns(
    tallies,
    landings,
    (tally, it) => if it.day == tally.day { adults_of(it, adult_length) } else { 0 },
    tally => tally.adults,
    it => adults_of(it, adult_length),
  )
}
