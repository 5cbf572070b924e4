// Why the rows' fish add up to the sample's.
part of years

spec fn fish_of(year: Int, sample: Sample, closed_on: Day) -> Int {
  sample.landings.sum(it => if year_of(it.day, closed_on) == year { it.lengths.size } else { 0 })
}

spec fn fish_before(year: Int, sample: Sample, closed_on: Day) -> Int {
  sample.landings.sum(it => if year_of(it.day, closed_on) < year { it.lengths.size } else { 0 })
}

proof fn one_more_year(year: Int, sample: Sample, closed_on: Day) {
  claim fish_before(year + 1, sample, closed_on)
    == fish_before(year, sample, closed_on) + fish_of(year, sample, closed_on)
}

proof fn gap_is_empty(gap: Row, sample: Sample, closed_on: Day) {
  require gap.near.size == 0 and gap.far.size == 0
  require every it in sample.landings { not (gap.first <= year_of(it.day, closed_on) <= gap.last) }

  claim is_row_of(gap, sample, closed_on)
}

proof fn all_are_before(year: Int, sample: Sample, closed_on: Day) {
  require every it in sample.landings { year_of(it.day, closed_on) < year }

  claim fish_before(year, sample, closed_on) == sample.landings.sum(it => it.lengths.size)
}
