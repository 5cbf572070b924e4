// Why the months' fish add up to the sample's.
part of months

spec fn fish_landed_in(when: YearMonth, landings: [Landing]) -> Int {
  landed_in(when, landings).sum(it => it.lengths.size)
}

proof fn months_add_up(calendar: [YearMonth], landings: [Landing]) {
  claim if has_each_once(calendar, landings) {
    calendar.sum(when => fish_landed_in(when, landings)) == landings.sum(it => it.lengths.size)
  }

  if has_each_once(calendar, landings) {
    sum_by_rows_or_columns(
      calendar,
      landings,
      (when, it) => if it.day.year == when.year and it.day.month == when.month {
        it.lengths.size
      } else {
        0
      },
      when => fish_landed_in(when, landings),
      it => it.lengths.size,
    )
  }
}
