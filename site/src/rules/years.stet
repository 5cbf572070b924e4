// The years of the closure, and a sample's fish in each of them.
import time { Date }
import ./book { Day, Landing, Zone }
import ./samples { Sample }
import ./shares { Tally }

part proofs/years

// Year 1 starts on the day of the closure. All the time before that is year 0.
pub type Year = Int where it >= 0

// A row is one year, or neighbouring years that have no landings.
pub data Row { key first: Year, last: Year, near: List<Tally>, far: List<Tally> }

pub fn first_day(year: Year, closed_on: Day) -> Date {
  require year >= 1

  claim result.year == closed_on.year + year - 1
  claim if closed_on.month == 2 and closed_on.day == 29 and Date.of(result.year, 2, 29) is none {
    result.month == 3 and result.day == 1
  } else {
    result.month == closed_on.month and result.day == closed_on.day
  }

  in_year = closed_on.year + year - 1
  Date.of(in_year, closed_on.month, closed_on.day)
    else Date.of(in_year, 3, 1)
    else panic("a book's days end in 2100")
}

pub fn last_day(year: Year, closed_on: Day) -> Date {
  first_day(year + 1, closed_on).plus_days(-1) else panic("a book's days start in 1980")
}

pub fn year_of(day: Date, closed_on: Day) -> Year {
  claim (result == 0) == (day < closed_on)

  if day < closed_on { return 0 }
  is_past_anniversary = (day.month, day.day) >= (closed_on.month, closed_on.day)
  day.year - closed_on.year + if is_past_anniversary { 1 } else { 0 }
}

// A year has just the days from its own first day until the next year's.
pub proof fn years_start_on_their_first_days(day: Day, year: Year, closed_on: Day) {
  require 1 <= year <= 1000

  claim (year_of(day, closed_on) >= year) == (day >= first_day(year, closed_on))
}

pub fn has_ended(year: Year, closed_on: Day, today: Date) -> Bool {
  claim if year <= 1000 { result == (today >= first_day(year + 1, closed_on)) }

  year < year_of(today, closed_on)
}

pub fn Row.tallies(self, zone: Zone) -> [Tally] {
  if zone == :near { @near } else { @far }
}

pub fn Row.share(self, zone: Zone) -> shares.Estimate? {
  claim (result is none) == (@tallies(zone).size < 5 or @tallies(zone).sum(it => it.fish) < 50)

  if shares.are_enough(@tallies(zone)) { shares.estimate(@tallies(zone)) } else { none }
}

pub fn Row.is_full(self) -> Bool {
  claim result == every zone: Zone {
    @tallies(zone).size >= 5 and @tallies(zone).sum(it => it.fish) >= 50
  }

  shares.are_enough(@near) and shares.are_enough(@far)
}

pub spec fn landed(
  sample: Sample,
  closed_on: Day,
  first: Year,
  last: Year,
  zone: Zone,
) -> [Landing] {
  sample.landings.filter(
    it => first <= year_of(it.day, closed_on) <= last and sample.grounds.get(it.ground) == zone
  )
}

// Each of a row's zones has all the fish of its own years and grounds, and no others.
pub spec fn is_row_of(row: Row, sample: Sample, closed_on: Day) -> Bool {
  every zone: Zone {
    shares.are_tallies_of(
      row.tallies(zone),
      landed(sample, closed_on, row.first, row.last, zone),
      sample.adult_length,
    )
  }
}

spec fn Row.fish(self) -> Int { @near.sum(it => it.fish) + @far.sum(it => it.fish) }

// The rows start with the time before the closure, and go on with no gap or overlap.
pub spec fn are_in_order(rows: [Row]) -> Bool {
  rows.size > 0
    and rows[0].first == 0
    and rows[0].last == 0
    and (every row in rows { row.first <= row.last })
    and (every index in 1..rows.size { rows[index].first == rows[index - 1].last + 1 })
    and every later in 0..rows.size {
      every earlier in 0..later { rows[earlier].last < rows[later].first }
    }
}

pub fn rows_of(sample: Sample, closed_on: Day) -> List<Row> {
  claim are_in_order(result)
  claim every row in result { is_row_of(row, sample, closed_on) }

  // Only empty years share a row.
  claim every row in result { row.first == row.last or row.near.size + row.far.size == 0 }

  // Every landing is in exactly one row, and no fish is lost or counted twice.
  claim every landing in sample.landings {
    result.count(row => row.first <= year_of(landing.day, closed_on) <= row.last) == 1
  }

  claim result.sum(row => row.fish()) == sample.landings.sum(it => it.lengths.size)

  fished = Set.of(sample.landings.map(it => year_of(it.day, closed_on)))
  var rows: List<Row> = [row_of(sample, closed_on, 0)]
  for year in 1..=(fished.keys().max() else 0) {
    invariant are_in_order(rows) and rows[rows.size - 1].last < year
    invariant every row in rows { is_row_of(row, sample, closed_on) }
    invariant every row in rows { row.first == row.last or row.near.size + row.far.size == 0 }
    invariant every it in sample.landings {
      not (rows[rows.size - 1].last < year_of(it.day, closed_on) < year)
    }

    invariant every it in sample.landings {
      rows.count(row => row.first <= year_of(it.day, closed_on) <= row.last)
        == if year_of(it.day, closed_on) < year { 1 } else { 0 }
    }

    invariant rows.sum(row => row.fish()) == fish_before(year, sample, closed_on)

    proof one_more_year(year, sample, closed_on)
    if not fished.has(year) { continue }
    next = rows[rows.size - 1].last + 1
    if next < year {
      gap = Row { first: next, last: year - 1, near: [], far: [] }
      proof gap_is_empty(gap, sample, closed_on)
      rows.push(gap)
    }

    rows.push(row_of(sample, closed_on, year))
  }

  proof all_are_before((fished.keys().max() else 0) + 1, sample, closed_on)
  rows
}

fn row_of(sample: Sample, closed_on: Day, year: Year) -> Row {
  claim result.first == year and result.last == year and is_row_of(result, sample, closed_on)
  claim result.fish() == fish_of(year, sample, closed_on)

  (near, far) = (tally(sample, closed_on, year, :near), tally(sample, closed_on, year, :far))
  Row { first: year, last: year, near, far }
}

fn tally(sample: Sample, closed_on: Day, year: Year, zone: Zone) -> List<Tally> {
  spec own = landed(sample, closed_on, year, year, zone)
  claim shares.are_tallies_of(result, own, sample.adult_length)
  claim result.sum(it => it.fish) == own.sum(it => it.lengths.size)

  landings = sample.landings.filter(
    it => year_of(it.day, closed_on) == year and sample.grounds.get(it.ground) == zone
  )
  shares.tally_days(landings, sample.adult_length)
}
