// The years of the closure, and a sample's fish in each of them.
import time { Date }
import ./book { Day, Landing, Zone }
import ./samples { Sample }
import ./shares { Tally }

// Year 1 starts on the day of the closure. All the time before that is year 0.
pub type Year = Int where it >= 0

// A row is one year, or neighbouring years that have no landings.
pub data Row { key first: Year, last: Year, near: List<Tally>, far: List<Tally> }

pub fn first_day(year: Year, closed_on: Day) -> Date {
  require year >= 1

  claim result.year == closed_on.year + year - 1
  claim (result.month == closed_on.month and result.day == closed_on.day)
    or (closed_on.month == 2 and closed_on.day == 29 and result.month == 3 and result.day == 1)

  in_year = closed_on.year + year - 1
  Date.of(in_year, closed_on.month, closed_on.day)
    else Date.of(in_year, 3, 1)
    else panic("a book's days end in 2100")
}

pub fn last_day(year: Year, closed_on: Day) -> Date {
  first_day(year + 1, closed_on).plus_days(-1) else panic("a book's days start in 1980")
}

pub fn year_of(day: Date, closed_on: Day) -> Year {
  claim (result == 0) == (day < closed_on)

  if day < closed_on { return 0 }
  is_past_anniversary = (day.month, day.day) >= (closed_on.month, closed_on.day)
  day.year - closed_on.year + if is_past_anniversary { 1 } else { 0 }
}

// A year has just the days from its own first day until the next year's.
pub proof fn years_start_on_their_first_days(day: Day, year: Year, closed_on: Day) {
  require 1 <= year <= 1000

  claim (year_of(day, closed_on) >= year) == (day >= first_day(year, closed_on))
}

pub fn has_ended(year: Year, closed_on: Day, today: Date) -> Bool {
  year < year_of(today, closed_on)
}

pub fn Row.tallies(self, zone: Zone) -> [Tally] {
  if zone == :near { @near } else { @far }
}

pub fn Row.share(self, zone: Zone) -> shares.Estimate? {
  claim (result is none) == (@tallies(zone).size < 5 or @tallies(zone).sum(it => it.fish) < 50)

  if shares.are_enough(@tallies(zone)) { shares.estimate(@tallies(zone)) } else { none }
}

pub fn Row.is_full(self) -> Bool {
  claim result == every zone: Zone { @share(zone) is not none }

  shares.are_enough(@near) and shares.are_enough(@far)
}

pub fn rows_of(sample: Sample, closed_on: Day) -> List<Row> {
  fished = Set.of(sample.landings.map(it => year_of(it.day, closed_on)))
  var rows: List<Row> = [row_of(sample, closed_on, 0)]
  for year in 1..=(fished.keys().max() else 0) {
    if not fished.has(year) { continue }
    next = rows[rows.size - 1].last + 1
    if next < year {
      rows.push(Row { first: next, last: year - 1, near: [], far: [] })
    }

    rows.push(row_of(sample, closed_on, year))
  }

  rows
}

fn row_of(sample: Sample, closed_on: Day, year: Year) -> Row {
  (near, far) = (tally(sample, closed_on, year, :near), tally(sample, closed_on, year, :far))
  Row { first: year, last: year, near, far }
}

fn tally(sample: Sample, closed_on: Day, year: Year, zone: Zone) -> List<Tally> {
  landings = sample.landings.filter(
    it => year_of(it.day, closed_on) == year and sample.grounds.get(it.ground) == zone
  )
  shares.tally_days(landings, sample.adult_length)
}
