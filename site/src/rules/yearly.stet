// Sets each year of the closure against a baseline, so that old years can't hide what the reserve
// is doing now.
import time { Date }
import ./book { Day, Landing }
import ./finding { Finding }
import ./samples { Sample }
import ./years { Row, Year, year_of }

// In its finding, the baseline is "before" and the year is "since".
pub data Compared { key year: Year, baseline: Year, finding: Finding }

pub type Yearly {
  pub readonly closed_on: Day,
  pub readonly rows: List<Row>,
  pub readonly baseline: Year?,
  pub readonly compared: List<Compared>,
}
  claim every later in 0..@compared.size {
    every earlier in 0..later { @compared[earlier].year < @compared[later].year }
  }

pub fn of(sample: Sample, closed_on: Day) -> Yearly {
  claim result.closed_on == closed_on and identical(result.rows, years.rows_of(sample, closed_on))

  // The baseline is the first full row, and just the later full rows are compared with it.
  claim result.baseline == result.rows.first_where(row => row.is_full())?.first
  claim every row in result.rows {
    (any one in result.compared { one.year == row.first })
      == (row.is_full() and result.baseline != row.first)
  }

  claim every one in result.compared {
    result.baseline == one.baseline
      and one.baseline < one.year
      and (any row in result.rows { row.first == one.year and row.is_full() })
      and identical(one, compare(sample, closed_on, one.baseline, one.year))
  }

  rows = years.rows_of(sample, closed_on)
  full = full_years(rows)
  baseline = full.first() else return Yearly { closed_on, rows, baseline: none, compared: [] }
  var compared = List<Compared>()
  for index in 1..full.size {
    invariant compared.size == index - 1
    invariant every at in 0..compared.size {
      compared[at].year == full[at + 1]
        and compared[at].baseline == baseline
        and identical(compared[at], compare(sample, closed_on, baseline, full[at + 1]))
    }

    compared.push(compare(sample, closed_on, baseline, full[index]))
  }

  Yearly { closed_on, rows, baseline, compared }
}

fn full_years(rows: [Row]) -> List<Year> {
  proved require years.are_in_order(rows)

  claim result.first() == rows.first_where(row => row.is_full())?.first
  claim every row in rows { result.has(row.first) == row.is_full() }
  claim every year in result {
    any row in rows { row.first == year and row.is_full() }
  }

  claim every later in 0..result.size {
    every earlier in 0..later { result[earlier] < result[later] }
  }

  rows.filter(row => row.is_full()).map(row => row.first)
}

// The sample as though the book held only these two years' landings.
fn only(sample: Sample, closed_on: Day, baseline: Year, year: Year) -> Sample {
  claim is_permutation(result.landings, landed_in(sample, closed_on, baseline, year))
  claim result.is_judged_as(sample) and result.is_in_order()

  sample.on_days(day => year_of(day, closed_on) == baseline or year_of(day, closed_on) == year)
}

spec fn landed_in(sample: Sample, closed_on: Day, baseline: Year, year: Year) -> [Landing] {
  sample.landings.filter(
    it => year_of(it.day, closed_on) == baseline or year_of(it.day, closed_on) == year
  )
}

// Whatever is added, corrected or removed in other years, and however that moves the landings
// about in the book, a year's finding is worked out from the very same sample.
pub proof fn rests_on_two_years(
  was: Sample,
  now: Sample,
  closed_on: Day,
  baseline: Year,
  year: Year,
) {
  require now.is_judged_as(was)
  require is_permutation(
    landed_in(was, closed_on, baseline, year),
    landed_in(now, closed_on, baseline, year),
  )

  claim identical(only(was, closed_on, baseline, year), only(now, closed_on, baseline, year))

  samples.has_one_order(only(was, closed_on, baseline, year), only(now, closed_on, baseline, year))
}

fn compare(sample: Sample, closed_on: Day, baseline: Year, year: Year) -> Compared {
  require baseline < year

  claim result.year == year and result.baseline == baseline
  claim identical(
    result.finding,
    finding.of(only(sample, closed_on, baseline, year), years.first_day(year, closed_on)),
  )

  found = finding.of(only(sample, closed_on, baseline, year), years.first_day(year, closed_on))
  Compared { year, baseline, finding: found }
}

pub fn Yearly.finding_for(self, year: Year) -> read Compared? {
  @compared.first_where(it => it.year == year)
}

// An unfinished year may have had only its good season, so one that has ended comes first.
pub fn Yearly.latest(self, today: Date) -> read Compared? {
  claim (result is none) == @compared.is_empty()

  // Only dates decide it. It's the last that has ended, or if none has, the first.
  claim if result is some(latest) {
    (any one in @compared { identical(one, latest) }) and every one in @compared {
      if years.has_ended(one.year, @closed_on, today) {
        years.has_ended(latest.year, @closed_on, today) and one.year <= latest.year
      } else {
        latest.year <= one.year
      }
    }
  }

  @compared.last_where(it => years.has_ended(it.year, @closed_on, today)) else @compared.first()
}
