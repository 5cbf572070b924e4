// Sets each year of the closure against a baseline, so that old years can't hide what the reserve
// is doing now.
import time { Date }
import ./book { Day }
import ./comparison { Comparison, Judgement }
import ./samples { Sample }
import ./years { Row, Year, year_of }

// In `found`, the baseline is "before". A judgement is slow to work out, so it's kept.
pub data Compared { key year: Year, baseline: Year, found: Comparison, judged: Judgement }

pub type Yearly {
  pub readonly closed_on: Day,
  pub readonly rows: List<Row>,
  pub readonly baseline: Year?,
  pub readonly compared: List<Compared>,
}

pub fn of(sample: Sample, closed_on: Day) -> Yearly {
  rows = years.rows_of(sample, closed_on)
  full = rows.filter(row => row.is_full()).map(row => row.first)
  baseline = full.first() else return Yearly { closed_on, rows, baseline: none, compared: [] }
  compared = full[1..].map(year => compare(sample, closed_on, baseline, year))
  Yearly { closed_on, rows, baseline, compared }
}

fn compare(sample: Sample, closed_on: Day, baseline: Year, year: Year) -> Compared {
  require baseline < year

  both =
    sample.on_days(day => year_of(day, closed_on) == baseline or year_of(day, closed_on) == year)
  found = comparison.of(both, years.first_day(year, closed_on))
  Compared { year, baseline, found, judged: found.judgement() }
}

pub fn Yearly.finding_for(self, year: Year) -> read Compared? {
  @compared.first_where(it => it.year == year)
}

// An unfinished year may have had only its good season, so one that has ended comes first.
pub fn Yearly.latest(self, today: Date) -> read Compared? {
  @compared.last_where(it => years.has_ended(it.year, @closed_on, today)) else @compared.first()
}
