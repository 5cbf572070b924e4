// The years of the closure, as the page writes them.
import locale
import time { Date }
import ../rules/book { Day }
import ../rules/yearly { Compared }
import ../rules/years { Row, Year }
import ./finding_words

pub const no_latest_year = "No year can be compared yet"

pub fn year_name(year: Year) -> Text {
  if year == 0 { "Before the closure" } else { "Year {year}" }
}

pub fn row_name(row: Row) -> Text {
  if row.first == row.last { return year_name(row.first) }
  "Years {row.first} {if row.last == row.first + 1 { "and" } else { "to" }} {row.last}"
}

pub fn dates(first: Year, last: Year, closed_on: Day, today: Date) -> Text {
  end = locale.date(years.last_day(last, closed_on))
  span = if first == 0 { "Up" } else { locale.date(years.first_day(first, closed_on)) }
  if years.has_ended(last, closed_on, today) {
    "{span} to {end}"
  } else {
    "{span} to {end}, so far"
  }
}

// A reader takes a headline to be about the closure, so any other baseline is part of it.
pub fn year_headline(year: Compared) -> Text {
  headline = finding_words.headline(year.finding.verdict)
  if year.baseline == 0 { headline } else { "{headline}, compared with {year_name(year.baseline)}" }
}
