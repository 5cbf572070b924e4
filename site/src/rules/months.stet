// A sample's lengths, month by month.
import time { YearMonth }
import ./book { Landing }
import ./classes
import ./lengths { Length }
import ./samples { Sample, count_fish, days_of }

pub const least_fish = 30
pub const least_days = 2

// A month that has too few fish has no `shown`, so there's nothing in it for a chart to draw.
pub data Month { key when: YearMonth, fish: Int, days: Int, shown: Measured? }

pub data Measured { lengths: List<Length>, by_class: List<Size> }

// Returns each month of the calendar, including those in which nothing was measured.
pub fn of(sample: Sample, calendar: [YearMonth]) -> List<Month> {
  claim result.size == calendar.size
  claim every index in 0..calendar.size { result[index].when == calendar[index] }
  claim every month in result {
    if month.shown is some(shown) { shown.by_class.sum() >= 30 }
  }

  calendar.map(when => {
    landings = sample.landings.filter(landing => landing.day.year_month() == when)
    summarise(when, landings, sample.class_width())
  })
}

// Returns the months from a sample's first landing to its last.
pub fn calendar_of(sample: Sample) -> List<YearMonth> {
  months = sample.landings.map(landing => landing.day.year_month())
  (some(first), some(last)) = (months.min(), months.max()) else return []
  first.through(last)
}

fn summarise(when: YearMonth, landings: [Landing], width: classes.Width) -> Month {
  claim result.when == when
  claim (result.shown is none) == (count_fish(landings) < 30 or days_of(landings).size < 2)
  claim if result.shown is some(shown) { shown.by_class.sum() == count_fish(landings) }

  // However many fish one landing has, it can't fill a month.
  claim if landings.size <= 1 { result.shown is none }

  (fish, days) = (count_fish(landings), days_of(landings).size)
  if fish < least_fish or days < least_days { return Month { when, fish, days, shown: none } }

  lengths = samples.lengths_of(landings)
  Month {
    when,
    fish,
    days,
    shown: Measured { lengths, by_class: classes.count_by_class(lengths, width) },
  }
}
