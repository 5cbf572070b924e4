// A sample's lengths, month by month.
import time { YearMonth }
import ./book { Landing }
import ./classes
import ./lengths { Length }
import ./samples { Sample, count_fish, days_of }

part proofs/months

pub const least_fish = 30
pub const least_days = 2

// A month that has too few fish has no `shown`, so there's nothing in it for a chart to draw.
pub data Month { key when: YearMonth, fish: Int, days: Int, shown: Measured? }

// `by_day` has each day's own count by class.
pub data Measured { lengths: List<Length>, by_class: List<Size>, by_day: List<List<Size>> }

// A month counts these landings' fish and days. It shows all of those fish, or if they're too few,
// none.
pub spec fn is_summary(month: Month, landings: [Landing], width: classes.Width) -> Bool {
  month.fish == landings.sum(it => it.lengths.size)
    and month.days == days_of(landings).size
    and (month.shown is none) == (month.fish < 30 or month.days < 2)
    and if month.shown is some(shown) {
      shown.lengths == landings.flat_map(it => it.lengths) and is_counted(shown, width)
    }
}

// Each class's count is right, and every fish is in one of them.
pub spec fn is_counted(shown: Measured, width: classes.Width) -> Bool {
  shown.by_class.sum() == shown.lengths.size
    and (every length in shown.lengths { classes.class_of(length, width) < shown.by_class.size })
    and every index, fish in shown.by_class {
      fish == shown.lengths.count(length => classes.class_of(length, width) == index)
    }
}

pub spec fn landed_in(when: YearMonth, landings: [Landing]) -> [Landing] {
  landings.filter(it => it.day.year == when.year and it.day.month == when.month)
}

// Returns each month of the calendar, including those in which nothing was measured.
pub fn of(sample: Sample, calendar: [YearMonth]) -> List<Month> {
  claim result.size == calendar.size
  claim every index in 0..calendar.size { result[index].when == calendar[index] }
  claim every month in result {
    if month.shown is some(shown) { shown.by_class.sum() >= 30 }
  }

  claim every month in result {
    is_summary(month, landed_in(month.when, sample.landings), sample.class_width())
  }

  // No fish is lost between the months, and none is counted in two.
  claim if has_each_once(calendar, sample.landings) {
    result.sum(month => month.fish) == sample.landings.sum(it => it.lengths.size)
  }

  found = calendar.map(when => {
    landings = sample.landings.filter(landing => landing.day.year_month() == when)
    summarise(when, landings, sample.class_width())
  })

  proof months_add_up(calendar, sample.landings)
  found
}

pub spec fn has_each_once(calendar: [YearMonth], landings: [Landing]) -> Bool {
  every landing in landings {
    calendar.count(when => landing.day.year == when.year and landing.day.month == when.month) == 1
  }
}

// Returns the months from a sample's first landing to its last.
pub fn calendar_of(sample: Sample) -> List<YearMonth> {
  claim has_each_once(result, sample.landings)

  // A month in which nothing was measured keeps its place.
  claim every index in 0..result.size { result[0].months_until(result[index]) == index }

  months = sample.landings.map(landing => landing.day.year_month())
  (some(first), some(last)) = (months.min(), months.max()) else return []
  calendar = first.through(last)
  prove calendar.size == first.months_until(last) + 1
  prove every index in 0..calendar.size { first.months_until(calendar[index]) == index }
  prove every month in months { 0 <= first.months_until(month) < calendar.size }
  prove every month in months { calendar[first.months_until(month)] == month }
  prove calendar.all_distinct(when => when)
  calendar
}

fn summarise(when: YearMonth, landings: [Landing], width: classes.Width) -> Month {
  claim result.when == when and is_summary(result, landings, width)
  claim (result.shown is none) == (count_fish(landings) < 30 or days_of(landings).size < 2)
  claim if result.shown is some(shown) { shown.by_class.sum() == count_fish(landings) }

  // However many fish one landing has, it can't fill a month.
  claim if landings.size <= 1 { result.shown is none }

  (fish, days) = (count_fish(landings), days_of(landings).size)
  if fish < least_fish or days < least_days { return Month { when, fish, days, shown: none } }

  lengths = samples.lengths_of(landings)
  by_day = days_of(landings).map(day => {
    classes.count_by_class(samples.lengths_of(landings.filter(it => it.day == day)), width)
  })

  Month {
    when,
    fish,
    days,
    shown: Measured { lengths, by_class: classes.count_by_class(lengths, width), by_day },
  }
}
