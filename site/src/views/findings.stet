// All that one sample says about the reserve: every year pooled, and then year by year.
import time { Date }
import ../rules/assessment { Assessment }
import ../rules/samples { Sample }
import ../rules/shares
import ../rules/yearly { Yearly }
import ./finding { Finding }
import ./words { subject_of }
import ./year_chart { YearChart }
import ./year_finding { LatestHeadline, YearFinding }
import ./year_table { YearTable }

// With `can_choose`, any compared year's evidence can be opened. Otherwise it's the latest year's.
pub view Findings(assessed: Assessment, today: Date, can_choose: Bool = false) {
  (sample, by_year) = (assessed.sample, assessed.by_year)

  <Finding sample={sample} found={assessed.pooled} judged={assessed.judged}>
    <LatestHeadline by_year={by_year} today={today}/>
  </Finding>
  <YearByYear sample={sample} by_year={by_year} today={today}/>
  <YearFinding
    key={(sample.species, sample.gear)}
    sample={sample}
    by_year={by_year}
    today={today}
    can_choose={can_choose}
  />
}

view YearByYear(sample: Sample, by_year: Yearly, today: Date) {
  <section class="panel year-by-year">
    <hgroup>
      <p class="subject">{subject_of(sample)}</p>
      <h2>"Year by year"</h2>
      <p>
        "A share needs {shares.least_fish} fish, from {shares.least_days} or more days. "
        "The first row with both shares is the baseline, and each later one is compared with that alone. "
        "The difference is the change near the reserve, less the change farther away."
      </p>
    </hgroup>
    if by_year.baseline is some(baseline) and baseline > 0 {
      <p class="alert warning late-baseline">
        "Too few fish were measured before the closure, so the baseline is Year {baseline}. "
        "Whatever the reserve had done by then can't be seen."
      </p>
    }
    <YearChart by_year={by_year} today={today}/>
    <YearTable by_year={by_year} today={today}/>
  </section>
}
