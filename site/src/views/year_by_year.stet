// Every year's shares and finding, as a picture and as a table.
import time { Date }
import ../rules/samples { Sample }
import ../rules/shares
import ../rules/yearly { Yearly }
import ./words { sample_label }
import ./year_chart { YearChart }
import ./year_table { YearTable }

pub view YearByYear(sample: Sample, by_year: Yearly, today: Date) {
  <section class="panel year-by-year">
    <hgroup>
      <p class="subject">{sample_label(sample)}</p>
      <h2>"Year by year"</h2>
      <p>
        "A share needs {shares.least_fish} fish, from {shares.least_days} or more days. "
        "The first row with both shares is the baseline, and each later one is compared with that alone. "
        "The difference is the change near the reserve, less the change farther away."
      </p>
    </hgroup>
    if by_year.baseline is some(baseline) and baseline > 0 {
      <p class="alert warning late-baseline">
        "Too few fish were measured before the closure, so the baseline is Year {baseline}. "
        "Whatever the reserve had done by then can't be seen."
      </p>
    }
    <YearChart by_year={by_year} today={today}/>
    <YearTable by_year={by_year} today={today}/>
  </section>
}
