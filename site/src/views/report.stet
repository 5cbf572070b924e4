// All that one sample says about the reserve: every year pooled, and then year by year.
import time { Date }
import ../rules/assessment { Assessment }
import ./pooled_finding { PooledFinding }
import ./year_by_year { YearByYear }
import ./year_finding { LatestHeadline, YearFinding }

// With `can_choose`, any compared year's evidence can be opened. Otherwise it's the latest year's.
pub view Report(assessed: Assessment, today: Date, can_choose: Bool = false) {
  (sample, by_year) = (assessed.sample, assessed.by_year)

  <PooledFinding sample={sample} finding={assessed.pooled}>
    <LatestHeadline by_year={by_year} today={today}/>
  </PooledFinding>
  <YearByYear sample={sample} by_year={by_year} today={today}/>
  <YearFinding
    key={(sample.species, sample.gear)}
    sample={sample}
    by_year={by_year}
    today={today}
    can_choose={can_choose}
  />
}
