// All that one sample says about the reserve. It's slow to work out, so that's done once, for
// every part of a page that gives it.
import ./book { Day }
import ./finding { Finding }
import ./samples { Sample }
import ./yearly { Yearly }

// `pooled` is for all the years together. Only this file can make one.
pub type Assessment {
  pub readonly sample: Sample,
  pub readonly pooled: Finding,
  pub readonly by_year: Yearly,
}

pub fn of(sample: Sample, closed_on: Day) -> Assessment {
  claim identical(result.sample, sample)
  claim identical(result.pooled, finding.of(sample, closed_on))
  claim identical(result.by_year, yearly.of(sample, closed_on))

  Assessment {
    sample,
    pooled: finding.of(sample, closed_on),
    by_year: yearly.of(sample, closed_on),
  }
}
