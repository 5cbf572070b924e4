// The figures that a trend is checked against, like for like and month for month, and what it takes
// for one of them to bear a trend out.
import ./book { Day, Landing }
import ./comparison { Change }
import ./lengths { Length }
import ./like_for_like { Changes, Places }
import ./month_for_month { Gaps }
import ./samples { Sample }
import ./zones { Zones }

const least_matching_fish = 50

// A fraction such as 0.3 can't be held exactly, and that mustn't decide a tie.
const rounding_error = 1e-12

pub type Check = like_for_like | month_for_month

// Each figure is none if too few fish match.
pub data Figures { like_for_like: Changes, month_for_month: F64? }

// `without` has the figures as they'd be if each day in turn had never been fished.
pub type Checks { pub readonly whole: Figures, pub readonly without: Map<Day, Figures> }

// The fish, paired up in each check's own way.
data Pairings { places: Places, gaps: Gaps }

pub fn of(sample: Sample, closed_on: Day) -> Checks {
  spec paired = pair_up_all(sample, closed_on)
  claim (result.whole.like_for_like.near is none) == not paired.places.have_for_near(50)
  claim (result.whole.like_for_like.lead is none) == not paired.places.have_for_lead(50)
  claim (result.whole.month_for_month is none) == not paired.gaps.have(50)

  all = pair_up_all(sample, closed_on)
  Checks {
    whole: all.figures(least_matching_fish),
    without: without_each_day(all, sample, closed_on),
  }
}

// A book has thousands of days, so each one's fish are taken off the whole. Any number of matching
// fish will do for these figures.
fn without_each_day(all: Pairings, sample: Sample, closed_on: Day) -> Map<Day, Figures> {
  caught = zones.of(sample)
  var figures = Map<Day, Figures>()
  for when in Set.of(sample.landings.map(it => it.day.year_month())) {
    month = caught.filter(it => it.day.year_month() == when)
    shared = month.in_shared_months()
    for day in samples.days_of(month.near + month.far) {
      // Without a zone's only day in it, the whole month is no longer shared.
      is_only_day = month.near.all(it => it.day == day) or month.far.all(it => it.day == day)
      gone = pair_up(
        month.near.filter(it => it.day == day),
        shared.filter(it => is_only_day or it.day == day),
        closed_on,
        sample.adult_length,
      )
      figures[day] = all.less(gone).figures(1)
    }
  }

  figures
}

fn pair_up_all(sample: Sample, closed_on: Day) -> Pairings {
  caught = zones.of(sample)
  pair_up(caught.near, caught.in_shared_months(), closed_on, sample.adult_length)
}

fn pair_up(near: [Landing], shared: Zones, closed_on: Day, adult_length: Length) -> Pairings {
  Pairings {
    places: like_for_like.of(near, shared, closed_on, adult_length),
    gaps: month_for_month.of(shared, closed_on, adult_length),
  }
}

fn Pairings.less(self, gone: Pairings) -> Pairings {
  Pairings { places: @places.less(gone.places), gaps: @gaps.less(gone.gaps) }
}

fn Pairings.figures(self, least: Int) -> Figures {
  Figures { like_for_like: @places.changes(least), month_for_month: @gaps.change(least) }
}

// Only the lead is worked out month for month. The change farther away decides no finding by
// itself, so it has no figure at all.
pub fn Figures.get(self, check: Check, change: Change) -> F64? {
  match (check, change) {
    (:like_for_like, :near) => @like_for_like.near
    (:like_for_like, :lead) => @like_for_like.lead
    (:month_for_month, :lead) => @month_for_month
    else => none
  }
}

// Whether one of the figures goes the same way as a pooled change, and is at least half as large.
pub fn bears_out(figure: F64?, pooled: F64) -> Bool {
  claim result
    == (figure is some(like)
      and ((like > 0.0 and pooled > 0.0) or (like < 0.0 and pooled < 0.0))
      and like.abs() >= pooled.abs() / 2.0 - 1e-12)

  like = figure else return false
  goes_same_way = if like > 0.0 { pooled > 0.0 } else { like < 0.0 and pooled < 0.0 }
  goes_same_way and like.abs() >= pooled.abs() / 2.0 - rounding_error
}
