// Whether a change in the four shares is a trend, and whether that trend counts.
import ./book { Day }
import ./checks { Check, Checks, Figures }
import ./comparison { Change, Comparison }
import ./shares { Direction }

// A trend rests on one day only if it passes every check with all the days.
pub type Fault = too_few_match | not_borne_out | rests_on_one_day

pub data Flaw { check: Check, fault: Fault }

// A trend counts only if it has no flaw.
pub data Trend { direction: Direction, flaw: Flaw? }

// Returns none if the change isn't a trend. Leaving out each day is slow in a large book, so that's
// done once, for a trend and its checks.
pub fn weigh(found: Comparison, checked: Checks, change: Change) -> Trend? {
  claim (result is none) == (direction_of(found, change) == :unclear)
  claim if result is some(trend) {
    trend.direction == direction_of(found, change)
      and (trend.flaw is none) == holds_up(found, checked, change)
  }

  claim if result is some(trend) and trend.flaw is none {
    always_shows(found, checked, change, trend.direction)
  }

  // One day's landings are blamed exactly when nothing else is wrong.
  claim if result is some(trend) {
    (trend.flaw is some(flaw) and flaw.fault == :rests_on_one_day)
      == (is_borne_out(found, checked.whole, change) and not holds_up(found, checked, change))
  }

  if not found.has_enough() { return none }
  whole = found.estimate(change)
  direction = whole.direction()
  if direction == :unclear { return none }

  var failed_without: Check? = none
  days = found.days().keys()
  for index, day in days {
    invariant every done in days[..index] {
      found.without(done).estimate(change).direction() == direction
    }

    invariant (failed_without is none)
      == every done in days[..index] { is_borne_out_without(done, found, checked, change) }
    invariant if failed_without is none {
      every done in days[..index] { shows_without(done, checked, change, direction) }
    }

    rest = found.without(day).estimate(change)
    if rest.direction() != direction { return none }

    // Like for like is the one to name if both fail, whichever day comes first.
    flaw = first_flaw(checked.without[day], change, rest.value) else continue
    if failed_without != :like_for_like { failed_without = flaw.check }
  }

  Trend {
    direction,
    flaw: first_flaw(checked.whole, change, whole.value)
      else failed_without.map(check => Flaw { check, fault: :rests_on_one_day }),
  }
}

fn first_flaw(figures: Figures, change: Change, pooled: F64) -> Flaw? {
  claim if result is none {
    shows(figures, change, if pooled > 0.0 { :up } else { :down })
  }

  if flaw_in(figures, :like_for_like, change, pooled) is some(flaw) { return flaw }
  if change == :lead { flaw_in(figures, :month_for_month, change, pooled) } else { none }
}

fn flaw_in(figures: Figures, check: Check, change: Change, pooled: F64) -> Flaw? {
  figure = figures.get(check, change)
  if checks.bears_out(figure, pooled) { return none }
  Flaw { check, fault: if figure is none { :too_few_match } else { :not_borne_out } }
}

// The rest of this file says what the claims mean, here and in finding.stet. None of it runs.

// A change is a trend exactly if there are enough fish, and it's still clear with any one day's
// landings left out.
pub spec fn direction_of(found: Comparison, change: Change) -> Direction {
  if not found.has_enough() { return :unclear }
  way = found.estimate(change).direction()
  is_steady = every day in found.days() { found.without(day).estimate(change).direction() == way }
  if is_steady { way } else { :unclear }
}

// A trend counts only if its checks bear it out, whichever day is left out.
pub spec fn counted(found: Comparison, checked: Checks, change: Change) -> Direction {
  if found.has_enough() and holds_up(found, checked, change) {
    direction_of(found, change)
  } else {
    :unclear
  }
}

spec fn holds_up(found: Comparison, checked: Checks, change: Change) -> Bool {
  is_borne_out(found, checked.whole, change)
    and every day in found.days() { is_borne_out_without(day, found, checked, change) }
}

spec fn is_borne_out_without(day: Day, found: Comparison, checked: Checks, change: Change) -> Bool {
  checked.without.get(day) is some(figures) and is_borne_out(found.without(day), figures, change)
}

spec fn is_borne_out(found: Comparison, figures: Figures, change: Change) -> Bool {
  pooled = found.estimate(change).value
  match change {
    :near => checks.bears_out(figures.like_for_like.near, pooled)
    :far => false
    :lead => checks.bears_out(figures.like_for_like.lead, pooled)
      and checks.bears_out(figures.month_for_month, pooled)
  }
}

// A change's figures go this way with all the days, and with each one left out.
pub spec fn always_shows(
  found: Comparison,
  checked: Checks,
  change: Change,
  way: Direction,
) -> Bool {
  shows(checked.whole, change, way)
    and every day in found.days() { shows_without(day, checked, change, way) }
}

spec fn shows_without(day: Day, checked: Checks, change: Change, way: Direction) -> Bool {
  checked.without.get(day) is some(figures) and shows(figures, change, way)
}

spec fn shows(figures: Figures, change: Change, way: Direction) -> Bool {
  if change == :near {
    goes(figures.like_for_like.near, way)
  } else {
    goes(figures.like_for_like.lead, way) and goes(figures.month_for_month, way)
  }
}

spec fn goes(figure: F64?, way: Direction) -> Bool {
  figure is some(it) and if way == :up { it > 0.0 } else { it < 0.0 }
}
