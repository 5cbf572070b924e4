// Compares the share of adults near the reserve and farther away, before and after the closure.
// The far grounds show what would have happened anyway.
import ./book { Day, Landing, Zone }
import ./samples { Sample }
import ./shares { Direction, Estimate, Tally }

// The day of the closure is the first of `after`.
pub type Period = before | after

// `lead` is how much more the share rose near the reserve than it did farther away.
pub type Change = near | far | lead

pub type Verdict =
  | too_few
  | returning
  | rising_anyway
  | holding_better
  | falling_less
  | falling
  | lagging
  | too_close
  | no_clear_change

pub type Comparison {
  near_before: List<Tally>,
  near_after: List<Tally>,
  far_before: List<Tally>,
  far_after: List<Tally>,
}

pub fn of(sample: Sample, closed_on: Day) -> Comparison {
  // However large a few landings are, they can't stand for a zone before or after the closure.
  claim if result.has_enough() {
    has_five_each_side(sample.within(:near).landings, closed_on)
      and has_five_each_side(sample.within(:far).landings, closed_on)
  }

  (near_before, near_after) = tally_each_side(sample.within(:near), closed_on)
  (far_before, far_after) = tally_each_side(sample.within(:far), closed_on)
  Comparison { near_before, near_after, far_before, far_after }
}

spec fn has_five_each_side(landings: [Landing], closed_on: Day) -> Bool {
  landings.count(it => it.day < closed_on) >= 5 and landings.count(it => it.day >= closed_on) >= 5
}

fn tally_each_side(sample: Sample, closed_on: Day) -> (List<Tally>, List<Tally>) {
  claim result.0.size <= sample.landings.count(it => it.day < closed_on)
  claim result.1.size <= sample.landings.count(it => it.day >= closed_on)

  before = sample.landings.filter(it => it.day < closed_on)
  after = sample.landings.filter(it => it.day >= closed_on)
  (shares.tally_days(before, sample.adult_length), shares.tally_days(after, sample.adult_length))
}

pub fn Comparison.tallies(self, zone: Zone, period: Period) -> [Tally] {
  match (zone, period) {
    (:near, :before) => @near_before
    (:near, :after) => @near_after
    (:far, :before) => @far_before
    (:far, :after) => @far_after
  }
}

pub fn Comparison.has_enough(self) -> Bool {
  shares.are_enough(@near_before)
    and shares.are_enough(@near_after)
    and shares.are_enough(@far_before)
    and shares.are_enough(@far_after)
}

pub fn Comparison.estimate(self, change: Change) -> Estimate {
  match change {
    :near => @rise(:near)
    :far => @rise(:far)
    :lead => @rise(:near).minus(@rise(:far))
  }
}

fn Comparison.rise(self, zone: Zone) -> Estimate {
  shares.estimate(@tallies(zone, :after)).minus(shares.estimate(@tallies(zone, :before)))
}

fn Comparison.days(self) -> Set<Day> {
  Set.of((@near_before + @near_after + @far_before + @far_after).map(it => it.day))
}

fn Comparison.without(self, day: Day) -> Comparison {
  Comparison {
    near_before: @near_before.filter(it => it.day != day),
    near_after: @near_after.filter(it => it.day != day),
    far_before: @far_before.filter(it => it.day != day),
    far_after: @far_after.filter(it => it.day != day),
  }
}

// A change is a trend only if it's still clear with any one day's landings left out.
pub fn Comparison.trend(self, change: Change) -> Direction {
  claim if result != :unclear {
    @has_enough()
      and @estimate(change).direction() == result
      and every day in @days() { @without(day).estimate(change).direction() == result }
  }

  if not @has_enough() { return :unclear }
  direction = @estimate(change).direction()
  is_firm = direction != :unclear
    and @days().all(day => @without(day).estimate(change).direction() == direction)
  if is_firm { direction } else { :unclear }
}

pub fn Comparison.verdict(self) -> Verdict {
  claim (result == :too_few) == not @has_enough()

  // The reserve gets no credit for a rise that's bay-wide, or for a fall somewhere else.
  claim (result == :returning) == (@trend(:near) == :up and @trend(:lead) == :up)

  // A fall near the reserve is always called one, however badly the far grounds did.
  claim (result is :falling | :falling_less) == (@trend(:near) == :down)

  if not @has_enough() { return :too_few }
  seems_clear = @estimate(:near).direction() != :unclear or @estimate(:lead).direction() != :unclear
  judge(@trend(:near), @trend(:lead), seems_clear)
}

table judge(near: Direction, lead: Direction, seems_clear: Bool) -> Verdict {
  :up   | :up   | _    => :returning
  :up   | _     | _    => :rising_anyway
  :down | :up   | _    => :falling_less
  _     | :up   | _    => :holding_better
  :down | _     | _    => :falling
  _     | :down | _    => :lagging
  _     | _     | true => :too_close
  _     | _     | _    => :no_clear_change
}

// The share of adults dips each year as the young arrive, so like should be set against like. The
// seasons match if each of the four has three quarters of the months of the year that any has.
pub fn Comparison.do_seasons_match(self) -> Bool {
  covered = Set.of(@days().map(day => day.month)).size
  [@near_before, @near_after, @far_before, @far_after].all(
    tallies => 4 * Set.of(tallies.map(it => it.day.month)).size >= 3 * covered
  )
}
