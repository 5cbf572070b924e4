// Compares the share of adults near the reserve and farther away, before the closure and since.
// The far grounds show what would have happened anyway.
import ./book { Day, Landing, Zone }
import ./checks { Figures }
import ./samples { Sample }
import ./shares { Direction, Estimate, Tally }

part proofs/comparison

// The day of the closure is the first of `since`.
pub type Period = before | since

// `lead` is how much more the share rose near the reserve than it did farther away.
pub type Change = near | far | lead

pub type Verdict =
  | too_few
  | returning
  | rising_anyway
  | holding_better
  | falling_less
  | falling
  | lagging
  | too_unlike
  | too_close
  | no_clear_change

// Only the lead is checked month for month.
pub type Check = like_for_like | month_for_month

// How a trend can fail a check. It rests on one day only if it passes every check with all the
// days.
pub type Flaw = too_few_match(Check) | not_borne_out(Check) | rests_on_one_day(Check)

// A trend counts only if it has no flaw.
data Trend { direction: Direction, flaw: Flaw? }

// A trend that doesn't count.
pub data SetAside { key change: Change, flaw: Flaw }

pub data Judgement { verdict: Verdict, set_aside: List<SetAside> }

pub type Comparison {
  near_before: List<Tally>,
  near_since: List<Tally>,
  far_before: List<Tally>,
  far_since: List<Tally>,
  matched: Figures,
  matched_without: Map<Day, Figures>,
}
  // No day counts twice towards a share's five.
  claim @near_before.all_distinct(it => it.day) and @near_since.all_distinct(it => it.day)
  claim @far_before.all_distinct(it => it.day) and @far_since.all_distinct(it => it.day)

pub fn of(sample: Sample, closed_on: Day) -> Comparison {
  // However large a few landings are, they can't stand for a zone before the closure or since.
  claim if result.has_enough() {
    has_five_each_side(sample.within(:near).landings, closed_on)
      and has_five_each_side(sample.within(:far).landings, closed_on)
  }

  // Each of the four shares is made from its own landings.
  claim every zone: Zone {
    every period: Period {
      shares.are_tallies_of(
        result.tallies(zone, period),
        landed(sample, closed_on, zone, period),
        sample.adult_length,
      )
    }
  }

  // Between them they have every fish and every adult, once.
  claim result.all_tallies().sum(it => it.fish) == sample.landings.sum(it => it.lengths.size)
  claim result.all_tallies().sum(it => it.adults)
    == sample.landings.sum(it => shares.adults_of(it, sample.adult_length))

  claim identical(result.matched, checks.of(sample, closed_on).whole)
  claim identical(result.matched_without, checks.of(sample, closed_on).without)

  (near_before, near_since) = tally_each_side(sample, :near, closed_on)
  (far_before, far_since) = tally_each_side(sample, :far, closed_on)
  proof zones_add_up(sample, it => it.lengths.size)
  proof zones_add_up(sample, it => shares.adults_of(it, sample.adult_length))
  checked = checks.of(sample, closed_on)
  Comparison {
    near_before,
    near_since,
    far_before,
    far_since,
    matched: checked.whole,
    matched_without: checked.without,
  }
}

spec fn landed(sample: Sample, closed_on: Day, zone: Zone, period: Period) -> [Landing] {
  match period {
    :before => in_zone(sample, zone).filter(it => it.day < closed_on)
    :since => in_zone(sample, zone).filter(it => it.day >= closed_on)
  }
}

spec fn in_zone(sample: Sample, zone: Zone) -> [Landing] {
  sample.landings.filter(it => sample.grounds.get(it.ground) == zone)
}

spec fn Comparison.all_tallies(self) -> [Tally] {
  @near_before + @near_since + @far_before + @far_since
}

spec fn has_five_each_side(landings: [Landing], closed_on: Day) -> Bool {
  landings.count(it => it.day < closed_on) >= 5 and landings.count(it => it.day >= closed_on) >= 5
}

fn tally_each_side(sample: Sample, zone: Zone, closed_on: Day) -> (List<Tally>, List<Tally>) {
  claim result.0.size <= sample.within(zone).landings.count(it => it.day < closed_on)
  claim result.1.size <= sample.within(zone).landings.count(it => it.day >= closed_on)
  claim shares.are_tallies_of(
    result.0,
    landed(sample, closed_on, zone, :before),
    sample.adult_length,
  )
  claim shares.are_tallies_of(
    result.1,
    landed(sample, closed_on, zone, :since),
    sample.adult_length,
  )
  claim result.0.sum(it => it.fish) + result.1.sum(it => it.fish)
    == in_zone(sample, zone).sum(it => it.lengths.size)
  claim result.0.sum(it => it.adults) + result.1.sum(it => it.adults)
    == in_zone(sample, zone).sum(it => shares.adults_of(it, sample.adult_length))
  claim result.0.all_distinct(it => it.day) and result.1.all_distinct(it => it.day)

  landings = sample.within(zone).landings
  prove identical(landings, in_zone(sample, zone))
  before = landings.filter(it => it.day < closed_on)
  since = landings.filter(it => it.day >= closed_on)
  (shares.tally_days(before, sample.adult_length), shares.tally_days(since, sample.adult_length))
}

pub fn Comparison.tallies(self, zone: Zone, period: Period) -> [Tally] {
  match (zone, period) {
    (:near, :before) => @near_before
    (:near, :since) => @near_since
    (:far, :before) => @far_before
    (:far, :since) => @far_since
  }
}

// The four shares' tallies in one list.
pub fn Comparison.joined(self) -> List<Tally> {
  @near_before + @near_since + @far_before + @far_since
}

pub fn Comparison.has_enough(self) -> Bool {
  claim result == every zone: Zone {
    every period: Period { shares.are_enough(@tallies(zone, period)) }
  }

  shares.are_enough(@near_before)
    and shares.are_enough(@near_since)
    and shares.are_enough(@far_before)
    and shares.are_enough(@far_since)
}

pub fn Comparison.estimate(self, change: Change) -> Estimate {
  claim identical(result.value, match change {
    :near => @share(:near, :since) - @share(:near, :before)
    :far => @share(:far, :since) - @share(:far, :before)
    :lead => (@share(:near, :since) - @share(:near, :before))
      - (@share(:far, :since) - @share(:far, :before))
  })

  match change {
    :near => @rise(:near)
    :far => @rise(:far)
    :lead => @rise(:near).minus(@rise(:far))
  }
}

spec fn Comparison.share(self, zone: Zone, period: Period) -> F64 {
  F64(shares.adults_in(@tallies(zone, period))) / F64(shares.fish_in(@tallies(zone, period)))
}

fn Comparison.rise(self, zone: Zone) -> Estimate {
  shares.estimate(@tallies(zone, :since)).minus(shares.estimate(@tallies(zone, :before)))
}

fn Comparison.days(self) -> Set<Day> {
  claim every day: Day {
    result.has(day) == any tally in @all_tallies() { tally.day == day }
  }

  Set.of(@joined().map(it => it.day))
}

// The day leaves the four shares, and the like-for-like figures. No second day can be left out.
fn Comparison.without(self, day: Day) -> Comparison {
  claim every zone: Zone {
    every period: Period {
      result.tallies(zone, period) == @tallies(zone, period).filter(it => it.day != day)
    }
  }

  // That leaves enough days for a margin.
  claim every zone: Zone {
    every period: Period {
      result.tallies(zone, period).size >= @tallies(zone, period).size - 1
    }
  }

  proof loses_one_at_most(@near_before, day)
  proof loses_one_at_most(@near_since, day)
  proof loses_one_at_most(@far_before, day)
  proof loses_one_at_most(@far_since, day)
  Comparison {
    near_before: @near_before.filter(it => it.day != day),
    near_since: @near_since.filter(it => it.day != day),
    far_before: @far_before.filter(it => it.day != day),
    far_since: @far_since.filter(it => it.day != day),
    matched: @matched_without[day],
    matched_without: Map(),
  }
}

// A change is a trend only if it's still clear with any one day's landings left out.
pub fn Comparison.trend(self, change: Change) -> Direction {
  claim if result != :unclear {
    @has_enough()
      and @estimate(change).direction() == result
      and every day in @days() { @without(day).estimate(change).direction() == result }
  }

  // Nothing else stands in a trend's way.
  claim if @has_enough() and every day in @days() {
    @without(day).estimate(change).direction() == @estimate(change).direction()
  } {
    result == @estimate(change).direction()
  }

  if not @has_enough() { return :unclear }
  @weigh(change)?.direction else :unclear
}

// A trend counts only if the same grounds in the same months bear it out, whichever day is left
// out.
spec fn Comparison.counted(self, change: Change) -> Direction {
  if @has_enough() and @holds_up(change) { @trend(change) } else { :unclear }
}

spec fn Comparison.holds_up(self, change: Change) -> Bool {
  @is_borne_out(change) and every day in @days() { @without(day).is_borne_out(change) }
}

spec fn Comparison.is_borne_out(self, change: Change) -> Bool {
  checks.bears_out(@like_for_like(change), @estimate(change).value)
    and if change == :lead {
      checks.bears_out(@matched.month_for_month, @estimate(change).value)
    }
}

// The change farther away decides no finding by itself, so it has no figure.
pub fn Comparison.like_for_like(self, change: Change) -> F64? {
  match change {
    :near => @matched.like_for_like.near
    :far => none
    :lead => @matched.like_for_like.lead
  }
}

pub fn Comparison.month_for_month(self) -> F64? { @matched.month_for_month }

// Leaving out each day is slow in a large book, so that's done once, for a trend and its checks.
fn Comparison.weigh(self, change: Change) -> Trend? {
  proved require @has_enough()

  spec way = @estimate(change).direction()
  claim (result is not none)
    == (way != :unclear
      and every day in @days() { @without(day).estimate(change).direction() == way })
  claim if result is some(trend) {
    trend.direction == way and (trend.flaw is none) == @holds_up(change)
  }

  claim if result is some(trend) and trend.flaw is none { @always_shows(change, trend.direction) }

  // One day's landings are blamed exactly when nothing else is wrong.
  claim if result is some(trend) {
    (trend.flaw is some(:rests_on_one_day(_))) == (@is_borne_out(change) and not @holds_up(change))
  }

  whole = @estimate(change)
  direction = whole.direction()
  if direction == :unclear { return none }

  var failed_without: Check? = none
  days = @days().keys()
  for index, day in days {
    invariant every done in days[..index] {
      @without(done).estimate(change).direction() == direction
    }

    invariant (failed_without is none)
      == every done in days[..index] { @without(done).is_borne_out(change) }
    invariant if failed_without is none {
      every done in days[..index] { @shows_without(done, change, direction) }
    }

    rest = @without(day)
    estimate = rest.estimate(change)
    if estimate.direction() != direction { return none }

    // Like for like is the one to name if both fail, whichever day comes first.
    check = rest.failed_check(change, estimate.value) else continue
    if failed_without != :like_for_like { failed_without = check }
  }

  Trend {
    direction,
    flaw: @flaw_in(change, whole.value) else failed_without.map(it => Flaw.rests_on_one_day(it)),
  }
}

fn Comparison.failed_check(self, change: Change, pooled: F64) -> Check? {
  claim if result is none {
    shows(@matched, change, if pooled > 0.0 { :up } else { :down })
  }

  if not checks.bears_out(@like_for_like(change), pooled) { return :like_for_like }
  if change == :lead and not checks.bears_out(@month_for_month(), pooled) {
    return :month_for_month
  }

  none
}

fn Comparison.flaw_in(self, change: Change, pooled: F64) -> Flaw? {
  check = try @failed_check(change, pooled)
  figure = if check == :like_for_like { @like_for_like(change) } else { @month_for_month() }
  if figure is none { :too_few_match(check) } else { :not_borne_out(check) }
}

pub fn Comparison.verdict(self) -> Verdict {
  claim (result == :too_few) == not @has_enough()

  // The reserve gets no credit for a rise that the far grounds match, or for a fall somewhere else.
  claim (result == :returning) == (@counted(:near) == :up and @counted(:lead) == :up)

  // A fall near the reserve that counts is always called one, however badly the far grounds did.
  claim (result is :falling | :falling_less) == (@counted(:near) == :down)

  // Any other finding rests on a trend too.
  claim (result == :rising_anyway) == (@counted(:near) == :up and @counted(:lead) != :up)
  claim (result == :falling_less) == (@counted(:near) == :down and @counted(:lead) == :up)
  claim (result == :holding_better) == (@counted(:near) == :unclear and @counted(:lead) == :up)
  claim (result == :lagging) == (@counted(:near) == :unclear and @counted(:lead) == :down)
  claim (result == :too_unlike)
    == ((@trend(:near) != :unclear or @trend(:lead) != :unclear)
      and @counted(:near) == :unclear
      and @counted(:lead) == :unclear)

  // It never says that there's no clear change while the bar for the near grounds, or for their
  // lead, is clear of zero.
  claim if result == :no_clear_change {
    @estimate(:near).direction() == :unclear and @estimate(:lead).direction() == :unclear
  }

  // The village is never told that larger fish are returning unless their share has risen.
  claim if result is :returning | :rising_anyway { @share(:near, :since) > @share(:near, :before) }
  claim if result is :falling | :falling_less { @share(:near, :since) < @share(:near, :before) }

  // Nor is it told of a rise or a fall, or of a lead or a lag, that like for like doesn't show.
  // One zone does better only if it does month for month too. No one day is needed for any of that.
  claim if result is :returning | :rising_anyway { @always_shows(:near, :up) }
  claim if result is :falling | :falling_less { @always_shows(:near, :down) }
  claim if result is :returning | :holding_better | :falling_less { @always_shows(:lead, :up) }
  claim if result == :lagging { @always_shows(:lead, :down) }

  @judgement().verdict
}

// A change's figures go this way with all the days, and with each one left out.
spec fn Comparison.always_shows(self, change: Change, way: Direction) -> Bool {
  shows(@matched, change, way) and every day in @days() { @shows_without(day, change, way) }
}

spec fn Comparison.shows_without(self, day: Day, change: Change, way: Direction) -> Bool {
  @matched_without.get(day) is some(figures) and shows(figures, change, way)
}

spec fn shows(figures: Figures, change: Change, way: Direction) -> Bool {
  if change == :near {
    goes(figures.like_for_like.near, way)
  } else {
    goes(figures.like_for_like.lead, way) and goes(figures.month_for_month, way)
  }
}

spec fn goes(figure: F64?, way: Direction) -> Bool {
  figure is some(it) and if way == :up { it > 0.0 } else { it < 0.0 }
}

// A trend is slow to work out in a large book, so the page asks for both of these at once.
pub fn Comparison.judgement(self) -> Judgement {
  claim result.set_aside.any(it => it.change == :near) == (@trend(:near) != @counted(:near))
  claim result.set_aside.any(it => it.change == :lead) == (@trend(:lead) != @counted(:lead))

  var set_aside = List<SetAside>()
  if not @has_enough() { return Judgement { verdict: :too_few, set_aside } }
  near = @count_or_set_aside(:near, edit set_aside)
  lead = @count_or_set_aside(:lead, edit set_aside)
  if near == :unclear and lead == :unclear and not set_aside.is_empty() {
    return Judgement { verdict: :too_unlike, set_aside }
  }

  seems_clear = @estimate(:near).direction() != :unclear or @estimate(:lead).direction() != :unclear
  Judgement { verdict: judge(near, lead, seems_clear), set_aside }
}

fn Comparison.count_or_set_aside(
  self,
  change: Change,
  edit set_aside: List<SetAside>,
) -> Direction {
  proved require @has_enough()

  claim result == @counted(change)
  claim if result != :unclear { @always_shows(change, result) }
  claim every other: Change {
    set_aside.any(it => it.change == other)
      == ((old set_aside).any(it => it.change == other)
        or (other == change and @trend(change) != result))
  }

  trend = @weigh(change) else return :unclear
  flaw = trend.flaw else return trend.direction
  set_aside.push(SetAside { change, flaw })
  :unclear
}

table judge(near: Direction, lead: Direction, seems_clear: Bool) -> Verdict {
  :up   | :up   | _    => :returning
  :up   | _     | _    => :rising_anyway
  :down | :up   | _    => :falling_less
  _     | :up   | _    => :holding_better
  :down | _     | _    => :falling
  _     | :down | _    => :lagging
  _     | _     | true => :too_close
  _     | _     | _    => :no_clear_change
}
