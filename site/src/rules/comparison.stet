// The four shares of adults: near the reserve and farther away, before the closure and since.
// The far grounds show what would have happened anyway.
import ./book { Day, Landing, Zone }
import ./samples { Sample }
import ./shares { Estimate, Tally }

part proofs/comparison

// The day of the closure is the first of `since`.
pub type Period = before | since

// `lead` is how much more the share rose near the reserve than it did farther away.
pub type Change = near | far | lead

pub type Comparison {
  near_before: List<Tally>,
  near_since: List<Tally>,
  far_before: List<Tally>,
  far_since: List<Tally>,
}
  // No day counts twice towards a share's five.
  claim @near_before.all_distinct(it => it.day) and @near_since.all_distinct(it => it.day)
  claim @far_before.all_distinct(it => it.day) and @far_since.all_distinct(it => it.day)

pub fn of(sample: Sample, closed_on: Day) -> Comparison {
  // However large a few landings are, they can't stand for a zone before the closure or since.
  claim if result.has_enough() {
    has_five_each_side(sample.within(:near).landings, closed_on)
      and has_five_each_side(sample.within(:far).landings, closed_on)
  }

  // Each of the four shares is made from its own landings.
  claim every zone: Zone {
    every period: Period {
      shares.are_tallies_of(
        result.tallies(zone, period),
        landed(sample, closed_on, zone, period),
        sample.adult_length,
      )
    }
  }

  // Between them they have every fish and every adult, once.
  claim result.all_tallies().sum(it => it.fish) == sample.landings.sum(it => it.lengths.size)
  claim result.all_tallies().sum(it => it.adults)
    == sample.landings.sum(it => shares.adults_of(it, sample.adult_length))

  (near_before, near_since) = tally_each_side(sample, :near, closed_on)
  (far_before, far_since) = tally_each_side(sample, :far, closed_on)
  proof zones_add_up(sample, it => it.lengths.size)
  proof zones_add_up(sample, it => shares.adults_of(it, sample.adult_length))
  Comparison { near_before, near_since, far_before, far_since }
}

fn tally_each_side(sample: Sample, zone: Zone, closed_on: Day) -> (List<Tally>, List<Tally>) {
  claim result.0.size <= sample.within(zone).landings.count(it => it.day < closed_on)
  claim result.1.size <= sample.within(zone).landings.count(it => it.day >= closed_on)
  claim shares.are_tallies_of(
    result.0,
    landed(sample, closed_on, zone, :before),
    sample.adult_length,
  )
  claim shares.are_tallies_of(
    result.1,
    landed(sample, closed_on, zone, :since),
    sample.adult_length,
  )
  claim result.0.sum(it => it.fish) + result.1.sum(it => it.fish)
    == in_zone(sample, zone).sum(it => it.lengths.size)
  claim result.0.sum(it => it.adults) + result.1.sum(it => it.adults)
    == in_zone(sample, zone).sum(it => shares.adults_of(it, sample.adult_length))
  claim result.0.all_distinct(it => it.day) and result.1.all_distinct(it => it.day)

  landings = sample.within(zone).landings
  prove identical(landings, in_zone(sample, zone))
  before = landings.filter(it => it.day < closed_on)
  since = landings.filter(it => it.day >= closed_on)
  (shares.tally_days(before, sample.adult_length), shares.tally_days(since, sample.adult_length))
}

pub fn Comparison.tallies(self, zone: Zone, period: Period) -> [Tally] {
  match (zone, period) {
    (:near, :before) => @near_before
    (:near, :since) => @near_since
    (:far, :before) => @far_before
    (:far, :since) => @far_since
  }
}

// The four shares' tallies in one list.
pub fn Comparison.joined(self) -> List<Tally> {
  @near_before + @near_since + @far_before + @far_since
}

pub fn Comparison.has_enough(self) -> Bool {
  claim result == every zone: Zone {
    every period: Period { shares.are_enough(@tallies(zone, period)) }
  }

  shares.are_enough(@near_before)
    and shares.are_enough(@near_since)
    and shares.are_enough(@far_before)
    and shares.are_enough(@far_since)
}

pub fn Comparison.estimate(self, change: Change) -> Estimate {
  claim identical(result.value, match change {
    :near => @share(:near, :since) - @share(:near, :before)
    :far => @share(:far, :since) - @share(:far, :before)
    :lead => (@share(:near, :since) - @share(:near, :before))
      - (@share(:far, :since) - @share(:far, :before))
  })

  match change {
    :near => @rise(:near)
    :far => @rise(:far)
    :lead => @rise(:near).minus(@rise(:far))
  }
}

fn Comparison.rise(self, zone: Zone) -> Estimate {
  shares.estimate(@tallies(zone, :since)).minus(shares.estimate(@tallies(zone, :before)))
}

pub fn Comparison.days(self) -> Set<Day> {
  claim every day: Day {
    result.has(day) == any tally in @all_tallies() { tally.day == day }
  }

  Set.of(@joined().map(it => it.day))
}

// The four shares as they'd be if this day had never been fished.
pub fn Comparison.without(self, day: Day) -> Comparison {
  claim every zone: Zone {
    every period: Period {
      result.tallies(zone, period) == @tallies(zone, period).filter(it => it.day != day)
    }
  }

  // That leaves enough days for a margin.
  claim every zone: Zone {
    every period: Period {
      result.tallies(zone, period).size >= @tallies(zone, period).size - 1
    }
  }

  proof loses_one_at_most(@near_before, day)
  proof loses_one_at_most(@near_since, day)
  proof loses_one_at_most(@far_before, day)
  proof loses_one_at_most(@far_since, day)
  Comparison {
    near_before: @near_before.filter(it => it.day != day),
    near_since: @near_since.filter(it => it.day != day),
    far_before: @far_before.filter(it => it.day != day),
    far_since: @far_since.filter(it => it.day != day),
  }
}

// The rest of this file says what the claims mean. None of it runs.

spec fn landed(sample: Sample, closed_on: Day, zone: Zone, period: Period) -> [Landing] {
  match period {
    :before => in_zone(sample, zone).filter(it => it.day < closed_on)
    :since => in_zone(sample, zone).filter(it => it.day >= closed_on)
  }
}

spec fn in_zone(sample: Sample, zone: Zone) -> [Landing] {
  sample.landings.filter(it => sample.grounds.get(it.ground) == zone)
}

spec fn Comparison.all_tallies(self) -> [Tally] {
  @near_before + @near_since + @far_before + @far_since
}

spec fn has_five_each_side(landings: [Landing], closed_on: Day) -> Bool {
  landings.count(it => it.day < closed_on) >= 5 and landings.count(it => it.day >= closed_on) >= 5
}

pub spec fn Comparison.share(self, zone: Zone, period: Period) -> F64 {
  F64(shares.adults_in(@tallies(zone, period))) / F64(shares.fish_in(@tallies(zone, period)))
}
