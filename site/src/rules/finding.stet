// What a sample says about the reserve: its headline, and the figures that it rests on.
import ./book { Day }
import ./checks { Checks }
import ./comparison { Change, Comparison }
import ./samples { Sample }
import ./shares { Direction }
import ./trends { Flaw, always_shows, counted, direction_of }

pub type Verdict =
  | too_few
  | returning
  | rising_anyway
  | holding_better
  | falling_less
  | falling
  | lagging
  | too_unlike
  | too_close
  | no_clear_change

// A trend that doesn't count.
pub data SetAside { key change: Change, flaw: Flaw }

// Only `of` can make one, so its claims cover every headline that the page shows.
pub type Finding {
  pub readonly comparison: Comparison,
  pub readonly checks: Checks,
  pub readonly verdict: Verdict,
  pub readonly set_aside: List<SetAside>,
}

pub fn of(sample: Sample, closed_on: Day) -> Finding {
  spec found = comparison.of(sample, closed_on)
  spec checked = checks.of(sample, closed_on)
  claim identical(result.comparison, found) and identical(result.checks, checked)

  // These are the ways that the two trends go, if they count.
  spec near = counted(found, checked, :near)
  spec lead = counted(found, checked, :lead)
  claim (result.verdict == :too_few) == not found.has_enough()

  // The reserve gets no credit for a rise that the far grounds match, or for a fall somewhere else.
  claim (result.verdict == :returning) == (near == :up and lead == :up)

  // A fall near the reserve that counts is always called one, however badly the far grounds did.
  claim (result.verdict is :falling | :falling_less) == (near == :down)

  // Any other finding rests on a trend too.
  claim (result.verdict == :rising_anyway) == (near == :up and lead != :up)
  claim (result.verdict == :falling_less) == (near == :down and lead == :up)
  claim (result.verdict == :holding_better) == (near == :unclear and lead == :up)
  claim (result.verdict == :lagging) == (near == :unclear and lead == :down)
  claim (result.verdict == :too_unlike)
    == ((direction_of(found, :near) != :unclear or direction_of(found, :lead) != :unclear)
      and near == :unclear
      and lead == :unclear)

  // A trend is said to be set aside exactly if it doesn't count.
  claim result.set_aside.any(it => it.change == :near) == (direction_of(found, :near) != near)
  claim result.set_aside.any(it => it.change == :lead) == (direction_of(found, :lead) != lead)

  // It never says that there's no clear change while the bar for the near grounds, or for their
  // lead, is clear of zero.
  claim if result.verdict == :no_clear_change {
    found.estimate(:near).direction() == :unclear and found.estimate(:lead).direction() == :unclear
  }

  // The village is never told that larger fish are returning unless their share has risen.
  claim if result.verdict is :returning | :rising_anyway {
    found.share(:near, :since) > found.share(:near, :before)
  }

  claim if result.verdict is :falling | :falling_less {
    found.share(:near, :since) < found.share(:near, :before)
  }

  // Nor is it told of a rise or a fall, or of a lead or a lag, that like for like doesn't show.
  // One zone does better only if it does month for month too. No one day is needed for any of that.
  claim if result.verdict is :returning | :rising_anyway {
    always_shows(found, checked, :near, :up)
  }

  claim if result.verdict is :falling | :falling_less { always_shows(found, checked, :near, :down) }
  claim if result.verdict is :returning | :holding_better | :falling_less {
    always_shows(found, checked, :lead, :up)
  }

  claim if result.verdict == :lagging { always_shows(found, checked, :lead, :down) }

  judge(comparison.of(sample, closed_on), checks.of(sample, closed_on))
}

fn judge(take found: Comparison, take checked: Checks) -> Finding {
  var set_aside = List<SetAside>()
  near = count_or_set_aside(found, checked, :near, edit set_aside)
  lead = count_or_set_aside(found, checked, :lead, edit set_aside)
  verdict: Verdict = if not found.has_enough() {
    :too_few
  } else if near == :unclear and lead == :unclear and not set_aside.is_empty() {
    :too_unlike
  } else {
    verdict_for(near, lead, has_hint_of_change(found))
  }

  Finding { comparison: found, checks: checked, verdict, set_aside }
}

fn count_or_set_aside(
  found: Comparison,
  checked: Checks,
  change: Change,
  edit set_aside: List<SetAside>,
) -> Direction {
  claim result == counted(found, checked, change)
  claim if result != :unclear { always_shows(found, checked, change, result) }
  claim every other: Change {
    set_aside.any(it => it.change == other)
      == ((old set_aside).any(it => it.change == other)
        or (other == change and direction_of(found, change) != result))
  }

  trend = trends.weigh(found, checked, change) else return :unclear
  flaw = trend.flaw else return trend.direction
  set_aside.push(SetAside { change, flaw })
  :unclear
}

// With all the days, the change near the reserve or its lead is beyond its margin.
fn has_hint_of_change(found: Comparison) -> Bool {
  found.estimate(:near).direction() != :unclear or found.estimate(:lead).direction() != :unclear
}

table verdict_for(near: Direction, lead: Direction, has_hint: Bool) -> Verdict {
  :up   | :up   | _    => :returning
  :up   | _     | _    => :rising_anyway
  :down | :up   | _    => :falling_less
  _     | :up   | _    => :holding_better
  :down | _     | _    => :falling
  _     | :down | _    => :lagging
  _     | _     | true => :too_close
  _     | _     | _    => :no_clear_change
}
