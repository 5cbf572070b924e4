// Everything that the growth chart draws, worked out from one sample.
import ./book { Landing, Zone }
import ./classes
import ./groups { Group, Sighting }
import ./humps { Hump }
import ./lengths { Length }
import ./linking
import ./luck
import ./months { Month }
import ./samples { Sample }

// `humps` has a list for each month.
pub type Growth {
  pub readonly adult_length: Length,
  pub readonly width: classes.Width,
  pub readonly months: List<Month>,
  pub readonly humps: List<List<Hump>>,
  pub readonly groups: List<Group>,
}
  // A month's humps are among its own fish, and an empty month has none.
  claim @humps.size == @months.size
  claim every index, month in @months { are_humps_of(month, @humps[index], @width) }

  // A group runs only through real humps, of months that are shown.
  claim every group in @groups { runs_through(group, @months, @humps) }

  // No hump is in two groups.
  claim groups.are_apart(@groups)

spec fn are_humps_of(month: Month, found: [Hump], width: classes.Width) -> Bool {
  shown = month.shown else return found.size == 0
  humps.are_apart(found, width) and every hump in found { hump.is_among(shown.lengths, width) }
}

spec fn runs_through(group: Group, by_month: [Month], found: [List<Hump>]) -> Bool {
  luck.are_shown(group.sightings, by_month) and every seen in group.sightings {
    seen.month < found.size and any hump in found[seen.month] { hump.length == seen.length }
  }
}

spec fn caught_in(zone: Zone?, sample: Sample) -> [Landing] {
  if zone is some(only) {
    sample.landings.filter(it => sample.grounds[it.ground] == only)
  } else {
    sample.landings
  }
}

// A zone keeps the whole sample's calendar, so the months in which it wasn't fished show as empty.
pub fn of(sample: Sample, zone: Zone? = none) -> Growth {
  claim result.adult_length == sample.adult_length and result.width == sample.class_width()
  claim result.months.map(month => month.when) == months.calendar_of(sample)

  // Each month has its own landings from the chosen grounds, so each of their fish is counted once.
  claim every month in result.months {
    months.is_summary(month, months.landed_in(month.when, caught_in(zone, sample)), result.width)
  }

  claim result.months.sum(month => month.fish) == caught_in(zone, sample).sum(it => it.lengths.size)

  claim every group in result.groups {
    group.adult_length == sample.adult_length
      and luck.is_ruled_out(group.sightings, result.months, result.width)
  }

  (adult_length, width) = (sample.adult_length, sample.class_width())
  chosen = if zone is some(only) { sample.within(only) } else { sample }
  by_month = months.of(chosen, months.calendar_of(sample))
  found = by_month.map(month => humps_of(month, width))
  followed = without_luck(link(by_month, found, adult_length, width), by_month, width)
  Growth { adult_length, width, months: by_month, humps: found, groups: followed }
}

fn humps_of(month: Month, width: classes.Width) -> List<Hump> {
  claim are_humps_of(month, result, width)

  month.shown.map(shown => humps.find(shown, width)) else []
}

fn link(
  by_month: [Month],
  found: [List<Hump>],
  adult_length: Length,
  width: classes.Width,
) -> List<Group> {
  proved require found.size == by_month.size
  proved require every index, month in by_month { are_humps_of(month, found[index], width) }

  claim every group in result {
    group.adult_length == adult_length and runs_through(group, by_month, found)
  }

  claim groups.are_apart(result)

  hump_lengths = found.map(some_humps => some_humps.map(it => it.length))
  linking.follow(hump_lengths, adult_length)
}

fn without_luck(linked: [Group], by_month: [Month], width: classes.Width) -> List<Group> {
  proved require every group in linked { luck.are_shown(group.sightings, by_month) }

  claim every group in result {
    (any it in linked { identical(it, group) })
      and luck.is_ruled_out(group.sightings, by_month, width)
  }

  claim if groups.are_apart(linked) { groups.are_apart(result) }

  var kept = List<Group>()
  for index, group in linked {
    invariant every seen: Sighting {
      kept.count(it => it.sightings.has(seen))
        <= linked[..index].count(it => it.sightings.has(seen))
    }

    if luck.is_ruled_out(group.sightings, by_month, width) { kept.push(group) }
  }

  kept
}

// Returns the place in `groups` of the one that a hump is in.
pub fn Growth.group_of(self, month: Size, hump: Hump) -> Int? {
  spec seen = Sighting { month, length: hump.length }
  claim if result is some(index) {
    0 <= index < @groups.size and @groups[index].sightings.has(seen)
  } else {
    every group in @groups { not group.sightings.has(seen) }
  }

  @groups.find_where(group => group.sightings.has(Sighting { month, length: hump.length }))
}

// One length class in one month.
pub data Bar { key index: Int, fish: Int, group: Int? }

pub fn Growth.bars(self, month: Size) -> List<Bar> {
  require month < @months.size

  // An empty month has no bars. Any other has each of its fish in the bar of that fish's class.
  claim if @months[month].shown is some(shown) {
    result.sum(bar => bar.fish) == shown.by_class.sum()
      and result.all_distinct(bar => bar.index)
      and (every bar in result { shown.by_class.get(bar.index) == bar.fish })
      and every index, fish in shown.by_class {
        fish == 0 or any bar in result { bar.index == index }
      }
  } else {
    result.size == 0
  }

  // A bar takes a group's colour only if it's in that group's hump.
  claim every bar in result {
    bar.group is none or any hump in @humps[month] {
      hump.stretch.from <= bar.index < hump.stretch.to and @group_of(month, hump) == bar.group
    }
  }

  shown = @months[month].shown else return []
  var bars = List<Bar>()
  for index, fish in shown.by_class {
    invariant every bar in bars { bar.index < index }

    if fish == 0 { continue }
    hump = @humps[month].first_where(it => it.stretch.has(index))
    bars.push(Bar {
      index,
      fish,
      group: if hump is some(found) { @group_of(month, found) } else { none },
    })
  }

  bars
}

// The classes that a chart needs, to hold every bar and the adult length with a little room.
pub fn Growth.extent(self) -> humps.Stretch {
  // No fish is off the edge of a chart.
  claim every month in @months {
    if month.shown is some(shown) {
      every index, fish in shown.by_class { fish == 0 or result.from <= index < result.to }
    }
  }

  adult_class: Int = classes.class_of(@adult_length, @width)
  var lowest = adult_class - 4, highest = adult_class + 4
  for month in 0..@months.size {
    for bar in @bars(month) {
      (lowest, highest) = (min(lowest, bar.index), max(highest, bar.index))
    }
  }

  humps.Stretch { from: max(0, lowest - 1), to: highest + 2 }
}
