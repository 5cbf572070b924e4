// Everything that the growth chart draws, worked out from one sample.
import ./book { Zone }
import ./classes
import ./groups { Group, Sighting }
import ./humps { Hump }
import ./lengths { Length }
import ./linking
import ./luck
import ./months { Month }
import ./samples { Sample }

// `humps` has a list for each month.
pub data Growth {
  adult_length: Length,
  width: classes.Width,
  months: List<Month>,
  humps: List<List<Hump>>,
  groups: List<Group>,
}

// A zone keeps the whole sample's calendar, so the months in which it wasn't fished show as empty.
pub fn of(sample: Sample, zone: Zone? = none) -> Growth {
  (adult_length, width) = (sample.adult_length, sample.class_width())
  chosen = if zone is some(only) { sample.within(only) } else { sample }
  by_month = months.of(chosen, months.calendar_of(sample))
  found = by_month.map(month => month.shown.map(shown => humps.find(shown, width)) else [])
  followed = linking.follow(found.map(some_humps => some_humps.map(it => it.length)), adult_length)
    .filter(group => luck.is_ruled_out(group.sightings, by_month, width))
  Growth { adult_length, width, months: by_month, humps: found, groups: followed }
}

// Returns the place in `groups` of the one that a hump is in.
pub fn Growth.group_of(self, month: Size, hump: Hump) -> Int? {
  @groups.find_where(group => group.sightings.has(Sighting { month, length: hump.length }))
}

// One length class in one month.
pub data Bar { key index: Int, fish: Int, group: Int? }

pub fn Growth.bars(self, month: Size) -> List<Bar> {
  shown = @months[month].shown else return []
  var bars = List<Bar>()
  for index, fish in shown.by_class {
    if fish == 0 { continue }
    hump = @humps[month].first_where(it => it.stretch.has(index))
    bars.push(Bar {
      index,
      fish,
      group: if hump is some(found) { @group_of(month, found) } else { none },
    })
  }

  bars
}

// The classes that a chart needs, to hold every bar and the adult length with a little room.
pub fn Growth.extent(self) -> humps.Stretch {
  adult_class: Int = classes.class_of(@adult_length, @width)
  var lowest = adult_class - 4, highest = adult_class + 4
  for month in 0..@months.size {
    for bar in @bars(month) {
      (lowest, highest) = (min(lowest, bar.index), max(highest, bar.index))
    }
  }

  humps.Stretch { from: max(0, lowest - 1), to: highest + 2 }
}
