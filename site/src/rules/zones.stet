// Landings in their two zones, which is how the checks take them.
import ./book { Landing }
import ./samples { Sample }

pub data Zones { near: List<Landing>, far: List<Landing> }

pub fn of(sample: Sample) -> Zones {
  Zones { near: sample.within(:near).landings, far: sample.within(:far).landings }
}

pub fn Zones.filter(self, is_wanted: pure fn(Landing) -> Bool) -> Zones {
  Zones { near: @near.filter(is_wanted), far: @far.filter(is_wanted) }
}

// A calendar month is shared if both zones have a landing in it. Any other may have been good or
// bad all over the bay, so it can't show that one zone did better.
pub fn Zones.in_shared_months(self) -> Zones {
  Zones { near: in_months_of(@near, @far), far: in_months_of(@far, @near) }
}

fn in_months_of(landings: [Landing], others: [Landing]) -> List<Landing> {
  claim result == landings.filter(it => any other in others {
    other.day.year == it.day.year and other.day.month == it.day.month
  })

  measured = Set.of(others.map(it => it.day.year_month()))
  landings.filter(it => measured.has(it.day.year_month()))
}
