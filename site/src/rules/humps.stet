// Finds the humps in one month's lengths. Fish that hatched together are about the same length, so
// each hump is likely to be the young of one season.
import ./classes { Width, class_of }
import ./lengths { Length }
import ./months { Measured }

pub const least_fish = 6

// Two humps are told apart only if the dip between them falls to this much of the lower one.
const dip_percent = 70

// `length` is that of the hump's middle fish, in millimetres.
pub data Hump { length: Int, fish: Int, stretch: Stretch }

// The classes from `from` up to `to`, which is left out.
pub data Stretch { from: Int, to: Int }

pub fn Stretch.has(self, index: Int) -> Bool { @from <= index < @to }

// The length is in one of the stretch's classes.
pub spec fn Stretch.spans(self, length: Int, width: Width) -> Bool {
  @from * width <= length < @to * width
}

// A hump is six or more of these fish: all that are in its stretch. Its length is in there too.
pub spec fn Hump.is_among(self, lengths: [Length], width: Width) -> Bool {
  @fish >= 6
    and @fish == lengths.count(length => @stretch.spans(length, width))
    and @stretch.spans(@length, width)
}

// No fish is in two humps, and no two humps have the same length.
pub spec fn are_apart(humps: [Hump], width: Width) -> Bool {
  every later in 0..humps.size {
    every earlier in 0..later {
      humps[earlier].length < humps[later].length and not any length: Length {
        humps[earlier].stretch.spans(length, width) and humps[later].stretch.spans(length, width)
      }
    }
  }
}

// Returns the humps, starting with the shortest fish.
pub fn find(month: Measured, width: Width) -> List<Hump> {
  claim every hump in result { hump.is_among(month.lengths, width) }
  claim are_apart(result, width)

  sorted = month.lengths.sorted()
  split_at_dips(smooth(month.by_class)).filter_map(stretch => hump_in(stretch, sorted, width))
}

fn hump_in(stretch: Stretch, sorted: [Length], width: Width) -> Hump? {
  claim (result is none) == (sorted.count(length => stretch.spans(length, width)) < 6)
  claim if result is some(hump) { hump.stretch == stretch and hump.is_among(sorted, width) }

  inside = sorted.filter(length => stretch.has(class_of(length, width)))
  if inside.size < least_fish { return none }
  middle = (inside[(inside.size - 1) / 2] + inside[inside.size / 2]) / 2
  Hump { length: middle, fish: inside.size, stretch }
}

// Blends each class with its neighbours, so that a chance gap doesn't split a hump.
fn smooth(counts: [Size]) -> List<Int> {
  List.filled_by(counts.size, index => {
    var height = 0
    for offset, weight in [1, 4, 6, 4, 1] {
      // There are no fish beyond either end.
      height += weight * (counts.get(index + offset - 2) else 0)
    }

    height
  })
}

fn split_at_dips(heights: [Int]) -> List<Stretch> {
  claim every later in 0..result.size {
    every earlier in 0..later { result[earlier].to <= result[later].from }
  }

  var stretches = List<Stretch>()

  // `peak` is the top of the stretch so far, and `dip` is its lowest class since then.
  var from = 0, peak = 0, dip = 0
  for index, height in heights {
    lower_side = min(peak, height)
    if lower_side > 0 and heights[dip] * 100 <= lower_side * dip_percent {
      stretches.push(Stretch { from, to: dip })
      (from, peak, dip) = (dip, height, index)
    } else if height >= peak {
      (peak, dip) = (height, index)
    } else if height < heights[dip] {
      dip = index
    }
  }

  stretches + [Stretch { from, to: heights.size }]
}
