// A group is a chain of humps that look like the same fish, growing up together.
import ./classes
import ./lengths { Length }

pub const least_months = 4
pub const least_classes_grown = 3

// In millimetres. A slope can't always be held exactly, and that mustn't decide a tie.
const rounding_error = 1e-9

// A group can be followed across two months in which it wasn't seen, but no more.
pub const longest_step = 3

// A hump, in the month that has this place in the calendar.
pub data Sighting { month: Size, length: Int }

pub type Group { pub readonly sightings: List<Sighting>, pub readonly adult_length: Length }
  // It takes four different months.
  claim @sightings.size >= 4
  claim every index in 1..@sightings.size {
    1 <= Int(@sightings[index].month) - @sightings[index - 1].month <= 3
  }
  // A group never seems to shrink by more than one class.
  claim every index in 1..@sightings.size {
    @sightings[index].length >= @sightings[index - 1].length - classes.width_for(@adult_length)
  }
  // Growth is never claimed from one landing, since it's still there with any one month left out.
  claim has_grown(@sightings, @adult_length)
  claim every left_out in 0..@sightings.size {
    has_grown(@sightings[..left_out] + @sightings[left_out + 1..], @adult_length)
  }

// No hump is in two of these groups.
pub spec fn are_apart(all: [Group]) -> Bool {
  every seen: Sighting { all.count(group => group.sightings.has(seen)) <= 1 }
}

// Whether fish could have grown from one hump to the other. Hardly any grow by more than a tenth of
// their adult length in a month, and either hump may be out by about a class.
pub fn can_follow(earlier: Sighting, later: Sighting, adult_length: Length) -> Bool {
  months = Int(later.month) - earlier.month
  slack: Int = classes.width_for(adult_length)
  1 <= months <= longest_step
    and -slack <= later.length - earlier.length <= months * adult_length / 10 + slack
}

// Returns none unless the chain is long enough, could have happened, and clearly grows. Old fish of
// many ages pile up in a hump that stays where it is, and that isn't a group.
pub fn from_chain(sightings: [Sighting], adult_length: Length) -> Group? {
  claim if result is some(group) {
    group.sightings == sightings and group.adult_length == adult_length
  }

  if sightings.size < least_months { return none }
  for index in 1..sightings.size {
    if not can_follow(sightings[index - 1], sightings[index], adult_length) { return none }
  }

  if not has_grown(sightings, adult_length) { return none }
  for left_out in 0..sightings.size {
    if not has_grown(sightings[..left_out] + sightings[left_out + 1..], adult_length) {
      return none
    }
  }

  Group { sightings, adult_length }
}

// Whether the line that fits best rises by enough, between the first month and the last.
fn has_grown(sightings: [Sighting], adult_length: Length) -> Bool {
  months = Int(sightings[sightings.size - 1].month) - sightings[0].month
  least = F64(least_classes_grown * classes.width_for(adult_length))
  slope(sightings) * F64(months) >= least - rounding_error
}

pub fn Group.first(self) -> Sighting { @sightings[0] }
pub fn Group.last(self) -> Sighting { @sightings[@sightings.size - 1] }
pub fn Group.monthly_growth(self) -> F64 { slope(@sightings) }

// Returns the sighting from which the group's middle fish has always been adult.
pub fn Group.grown_up(self) -> Sighting? {
  last_young = @sightings.find_last_where(seen => seen.length < @adult_length) else return @first()
  @sightings.get(last_young + 1)
}

// The slope of the straight line that fits best, in millimetres a month.
pub fn slope(sightings: [Sighting]) -> F64 {
  require sightings.size >= 2

  middle = sightings.sum(seen => F64(seen.month)) / F64(sightings.size)
  rise = sightings.sum(seen => (F64(seen.month) - middle) * F64(seen.length))
  rise / sightings.sum(seen => (F64(seen.month) - middle).powi(2))
}
