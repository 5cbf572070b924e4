// The share of fish that are adult, and how far that figure can be trusted.
import ./book { Day, Landing }
import ./lengths { Length }
import ./samples

part proofs/shares

pub const least_fish = 50
pub const least_days = 5

// All the fish that were measured on one day.
pub data Tally { day: Day, adults: Size, fish: Size }

// The truth is likely to be within `margin` of `value`, about 19 times out of 20.
pub data Estimate { value: F64, margin: F64 } where margin >= 0.0

pub type Direction = up | down | unclear

// There's one tally for each day with a landing. It has all that day's fish, and no others.
pub spec fn are_tallies_of(tallies: [Tally], landings: [Landing], adult_length: Length) -> Bool {
  opaque

  tallies.all_distinct(tally => tally.day)
    and (every landing in landings {
      any tally in tallies { tally.day == landing.day }
    })
    and every tally in tallies {
      that_day = landings.filter(it => it.day == tally.day)
      that_day.size > 0
        and tally.fish == that_day.sum(it => it.lengths.size)
        and tally.adults == that_day.sum(it => adults_of(it, adult_length))
    }
}

pub spec fn adults_of(landing: Landing, adult_length: Length) -> Int {
  landing.lengths.count(length => length >= adult_length)
}

pub fn tally_days(landings: [Landing], adult_length: Length) -> List<Tally> {
  claim result.size <= landings.size
  claim are_tallies_of(result, landings, adult_length)

  // No fish is lost or counted twice, and nor is any adult.
  claim result.sum(tally => tally.fish) == landings.sum(it => it.lengths.size)
  claim result.sum(tally => tally.adults) == landings.sum(it => adults_of(it, adult_length))

  tallies = samples.days_of(landings).map(day => {
    tally_day(day, landings.filter(landing => landing.day == day), adult_length)
  })

  proof tallies_add_up(tallies, landings, adult_length)
  tallies
}

fn tally_day(day: Day, landings: [Landing], adult_length: Length) -> Tally {
  claim result.day == day and result.fish == landings.sum(it => it.lengths.size)
  claim result.adults == landings.sum(it => adults_of(it, adult_length))

  measured = samples.lengths_of(landings)
  proof adults_add_up(landings, adult_length)
  Tally { day, adults: count_adults(measured, adult_length), fish: measured.size }
}

pub fn count_adults(measured: [Length], adult_length: Length) -> Size {
  claim result == measured.size - measured.count(length => length < adult_length)

  measured.count(length => length >= adult_length)
}

pub fn fish_in(tallies: [Tally]) -> Int {
  claim result == tallies.sum(it => it.fish)

  tallies.sum(tally => tally.fish)
}

pub fn adults_in(tallies: [Tally]) -> Int {
  claim result == tallies.sum(it => it.adults)

  tallies.sum(tally => tally.adults)
}

pub fn are_enough(tallies: [Tally]) -> Bool {
  claim result == (tallies.size >= 5 and tallies.sum(tally => tally.fish) >= 50)

  tallies.size >= least_days and fish_in(tallies) >= least_fish
}

// Fish from one day tend to be alike, so the margin comes from how much the days differ. Days can
// also agree by luck, so it's never less than if each fish had been caught separately.
pub fn estimate(tallies: [Tally]) -> Estimate {
  require tallies.size >= 4

  claim identical(result.value, F64(adults_in(tallies)) / F64(fish_in(tallies)))

  (days, fish, adults) = (F64(tallies.size), F64(fish_in(tallies)), F64(adults_in(tallies)))

  // This is the jackknife, which sees how the share moves as each day is left out. Unlike the usual
  // formula for a ratio, it isn't fooled when one day has most of the fish.
  without_each = tallies.map(it => (adults - F64(it.adults)) / (fish - F64(it.fish)))
  middle = without_each.sum() / days
  variance_of_days = without_each.sum(it => (it - middle).powi(2)) * (days - 1.0) / days

  // Two extra fish of each kind keep a share of 0% or 100% from looking certain.
  padded = (adults + 2.0) / (fish + 4.0)
  variance_of_fish = padded * (1.0 - padded) / (fish + 4.0)
  error = max(variance_of_days, variance_of_fish).sqrt()
  Estimate { value: adults / fish, margin: student_t(days - 1.0) * error }
}

// The 97.5th percentile of Student's t, by Fisher's series. It's within 1% from 3 degrees up.
fn student_t(degrees: F64) -> F64 {
  1.95996 + 2.37227 / degrees + 2.8225 / degrees.powi(2) + 2.55585 / degrees.powi(3)
}

pub fn Estimate.minus(self, other: Estimate) -> Estimate {
  claim if result.value > 0.0 { @value > other.value }
  claim if result.value < 0.0 { @value < other.value }

  Estimate { value: @value - other.value, margin: @margin.hypot(other.margin) }
}

pub fn Estimate.low(self) -> F64 { @value - @margin }
pub fn Estimate.high(self) -> F64 { @value + @margin }

pub fn Estimate.direction(self) -> Direction {
  claim (result == :up) == (@value - @margin > 0.0)
  claim (result == :down) == (@value + @margin < 0.0)
  claim if result == :up { @value > 0.0 } else if result == :down { @value < 0.0 }

  if @low() > 0.0 { :up } else if @high() < 0.0 { :down } else { :unclear }
}
