// Tells a group from a chain of humps that luck made. A small catch has humps wherever its fish
// happen to bunch, and some of those line up. But then the chain's other months have about as many
// fish at those lengths, whereas fish that really grow leave each length behind.
import ./classes { Width }
import ./groups { Sighting }
import ./months { Month }

// A fish scores this much in its month's hump's own class, and one less for each class away.
const top_score = 4

// In standard deviations. The usual 2 is far too few, since a chain is picked for its humps, and a
// book has dozens of chains. README.md says how often this is fooled.
const least_lead = 4.5

// One of a chain's months. `hump` is the class of the hump's middle fish.
data Step { hump: Int, by_day: [List<Size>], fish: F64 }

// A score, or a lead in score, with the variance that luck gives it.
data Score { value: F64, variance: F64 }

// None of the chain's months is empty.
pub spec fn are_shown(chain: [Sighting], by_month: [Month]) -> Bool {
  every seen in chain {
    seen.month < by_month.size and by_month[seen.month].shown is not none
  }
}

// Whether the fish keep closer to the chain than they would if each had been caught in any of its
// months. That has to hold with any one month left out, so that it never rests on one shoal.
pub fn is_ruled_out(chain: [Sighting], by_month: [Month], width: Width) -> Bool {
  proved require are_shown(chain, by_month)

  steps = chain.map(seen => {
    month = by_month[seen.month]
    shown = month.shown else panic("an empty month has no hump")
    Step { hump: seen.length / width, by_day: shown.by_day, fish: F64(month.fish) }
  })

  for left_out in 0..steps.size {
    if not stands_out(steps[..left_out] + steps[left_out + 1..]) { return false }
  }

  steps.size > 0
}

// The lot is drawn among these months alone. One that was left in it would still count, since the
// other months' fish would seem to have kept away from its hump.
fn stands_out(steps: [Step]) -> Bool {
  class_count = steps.flat_map(step => step.by_day.map(day => day.size)).max() else return false
  by_luck = List.filled_by(class_count, index => in_any_month(index, steps))
  var ahead = 0.0, variance_of_fish = 0.0, variance_of_days = 0.0
  for step in steps {
    leads = step.by_day.map(day => lead(step, day, by_luck))
    ahead += leads.sum(it => it.value)
    variance_of_fish += leads.sum(it => it.variance)
    variance_of_days += variance_between_days(step, leads)
  }

  // One day's fish may be a single shoal, so luck has as much room as the days differ. Days can
  // also agree by luck, so it's never less than if each fish had been caught separately.
  ahead > least_lead * max(variance_of_fish, variance_of_days).sqrt()
}

fn Step.score(self, class: Int) -> F64 { F64(max(0, top_score - (class - @hump).abs())) }

// What a fish of this class would score in a month drawn by lot. A month with more fish is
// likelier.
fn in_any_month(class: Int, steps: [Step]) -> Score {
  fish = steps.sum(step => step.fish)
  value = steps.sum(step => step.fish * step.score(class)) / fish
  Score {
    value,
    variance: steps.sum(step => step.fish * (step.score(class) - value).powi(2)) / fish,
  }
}

// How much more one day's fish score than luck would give them.
fn lead(step: Step, by_class: [Size], by_luck: [Score]) -> Score {
  var total = Score { value: 0.0, variance: 0.0 }
  for class, fish in by_class {
    total.value += F64(fish) * (step.score(class) - by_luck[class].value)
    total.variance += F64(fish) * by_luck[class].variance
  }

  total
}

// The variance of a month's lead, judged by how far each day's is from its share of the whole.
fn variance_between_days(step: Step, leads: [Score]) -> F64 {
  require leads.size >= 2

  per_fish = leads.sum(it => it.value) / step.fish
  var squares = 0.0
  for index, day in step.by_day {
    squares += (leads[index].value - per_fish * F64(day.sum())).powi(2)
  }

  squares * F64(leads.size) / F64(leads.size - 1)
}
