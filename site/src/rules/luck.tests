import random
import ./bays { caught }
import ./fixtures { sample_of }
import ./lengths
import ./book

// Whether a chain through 10, 14, 18 and 22 cm is believed, given each month's fish near it. Every
// month is made up to `fish` with others that are far from the chain.
fn is_believed(near: [Text], fish: [Int] = [30, 30, 30, 30]) -> Bool {
  var landings = List<book.Landing>()
  for month, centimetres in near {
    var measured = lengths.parse_list(centimetres)
    measured.grow_by(fish[month] - measured.size, 500)
    for index, day in in_three_days(measured) { landings.push(caught(month, index + 1, day)) }
  }

  sample = sample_of(landings)
  chain = List.filled_by(4, month => Sighting { month, length: 100 + 40 * month })
  is_ruled_out(chain, months.of(sample, months.calendar_of(sample)), 10)
}

// Deals a month's fish out to three days in turn.
fn in_three_days<T: Copy + Owned>(fish: [T]) -> List<List<T>> {
  var days = List.filled(3, List<T>())
  for index, one in fish { days[index % 3].push(one) }

  days
}

// This many fish in each month's hump.
fn on_the_chain(fish: Int) -> List<Text> {
  [10, 14, 18, 22].map(length => "{length} ".repeat(fish))
}

// A fish on the chain scores 4, where a lot among three months would give it 4/3 with a variance of
// 32/9. So three months of three fish lead by 24 / √32 = 4.24 standard deviations, and with four
// fish by 32 / √42.7 = 4.9.
test "the lead has to be more than 4.5 standard deviations" {
  expect not is_believed(on_the_chain(3))
  expect is_believed(on_the_chain(4))
}

test "one crowded month can't carry a chain" {
  var near = on_the_chain(3)
  crowded = each(0..4)
  near[crowded] = "{10 + 4 * crowded} ".repeat(25)
  expect not is_believed(near)
}

test "fish that are at the chain's lengths in every month are no sign of growth" {
  all = "10 14 18 22 ".repeat(6)
  expect not is_believed([all, all, all, all])
}

// Five fish lead by 40/3 in each month. If they're all one day's, that has a variance of (40/3)²,
// so three months lead by only √3 standard deviations.
test "fish that came on one day of each month count for less than those that came on several" {
  expect is_believed(on_the_chain(5))
  expect not is_believed([10, 14, 18, 22].map(length => "{length} 50 50 ".repeat(5)))
}

// The least lead is with a small month left out. Luck would then give a fish of the other small one
// only 4/21, with a variance of 0.73, and one of a large month 40/21, with 3.99. So it's
// (3 × 80/21 + 6 × 44/21) / √26.1 = 4.7.
test "luck puts more fish in a month with a larger catch" {
  expect is_believed(on_the_chain(3), [30, 30, 300, 300])
}

// README.md's rule, a fish at a time. Each month has its hump and its fish, in whole centimetres.
fn least_lead_by_hand(chain: [(Int, List<Int>)]) -> F64 {
  var least = 1000.0
  for left_out in 0..chain.size {
    rest = chain[..left_out] + chain[left_out + 1..]

    // The lot has a ticket for each fish, marked with the hump of that fish's month.
    tickets = rest.flat_map(((hump, caught)) => List.filled(caught.size, hump))
    var ahead = 0.0, of_fish = 0.0, of_days = 0.0
    for (hump, caught) in rest {
      var leads = List<F64>()
      for fish in caught {
        scores = tickets.map(ticket => points_by_hand(fish, ticket))
        mean = scores.sum() / F64(scores.size)
        leads.push(points_by_hand(fish, hump) - mean)
        of_fish += scores.sum(it => it * it) / F64(scores.size) - mean * mean
      }

      ahead += leads.sum()
      usual = leads.sum() / F64(leads.size)
      of_days += 1.5 * in_three_days(leads).sum(day => day.sum(it => it - usual).powi(2))
    }

    least = min(least, ahead / max(of_fish, of_days).sqrt())
  }

  least
}

fn points_by_hand(fish: Int, hump: Int) -> F64 {
  [4.0, 3.0, 2.0, 1.0].get((fish - hump).abs()) else 0.0
}

// About a third of each month's fish keep to the chain, so that the leads fall on both sides of
// 4.5.
test "the test of luck agrees with one that's worked out fish by fish" {
  var rng = random.new(1), believed = 0
  for _ in 0..100 {
    chain = List.filled_by(4, month => {
      hump = 10 + 4 * month
      (
        hump,
        List.filled_by(rng.between(30, 45), _ => if rng.chance(0.35) {
          hump + rng.between(-2, 2)
        } else {
          rng.between(6, 26)
        }),
      )
    })

    typed = chain.map(((_, caught)) => caught.map(fish => "{fish}").join(" "))
    found = is_believed(typed, chain.map(((_, caught)) => caught.size + 1))
    expect found == (least_lead_by_hand(chain.map(((hump, caught)) => (hump, caught + [50]))) > 4.5)
    if found { believed += 1 }
  }

  expect 20 <= believed <= 80
}
