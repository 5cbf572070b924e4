import random
import ./fixtures { day, wide_sample_of }

fn figures_of(landings: [Landing], closed_on: Str = "2024-01-01") -> Figures {
  of(wide_sample_of(landings), day(closed_on)).whole
}

expect figures_of([])
  == Figures { like_for_like: Changes { near: none, lead: none }, month_for_month: none }

test bears_out {
  0.2, 0.4       => true
  0.3 - 0.1, 0.4 => true
  0.1999, 0.4    => false
  -0.2, -0.4     => true
  -0.1999, -0.4  => false
  0.9, 0.4       => true
  -0.4, 0.4      => false
  0.4, -0.4      => false
  0.0, 0.4       => false
  none, 0.4      => false
}

// A plain model, which looks at one fish at a time.
data Fish { ground: Text, day: Day, is_adult: Bool }

fn plain_change(caught: [Fish], grounds: [Str], closed_on: Day, least: F64) -> F64? {
  var total = 0.0, weights = 0.0
  for ground in grounds {
    for month in 1..=12 {
      here = caught.filter(it => it.ground == ground and it.day.month == month)
      (before, since) =
        (here.filter(it => it.day < closed_on), here.filter(it => it.day >= closed_on))
      if before.is_empty() or since.is_empty() { continue }
      weight = F64(min(before.size, since.size))
      total += weight * F64(since.count(it => it.is_adult)) / F64(since.size)
      total -= weight * F64(before.count(it => it.is_adult)) / F64(before.size)
      weights += weight
    }
  }

  if weights < least { none } else { total / weights }
}

fn plain_gap(caught: [Fish], near_grounds: [Str], least: F64) -> F64? {
  var total = 0.0, weights = 0.0
  for when in Set.of(caught.map(it => it.day.year_month())) {
    then = caught.filter(it => it.day.year_month() == when)
    near = then.filter(it => near_grounds.has(it.ground))
    far = then.filter(it => not near_grounds.has(it.ground))
    if near.is_empty() or far.is_empty() { continue }
    weight = F64(min(near.size, far.size))
    total += weight * F64(near.count(it => it.is_adult)) / F64(near.size)
    total -= weight * F64(far.count(it => it.is_adult)) / F64(far.size)
    weights += weight
  }

  if weights < least { none } else { total / weights }
}

fn plain_figures(landings: [Landing], closed_on: Day, least: F64) -> Figures {
  (near, far) = (["Edge", "Reef"], ["Point", "Bank"])
  caught = landings.flat_map(it => it.lengths.map(length => Fish {
    ground: it.ground,
    day: it.day,
    is_adult: length >= 300,
  }))

  shared = caught.filter(fish => {
    that_month = landings.filter(it => it.day.year_month() == fish.day.year_month())
    that_month.any(it => near.has(it.ground)) and that_month.any(it => far.has(it.ground))
  })

  lead: F64? = match (
    plain_change(shared, near, closed_on, least),
    plain_change(shared, far, closed_on, least),
  ) {
    (some(one), some(other)) => one - other
    else => none
  }

  gap_before = plain_gap(caught.filter(it => it.day < closed_on), near, least)
  gap_since = plain_gap(caught.filter(it => it.day >= closed_on), near, least)
  month_for_month: F64? = match (gap_since, gap_before) {
    (some(one), some(other)) => one - other
    else => none
  }

  Figures {
    like_for_like: Changes { near: plain_change(caught, near, closed_on, least), lead },
    month_for_month,
  }
}

fn are_close(one: F64?, other: F64?) -> Bool {
  (some(a), some(b)) = (one, other) else return one == other
  (a - b).abs() < 1e-12
}

fn agree(found: Figures, expected: Figures) -> Bool {
  are_close(found.like_for_like.near, expected.like_for_like.near)
    and are_close(found.like_for_like.lead, expected.like_for_like.lead)
    and are_close(found.month_for_month, expected.month_for_month)
}

// With few landings, a zone often has just one day in a month, and sometimes nothing matches.
fn scattered(edit rng: random.Rng, how_many: Int) -> List<Landing> {
  List.filled_by(how_many, _ => {
    ground = ["Edge", "Reef", "Point", "Bank"][rng.below(4)]
    date = "{rng.between(2022, 2025)}-0{rng.between(3, 4)}-0{rng.between(1, 9)}"
    centimetres = "30 ".repeat(rng.below(15)) + "29.9 ".repeat(rng.between(1, 15))
    fixtures.landing(date, centimetres, ground)
  })
}

test "the three figures agree with a plain model" (seed: Int) {
  var rng = random.new(seed)
  landings = scattered(edit rng, rng.between(10, 60))
  closed_on = ["2024-01-01", "2024-03-05"][rng.below(2)]
  expect agree(
    figures_of(landings, closed_on: closed_on),
    plain_figures(landings, day(closed_on), 50.0),
  )
}

test "with a day left out, they're those of a book that never had it, however few fish match" (
  seed: Int,
) {
  set_time_limit(120s)
  var rng = random.new(seed)
  landings = scattered(edit rng, rng.between(2, 40))
  closed_on = day(["2024-01-01", "2024-03-05"][rng.below(2)])
  found = of(wide_sample_of(landings), closed_on).without
  expect found.keys().sorted() == samples.days_of(landings).sorted()
  for left_out, figures in found {
    expect agree(figures, plain_figures(landings.filter(it => it.day != left_out), closed_on, 1.0))
  }
}
