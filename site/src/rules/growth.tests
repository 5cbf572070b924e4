import random
import ./bays { Spread, any_shoal, caught, drawn, nursery, shoaling, steady }
import ./book { Book }
import ./fixtures { book_of, snapper_by_line }

fn groups_in(made: Book, zone: Zone? = none) -> List<Group> {
  of(snapper_by_line(made), zone).groups
}

fn ends(group: Group) -> (Sighting, Sighting) { (group.first(), group.last()) }

// Counts how many of the books from 1 to 20 pass a check.
fn out_of_twenty(check_book: fn(Int) -> Bool) -> Int {
  List.filled_by(20, index => index + 1).count(check_book)
}

test "three years of the same spread show no group" { expect groups_in(steady(1)).map(ends) == [] }

test "young fish among others are the only group" {
  expect groups_in(nursery(1)).map(ends)
    == [(Sighting { month: 0, length: 100 }, Sighting { month: 11, length: 210 })]
}

test "steady books seldom show a group, at 30, 40 or 60 fish a month" {
  days = each(3, 4, 6)
  expect out_of_twenty(number => not groups_in(steady(number, days: days)).is_empty()) <= 2
}

// A nursery's young are from 8 to 12 cm in January, and 1 cm longer in each later month.
fn is_the_young(group: Group) -> Bool {
  group.sightings.all(seen => (seen.length - 100 - 10 * seen.month).abs() <= 20)
}

test "every nursery book shows its young, and seldom anything else" {
  expect out_of_twenty(number => groups_in(nursery(number)).any(is_the_young)) == 20
  expect out_of_twenty(number => not groups_in(nursery(number)).all(is_the_young)) <= 2
}

test "half a year is enough to follow the young" {
  expect groups_in(nursery(1, months: 6)).map(ends)
    == [(Sighting { month: 0, length: 100 }, Sighting { month: 5, length: 150 })]
}

test "the order in which landings were entered doesn't change the groups" (seed: Int) {
  made = nursery(1 + seed.floor_mod(1000), months: 24)
  var landings = made.landings.values(), rng = random.new(seed)
  rng.shuffle(edit landings)
  expect groups_in(book_of(landings)) == groups_in(made)
}

test "a spread that never changes seldom shows a group, whatever its shape, species or zone" {
  set_time_limit(120s)
  (spread, adult_length) = (each(Spread.all), each(Length(300), Length(500), Length(1200)))
  zone = each(none, some(Zone.near), some(Zone.far))
  fooled = out_of_twenty(seed => {
    made = drawn(seed, 36, (edit rng, _) => spread.draw(edit rng), adult_length, ["Edge", "Point"])
    not groups_in(made, zone).is_empty()
  })

  expect fooled <= 2
}

test "one landing from a shoal of one size seldom makes a group" {
  set_time_limit(120s)
  fooled = out_of_twenty(number => {
    var made = steady(number)
    made.add_landing(caught(8 + number, 5, List.filled(60, Length(220 + 10 * (number % 12)))))
    not groups_in(made).is_empty()
  })

  expect fooled <= 2
}

test "three years of shoals, whose sizes have nothing to do with the month, show no group" {
  expect groups_in(shoaling(1, 36, any_shoal)).map(ends) == []
}

test "a bay of shoals seldom shows a group, however close they are and however they're measured" {
  set_time_limit(120s)
  ((days, fish), scatter) = (each((2, 20), (4, 10), (8, 5), (6, 30)), each(10.0, 30.0))
  fooled = out_of_twenty(seed => {
    not groups_in(shoaling(seed, 36, any_shoal, days: days, fish: fish, scatter: scatter))
      .is_empty()
  })

  expect fooled <= 2
}

test "a shoal counts for no more if it's entered a fish at a time" {
  singly = shoaling(1, 36, any_shoal).landings
    .values()
    .flat_map(landing => landing.lengths.map(length => Landing { ..landing, lengths: [length] }))
  expect groups_in(book_of(singly)).map(ends) == []
}

// Two days in three meet the young, who grow by 1.5 cm a month.
test "young that grow up together are followed, though they keep to their own shoals" {
  followed = out_of_twenty(seed => {
    made = shoaling(seed, 12, (edit rng, month) => {
      if rng.chance(2.0 / 3.0) { 80.0 + 15.0 * F64(month) } else { any_shoal(edit rng, month) }
    }, days: 6)

    groups_in(made).any(
      group => group.sightings.count(seen => (seen.length - 80 - 15 * seen.month).abs() <= 20) >= 8
    )
  })

  expect followed >= 18
}

// Four landings of these lengths in each of these months.
fn unchanging(centimetres: Str, when: [Int]) -> List<Landing> {
  measured = lengths.parse_list(centimetres)
  when.flat_map(month => [1, 2, 3, 4].map(date => caught(month, date, measured)))
}

test "three months at one length, and then one landing of longer fish, aren't growth" {
  before = unchanging("27 28 28 28 28 28 28 28 28 29", [0, 1, 2]) + [caught(5, 1, [280])]
  longer = caught(5, 2, List.filled(40, Length(315)))
  expect groups_in(book_of(before + [longer])).map(ends) == []
}

// The stray fish gives the landing's month its second day.
test "where every month is the same, no one landing makes a group, whenever it comes" {
  set_time_limit(120s)
  usual = each("28 ".repeat(10), "26 27 27 28 28 28 28 29 29 30", "20 20 20 21 21 27 28 28 28 29")
  when: List<Int> = each([3, 4, 5], [3, 5, 6], [3, 4, 5, 6])
  fish = each(30, 200)
  for month in 0..10 {
    before = unchanging(usual, when) + [caught(month, 5, [280])]
    for length in 160..=340 by 5 {
      shoal = caught(month, 6, List.filled(fish, Length(length)))
      expect groups_in(book_of(before + [shoal])).map(ends) == []
    }
  }
}

// The fish are a class longer in some months than in others, which luck can't explain.
test "nor does one where the fish go up and down without growing" {
  set_time_limit(120s)
  var rng = random.new(1), fooled = 0
  for _ in 0..300 {
    months = rng.between(3, 8)
    var landings = List<Landing>()
    for month in 3..3 + months {
      usual = ["26 26 27 27 27 27 27 27 28 28", "27 27 28 28 28 28 28 28 29 29"][rng.below(2)]
      landings.append(unchanging(usual, [month]))
    }

    (month, length) = (rng.between(0, months + 5), Length(10 * rng.between(20, 36)))
    landings.push(caught(month, 5, [120]))
    landings.push(caught(month, 6, List.filled(rng.between(29, 100), length)))
    if not groups_in(book_of(landings)).is_empty() { fooled += 1 }
  }

  expect fooled == 0
}

// The young grow from 4 tenths of the adult length to 8 in a year, and are half of the catch. The
// flat spread and the small one lie right across their path.
test "young that grow up together are followed, whatever they're among" {
  set_time_limit(120s)
  (spread, adult_length) = (each(Spread.all), each(Length(300), Length(500), Length(1200)))
  young_at = List.filled_by(12, month => 4.0 + F64(month) / 3.0)
  followed = out_of_twenty(seed => {
    made = drawn(seed, 12, (edit rng, month) => {
      if rng.chance(0.5) { young_at[month] + 0.4 * rng.normal() } else { spread.draw(edit rng) }
    }, adult_length)

    groups_in(made).any(
      group => group.sightings.count(seen => {
        (10.0 * F64(seen.length) / F64(adult_length) - young_at[seen.month]).abs() < 1.0
      }) >= 6
    )
  })

  expect followed >= 18
}

// Most of these chains go on among the older fish for five more years, without growing.
test "young are still followed if they end up in a hump that stays put" {
  followed = out_of_twenty(seed => {
    made = drawn(seed, 72, (edit rng, month) => {
      is_young = month < 12 and rng.chance(0.5)
      if is_young { 4.0 + F64(month) / 2.0 + 0.4 * rng.normal() } else { 10.0 + 0.6 * rng.normal() }
    })

    groups_in(made).any(group => group.first().length < 150 and group.last().length > 270)
  })

  expect followed == 20
}
