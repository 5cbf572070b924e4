import ./bays { Spread, caught, drawn, nursery, steady }
import ./book { Book }

fn groups_in(made: Book, zone: Zone? = none) -> List<Group> {
  of(samples.draw(made, "Snapper", "Line") else panic("snapper are listed"), zone).groups
}

fn ends(group: Group) -> (Sighting, Sighting) { (group.first(), group.last()) }

test "three years of the same spread show no group" { expect groups_in(steady(1)).map(ends) == [] }

test "young fish among others are the only group" {
  expect groups_in(nursery(1)).map(ends)
    == [(Sighting { month: 0, length: 100 }, Sighting { month: 11, length: 210 })]
}

// Counts how many of the books from 1 to 20 pass a check.
fn out_of_twenty(check_book: fn(Int) -> Bool) -> Int {
  List.filled_by(20, index => index + 1).count(check_book)
}

test "a spread that never changes seldom shows a group, whatever its shape, species or zone" {
  set_time_limit(120s)
  (spread, adult_length) = (each(Spread.all), each(Length(300), Length(500), Length(1200)))
  zone = each(none, some(Zone.near), some(Zone.far))
  fooled = out_of_twenty(seed => {
    made = drawn(seed, 36, (edit rng, _) => spread.draw(edit rng), adult_length, ["Edge", "Point"])
    not groups_in(made, zone).is_empty()
  })

  expect fooled <= 2
}

test "one landing from a shoal of one size seldom makes a group" {
  set_time_limit(120s)
  fooled = out_of_twenty(number => {
    var made = steady(number)
    made.add_landing(caught(8 + number, 5, List.filled(60, Length(220 + 10 * (number % 12)))))
    not groups_in(made).is_empty()
  })

  expect fooled <= 2
}

// The young grow from 4 tenths of the adult length to 8 in a year, and are half of the catch. The
// flat spread and the small one lie right across their path.
test "young that grow up together are followed, whatever they're among" {
  set_time_limit(120s)
  (spread, adult_length) = (each(Spread.all), each(Length(300), Length(500), Length(1200)))
  young_at = List.filled_by(12, month => 4.0 + F64(month) / 3.0)
  followed = out_of_twenty(seed => {
    made = drawn(seed, 12, (edit rng, month) => {
      if rng.chance(0.5) { young_at[month] + 0.4 * rng.normal() } else { spread.draw(edit rng) }
    }, adult_length)

    groups_in(made).any(
      group => group.sightings.count(seen => {
        (10.0 * F64(seen.length) / F64(adult_length) - young_at[seen.month]).abs() < 1.0
      }) >= 6
    )
  })

  expect followed >= 18
}
