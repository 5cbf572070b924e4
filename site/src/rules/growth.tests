import ./bays { nursery, steady }
import ./book { Book }

fn groups_in(made: Book, zone: Zone? = none) -> List<Group> {
  of(samples.draw(made, "Snapper", "Line") else panic("snapper are listed"), zone).groups
}

fn ends(group: Group) -> (Sighting, Sighting) { (group.first(), group.last()) }

test "three years of the same spread show no group" { expect groups_in(steady(1)).map(ends) == [] }

test "young fish among others are the only group" {
  expect groups_in(nursery(1)).map(ends)
    == [(Sighting { month: 0, length: 100 }, Sighting { month: 11, length: 210 })]
}
