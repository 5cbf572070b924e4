import ./fixtures { book_of, landing }

test "each species and gear is a sample of its own, and the largest comes first" {
  book = book_of([
    landing("2020-03-01", "20"),
    landing("2020-03-01", "11 12 13", gear: "Net"),
    landing("2020-03-02", "15", species: "Wrasse"),
    landing("2020-03-03", "31", ground: "Point"),
  ])
  found = all_in(book)
  expect found.map(it => "{it.species} {it.gear} {count_fish(it.landings)}")
    == ["Snapper Net 3", "Snapper Line 2", "Wrasse Line 1"]
  expect found[1].within(:far).landings == [landing("2020-03-03", "31", ground: "Point")]
  expect found[2].adult_length == 200
}
