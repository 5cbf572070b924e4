import ./fixtures { landing, small_book }

const top_row = "Day;Species;Ground;Gear;Lengths_cm\n"

fn advice_for(text: Str) -> Text {
  into = small_book()
  _ = parse(text, into, fixtures.day("2022-01-01")) catch mistake { return mistake.advice }
  "It's fine."
}

test "landings read back as they were written, whatever their names" {
  name = each("Net, 2\" mesh", "=Spear", "Épervier; small")
  var written = small_book()
  written.list(name, :gear)
  written.add_landing(landing("2020-01-05", "20 21.5", gear: name))
  expect parse(write(written), written, fixtures.day("2022-01-01")) == written.landings.values()
}

test "two gears whose names differ only in their capitals are read back apart" {
  written = fixtures.book_with_two_nets()
  expect parse(write(written), written, fixtures.day("2022-01-01")) == written.landings.values()
}

test "a row that's wrong is named" {
  expect advice_for("").starts_with("The first row has to be")
  expect advice_for("{top_row}2020-01-05;SNAPPER;edge;Line;20\n;;;;") == "It's fine."
  expect advice_for("{top_row}2020-01-05;Snapper") == "Row 2: It needs five cells."
  expect advice_for("{top_row}5/1/20;Snapper;Edge;Line;20")
    == "Row 2: Write the day as in 2026-03-31."
  expect advice_for("{top_row}2020-01-05;Snapper;Edge;Spear;20")
    .starts_with("Row 2: The book has no gear")
}

test "only as many like landings are skipped as the book already has" {
  (one, other) = (landing("2020-01-05", "20"), landing("2020-01-05", "21"))
  expect not_yet_held([one, one, other], [one]) == [one, other]
}
