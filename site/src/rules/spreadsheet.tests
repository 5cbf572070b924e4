import unicode
import ./fixtures { landing, small_book }

const top_row = "Day;Species;Ground;Gear;Lengths_cm\n"

fn advice_for(text: Str) -> Text {
  into = small_book()
  _ = parse(text, into, fixtures.day("2022-01-01")) catch mistake { return mistake.advice }
  "It's fine."
}

test "landings read back as they were written, whatever their names" {
  name = each("Net, 2\" mesh", "=Spear", "Épervier; small")
  var written = small_book()
  written.list(name, :gear)
  written.add_landing(landing("2020-01-05", "20 21.5", gear: name))
  expect parse(write(written), written, fixtures.day("2022-01-01")) == written.landings.values()
}

test "two gears whose names differ only in their capitals are read back apart" {
  written = fixtures.book_with_two_nets()
  expect parse(write(written), written, fixtures.day("2022-01-01")) == written.landings.values()
}

test "a name with a line break in it doesn't mislead the reader about the separator" {
  var written = fixtures.book_of(List.filled(2, landing("2020-01-05", "20")))
  written.list("+", :species(300), was: "Snapper")
  written.list(";\n|", :ground(:near), was: "Edge")
  written.list(";", :gear, was: "Line")
  expect parse(write(written), written, fixtures.day("2022-01-01")) == written.landings.values()
}

test "cells may be separated by commas, semicolons, tabs or bars, and lines may end in any way" {
  file = "\u{feff}{top_row}2020-01-05;Snapper;Edge;Line;20 21.5\n"
    .replace(";", each(",", ";", "\t", "|"))
    .replace("\n", each("\n", "\r\n", "\r"))
  into = small_book()
  expect parse(file, into, fixtures.day("2022-01-01")) == [landing("2020-01-05", "20 21.5")]
}

test "a row that's wrong is named" {
  expect advice_for("").starts_with("The first row has to be")
  expect advice_for("{top_row}2020-01-05;SNAPPER;edge;Line;20\n;;;;") == "It's fine."
  expect advice_for("{top_row}2020-01-05;Snapper") == "Row 2: It needs five cells."
  expect advice_for("{top_row}5/1/20;Snapper;Edge;Line;20")
    == "Row 2: Write the day as in 2026-03-31."
  expect advice_for("{top_row}2020-01-05;Snapper;Edge;Spear;20")
    .starts_with("Row 2: The book has no gear")
}

test "only as many like landings are skipped as the book already has" {
  (one, other) = (landing("2020-01-05", "20"), landing("2020-01-05", "21"))
  expect not_yet_held([one, one, other], [one]) == [one, other]
}

// These are the characters that mean something to a CSV reader or a spreadsheet.
table Piece       | text: Str {
  word            | "Net"
  digits          | "07"
  accent          | "É"
  space           | " "
  comma           | ","
  semicolon       | ";"
  tab             | "\t"
  bar             | "|"
  quote           | "\""
  mark            | "'"
  equals          | "="
  minus           | "-"
  plus            | "+"
  at              | "@"
  line_feed       | "\n"
  carriage_return | "\r"
}

type Name = List<Piece> where 1 <= it.size <= 6
type Trips = List<(book.Day, List<lengths.Length>)> where it.size <= 25

test "a book with awkward names reads back from its own file, which adds nothing to it" (
  names: (Name, Name, Name),
  trips: Trips,
) {
  [species, ground, gear] = [names.0, names.1, names.2].map(
    name => Text(unicode.trim(name.map(it => Text(it.text)).join("")))
  ) else panic("there are three")
  if species.is_empty() or ground.is_empty() or gear.is_empty() { return }
  var made = Book()
  made.list(species, :species(300))
  made.list(ground, :ground(:near))
  made.list(gear, :gear)
  for (day, more) in trips {
    made.add_landing(Landing { day, species, ground, gear, lengths: more + [205] })
  }

  offered = parse(write(made), made, fixtures.day("2100-12-31"))
  expect offered == made.landings.values().sorted_by(it => it.day)
  expect add_new(edit made, offered) == 0
}
