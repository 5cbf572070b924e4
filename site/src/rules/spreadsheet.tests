import unicode
import ./fixtures { landing, small_book }

const top_row = "Day;Species;Ground;Gear;Lengths_cm\n"

fn advice_for(text: Str) -> Text {
  into = small_book()
  _ = parse(text, into, fixtures.day("2022-01-01")) catch mistake { return mistake.advice }
  "It's fine."
}

fn read_back(written: Book) -> List<Row> {
  parse(write(written), written, fixtures.day("2022-01-01"))
}

test "landings read back as they were written, whatever their names" {
  name = each("Net, 2\" mesh", "=Spear", "Épervier; small")
  var written = small_book()
  written.list(name, :gear)
  written.add_landing(landing("2020-01-05", "20 21.5", gear: name))
  expect read_back(written) == written.landings.values().map(it => Row.unmarked(it))
}

test "two gears whose names differ only in their capitals are read back apart" {
  written = fixtures.book_with_two_nets()
  expect read_back(written) == written.landings.values().map(it => Row.unmarked(it))
}

test "a name with a line break in it doesn't mislead the reader about the separator" {
  var written = fixtures.book_of(List.filled(2, landing("2020-01-05", "20")))
  written.list("+", :species(300), was: "Snapper")
  written.list(";\n|", :ground(:near), was: "Edge")
  written.list(";", :gear, was: "Line")
  expect read_back(written) == written.landings.values().map(it => Row.unmarked(it))
}

test "cells may be separated by commas, semicolons, tabs or bars, and lines may end in any way" {
  file = "\u{feff}{top_row}2020-01-05;Snapper;Edge;Line;20 21.5\n"
    .replace(";", each(",", ";", "\t", "|"))
    .replace("\n", each("\n", "\r\n", "\r"))
  into = small_book()
  expect parse(file, into, fixtures.day("2022-01-01"))
    == [Row.unmarked(landing("2020-01-05", "20 21.5"))]
}

test "a row that's wrong is named" {
  expect advice_for("").starts_with("The first row has to be")
  expect advice_for("{top_row}2020-01-05;SNAPPER;edge;Line;20\n;;;;") == "It's fine."
  expect advice_for("{top_row}2020-01-05;Snapper") == "Row 2: It needs five cells."
  expect advice_for("{top_row}5/1/20;Snapper;Edge;Line;20")
    == "Row 2: Write the day as in 2026-03-31."
  expect advice_for("{top_row}2020-01-05;Snapper;Edge;Spear;20")
    .starts_with("Row 2: The book has no gear")
}

const six_headings = "day,species,ground,gear,lengths_cm,mark\n"

// Each row is a snapper by line, and is given from its lengths on.
fn rows_for(into: Book, ends: [Str]) -> List<Row> {
  lines =
    ends.map(end => if end.is_empty() { ",,,,,\n" } else { "2020-01-05,Snapper,Edge,Line,{end}\n" })
  parse(six_headings + lines.join(""), into, fixtures.day("2022-01-01"))
}

test "a mark is read from a sixth column, and only if the file has one" {
  expect rows_for(small_book(), ["20, m ", "20, ", "20"]).map(it => it.mark())
    == [some("m"), none, none]
  expect advice_for("{top_row}2020-01-05;Snapper;Edge;Line;20;5") == "Row 2: It needs five cells."
  expect advice_for("{six_headings}2020-01-05,Snapper,Edge,Line,20,m,n")
    == "Row 2: It needs six cells."
  expect advice_for("{six_headings},,,,,m") == "Row 2: Write the day as in 2026-03-31."
}

test "two rows with one mark refuse the file, even if the book knows that mark" {
  var into = small_book()
  if each(false, true) { into.add_landing(landing("2020-01-05", "20"), mark: "m") }
  expect rows_for(into, ["20,m", "20,n", "", each("20,m", "21,m")]) fails Mistake {
    advice: "Row 5: It has the same mark as row 2.",
  }
}

test "a row whose mark the book knows is skipped whatever it says, and is named if it differs" {
  var into = small_book()
  for mark in ["same", "corrected", "garbled"] {
    into.add_landing(landing("2020-01-05", "20"), mark: Mark.of(mark))
  }

  _ = into.remove_landing(into.add_landing(landing("2020-01-05", "20"), mark: "removed"))
  rows = rows_for(into, ["20,same", "", "21,corrected", "22,removed", "big,garbled", "20,new"])
  expect add_new(edit into, rows) == 1 and into.marked("new") == landing("2020-01-05", "20")
  expect differing(rows, into) == [4, 6]
  expect rows.filter(it => it.was_removed(into)).map(it => it.mark()) == [some("removed")]
}

test "a row without a mark is skipped for a marked landing, unless that has a row of its own" {
  var into = small_book()
  into.add_landing(landing("2020-01-05", "20"), mark: "m")
  expect add_new(edit into, rows_for(into, ["20,"])) == 0
  expect add_new(edit into, rows_for(into, ["20,", "20,m"])) == 1

  var empty = small_book()
  expect add_new(edit empty, rows_for(empty, ["20,m", "20,"])) == 2
}

test "only as many like landings are skipped as the book already has" {
  (one, other) = (landing("2020-01-05", "20"), landing("2020-01-05", "21"))
  expect not_yet_held([one, one, other], [one]) == [one, other]
}

// These are the characters that mean something to a CSV reader or a spreadsheet.
table Piece       | text: Str {
  word            | "Net"
  digits          | "07"
  accent          | "É"
  space           | " "
  comma           | ","
  semicolon       | ";"
  tab             | "\t"
  bar             | "|"
  quote           | "\""
  mark            | "'"
  equals          | "="
  minus           | "-"
  plus            | "+"
  at              | "@"
  line_feed       | "\n"
  carriage_return | "\r"
}

type Name = List<Piece> where 1 <= it.size <= 6
type Trips = List<(book.Day, List<lengths.Length>, Name?)> where it.size <= 25

test "a book with awkward names and marks reads back from its own file, which adds nothing to it" (
  names: (Name, Name, Name),
  trips: Trips,
) {
  [species, ground, gear] = [names.0, names.1, names.2].map(
    name => Text(unicode.trim(name.map(it => Text(it.text)).join("")))
  ) else panic("there are three")
  if species.is_empty() or ground.is_empty() or gear.is_empty() { return }
  var made = Book()
  made.list(species, :species(300))
  made.list(ground, :ground(:near))
  made.list(gear, :gear)
  var entered = List<Row>()
  for (day, more, pieces) in trips {
    mark = pieces.map(it => Mark.of(it.map(piece => Text(piece.text)).join(""))) else none
    if mark is some(it) and made.marks.has(it) { continue }
    caught = Landing { day, species, ground, gear, lengths: more + [205] }
    made.add_landing(caught, mark: mark)
    entered.push(if mark is some(it) { :marked(caught, it) } else { :unmarked(caught) })
  }

  offered = parse(write(made), made, fixtures.day("2100-12-31"))
  expect offered == entered.sorted_by(it => (it.landing() else panic("none is blank")).day)
  expect add_new(edit made, offered) == 0
}
