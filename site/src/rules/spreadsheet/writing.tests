import unicode
import ../fixtures { landing, small_book }
import ./merging { add_new }
import ./reading { parse }

fn read_back(written: Book) -> List<Row> {
  parse(write(written), written, fixtures.day("2022-01-01"))
}

test "landings read back as they were written, whatever their names" {
  name = each("Net, 2\" mesh", "=Spear", "Épervier; small")
  var written = small_book()
  written.list(name, :gear)
  written.add_landing(landing("2020-01-05", "20 21.5", gear: name))
  expect read_back(written) == written.landings.values().map(it => Row.unmarked(it))
}

test "two gears whose names differ only in their capitals are read back apart" {
  written = fixtures.book_with_two_nets()
  expect read_back(written) == written.landings.values().map(it => Row.unmarked(it))
}

test "a name with a line break in it doesn't mislead the reader about the separator" {
  var written = fixtures.book_of(List.filled(2, landing("2020-01-05", "20")))
  written.list("+", :species(300), was: "Snapper")
  written.list(";\n|", :ground(:near), was: "Edge")
  written.list(";", :gear, was: "Line")
  expect read_back(written) == written.landings.values().map(it => Row.unmarked(it))
}

// These are the characters that mean something to a CSV reader or a spreadsheet.
table Piece       | text: Str {
  word            | "Net"
  digits          | "07"
  accent          | "É"
  space           | " "
  comma           | ","
  semicolon       | ";"
  tab             | "\t"
  bar             | "|"
  quote           | "\""
  mark            | "'"
  equals          | "="
  minus           | "-"
  plus            | "+"
  at              | "@"
  line_feed       | "\n"
  carriage_return | "\r"
}

type Name = List<Piece> where 1 <= it.size <= 6
type Trips = List<(book.Day, List<lengths.Length>, Name?)> where it.size <= 25

test "a book with awkward names and marks reads back from its own file, which adds nothing to it" (
  names: (Name, Name, Name),
  trips: Trips,
) {
  [species, ground, gear] = [names.0, names.1, names.2].map(
    name => Text(unicode.trim(name.map(it => Text(it.text)).join("")))
  ) else panic("there are three")
  if species.is_empty() or ground.is_empty() or gear.is_empty() { return }
  var made = Book()
  made.list(species, :species(300))
  made.list(ground, :ground(:near))
  made.list(gear, :gear)
  var entered = List<Row>()
  for (day, more, pieces) in trips {
    mark = pieces.map(it => Mark.of(it.map(piece => Text(piece.text)).join(""))) else none
    if mark is some(it) and made.marks.has(it) { continue }
    caught = Landing { day, species, ground, gear, lengths: more + [205] }
    made.add_landing(caught, mark: mark)
    entered.push(if mark is some(it) { :marked(caught, it) } else { :unmarked(caught) })
  }

  offered = parse(write(made), made, fixtures.day("2100-12-31"))
  expect offered == entered.sorted_by(it => (it.landing() else panic("none is blank")).day)
  expect add_new(edit made, offered) == 0
}
