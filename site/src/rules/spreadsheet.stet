// Landings as CSV, with a row for each. That's how several phones' books are gathered into one.
import csv
import time { Date }
import ./book { Book, Kind, Landing, Mark }
import ./entry { Entry, Mistake }
import ./lengths

const headings: List<Text> = ["day", "species", "ground", "gear", "lengths_cm", "mark"]

pub type Row =
  | blank
  | unmarked(Landing)
  | marked(Landing, Mark)
  // Its cells aren't a landing that the book could take, but the book knows its mark.
  | known(Mark)

fn row_of(take landing: Landing, take mark: Mark?) -> Row {
  claim result.landing() == landing and result.mark() == mark

  match take mark {
    some(it) => :marked(landing, it)
    none => :unmarked(landing)
  }
}

pub fn Row.landing(self) -> read Landing? {
  match self {
    :unmarked(landing) | :marked(landing, _) => landing
    :blank | :known(_) => none
  }
}

pub fn Row.mark(self) -> read Mark? {
  match self {
    :marked(_, mark) | :known(mark) => mark
    :blank | :unmarked(_) => none
  }
}

// One of a book's landings, which is written as one row.
data Held { landing: Landing, mark: Mark? }

pub fn write(from: Book) -> Text {
  // The quotes, marks and separator are the csv library's work, which the proofs don't follow.
  tested claim split_into_rows(result) == rows_of(from)

  var writer = csv.Writer.for_people(',')
  for row in rows_of(from) { writer.write_row(row) }

  // Excel needs this mark to show accented letters.
  "\u{feff}{writer.take_text()}"
}

fn rows_of(from: Book) -> List<List<Text>> {
  claim result.size > 0 and result[0] == headings
  claim are_rows_of(result[1..], in_order(from).map(it => row_of(it.landing, it.mark)))

  [headings] + in_order(from).map(it => cells_of(it))
}

fn in_order(from: Book) -> List<Held> {
  claim is_permutation(result.map(it => row_of(it.landing, it.mark)), contents_of(from))

  marks = book.by_id(from.marks)
  all = from.landings.map((id, landing) => Held { landing, mark: marks.get(id) })
  prove all.map(it => row_of(it.landing, it.mark)) == contents_of(from)
  all.sorted_by(it => it.landing.day)
}

// Each of a book's landings, with its mark.
spec fn contents_of(from: Book) -> [Row] {
  from.landings.map((id, landing) => row_of(landing, from.mark_of(id)))
}

fn cells_of(held: Held) -> List<Text> {
  claim are_cells_of(result, row_of(held.landing, held.mark))

  it = held.landing
  ["{it.day}", it.species, it.ground, it.gear, lengths.list_in_cm(it.lengths), held.mark else ""]
}

spec fn are_cells_of(cells: [Text], row: Row) -> Bool {
  row.landing() is some(it)
    and cells.size == 6
    and Date.parse(cells[0].trim()) == it.day
    and not cells[0].is_blank()
    and cells[1] == it.species
    and cells[2] == it.ground
    and cells[3] == it.gear
    and cells[4] == lengths.written_list(it.lengths)
    and cells[5] == (row.mark() else "")
}

spec fn are_rows_of(lines: [List<Text>], rows: [Row]) -> Bool {
  lines.size == rows.size and every index, row in rows { are_cells_of(lines[index], row) }
}

// The landing could be typed into this book today.
spec fn can_enter(landing: Landing, into: Book, today: Date) -> Bool {
  into.can_take(landing)
    and landing.day <= today
    and landing.species != ""
    and landing.ground != ""
    and landing.gear != ""
}

spec fn can_enter_all(rows: [Row], into: Book, today: Date) -> Bool {
  every row in rows {
    if row.landing() is some(landing) { can_enter(landing, into, today) }
  }
}

// A row is only called known if the book does know its mark.
spec fn is_rightly_known(row: Row, into: Book) -> Bool {
  if row is :known(mark) { into.marks.has(mark) }
}

spec fn has_each_mark_once(rows: [Row]) -> Bool {
  every later in 0..rows.size {
    every earlier in 0..later {
      rows[later].mark() is none or rows[earlier].mark() != rows[later].mark()
    }
  }
}

// One book's rows give another that lists the same names every landing and mark, once and
// unchanged.
pub proof fn rows_read_back(from: Book, into: Book, today: Date) {
  require every _, landing in from.landings { can_enter(landing, into, today) }

  claim is_permutation(parse_rows(rows_of(from), into, today), contents_of(from))
}

// The headings are row 1.
fn row_number(index: Int) -> Int { index + 2 }

// Fails at the first row that the book couldn't take, or else at one that repeats a mark.
pub fn parse(text: Str, into: Book, today: Date) -> List<Row> fails Mistake {
  claim if succeeds {
    can_enter_all(result, into, today) and has_each_mark_once(result)
  }

  claim if succeeds {
    every row in result { is_rightly_known(row, into) }
  }

  rows = parse_rows(split_into_rows(text), into, today)
  check_marks(rows)
  rows
}

fn check_marks(rows: [Row]) fails Mistake {
  claim succeeds == has_each_mark_once(rows)

  var seen = Map<Mark, Int>()
  for index, row in rows {
    invariant every mark, earlier in seen { 0 <= earlier < index and rows[earlier].mark() == mark }
    invariant every earlier in 0..index {
      if rows[earlier].mark() is some(mark) { seen.has(mark) }
    }

    invariant has_each_mark_once(rows[..index])

    mark = row.mark() else continue
    if seen.get(mark) is some(earlier) {
      fail Mistake {
        advice: "Row {row_number(index)}: It has the same mark as row {row_number(earlier)}.",
      }
    }

    seen[mark] = index
  }
}

fn split_into_rows(text: Str) -> List<List<Text>> fails Mistake {
  separator = separator_of(text)
  rows = csv.rows(csv.repair(text, separator), separator) catch error {
    fail Mistake { advice: "{error}" }
  }

  rows.map(row => row.map(cell => csv.unescape_formula(cell)))
}

// The headings come first, and have no punctuation but the separator. A guess from the later rows
// could be misled by a name.
fn separator_of(text: Str) -> csv.Separator {
  csv.Separator(text.bytes.first_where(c => c is ',' | ';' | '\t' | '|') else ',')
}

fn parse_rows(lines: [List<Text>], into: Book, today: Date) -> List<Row> fails Mistake {
  claim if succeeds { can_enter_all(result, into, today) }
  claim if succeeds {
    every row in result { is_rightly_known(row, into) }
  }

  claim every rows: List<Row> {
    if lines.size > 0
        and lines[0] == headings
        and are_rows_of(lines[1..], rows)
        and can_enter_all(rows, into, today) {
      succeeds and result == rows
    }
  }

  // A file from before there were marks has one column fewer.
  top = if lines.is_empty() { [] } else { lines[0].map(cell => cell.trim().lower_ascii()) }
  if top != headings and top != headings[..5] {
    fail Mistake { advice: "The first row has to be: {headings.join(", ")}." }
  }

  var found = List<Row>()
  for index, cells in lines[1..] {
    invariant every rows: List<Row> {
      if top == headings and are_rows_of(lines[1..], rows) and can_enter_all(rows, into, today) {
        found == rows[..index]
      }
    }

    row = parse_row(cells, top == headings, into, today) catch mistake {
      fail Mistake { advice: "Row {row_number(index)}: {mistake.advice}" }
    }

    found.push(row)
  }

  found
}

fn parse_row(cells: [Text], has_marks: Bool, into: Book, today: Date) -> Row fails Mistake {
  claim if succeeds and result.landing() is some(landing) { can_enter(landing, into, today) }
  claim if succeeds { is_rightly_known(result, into) }
  claim every row: Row {
    if has_marks
        and are_cells_of(cells, row)
        and row.landing() is some(it)
        and can_enter(it, into, today) {
      succeeds and result == row
    }
  }

  if cells.all(cell => cell.is_blank()) { return :blank }
  if cells.size != 5 and not (has_marks and cells.size == 6) {
    fail Mistake { advice: "It needs {if has_marks { "six" } else { "five" }} cells." }
  }

  mark = if cells.size == 6 { Mark.of(cells[5].trim()) } else { none }
  landing = parse_landing(cells, into, today) catch mistake {
    // The row will be skipped, so it doesn't matter if the book has since renamed its gear.
    if mark is some(it) and into.marks.has(it) { return :known(it) }
    fail mistake
  }

  row_of(landing, mark)
}

fn parse_landing(cells: [Text], into: Book, today: Date) -> Landing fails Mistake {
  require cells.size >= 5

  claim if succeeds { can_enter(result, into, today) }
  claim every row: Row {
    if are_cells_of(cells, row) and row.landing() is some(it) and can_enter(it, into, today) {
      succeeds and result == row.landing()
    }
  }

  typed = Entry {
    day: Date.parse(cells[0].trim())
      else fail Mistake { advice: "Write the day as in 2026-03-31." },
    species: listed_name(into, :species, cells[1]),
    ground: listed_name(into, :ground, cells[2]),
    gear: listed_name(into, :gear, cells[3]),
    lengths: cells[4],
  }

  typed.to_landing(today)
}

fn listed_name(into: Book, kind: Kind, name: Str) -> Text fails Mistake {
  into.spelling(kind, name)
    else fail Mistake { advice: book.Refusal.not_listed(kind, name).advice() }
}

// Adds the landings that the book doesn't have yet, and returns how many that was.
pub fn add_new(edit into: Book, rows: [Row]) -> ignorable Int {
  spec before = (old into.landings).values()

  // A file that `parse` has passed is taken whole.
  claim if can_take_all(old into, rows) { succeeds }
  claim is_kept(old into, into)
  claim if succeeds { has_added_marked(old into, into, rows) }
  claim if succeeds { result == into.landings.size - before.size }

  // A row whose mark the book knows adds nothing.
  claim if succeeds and knows_marks(old into, rows) { result <= unmarked(rows).size }

  // If the file has no marks, the book ends up with as many of a landing as it had, or as the file
  // has if that's more.
  claim if succeeds and every row in rows { row.mark() is none } {
    every landing: Landing {
      into.landings.values().count_of(landing)
        == max(before.count_of(landing), unmarked(rows).count_of(landing))
    }
  }

  claim if has_it_all(old into, rows) { identical(into, old into) }
  claim if succeeds { has_it_all(into, rows) }

  held = into.landings.size
  add_marked(edit into, rows)
  ids_with_rows = ids_marked_in(rows, into.marks)
  prove if every row in rows { row.mark() is none } {
    ids_with_rows.is_empty() and identical(into, old into)
  }

  add_unmarked(edit into, unmarked(rows), ids_with_rows)
  into.landings.size - held
}

spec fn can_take_all(into: Book, rows: [Row]) -> Bool {
  every row in rows {
    is_rightly_known(row, into) and if row.landing() is some(landing) { into.can_take(landing) }
  }
}

// No landing has changed or gone, and no marked one that was removed has come back.
spec fn is_kept(was: Book, now: Book) -> Bool {
  now.is_set_up_as(was)
    and (every id, landing in was.landings { now.landings.get(id) == landing })
    and every mark, id in was.marks {
      now.marks.get(mark) == id and now.landings.get(id) == was.landings.get(id)
    }
}

// Each row with a mark that the book didn't know is now in it, with that mark.
spec fn has_added_marked(was: Book, now: Book, rows: [Row]) -> Bool {
  if has_each_mark_once(rows) {
    every row in rows {
      if row.mark() is some(mark) and not was.marks.has(mark) {
        now.marks.has(mark) and now.marked(mark) == row.landing()
      }
    }
  }
}

spec fn knows_marks(into: Book, rows: [Row]) -> Bool {
  every row in rows {
    if row.mark() is some(mark) { into.marks.has(mark) }
  }
}

spec fn has_it_all(into: Book, rows: [Row]) -> Bool {
  knows_marks(into, rows) and every landing: Landing {
    landings_except(into, ids_marked_in(rows, into.marks)).count_of(landing)
      >= unmarked(rows).count_of(landing)
  }
}

fn landings_except(from: Book, ids: Set<Int>) -> List<Landing> {
  claim if ids.is_empty() { identical(result, from.landings.values()) }

  from.landings.entry_list().filter(it => not ids.has(it.key)).map(it => it.value)
}

fn unmarked(rows: [Row]) -> List<Landing> {
  rows.filter_map(row => if row is :unmarked(landing) { landing } else { none })
}

fn ids_marked_in(rows: [Row], marks: Map<Mark, Int>) -> Set<Int> {
  claim every id in result {
    any row in rows { row.mark() is some(mark) and marks.get(mark) == id }
  }

  Set.of(rows.filter_map(row => marks.get(try row.mark())))
}

fn add_marked(edit into: Book, rows: [Row]) {
  claim if can_take_all(old into, rows) { succeeds }
  claim is_kept(old into, into)
  claim if succeeds {
    knows_marks(into, rows) and has_added_marked(old into, into, rows)
  }

  claim if knows_marks(old into, rows) { succeeds and identical(into, old into) }

  for index, row in rows {
    invariant every mark, _ in into.marks {
      (old into.marks).has(mark) or any earlier in 0..index { rows[earlier].mark() == mark }
    }

    invariant if has_each_mark_once(rows) {
      every done in rows[..index] {
        if done.mark() is some(mark) and not (old into.marks).has(mark) {
          into.marks.has(mark) and into.marked(mark) == done.landing()
        }
      }
    }

    mark = row.mark() else continue
    if into.marks.has(mark) { continue }
    into.add_landing(row.landing() else fail book.Refusal.landing_gone, mark: mark)
  }
}

// The landings in `ids_with_rows` have rows of their own, so none of them can also stand for an
// offered one.
fn add_unmarked(edit into: Book, offered: [Landing], ids_with_rows: Set<Int>) {
  proved require every id in ids_with_rows {
    any _, marked in into.marks { marked == id }
  }

  claim succeeds == every landing in offered { (old into).can_take(landing) }
  claim is_kept(old into, into) and identical(into.marks, old into.marks)
  claim into.landings.size <= (old into.landings).size + offered.size
  claim if succeeds {
    every landing: Landing {
      landings_except(into, ids_with_rows).count_of(landing) == max(
        landings_except(old into, ids_with_rows).count_of(landing),
        offered.count_of(landing),
      )
    }
  }

  claim if every landing: Landing {
    landings_except(old into, ids_with_rows).count_of(landing) >= offered.count_of(landing)
  } {
    identical(into, old into)
  }

  held = landings_except(into, ids_with_rows)
  fresh = not_yet_held(offered, held)
  prove every landing in held { into.can_take(landing) }
  prove every landing in offered { held.has(landing) or fresh.has(landing) }
  for index, landing in fresh {
    invariant is_kept(old into, into) and identical(into.marks, old into.marks)
    invariant every added in fresh[..index] { (old into).can_take(added) }
    invariant into.landings.size == (old into.landings).size + index
    invariant identical(
      landings_except(into, ids_with_rows),
      landings_except(old into, ids_with_rows) + fresh[..index],
    )

    into.add_landing(landing)
  }
}

// This is only here for its claim: a file that's brought in again adds nothing.
pub fn is_counted_once(start: Book, rows: [Row]) -> ProofOnly<Bool> {
  claim if succeeds { result }

  var into = start
  add_new(edit into, rows)
  spec once = into
  added = add_new(edit into, rows)
  proof_only(added == 0 and identical(into, once))
}

// The numbers of the rows that don't say what the book's landing with their mark does.
pub fn differing(rows: [Row], from: Book) -> List<Int> {
  claim every number: Int {
    result.has(number)
      == (2 <= number < rows.size + 2
        and rows[number - 2].mark() is some(mark)
        and from.marked(mark) is some(held)
        and rows[number - 2].landing() != held)
  }

  var numbers = List<Int>()
  for index, row in rows {
    held = from.marked(row.mark() else continue) else continue
    if row.landing() != held { numbers.push(row_number(index)) }
  }

  numbers
}

pub fn Row.was_removed(self, from: Book) -> Bool {
  @mark() is some(mark) and from.marks.has(mark) and from.marked(mark) is none
}

// Leaves out one offered landing for each that's held and is exactly like it.
fn not_yet_held(offered: [Landing], held: [Landing]) -> List<Landing> {
  claim result.size <= offered.size
  claim every landing: Landing {
    result.count_of(landing) == max(0, offered.count_of(landing) - held.count_of(landing))
  }

  var unmatched = Map<Landing, Int>(), fresh = List<Landing>()
  for index, landing in held {
    invariant every it: Landing { (unmatched.get(it) else 0) == held[..index].count_of(it) }

    unmatched.get_or_insert(landing, 0) += 1
  }

  for index, landing in offered {
    invariant every it: Landing {
      (unmatched.get(it) else 0) == max(0, held.count_of(it) - offered[..index].count_of(it))
        and fresh.count_of(it) == max(0, offered[..index].count_of(it) - held.count_of(it))
    }

    edit count = unmatched.get_or_insert(landing, 0)
    if count > 0 { count -= 1 } else { fresh.push(landing) }
  }

  fresh
}
