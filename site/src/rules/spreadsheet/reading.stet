// Reads a CSV file's rows for a book, or says which one is wrong. It changes nothing in the book.
import csv
import time { Date }
import ../book { Book, Kind, Landing, Mark }
import ../entry { Entry, Mistake }
import ./layout {
  Row, are_cells_of, are_rows_of, has_each_mark_once, headings, is_rightly_known, row_number,
  row_of,
}

// Fails at the first row that the book couldn't take, or else at one that repeats a mark.
pub fn parse(text: Str, into: Book, today: Date) -> List<Row> fails Mistake {
  claim if succeeds {
    can_enter_all(result, into, today) and has_each_mark_once(result)
  }

  claim if succeeds {
    every row in result { is_rightly_known(row, into) }
  }

  rows = parse_rows(split_into_rows(text), into, today)
  check_marks(rows)
  rows
}

pub fn split_into_rows(text: Str) -> List<List<Text>> fails Mistake {
  separator = separator_of(text)
  rows = csv.rows(csv.repair(text, separator), separator) catch error {
    fail Mistake { advice: "{error}" }
  }

  rows.map(row => row.map(cell => csv.unescape_formula(cell)))
}

// The headings come first, and have no punctuation but the separator. A guess from the later rows
// could be misled by a name.
fn separator_of(text: Str) -> csv.Separator {
  csv.Separator(text.bytes.first_where(c => c is ',' | ';' | '\t' | '|') else ',')
}

pub fn parse_rows(lines: [List<Text>], into: Book, today: Date) -> List<Row> fails Mistake {
  claim if succeeds { can_enter_all(result, into, today) }
  claim if succeeds {
    every row in result { is_rightly_known(row, into) }
  }

  claim every rows: List<Row> {
    if lines.size > 0
        and lines[0] == headings
        and are_rows_of(lines[1..], rows)
        and can_enter_all(rows, into, today) {
      succeeds and result == rows
    }
  }

  // A file from before there were marks has one column fewer.
  top = if lines.is_empty() { [] } else { lines[0].map(cell => cell.trim().lower_ascii()) }
  if top != headings and top != headings[..5] {
    fail Mistake { advice: "The first row has to be: {headings.join(", ")}." }
  }

  var found = List<Row>()
  for index, cells in lines[1..] {
    invariant every rows: List<Row> {
      if top == headings and are_rows_of(lines[1..], rows) and can_enter_all(rows, into, today) {
        found == rows[..index]
      }
    }

    row = parse_row(cells, top == headings, into, today) catch mistake {
      fail Mistake { advice: "Row {row_number(index)}: {mistake.advice}" }
    }

    found.push(row)
  }

  found
}

fn parse_row(cells: [Text], has_marks: Bool, into: Book, today: Date) -> Row fails Mistake {
  claim if succeeds and result.landing() is some(landing) { can_enter(landing, into, today) }
  claim if succeeds { is_rightly_known(result, into) }
  claim every row: Row {
    if has_marks
        and are_cells_of(cells, row)
        and row.landing() is some(it)
        and can_enter(it, into, today) {
      succeeds and result == row
    }
  }

  if cells.all(cell => cell.is_blank()) { return :blank }
  if cells.size != 5 and not (has_marks and cells.size == 6) {
    fail Mistake { advice: "It needs {if has_marks { "six" } else { "five" }} cells." }
  }

  mark = if cells.size == 6 { Mark.of(cells[5].trim()) } else { none }
  landing = parse_landing(cells, into, today) catch mistake {
    // The row will be skipped, so it doesn't matter if the book has since renamed its gear.
    if mark is some(it) and into.marks.has(it) { return :known(it) }
    fail mistake
  }

  row_of(landing, mark)
}

fn parse_landing(cells: [Text], into: Book, today: Date) -> Landing fails Mistake {
  require cells.size >= 5

  claim if succeeds { can_enter(result, into, today) }
  claim every row: Row {
    if are_cells_of(cells, row) and row.landing() is some(it) and can_enter(it, into, today) {
      succeeds and result == row.landing()
    }
  }

  typed = Entry {
    day: Date.parse(cells[0].trim())
      else fail Mistake { advice: "Write the day as in 2026-03-31." },
    species: listed_name(into, :species, cells[1]),
    ground: listed_name(into, :ground, cells[2]),
    gear: listed_name(into, :gear, cells[3]),
    lengths: cells[4],
  }

  typed.to_landing(today)
}

fn listed_name(into: Book, kind: Kind, name: Str) -> Text fails Mistake {
  into.spelling(kind, name)
    else fail Mistake { advice: book.Refusal.not_listed(kind, name).advice() }
}

fn check_marks(rows: [Row]) fails Mistake {
  claim succeeds == has_each_mark_once(rows)

  var seen = Map<Mark, Int>()
  for index, row in rows {
    invariant every mark, earlier in seen { 0 <= earlier < index and rows[earlier].mark() == mark }
    invariant every earlier in 0..index {
      if rows[earlier].mark() is some(mark) { seen.has(mark) }
    }

    mark = row.mark() else continue
    if seen.get(mark) is some(earlier) {
      fail Mistake {
        advice: "Row {row_number(index)}: It has the same mark as row {row_number(earlier)}.",
      }
    }

    seen[mark] = index
  }
}

// The rest of this file says what the claims mean. None of it runs.

// The landing could be typed into this book today.
pub spec fn can_enter(landing: Landing, into: Book, today: Date) -> Bool {
  into.can_take(landing)
    and landing.day <= today
    and landing.species != ""
    and landing.ground != ""
    and landing.gear != ""
}

spec fn can_enter_all(rows: [Row], into: Book, today: Date) -> Bool {
  every row in rows {
    if row.landing() is some(landing) { can_enter(landing, into, today) }
  }
}
