// Landings as CSV, with a row for each. That's how several phones' books are gathered into one.
// This file has what writing, reading and merging agree on.
import time { Date }
import ../book { Book, Landing, Mark }
import ../lengths

pub const headings: List<Text> = ["day", "species", "ground", "gear", "lengths_cm", "mark"]

pub type Row =
  | blank
  | unmarked(Landing)
  | marked(Landing, Mark)
  // Its cells aren't a landing that the book could take, but the book knows its mark.
  | known(Mark)

pub fn row_of(take landing: Landing, take mark: Mark?) -> Row {
  claim result.landing() == landing and result.mark() == mark

  match take mark {
    some(it) => :marked(landing, it)
    none => :unmarked(landing)
  }
}

pub fn Row.landing(self) -> read Landing? {
  match self {
    :unmarked(landing) | :marked(landing, _) => landing
    :blank | :known(_) => none
  }
}

pub fn Row.mark(self) -> read Mark? {
  match self {
    :marked(_, mark) | :known(mark) => mark
    :blank | :unmarked(_) => none
  }
}

// The headings are row 1.
pub fn row_number(index: Int) -> Int { index + 2 }

// The rest of this file says what the claims mean. None of it runs.

pub spec fn are_cells_of(cells: [Text], row: Row) -> Bool {
  row.landing() is some(it)
    and cells.size == 6
    and Date.parse(cells[0].trim()) == it.day
    and not cells[0].is_blank()
    and cells[1] == it.species
    and cells[2] == it.ground
    and cells[3] == it.gear
    and cells[4] == lengths.written_list(it.lengths)
    and cells[5] == (row.mark() else "")
}

pub spec fn are_rows_of(lines: [List<Text>], rows: [Row]) -> Bool {
  lines.size == rows.size and every index, row in rows { are_cells_of(lines[index], row) }
}

// A row is only called known if the book does know its mark.
pub spec fn is_rightly_known(row: Row, into: Book) -> Bool {
  if row is :known(mark) { into.marks.has(mark) }
}

pub spec fn has_each_mark_once(rows: [Row]) -> Bool {
  every later in 0..rows.size {
    every earlier in 0..later {
      rows[later].mark() is none or rows[earlier].mark() != rows[later].mark()
    }
  }
}
