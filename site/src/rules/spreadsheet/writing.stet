// Writes a book's landings as a CSV file.
import csv
import time { Date }
import ../book { Book, Landing, Mark }
import ../lengths
import ./layout { Row, are_cells_of, are_rows_of, headings, row_of }
import ./reading { can_enter, parse_rows, split_into_rows }

// One of a book's landings, which is written as one row.
data Held { landing: Landing, mark: Mark? }

pub fn write(from: Book) -> Text {
  // The quotes, marks and separator are the csv library's work, which the proofs don't follow.
  tested claim split_into_rows(result) == rows_of(from)

  var writer = csv.Writer.for_people(',')
  for row in rows_of(from) { writer.write_row(row) }

  // Excel needs this mark to show accented letters.
  "\u{feff}{writer.take_text()}"
}

fn rows_of(from: Book) -> List<List<Text>> {
  claim result.size > 0 and result[0] == headings
  claim are_rows_of(result[1..], in_order(from).map(it => row_of(it.landing, it.mark)))

  [headings] + in_order(from).map(it => cells_of(it))
}

fn in_order(from: Book) -> List<Held> {
  claim is_permutation(result.map(it => row_of(it.landing, it.mark)), contents_of(from))

  marks = book.by_id(from.marks)
  all = from.landings.map((id, landing) => Held { landing, mark: marks.get(id) })
  prove all.map(it => row_of(it.landing, it.mark)) == contents_of(from)
  all.sorted_by(it => it.landing.day)
}

fn cells_of(held: Held) -> List<Text> {
  claim are_cells_of(result, row_of(held.landing, held.mark))

  it = held.landing
  ["{it.day}", it.species, it.ground, it.gear, lengths.list_in_cm(it.lengths), held.mark else ""]
}

// The rest of this file is for the claims. None of it runs.

// Each of a book's landings, with its mark.
spec fn contents_of(from: Book) -> [Row] {
  from.landings.map((id, landing) => row_of(landing, from.mark_of(id)))
}

// One book's rows give another that lists the same names every landing and mark, once and
// unchanged.
pub proof fn rows_read_back(from: Book, into: Book, today: Date) {
  require every _, landing in from.landings { can_enter(landing, into, today) }

  claim is_permutation(parse_rows(rows_of(from), into, today), contents_of(from))
}
