// Landings as CSV, with a row for each. That's how several phones' books are gathered into one.
import csv
import time { Date }
import ./book { Book, Kind, Landing }
import ./entry { Entry, Mistake }
import ./lengths

const headings: List<Text> = ["day", "species", "ground", "gear", "lengths_cm"]

pub fn write(from: Book) -> Text {
  var writer = csv.Writer.for_people(',')
  writer.write_row(headings)
  for it in from.landings.values().sorted_by(landing => landing.day) {
    writer.write_row(["{it.day}", it.species, it.ground, it.gear, lengths.list_in_cm(it.lengths)])
  }

  // Excel needs this mark to show accented letters.
  "\u{feff}{writer.take_text()}"
}

// Fails at the first row that the book couldn't take.
pub fn parse(text: Str, into: Book, today: Date) -> List<Landing> fails Mistake {
  separator = csv.guess_separator(text)
  rows = csv.rows(csv.repair(text, separator), separator) catch error {
    fail Mistake { advice: "{error}" }
  }

  if rows.is_empty() or rows[0].map(cell => cell.trim().lower_ascii()) != headings {
    fail Mistake { advice: "The first row has to be: {headings.join(", ")}." }
  }

  var found = List<Landing>()
  for index, row in rows {
    if index == 0 or row.all(cell => cell.is_blank()) { continue }
    landing = parse_row(row, into, today) catch mistake {
      fail Mistake { advice: "Row {index + 1}: {mistake.advice}" }
    }

    found.push(landing)
  }

  found
}

fn parse_row(row: [Text], into: Book, today: Date) -> Landing fails Mistake {
  [day, species, ground, gear, measured] = row else fail Mistake { advice: "It needs five cells." }
  typed = Entry {
    day: Date.parse(day.trim()) else fail Mistake { advice: "Write the day as in 2026-03-31." },
    species: listed_name(into, :species, species),
    ground: listed_name(into, :ground, ground),
    gear: listed_name(into, :gear, gear),
    lengths: measured,
  }

  typed.to_landing(today)
}

fn listed_name(into: Book, kind: Kind, cell: Str) -> Text fails Mistake {
  name = csv.unescape_formula(cell)
  into.spelling(kind, name)
    else fail Mistake { advice: book.Refusal.not_listed(kind, name).advice() }
}

// Leaves out one offered landing for each that's held and is exactly like it. So a file can be
// brought in twice without counting its fish twice.
pub fn not_yet_held(offered: [Landing], held: [Landing]) -> List<Landing> {
  var unmatched = Map<Landing, Int>(), fresh = List<Landing>()
  for landing in held { unmatched.get_or_insert(landing, 0) += 1 }
  for landing in offered {
    edit count = unmatched.get_or_insert(landing, 0)
    if count > 0 { count -= 1 } else { fresh.push(landing) }
  }

  fresh
}
