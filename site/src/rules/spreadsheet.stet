// Landings as CSV, with a row for each. That's how several phones' books are gathered into one.
import csv
import time { Date }
import ./book { Book, Kind, Landing }
import ./entry { Entry, Mistake }
import ./lengths

const headings: List<Text> = ["day", "species", "ground", "gear", "lengths_cm"]

pub fn write(from: Book) -> Text {
  // The quotes, marks and separator are the csv library's work, which the proofs don't follow.
  tested claim split_into_rows(result) == rows_of(from)

  var writer = csv.Writer.for_people(',')
  for row in rows_of(from) { writer.write_row(row) }

  // Excel needs this mark to show accented letters.
  "\u{feff}{writer.take_text()}"
}

fn rows_of(from: Book) -> List<List<Text>> {
  claim result.size > 0 and result[0] == headings
  claim are_rows_of(result[1..], in_order(from))

  [headings] + in_order(from).map(it => row_of(it))
}

fn in_order(from: Book) -> List<Landing> {
  claim is_permutation(result, from.landings.values())

  from.landings.values().sorted_by(landing => landing.day)
}

fn row_of(it: Landing) -> List<Text> {
  claim is_row_of(result, it)

  ["{it.day}", it.species, it.ground, it.gear, lengths.list_in_cm(it.lengths)]
}

spec fn is_row_of(row: [Text], it: Landing) -> Bool {
  row.size == 5
    and Date.parse(row[0].trim()) == it.day
    and not row[0].is_blank()
    and row[1] == it.species
    and row[2] == it.ground
    and row[3] == it.gear
    and row[4] == lengths.written_list(it.lengths)
}

spec fn are_rows_of(rows: [List<Text>], landings: [Landing]) -> Bool {
  rows.size == landings.size
    and every index, landing in landings { is_row_of(rows[index], landing) }
}

// The landing could be typed into this book today.
spec fn can_enter(landing: Landing, into: Book, today: Date) -> Bool {
  into.can_take(landing)
    and landing.day <= today
    and landing.species != ""
    and landing.ground != ""
    and landing.gear != ""
}

// One book's rows give another that lists the same names every landing, once and unchanged.
pub proof fn rows_read_back(from: Book, into: Book, today: Date) {
  require every _, landing in from.landings { can_enter(landing, into, today) }

  claim is_permutation(parse_rows(rows_of(from), into, today), from.landings.values())
}

// Fails at the first row that the book couldn't take.
pub fn parse(text: Str, into: Book, today: Date) -> List<Landing> fails Mistake {
  claim if succeeds {
    every landing in result { can_enter(landing, into, today) }
  }

  parse_rows(split_into_rows(text), into, today)
}

fn split_into_rows(text: Str) -> List<List<Text>> fails Mistake {
  separator = separator_of(text)
  rows = csv.rows(csv.repair(text, separator), separator) catch error {
    fail Mistake { advice: "{error}" }
  }

  rows.map(row => row.map(cell => csv.unescape_formula(cell)))
}

// The headings come first, and have no punctuation but the separator. A guess from the later rows
// could be misled by a name.
fn separator_of(text: Str) -> csv.Separator {
  csv.Separator(text.bytes.first_where(c => c is ',' | ';' | '\t' | '|') else ',')
}

fn parse_rows(rows: [List<Text>], into: Book, today: Date) -> List<Landing> fails Mistake {
  claim if succeeds {
    every landing in result { can_enter(landing, into, today) }
  }

  claim every landings: List<Landing> {
    if rows.size > 0
        and rows[0] == headings
        and are_rows_of(rows[1..], landings)
        and every landing in landings { can_enter(landing, into, today) } {
      succeeds and result == landings
    }
  }

  if rows.is_empty() or rows[0].map(cell => cell.trim().lower_ascii()) != headings {
    fail Mistake { advice: "The first row has to be: {headings.join(", ")}." }
  }

  var found = List<Landing>()
  for index, row in rows[1..] {
    invariant every landings: List<Landing> {
      if are_rows_of(rows[1..], landings)
          and every landing in landings { can_enter(landing, into, today) } {
        found == landings[..index]
      }
    }

    if row.all(cell => cell.is_blank()) { continue }
    landing = parse_row(row, into, today) catch mistake {
      fail Mistake { advice: "Row {index + 2}: {mistake.advice}" }
    }

    found.push(landing)
  }

  found
}

fn parse_row(row: [Text], into: Book, today: Date) -> Landing fails Mistake {
  claim if succeeds { can_enter(result, into, today) }
  claim every landing: Landing {
    if is_row_of(row, landing) and can_enter(landing, into, today) {
      succeeds and result == landing
    }
  }

  [day, species, ground, gear, measured] = row else fail Mistake { advice: "It needs five cells." }
  typed = Entry {
    day: Date.parse(day.trim()) else fail Mistake { advice: "Write the day as in 2026-03-31." },
    species: listed_name(into, :species, species),
    ground: listed_name(into, :ground, ground),
    gear: listed_name(into, :gear, gear),
    lengths: measured,
  }

  typed.to_landing(today)
}

fn listed_name(into: Book, kind: Kind, name: Str) -> Text fails Mistake {
  into.spelling(kind, name)
    else fail Mistake { advice: book.Refusal.not_listed(kind, name).advice() }
}

// Adds the offered landings that the book doesn't have yet, and returns how many that was.
pub fn add_new(edit into: Book, offered: [Landing]) -> ignorable Int {
  spec before = (old into.landings).values()

  // A file that `parse` has passed is taken whole.
  claim succeeds == every landing in offered { (old into).can_take(landing) }
  claim every id, landing in old into.landings { into.landings.get(id) == landing }
  claim into.is_set_up_as(old into)

  // The book ends up with as many of a landing as it had, or as the file has if that's more.
  claim if succeeds {
    every landing: Landing {
      into.landings.values().count_of(landing)
        == max(before.count_of(landing), offered.count_of(landing))
    }
  }

  claim if succeeds { result == into.landings.values().size - before.size }

  claim if every landing in offered { before.count_of(landing) >= offered.count_of(landing) } {
    identical(into, old into)
  }

  fresh = not_yet_held(offered, into.landings.values())
  for index, landing in fresh {
    invariant identical(into.landings.values(), (old into.landings).values() + fresh[..index])

    into.add_landing(landing)
  }

  fresh.size
}

// This is only here for its claim: a file that's brought in again adds nothing.
pub fn is_counted_once(start: Book, offered: [Landing]) -> ProofOnly<Bool> {
  claim if succeeds { result }

  var into = start
  add_new(edit into, offered)
  spec once = into
  added = add_new(edit into, offered)
  proof_only(added == 0 and identical(into, once))
}

// Leaves out one offered landing for each that's held and is exactly like it.
fn not_yet_held(offered: [Landing], held: [Landing]) -> List<Landing> {
  claim every landing: Landing {
    result.count_of(landing) == max(0, offered.count_of(landing) - held.count_of(landing))
  }

  var unmatched = Map<Landing, Int>(), fresh = List<Landing>()
  for index, landing in held {
    invariant every it: Landing { (unmatched.get(it) else 0) == held[..index].count_of(it) }

    unmatched.get_or_insert(landing, 0) += 1
  }

  for index, landing in offered {
    invariant every it: Landing {
      (unmatched.get(it) else 0) == max(0, held.count_of(it) - offered[..index].count_of(it))
        and fresh.count_of(it) == max(0, offered[..index].count_of(it) - held.count_of(it))
    }

    edit count = unmatched.get_or_insert(landing, 0)
    if count > 0 { count -= 1 } else { fresh.push(landing) }
  }

  fresh
}
