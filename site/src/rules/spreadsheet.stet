// Landings as CSV, with a row for each. That's how several phones' books are gathered into one.
import csv
import time { Date }
import ./book { Book, Kind, Landing }
import ./entry { Entry, Mistake }
import ./lengths

const headings: List<Text> = ["day", "species", "ground", "gear", "lengths_cm"]

pub fn write(from: Book) -> Text {
  var writer = csv.Writer.for_people(',')
  writer.write_row(headings)
  for it in from.landings.values().sorted_by(landing => landing.day) {
    writer.write_row(["{it.day}", it.species, it.ground, it.gear, lengths.list_in_cm(it.lengths)])
  }

  // Excel needs this mark to show accented letters.
  "\u{feff}{writer.take_text()}"
}

// Fails at the first row that the book couldn't take.
pub fn parse(text: Str, into: Book, today: Date) -> List<Landing> fails Mistake {
  claim if succeeds {
    every landing in result { into.can_take(landing) and landing.day <= today }
  }

  separator = csv.guess_separator(text)
  rows = csv.rows(csv.repair(text, separator), separator) catch error {
    fail Mistake { advice: "{error}" }
  }

  if rows.is_empty() or rows[0].map(cell => cell.trim().lower_ascii()) != headings {
    fail Mistake { advice: "The first row has to be: {headings.join(", ")}." }
  }

  var found = List<Landing>()
  for index, row in rows {
    if index == 0 or row.all(cell => cell.is_blank()) { continue }
    landing = parse_row(row, into, today) catch mistake {
      fail Mistake { advice: "Row {index + 1}: {mistake.advice}" }
    }

    found.push(landing)
  }

  found
}

fn parse_row(row: [Text], into: Book, today: Date) -> Landing fails Mistake {
  [day, species, ground, gear, measured] = row else fail Mistake { advice: "It needs five cells." }
  typed = Entry {
    day: Date.parse(day.trim()) else fail Mistake { advice: "Write the day as in 2026-03-31." },
    species: listed_name(into, :species, species),
    ground: listed_name(into, :ground, ground),
    gear: listed_name(into, :gear, gear),
    lengths: measured,
  }

  typed.to_landing(today)
}

fn listed_name(into: Book, kind: Kind, cell: Str) -> Text fails Mistake {
  name = csv.unescape_formula(cell)
  into.spelling(kind, name)
    else fail Mistake { advice: book.Refusal.not_listed(kind, name).advice() }
}

// Adds the offered landings that the book doesn't have yet, and returns how many that was.
pub fn add_new(edit into: Book, offered: [Landing]) -> ignorable Int {
  spec before = (old into.landings).values()

  // A file that `parse` has passed is taken whole.
  claim succeeds == every landing in offered { (old into).can_take(landing) }
  claim every id, landing in old into.landings { into.landings.get(id) == landing }
  claim into.is_set_up_as(old into)

  // The book ends up with as many of a landing as it had, or as the file has if that's more.
  claim if succeeds {
    every landing: Landing {
      into.landings.values().count_of(landing)
        == max(before.count_of(landing), offered.count_of(landing))
    }
  }

  claim if succeeds { result == into.landings.values().size - before.size }

  claim if every landing in offered { before.count_of(landing) >= offered.count_of(landing) } {
    identical(into, old into)
  }

  fresh = not_yet_held(offered, into.landings.values())
  for index, landing in fresh {
    invariant identical(into.landings.values(), (old into.landings).values() + fresh[..index])

    into.add_landing(landing)
  }

  fresh.size
}

// This is only here for its claim: a file that's brought in again adds nothing.
pub fn is_counted_once(start: Book, offered: [Landing]) -> ProofOnly<Bool> {
  claim if succeeds { result }

  var into = start
  add_new(edit into, offered)
  spec once = into
  added = add_new(edit into, offered)
  proof_only(added == 0 and identical(into, once))
}

// Leaves out one offered landing for each that's held and is exactly like it.
fn not_yet_held(offered: [Landing], held: [Landing]) -> List<Landing> {
  claim every landing: Landing {
    result.count_of(landing) == max(0, offered.count_of(landing) - held.count_of(landing))
  }

  var unmatched = Map<Landing, Int>(), fresh = List<Landing>()
  for index, landing in held {
    invariant every it: Landing { (unmatched.get(it) else 0) == held[..index].count_of(it) }

    unmatched.get_or_insert(landing, 0) += 1
  }

  for index, landing in offered {
    invariant every it: Landing {
      (unmatched.get(it) else 0) == max(0, held.count_of(it) - offered[..index].count_of(it))
        and fresh.count_of(it) == max(0, offered[..index].count_of(it) - held.count_of(it))
    }

    edit count = unmatched.get_or_insert(landing, 0)
    if count > 0 { count -= 1 } else { fresh.push(landing) }
  }

  fresh
}
