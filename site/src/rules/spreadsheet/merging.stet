// Adds a file's rows to a book, and skips those that it already has.
import ../book { Book, Landing, Mark }
import ./layout { Row, has_each_mark_once, is_rightly_known, row_number }

// Adds the landings that the book doesn't have yet, and returns how many that was.
pub fn add_new(edit into: Book, rows: [Row]) -> ignorable Int {
  spec before = (old into.landings).values()

  // A file that `parse` has passed is taken whole.
  claim if can_take_all(old into, rows) { succeeds }
  claim is_kept(old into, into)
  claim if succeeds { has_added_marked(old into, into, rows) }
  claim if succeeds { result == into.landings.size - before.size }

  // A row whose mark the book knows adds nothing.
  claim if succeeds and knows_marks(old into, rows) { result <= unmarked(rows).size }

  // If the file has no marks, the book ends up with as many of a landing as it had, or as the file
  // has if that's more.
  claim if succeeds and every row in rows { row.mark() is none } {
    every landing: Landing {
      into.landings.values().count_of(landing)
        == max(before.count_of(landing), unmarked(rows).count_of(landing))
    }
  }

  claim if has_it_all(old into, rows) { identical(into, old into) }
  claim if succeeds { has_it_all(into, rows) }

  held = into.landings.size
  add_marked(edit into, rows)
  ids_with_rows = ids_marked_in(rows, into.marks)
  prove if every row in rows { row.mark() is none } {
    ids_with_rows.is_empty() and identical(into, old into)
  }

  add_unmarked(edit into, unmarked(rows), ids_with_rows)
  into.landings.size - held
}

fn add_marked(edit into: Book, rows: [Row]) {
  claim if can_take_all(old into, rows) { succeeds }
  claim is_kept(old into, into)
  claim if succeeds {
    knows_marks(into, rows) and has_added_marked(old into, into, rows)
  }

  claim if knows_marks(old into, rows) { succeeds and identical(into, old into) }

  for index, row in rows {
    invariant every mark, _ in into.marks {
      (old into.marks).has(mark) or any earlier in 0..index { rows[earlier].mark() == mark }
    }

    invariant if has_each_mark_once(rows) {
      every done in rows[..index] {
        if done.mark() is some(mark) and not (old into.marks).has(mark) {
          into.marks.has(mark) and into.marked(mark) == done.landing()
        }
      }
    }

    mark = row.mark() else continue
    if into.marks.has(mark) { continue }
    into.add_landing(row.landing() else fail book.Refusal.landing_gone, mark: mark)
  }
}

// The landings in `ids_with_rows` have rows of their own, so none of them can also stand for an
// offered one.
fn add_unmarked(edit into: Book, offered: [Landing], ids_with_rows: Set<Int>) {
  proved require every id in ids_with_rows {
    any _, marked in into.marks { marked == id }
  }

  claim succeeds == every landing in offered { (old into).can_take(landing) }
  claim is_kept(old into, into) and identical(into.marks, old into.marks)
  claim into.landings.size <= (old into.landings).size + offered.size
  claim if succeeds {
    every landing: Landing {
      landings_except(into, ids_with_rows).count_of(landing) == max(
        landings_except(old into, ids_with_rows).count_of(landing),
        offered.count_of(landing),
      )
    }
  }

  claim if every landing: Landing {
    landings_except(old into, ids_with_rows).count_of(landing) >= offered.count_of(landing)
  } {
    identical(into, old into)
  }

  held = landings_except(into, ids_with_rows)
  fresh = not_yet_held(offered, held)
  prove every landing in held { into.can_take(landing) }
  prove every landing in offered { held.has(landing) or fresh.has(landing) }
  for index, landing in fresh {
    invariant is_kept(old into, into) and identical(into.marks, old into.marks)
    invariant every added in fresh[..index] { (old into).can_take(added) }
    invariant into.landings.size == (old into.landings).size + index
    invariant identical(
      landings_except(into, ids_with_rows),
      landings_except(old into, ids_with_rows) + fresh[..index],
    )

    into.add_landing(landing)
  }
}

fn unmarked(rows: [Row]) -> List<Landing> {
  rows.filter_map(row => if row is :unmarked(landing) { landing } else { none })
}

// The ids of the book's landings, whether held or removed, whose marks are in these rows.
fn ids_marked_in(rows: [Row], marks: Map<Mark, Int>) -> Set<Int> {
  claim every id in result {
    any row in rows { row.mark() is some(mark) and marks.get(mark) == id }
  }

  Set.of(rows.filter_map(row => marks.get(try row.mark())))
}

fn landings_except(from: Book, ids: Set<Int>) -> List<Landing> {
  claim if ids.is_empty() { identical(result, from.landings.values()) }

  from.landings.entry_list().filter(it => not ids.has(it.key)).map(it => it.value)
}

// Leaves out one offered landing for each that's held and is exactly like it.
fn not_yet_held(offered: [Landing], held: [Landing]) -> List<Landing> {
  claim result.size <= offered.size
  claim every landing: Landing {
    result.count_of(landing) == max(0, offered.count_of(landing) - held.count_of(landing))
  }

  var unmatched = Map<Landing, Int>(), fresh = List<Landing>()
  for index, landing in held {
    invariant every it: Landing { (unmatched.get(it) else 0) == held[..index].count_of(it) }

    unmatched.get_or_insert(landing, 0) += 1
  }

  for index, landing in offered {
    invariant every it: Landing {
      (unmatched.get(it) else 0) == max(0, held.count_of(it) - offered[..index].count_of(it))
        and fresh.count_of(it) == max(0, offered[..index].count_of(it) - held.count_of(it))
    }

    edit count = unmatched.get_or_insert(landing, 0)
    if count > 0 { count -= 1 } else { fresh.push(landing) }
  }

  fresh
}

// The numbers of the rows that don't say what the book's landing with their mark does.
pub fn differing(rows: [Row], from: Book) -> List<Int> {
  claim every number: Int {
    result.has(number)
      == (2 <= number < rows.size + 2
        and rows[number - 2].mark() is some(mark)
        and from.marked(mark) is some(held)
        and rows[number - 2].landing() != held)
  }

  var numbers = List<Int>()
  for index, row in rows {
    held = from.marked(row.mark() else continue) else continue
    if row.landing() != held { numbers.push(row_number(index)) }
  }

  numbers
}

pub fn was_removed(row: Row, from: Book) -> Bool {
  row.mark() is some(mark) and from.marks.has(mark) and from.marked(mark) is none
}

// The rest of this file is for the claims. None of it runs.

spec fn can_take_all(into: Book, rows: [Row]) -> Bool {
  every row in rows {
    is_rightly_known(row, into) and if row.landing() is some(landing) { into.can_take(landing) }
  }
}

// No landing has changed or gone, and no marked one that was removed has come back.
spec fn is_kept(was: Book, now: Book) -> Bool {
  now.is_set_up_as(was)
    and (every id, landing in was.landings { now.landings.get(id) == landing })
    and every mark, id in was.marks {
      now.marks.get(mark) == id and now.landings.get(id) == was.landings.get(id)
    }
}

// Each row with a mark that the book didn't know is now in it, with that mark.
spec fn has_added_marked(was: Book, now: Book, rows: [Row]) -> Bool {
  if has_each_mark_once(rows) {
    every row in rows {
      if row.mark() is some(mark) and not was.marks.has(mark) {
        now.marks.has(mark) and now.marked(mark) == row.landing()
      }
    }
  }
}

spec fn knows_marks(into: Book, rows: [Row]) -> Bool {
  every row in rows {
    if row.mark() is some(mark) { into.marks.has(mark) }
  }
}

spec fn has_it_all(into: Book, rows: [Row]) -> Bool {
  knows_marks(into, rows) and every landing: Landing {
    landings_except(into, ids_marked_in(rows, into.marks)).count_of(landing)
      >= unmarked(rows).count_of(landing)
  }
}

// This is only here for its claim: a file that's brought in again adds nothing.
pub fn is_counted_once(start: Book, rows: [Row]) -> ProofOnly<Bool> {
  claim if succeeds { result }

  var into = start
  add_new(edit into, rows)
  spec once = into
  added = add_new(edit into, rows)
  proof_only(added == 0 and identical(into, once))
}
