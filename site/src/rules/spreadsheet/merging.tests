import ../fixtures { landing, small_book }
import ./files { rows_for }

test "a row whose mark the book knows is skipped whatever it says, and is named if it differs" {
  var into = small_book()
  for mark in ["same", "corrected", "garbled"] {
    into.add_landing(landing("2020-01-05", "20"), mark: Mark.of(mark))
  }

  _ = into.remove_landing(into.add_landing(landing("2020-01-05", "20"), mark: "removed"))
  rows = rows_for(into, ["20,same", "", "21,corrected", "22,removed", "big,garbled", "20,new"])
  expect add_new(edit into, rows) == 1 and into.marked("new") == landing("2020-01-05", "20")
  expect differing(rows, into) == [4, 6]
  expect rows.filter(it => was_removed(it, into)).map(it => it.mark()) == [some("removed")]
}

test "a row without a mark is skipped for a marked landing, unless that has a row of its own" {
  var into = small_book()
  into.add_landing(landing("2020-01-05", "20"), mark: "m")
  expect add_new(edit into, rows_for(into, ["20,"])) == 0
  expect add_new(edit into, rows_for(into, ["20,", "20,m"])) == 1

  var empty = small_book()
  expect add_new(edit empty, rows_for(empty, ["20,m", "20,"])) == 2
}

test "only as many like landings are skipped as the book already has" {
  (one, other) = (landing("2020-01-05", "20"), landing("2020-01-05", "21"))
  expect not_yet_held([one, one, other], [one]) == [one, other]
}
