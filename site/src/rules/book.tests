import ./fixtures { book_of, landing, small_book }

test "a landing can be added, corrected and removed" {
  var book = small_book()
  (first, second) = (landing("2020-03-01", "20 21"), landing("2020-03-02", "22"))
  id = book.add_landing(first)
  book.correct_landing(Original { id, mark: none, landing: first }, second)
  expect book.remove_landing(id)?.landing == second
  expect book.remove_landing(id) is none
  expect book.correct_landing(
    Original { id, mark: none, landing: second },
    first,
  ) fails Refusal.landing_gone
  expect book.add_landing(landing("2020-03-01", "20")) != id
}

test "two landings that are just alike can both be put back, in either order" {
  twin = landing("2020-03-01", "20")
  var book = book_of([twin, twin])
  removals = [book.remove_landing(1), book.remove_landing(2)].filter_map(it => it)
  first = each(0, 1)
  book.put_back(removals[first])
  book.put_back(removals[1 - first])
  expect book == book_of([twin, twin])
}

test "a landing has to name what the book lists" {
  var book = small_book()
  expect book.add_landing(landing("2020-03-01", "20", gear: "Spear")) fails Refusal.not_listed(
    :gear,
    "Spear",
  )
}

test "a name can't be blank, or be listed twice in other capitals" {
  var book = small_book()
  expect book.list(" ", :gear) fails Refusal.blank_name
  expect book.list(" NET", :gear) fails Refusal.name_taken("Net")
}

test "landings follow a name that's changed" {
  var book = book_of([landing("2020-03-01", "20"), landing("2020-03-01", "20", gear: "Net")])
  book.list("Handline", :gear, was: "Line")
  book.list("EDGE", :ground(:far), was: "Edge")
  book.list("Red snapper", :species(310), was: "Snapper")
  expect book.landings.values().map(it => "{it.species}/{it.ground}/{it.gear}")
    == ["Red snapper/EDGE/Handline", "Red snapper/EDGE/Net"]
  expect book.names(:gear) == ["Handline", "Net"]
  expect book.grounds.get("EDGE") == :far and book.adult_lengths.get("Red snapper") == 310
}

test "two gears can't be pooled by giving one the other's name" {
  var book = small_book()
  expect book.list(each("Net", "net "), :gear, was: "Line") fails Refusal.name_taken("Net")
  expect book == small_book()
}

test "nor can two gears whose names differ only in their capitals" {
  var book = fixtures.book_with_two_nets()
  (was, typed) = each(("net", "Net"), ("Net", "net"))
  expect book.list(typed, :gear, was: was) fails Refusal.name_taken(_)
  expect book == fixtures.book_with_two_nets()
}

test "a name stays for as long as a landing has it" {
  var book = book_of([landing("2020-03-01", "20")])
  expect book.unlist(:ground, "Edge") fails Refusal.in_use("Edge")
  book.unlist(:ground, "Point")
  expect book.names(:ground) == ["Edge"]
}

test "a saved book reads back, unless a landing's gear is missing from it" {
  book = book_of([landing("2020-03-01", "20 21.5")])
  saved = json.encode(book)
  expect json.try_decode<Book>(saved) == book
  expect json.try_decode<Book>(saved.replace(`"gear":"Line"`, `"gear":"Spear"`)) is none
}

test "a mark stays with its landing through a correction, a renaming, Undo and a save" {
  var book = small_book()
  (first, second) = (landing("2020-03-01", "24 81"), landing("2020-03-01", "24 31"))
  id = book.add_landing(first, mark: "m")
  book.correct_landing(book.original(id) else panic("it was just added"), second)
  book.list("Handline", :gear, was: "Line")
  removal = book.remove_landing(id) else panic("it's there")
  expect book.marks.has("m") and book.marked("m") is none and removal.mark == "m"
  book.put_back(removal)
  expect json.decode<Book>(json.encode(book)).marked("m") == Landing { ..second, gear: "Handline" }
}

test "a removed landing that's entered again with its mark can't come back a second time" {
  var book = small_book()
  removal = book.remove_landing(book.add_landing(landing("2020-03-01", "20"), mark: "m"))
    else panic("it's there")
  book.add_landing(landing("2020-03-01", "21"), mark: "m")
  expect book.put_back(removal) fails Refusal.already_back
  expect book.add_landing(removal.landing, mark: "m") fails Refusal.already_back
}

test "Undo doesn't take a twin that has another mark for the removed landing" {
  twin = landing("2020-03-01", "20")
  var book = small_book()
  removal = book.remove_landing(book.add_landing(twin, mark: "m")) else panic("it's there")
  var by_old_file = copy book
  by_old_file.add_landing(twin)
  expect by_old_file.put_back(removal) fails Refusal.already_back
  book.add_landing(twin, mark: "other")
  expect book.put_back(removal) fails Refusal.twin_added
}

test "Undo doesn't give a landing the mark that its number has in a restored book" {
  var book = small_book(), restored = small_book()
  removal = book.remove_landing(book.add_landing(landing("2020-03-01", "20"), mark: "m"))
    else panic("it's there")
  _ = restored.remove_landing(restored.add_landing(landing("2020-03-02", "30"), mark: "other"))
  expect restored.put_back(removal) fails Refusal.book_changed
}
