// Files that go back and forth between phones and a gathered book.
import test_tabs { BrowserTab, css }
import ../rules/fixtures { small_book }
import ./visits { open_with, saved_landings }

with test_tabs

fn open_landings(browser: Str) -> BrowserTab {
  tab = open_with(small_book(), browser: browser)
  tab.click("Landings")
  tab
}

fn choose_names(tab: BrowserTab) {
  tab.type("Species", "Snapper")
  tab.type("Ground", "Edge")
  tab.type("Gear", "Line")
}

fn enter(tab: BrowserTab, centimetres: Str, day: Str = "2021-02-03") {
  tab.click("Add a landing")
  tab.type("Day", day)
  choose_names(tab)
  tab.type("Lengths in cm", centimetres)
  tab.click("Save landing")
}

fn correct(tab: BrowserTab, id: Int, centimetres: Str) {
  tab.click("Correct landing {id}")
  tab.type("Lengths in cm", centimetres)
  tab.click("Save landing")
}

fn file_of(tab: BrowserTab) -> Text {
  tab.click("Download CSV")
  (tab.downloads().last() else panic("nothing was downloaded")).text()
}

fn offer(tab: BrowserTab, file: Str) {
  tab.add_file("phone.csv", "text/csv", file.bytes)
  tab.type(css("input[type=file]"), "phone.csv")
}

fn lengths_in(tab: BrowserTab) -> List<List<Int>> {
  saved_landings(tab).map(it => it.lengths.map(length => Int(length)))
}

test "a phone's next file doesn't undo a correction or a removal" {
  set_time_limit(120s)
  (phone, gathered) = (open_landings("phone"), open_landings("hall"))
  enter(phone, "24 81")
  enter(phone, "19")
  offer(gathered, file_of(phone))
  correct(gathered, 1, "24 31")
  gathered.click("Remove landing 2")
  offer(gathered, file_of(phone))
  expect lengths_in(gathered) == [[240, 310]]
}

test "two phones' identical landings are two landings, each with its own history" {
  set_time_limit(120s)
  (first, second) = (open_landings("first"), open_landings("second"))
  gathered = open_landings("hall")
  for phone in [first, second] {
    enter(phone, "24 81")
    offer(gathered, file_of(phone))
  }

  expect lengths_in(gathered) == [[240, 810], [240, 810]]
}
