// Files that go back and forth between phones and a gathered book.
import random
import test_tabs { BrowserTab, css }
import ../rules/fixtures { small_book }
import ./visits { open_with, saved_book, saved_landings }

with test_tabs

fn open_landings(browser: Str) -> BrowserTab {
  tab = open_with(small_book(), browser: browser)
  tab.click("Landings")
  tab
}

fn choose_names(tab: BrowserTab) {
  tab.type("Species", "Snapper")
  tab.type("Ground", "Edge")
  tab.type("Gear", "Line")
}

fn enter(tab: BrowserTab, centimetres: Str, day: Str = "2021-02-03") {
  tab.click("Add a landing")
  tab.type("Day", day)
  choose_names(tab)
  tab.type("Lengths in cm", centimetres)
  tab.click("Save landing")
}

fn correct(tab: BrowserTab, id: Int, centimetres: Str) {
  tab.click("Correct landing {id}")
  tab.type("Lengths in cm", centimetres)
  tab.click("Save landing")
}

fn file_of(tab: BrowserTab) -> Text {
  tab.click("Download CSV")
  (tab.downloads().last() else panic("nothing was downloaded")).text()
}

fn offer(tab: BrowserTab, file: Str) {
  tab.add_file("phone.csv", "text/csv", file.bytes)
  tab.type(css("input[type=file]"), "phone.csv")
}

fn lengths_in(tab: BrowserTab) -> List<List<Int>> {
  saved_landings(tab).map(it => it.lengths.map(length => Int(length)))
}

test "a phone's next file doesn't undo a correction or a removal" {
  set_time_limit(120s)
  (phone, gathered) = (open_landings("phone"), open_landings("hall"))
  enter(phone, "24 81")
  enter(phone, "19")
  offer(gathered, file_of(phone))
  correct(gathered, 1, "24 31")
  gathered.click("Remove landing 2")
  offer(gathered, file_of(phone))
  expect lengths_in(gathered) == [[240, 310]]
}

test "two phones' identical landings are two landings, each with its own history" {
  set_time_limit(120s)
  (first, second) = (open_landings("first"), open_landings("second"))
  gathered = open_landings("hall")
  for phone in [first, second] {
    enter(phone, "24 81")
    offer(gathered, file_of(phone))
  }

  expect lengths_in(gathered) == [[240, 810], [240, 810]]
}

// Each catch has a year of its own, by which the model knows it. A book has heard of some catches,
// and has one fish for each, or none if it has removed that one.
test "however files go round, a book has each catch once, as it last left it" {
  set_time_limit(300s)
  var rng = random.new(each(1..=3))
  tabs = ["first", "second", "hall"].map(browser => open_landings(browser))
  var models = List.filled(3, Map<Int, Int?>())
  for step in 0..36 {
    at = rng.below(3)
    held = saved_book(tabs[at]).landings.map((id, it) => (id, Int(it.day.year)))
    (id, year) = if held.is_empty() { (0, 0) } else { held[rng.below(held.size)] }
    match if held.is_empty() { 0 } else { rng.below(7) } {
      0 => {
        enter(tabs[at], "10", day: "{1980 + step}-01-01")
        models[at][1980 + step] = 100
      }
      1 => {
        correct(tabs[at], id, "{11 + step}")
        models[at][year] = 10 * (11 + step)
      }
      2 => {
        tabs[at].click("Remove landing {id}")
        tabs[at].reload()
        tabs[at].click("Landings")
        models[at][year] = none
      }
      3 => {
        tabs[at].click("Remove landing {id}")
        tabs[at].click("Undo")
      }
      else => {
        to = rng.below(3)
        offer(tabs[to], file_of(tabs[at]))
        for sent, length in copy models[at] {
          if length is not none and not models[to].has(sent) { models[to][sent] = length }
        }
      }
    }

    for index, tab in tabs {
      expect saved_landings(tab).map(it => (Int(it.day.year), Int(it.lengths[0]))).sorted()
        == models[index].filter_map((known, length) => (known, try length)).sorted()
    }

    test_tabs.wait(1m)
  }
}
