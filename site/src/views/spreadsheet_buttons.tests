// Files that go back and forth between phones and a gathered book.
import random
import test_tabs { BrowserTab, css }
import ../rules/book
import ../rules/fixtures { small_book }
import ./steps { choose_file, choose_names, correct, fill_in, rename }
import ./visits { open_at, open_with, saved_book, saved_landings }

with test_tabs

fn open_landings(browser: Str) -> BrowserTab { open_at("Landings", small_book(), browser: browser) }

fn enter(tab: BrowserTab, centimetres: Str, day: Str = "2021-02-03") {
  fill_in(tab, centimetres, day: day)
  tab.click("Save landing")
}

fn file_of(tab: BrowserTab) -> Text {
  tab.click("Download CSV")
  (tab.downloads().last() else panic("nothing was downloaded")).text()
}

fn lengths_in(tab: BrowserTab) -> List<List<Int>> {
  saved_landings(tab).map(it => it.lengths.map(length => Int(length)))
}

test "a phone's next file doesn't undo a correction or a removal" {
  set_time_limit(120s)
  (phone, gathered) = (open_landings("phone"), open_landings("hall"))
  enter(phone, "24 81")
  enter(phone, "19")
  choose_file(gathered, "phone.csv", file_of(phone))
  correct(gathered, 1, "24 31")
  gathered.click("Remove landing 2")
  choose_file(gathered, "phone.csv", file_of(phone))
  expect lengths_in(gathered) == [[240, 310]]
}

test "two phones' identical landings are two landings, each with its own history" {
  set_time_limit(120s)
  (first, second) = (open_landings("first"), open_landings("second"))
  gathered = open_landings("hall")
  for phone in [first, second] {
    enter(phone, "24 81")
    choose_file(gathered, "phone.csv", file_of(phone))
  }

  expect lengths_in(gathered) == [[240, 810], [240, 810]]

  correct(gathered, 1, "24 31")
  gathered.click("Remove landing 2")
  gathered.reload()
  gathered.click("Landings")
  choose_file(gathered, "phone.csv", file_of(first))
  expect gathered.is_visible(
    "Added 0 landings, and skipped 1 that the book already had. In “phone.csv”, row 2 differs from the book's landing, which stays as it is."
  )
  choose_file(gathered, "phone.csv", file_of(second))
  expect gathered.is_visible(
    "Added 0 landings, and skipped 1 that the book already had or has removed."
  )
  expect lengths_in(gathered) == [[240, 310]]
}

fn marks_in(tab: BrowserTab) -> List<Text> {
  file_of(tab).lines()[1..].map(line => Text(line.cut_last(',').1 else panic("it has cells")))
}

test "a file from before a gear was renamed adds nothing, and its rows are named" {
  tab = open_landings("phone")
  for centimetres in ["20", "21"] { enter(tab, centimetres) }
  file = file_of(tab)
  rename(tab, "Line", "Handline")
  tab.click("Landings")
  choose_file(tab, "phone.csv", file)
  expect tab.is_visible(
    "Added 0 landings, and skipped 2 that the book already had. In “phone.csv”, these rows differ from the book's landings, which stay as they are: 2, 3."
  )
}

test "a landing that Undo offers on the form keeps its mark or its lack of one, even past a reload" {
  set_time_limit(120s)
  var start = small_book()
  mark = each("", "m")
  start.add_landing(fixtures.landing("2020-01-05", "20"), mark: book.Mark.of(mark))
  tab = open_at("Landings", start)
  tab.click("Remove landing 1")
  rename(tab, "Line", "Handline")
  tab.click("Landings")
  tab.click("Undo")
  tab.click("Check it")
  tab.type("Species", "Snapper")
  if each(false, true) {
    tab.reload()
    tab.click("Landings")
    tab.click("Add a landing")
    tab.click("Continue here")
  }

  tab.type("Ground", "Edge")
  tab.type("Gear", "Handline")
  tab.click("Save landing")
  expect marks_in(tab) == [mark]
}

test "Undo asks about a twin from another phone, and can keep both" {
  set_time_limit(120s)
  (phone, gathered) = (open_landings("phone"), open_landings("hall"))
  for tab in [phone, gathered] { enter(tab, "24 81") }
  marks = marks_in(phone) + marks_in(gathered)
  gathered.click("Remove landing 1")
  choose_file(gathered, "phone.csv", file_of(phone))
  gathered.click("Undo")
  expect lengths_in(gathered) == [[240, 810]]
  gathered.click("Check it")
  choose_names(gathered)
  gathered.click("Save landing")
  expect marks_in(gathered) == marks
}

// The page saved this book, and wrote this file of it, before there were marks.
const older_book = `{"village":"","closed_on":"2021-01-01","adult_lengths":{"Snapper":300},"grounds":{"Edge":"near"},"gears":["Line"],"landings":[[1,{"day":"2020-01-05","species":"Snapper","ground":"Edge","gear":"Line","lengths":[200,215]}],[2,{"day":"2020-01-05","species":"Snapper","ground":"Edge","gear":"Line","lengths":[200,215]}]],"next_id":3}`
const older_row = "2020-01-05,Snapper,Edge,Line,20 21.5"
const older_file = "\u{feff}day,species,ground,gear,lengths_cm\r\n{older_row}\r\n{older_row}\r\n"
const top_row = "day,species,ground,gear,lengths_cm,mark\r\n"

test "an older book opens whole and stays unmarked, and neither of its files adds to it" {
  tab = open_landings("phone")
  tab.store(:unsent, "book", older_book)
  tab.reload()
  tab.click("Landings")
  file = file_of(tab)
  expect file.ends_with("{top_row}{older_row},\r\n{older_row},\r\n")
  choose_file(tab, "phone.csv", each(file, older_file))
  expect tab.is_visible("Added 0 landings, and skipped 2 that the book already had.")
  correct(tab, 1, "20 22")
  expect lengths_in(tab) == [[200, 220], [200, 215]] and marks_in(tab) == ["", ""]
}

test "a file with one mark in two rows adds nothing at all" {
  tab = open_landings("phone")
  choose_file(tab, "phone.csv", "{top_row}{older_row},m\r\n{older_row},m\r\n{older_row},n\r\n")
  expect tab.is_visible("Nothing was added. Row 3: It has the same mark as row 2.")
  expect lengths_in(tab) == []
}

test "a refused file leaves no mark behind" {
  tab = open_landings("phone")
  file = "{top_row}2020-01-05,Snapper,Edge,Line,31,a\r\n2020-01-05,Snapper,Edge,Line,big,b\r\n"
  choose_file(tab, "wrong.csv", file)
  expect tab.is_visible(
    "Nothing was added. Row 3: “big” isn't a length. Write centimetres from 1 to 500, such as 24 or 24.5."
  )
  expect saved_book(tab) == small_book()
  choose_file(tab, "mended.csv", file.replace("big", "32"))
  expect tab.is_visible("Added 2 landings, and skipped 0 that the book already had.")
  expect lengths_in(tab) == [[310], [320]]
}

test "a file that isn't UTF-8 adds nothing" {
  tab = open_landings("phone")
  choose_file(tab, "latin.csv", concat([top_row, older_row, ",caf", [u8(233)]]))
  expect tab.is_visible("Nothing was added. Save the file as CSV in UTF-8.")
  expect saved_book(tab) == small_book()
}

// Each catch has a year of its own, by which the model knows it. A book has heard of some catches,
// and has one fish for each, or none if it has removed that one.
test "however files go round, a book has each catch once, as it last left it" {
  set_time_limit(300s)
  var rng = random.new(each(1..=3))
  tabs = ["first", "second", "hall"].map(browser => open_landings(browser))
  var models = List.filled(3, Map<Int, Int?>())
  for step in 0..36 {
    at = rng.below(3)
    held = saved_book(tabs[at]).landings.map((id, it) => (id, Int(it.day.year)))
    (id, year) = if held.is_empty() { (0, 0) } else { held[rng.below(held.size)] }
    match if held.is_empty() { 0 } else { rng.below(7) } {
      0 => {
        enter(tabs[at], "10", day: "{1980 + step}-01-01")
        models[at][1980 + step] = 100
      }
      1 => {
        correct(tabs[at], id, "{11 + step}")
        models[at][year] = 10 * (11 + step)
      }
      2 => {
        tabs[at].click("Remove landing {id}")
        tabs[at].reload()
        tabs[at].click("Landings")
        models[at][year] = none
      }
      3 => {
        tabs[at].click("Remove landing {id}")
        tabs[at].click("Undo")
      }
      else => {
        to = rng.below(3)
        choose_file(tabs[to], "phone.csv", file_of(tabs[at]))
        for sent, length in copy models[at] {
          if length is not none and not models[to].has(sent) { models[to][sent] = length }
        }
      }
    }

    for index, tab in tabs {
      expect saved_landings(tab).map(it => (Int(it.day.year), Int(it.lengths[0]))).sorted()
        == models[index].filter_map((known, length) => (known, try length)).sorted()
    }

    test_tabs.wait(1m)
  }
}

test "a long list of rows that differ fits a phone, and can be dismissed" {
  set_time_limit(120s)
  var held = small_book(), file = Text(top_row)
  for index in 0..500 {
    held.add_landing(fixtures.landing("2020-01-05", "30"), mark: book.Mark.of("m{index}"))
    file.add("{older_row},m{index}\r\n")
  }

  tab = open_with(held)
  tab.resize(360, 740)
  tab.click("Landings")
  choose_file(tab, "phone.csv", file)
  expect tab.has_text(css(".toast"), "499, 500, 501.")
  (toast, dismiss) = (tab.bounding_box(css(".toast")), tab.bounding_box(css(".toast button")))
  expect toast.height <= 300.0 and toast.y <= dismiss.y < toast.y + toast.height
}
