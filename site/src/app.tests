import test_tabs { BrowserTab, css, open_tab }
import ./rules/fixtures { book_of, landing, steady_bay }
import ./views/steps { choose_file }
import ./views/visits { open_with }

with test_tabs

test "a first visit shows the example's groups, and its stormy months left empty" {
  tab = open_tab("/")
  expect tab.texts(css(".trail text")) == ["A", "B", "C", "D"]
  expect tab.texts(css(".group h3 + p")) == [
    "21 cm in Jan 2024 → 35 cm in Apr 2025",
    "7.5 cm in Mar 2024 → 37.5 cm in Nov 2026",
    "9 cm in Apr 2025 → 30.5 cm in Dec 2026",
    "8.5 cm in Apr 2026 → 19.5 cm in Dec 2026",
  ]
  expect tab.count(css(".month")) == 36 and tab.count(css(".month.too-few")) == 4
  expect tab.count(css(".too-few rect")) == 0
}

const readme: Str = embed "../../README.md"

fn add(tab: BrowserTab, kind: Str, fields: [(Str, Str)]) {
  tab.click("Add a {kind}")
  for (field, text) in fields { tab.type(field, text) }
  tab.click("Save")
}

test "README.md's example runs as shown" {
  tab = open_tab("/")
  tab.click("Start our own book")
  tab.type("First day of the closure", "2024-01-01")
  tab.click("Save details")
  add(tab, "species", [("Name", "Snapper"), ("Adult from (cm)", "30")])
  add(tab, "gear", [("Name", "Line")])
  add(tab, "ground", [("Name", "Edge"), ("Where it is", "Near the reserve")])
  add(tab, "ground", [("Name", "Point"), ("Where it is", "Farther away")])

  file = (readme.cut_text("```csv\n").1 else panic("it has a file")).cut_text("```").0
  tab.click("Landings")
  choose_file(tab, "landings.csv", file)
  expect tab.is_visible("Added 20 landings, and skipped 0 that the book already had.")
  tab.click("Meeting")
  expect tab.texts(css(".finding h2")) == ["Larger fish are returning beside the reserve"]
  expect tab.texts(css(".finding .box strong"))
    == ["20% adult", "80% adult", "40% adult", "40% adult"]
  expect tab.texts(css(".finding .change b")) == ["+60 points", "0 points", "+60 points"]
}

test "whatever has a tooltip can take the keyboard's focus, on every part of the book" {
  set_time_limit(120s)
  tab = open_tab("/")
  for leaf in Leaf.all {
    tab.click(leaf.label)
    expect tab.count(css("[data-tip]:not(button):not(label):not([tabindex])")) == 0
  }
}

test "every part of the book fits a phone" {
  set_time_limit(120s)
  tab = open_tab("/")
  tab.resize(360, 740)
  for leaf in Leaf.all {
    tab.click(leaf.label)
    expect not tab.overflows_horizontally(css("html"))
  }
}

test "the page survives the farthest days and lengths, and someone pressing things at random" {
  set_time_limit(300s)
  extremes = ["1980-01-01", "1980-01-31"].map(day => landing(day, "1 500 ".repeat(10)))
  tab = open_with(book_of(steady_bay((0, 20), (20, 0)) + extremes))
  for leaf in Leaf.all { tab.click(leaf.label) }
  tab.run_random_steps(120)
}

test "a download's name has today's date, and says if it's of the made-up example" {
  (is_example, names) = each(
    (false, ["landings-2027-03-01.csv", "fish-length-book-2027-03-01.json"]),
    (true, ["made-up-landings-2027-03-01.csv", "made-up-example-2027-03-01.json"]),
  )
  tab = if is_example { open_tab("/") } else { open_with(fixtures.two_landings()) }
  for press in ["Landings", "Download CSV", "Set-up", "Download a backup"] { tab.click(press) }
  expect tab.downloads().map(it => it.name) == names.map(it => Text(it))
}
