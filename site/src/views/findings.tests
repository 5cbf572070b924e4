// The reserve year by year. The tests' clock starts on 1 March 2027.
import test_tabs { BrowserTab, css, open_tab, wait }
import ../rules/book { Landing }
import ../rules/fixtures { book_of, came_and_went, landing, late_start, marches }
import ./visits { open_with }

with test_tabs

const returning = "Larger fish are returning beside the reserve"
const no_change = "No clear change beside the reserve"

fn open_years(landings: [Landing], leaf: Str, closed_on: Str = "2021-01-01") -> BrowserTab {
  var saved = book_of(landings)
  saved.closed_on = fixtures.day(closed_on)
  tab = open_with(saved)
  tab.click(leaf)
  tab
}

fn either_leaf() -> Text { each("The reserve", "Meeting") }

fn outcomes(tab: BrowserTab) -> List<Text> { tab.texts(css(".outcome > b")) }

test "each row has its dates, shares and finding" {
  tab = open_years(came_and_went(), either_leaf())
  expect tab.texts(css(".when > *")) == [
    "Before the closure", "Up to Dec 31, 2020",
    "Year 1", "Jan 1, 2021 to Dec 31, 2021",
    "Year 2", "Jan 1, 2022 to Dec 31, 2022",
    "Year 3", "Jan 1, 2023 to Dec 31, 2023",
  ]
  expect tab.texts(css(".share.zone-near b"))
    == ["20% adult", "70% adult", "80% adult", "20% adult"]
  expect tab.texts(css(".share.zone-far b")) == List.filled(4, Text("40% adult"))
  expect tab.texts(css(".share small")) == List.filled(8, Text("120 fish, on 12 days"))
  expect outcomes(tab) == ["Baseline", returning, returning, no_change]
  expect tab.texts(css(".outcome > span")) == [
    "Difference: +50 points (likely +32 to +68)",
    "Difference: +60 points (likely +42 to +78)",
    "Difference: 0 points (likely −18 to +18)",
  ]
  expect tab.count(css(".late-baseline")) == 0
}

test "empty years share a row, and one great catch leaves its share empty" {
  tab = open_years(fixtures.gap_and_great_catch(), either_leaf())
  expect tab.texts(css(".when > *"))[4..6] == ["Years 2 and 3", "Jan 1, 2022 to Dec 31, 2023"]
  expect tab.texts(css(".share.too-few small"))
    == ["0 fish, on 0 days", "0 fish, on 0 days", "60 fish, on 1 day"]
  expect tab.texts(css(".share b"))[4..] == ["Left empty", "Left empty", "Left empty", "40% adult"]
  expect outcomes(tab) == ["Baseline", returning, "Too few", "Too few"]
}

test "a baseline since the closure is named in each row's headline, with what that hides" {
  tab = open_years(late_start(days_before: 4), either_leaf())
  expect tab.texts(css(".outcome"))[0] == "—"
  expect outcomes(tab)
    == ["Baseline", "{no_change}, compared with Year 1", "{returning}, compared with Year 1"]
  expect tab.texts(css(".late-baseline")) == [
    "Too few fish were measured before the closure, so the baseline is Year 1. Whatever the reserve had done by then can't be seen.",
  ]
}

test "without a baseline, no row has a finding" {
  caught = ["2020-02-28", "2024-02-28", "2024-02-29"].map(day => landing(day, "20"))
  tab = open_years(caught, either_leaf(), closed_on: "2020-02-29")
  expect tab.texts(css(".when > *"))[2..6]
    == ["Years 1 to 3", "Feb 29, 2020 to Feb 28, 2023", "Year 4", "Mar 1, 2023 to Feb 28, 2024"]
  expect tab.texts(css(".outcome")) == ["—", "—", "—", "—"]
}

test "a year is 'so far' until its last day has passed, even if the page stays open" {
  tab = open_years([landing("2027-01-01", "20")], either_leaf(), closed_on: "2026-03-02")
  wait(14h)
  expect tab.texts(css(".when small"))[1] == "Mar 2, 2026 to Mar 1, 2027, so far"
  wait(2h)
  expect tab.texts(css(".when small"))[1] == "Mar 2, 2026 to Mar 1, 2027"
}

test "every row is listed, however many there are" {
  caught = List.filled_by(41, index => landing("{1980 + index}-06-01", "20"))
  tab = open_years(caught, "Meeting", closed_on: "1980-01-01")
  expect tab.count(css(".when")) == 42
}
