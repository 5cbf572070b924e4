// The reserve year by year. The tests' clock starts on 1 March 2027.
import json
import test_tabs { BrowserTab, css, open_tab, wait }
import ../rules/book { Landing }
import ../rules/fixtures { book_of, came_and_went, landing, late_start, marches }
import ./visits { either_leaf, open_at }

with test_tabs

const returning = "Larger fish are returning beside the reserve"
const no_change = "No clear change beside the reserve"

fn outcomes(tab: BrowserTab) -> List<Text> { tab.texts(css(".outcome > b")) }

test "each row has its dates, shares and finding" {
  tab = open_at(either_leaf(), book_of(came_and_went()))
  expect tab.texts(css(".when > *")) == [
    "Before the closure", "Up to Dec 31, 2020",
    "Year 1", "Jan 1, 2021 to Dec 31, 2021",
    "Year 2", "Jan 1, 2022 to Dec 31, 2022",
    "Year 3", "Jan 1, 2023 to Dec 31, 2023",
  ]
  expect tab.texts(css(".share.zone-near b"))
    == ["20% adult", "70% adult", "80% adult", "20% adult"]
  expect tab.texts(css(".share.zone-far b")) == List.filled(4, Text("40% adult"))
  expect tab.texts(css(".share small")) == List.filled(8, Text("120 fish, on 12 days"))
  expect outcomes(tab) == ["Baseline", returning, returning, no_change]
  expect tab.texts(css(".outcome > span")) == [
    "Difference: +50 points (likely +32 to +68)",
    "Difference: +60 points (likely +42 to +78)",
    "Difference: 0 points (likely −18 to +18)",
  ]
  expect tab.count(css(".late-baseline")) == 0
}

test "empty years share a row, and one great catch leaves its share empty" {
  tab = open_at(either_leaf(), book_of(fixtures.gap_and_great_catch()))
  expect tab.texts(css(".when > *"))[4..6] == ["Years 2 and 3", "Jan 1, 2022 to Dec 31, 2023"]
  expect tab.texts(css(".share.too-few small"))
    == ["0 fish, on 0 days", "0 fish, on 0 days", "60 fish, on 1 day"]
  expect tab.texts(css(".share b"))[4..] == ["Left empty", "Left empty", "Left empty", "40% adult"]
  expect outcomes(tab) == ["Baseline", returning, "Too few", "Too few"]
}

test "a baseline since the closure is named in each row's headline, with what that hides" {
  tab = open_at(either_leaf(), book_of(late_start(days_before: 4)))
  expect tab.texts(css(".outcome"))[0] == "—"
  expect outcomes(tab)
    == ["Baseline", "{no_change}, compared with Year 1", "{returning}, compared with Year 1"]
  expect tab.texts(css(".late-baseline")) == [
    "Too few fish were measured before the closure, so the baseline is Year 1. Whatever the reserve had done by then can't be seen.",
  ]
}

test "without a baseline, no row has a finding" {
  caught = ["2020-02-28", "2024-02-28", "2024-02-29"].map(day => landing(day, "20"))
  tab = open_at(either_leaf(), book_of(caught, closed_on: "2020-02-29"))
  expect tab.texts(css(".when > *"))[2..6]
    == ["Years 1 to 3", "Feb 29, 2020 to Feb 28, 2023", "Year 4", "Mar 1, 2023 to Feb 28, 2024"]
  expect tab.texts(css(".outcome")) == ["—", "—", "—", "—"]
}

test "a year is 'so far' until its last day has passed, even if the page stays open" {
  tab = open_at(either_leaf(), book_of([landing("2027-01-01", "20")], closed_on: "2026-03-02"))
  wait(14h)
  expect tab.texts(css(".when small"))[1] == "Mar 2, 2026 to Mar 1, 2027, so far"
  wait(2h)
  expect tab.texts(css(".when small"))[1] == "Mar 2, 2026 to Mar 1, 2027"
}

test "every row is listed, however many there are" {
  caught = List.filled_by(41, index => landing("{1980 + index}-06-01", "20"))
  tab = open_at("Meeting", book_of(caught, closed_on: "1980-01-01"))
  expect tab.count(css(".when")) == 42
}

fn latest(tab: BrowserTab) -> List<Text> { tab.texts(css(".latest h3, .latest h3 + p")) }

// What's said of a year beside the pooled headline.
fn covers(year: Str) -> Text { "{year}. Its own figures come after “Year by year”." }

fn opened(tab: BrowserTab) -> List<Text> {
  tab.texts(css(".year-finding .scope, .year-finding h2"))
}

test "the latest year's headline is beside the pooled one, and each says what it covers" {
  tab = open_at(either_leaf(), book_of(came_and_went()))
  expect tab.texts(css(".finding hgroup .scope, .finding h2, .latest h3"))
    == ["All years since the closure, pooled", returning, "The latest year alone", no_change]
  expect latest(tab)[1] == covers("Year 3: Jan 1, 2023 to Dec 31, 2023")
  expect tab.texts(css(".finding .box strong"))
    == ["20% adult", "57% adult", "40% adult", "40% adult"]
}

test "the latest year's evidence is its own" {
  tab = open_at(either_leaf(), book_of(fixtures.slow_rise()))
  expect tab.texts(css(".finding h2")) == ["Too close to call"]
  expect opened(tab) == ["Year 4: Jan 1, 2024 to Dec 31, 2024 (the latest year)", returning]
  expect tab.texts(css(".year-finding .box.zone-near :is(h4, strong)"))
    == ["Before the closure", "20% adult", "Year 4", "60% adult"]
  expect tab.texts(css(".year-finding .change p")) == [
    "Change near the reserve: +40 points (likely +27 to +53)",
    "Change farther away: 0 points (likely −14 to +14)",
    "Difference between the two: +40 points (likely +21 to +59)",
  ]
  expect tab.texts(css(".year-finding .like-for-like b")) == ["+40 points", "+40 points"]
  expect tab.count(css(".year-finding .alert")) == 0
}

test "any compared year can be opened on The reserve, but Meeting keeps to the latest" {
  year_3: List<Text> = ["Year 3: Jan 1, 2023 to Dec 31, 2023 (the latest year)", no_change]
  tab = open_at("The reserve", book_of(came_and_went()))
  expect opened(tab) == year_3 and tab.value("Year to look at") == "3"
  expect tab.texts(css(".year-finding option")) == ["Year 1", "Year 2", "Year 3"]
  tab.type("Year to look at", "Year 2")
  expect opened(tab) == ["Year 2: Jan 1, 2022 to Dec 31, 2022", returning]
  expect tab.texts(css(".year-finding .change b")) == ["+60 points", "0 points", "+60 points"]
  expect latest(tab)[0] == no_change

  tab.click("Meeting")
  expect opened(tab) == year_3 and tab.count(css("select")) == 0
  expect tab.texts(css(".year-finding .change b")) == ["0 points", "0 points", "0 points"]
}

test "another gear starts at its own latest year" {
  by_net = came_and_went().map(it => Landing { ..it, gear: "Net" })
  tab = open_at("The reserve", book_of(came_and_went() + by_net))
  tab.type("Year to look at", "Year 1")
  tab.type("Caught with", "Net")
  expect tab.value("Year to look at") == "3"
}

test "if another tab removes the year that's open, the latest is shown" {
  tab = open_at("The reserve", book_of(came_and_went()))
  tab.type("Year to look at", "Year 1")
  left = came_and_went().filter(it => it.day.year is 2020 | 2022)
  tab.store(:unsent, "book", json.encode(book_of(left)))
  expect opened(tab) == ["Year 2: Jan 1, 2022 to Dec 31, 2022 (the latest year)", returning]
  expect outcomes(tab) == ["Baseline", "Too few", returning] and tab.value("Year to look at") == "2"
}

test "evidence against a year since the closure is never labelled as before it" {
  tab = open_at(either_leaf(), book_of(late_start()))
  expect tab.texts(css(".finding h2")) == ["Too few fish to say yet"]
  expect [latest(tab)[0], opened(tab)[1]].all(it => it == "{returning}, compared with Year 1")
  expect tab.texts(css(".year-finding h4")) == ["Year 1", "Year 3", "Year 1", "Year 3"]
  expect not tab.texts(css(".year-finding, .latest")).any(it => it.contains("the closure"))
}

test "with no year to compare, the page says so" {
  tab = open_at(either_leaf(), book_of(marches("Edge", 2020, [2, 7]) + marches("Point", 2020, [4])))
  expect latest(tab)[0] == "No year can be compared yet" and opened(tab) == []
  expect outcomes(tab) == ["Baseline", "Too few"]
}

test "a year that has only had its good season becomes the latest when it ends, with its warnings" {
  tab = open_at("Landings", book_of(fixtures.good_novembers(), closed_on: "2024-10-01"))
  wait(213 * 24h)
  tab.click(either_leaf())
  expect tab.texts(css(".when small"))[3] == "Oct 1, 2026 to Sep 30, 2027, so far"
  expect latest(tab) == [no_change, covers("Year 2: Oct 1, 2025 to Sep 30, 2026")]
  expect tab.count(css(".year-finding .alert")) == 0

  wait(15h + 1m)
  expect latest(tab)
    == ["The catches are too unlike to compare", covers("Year 3: Oct 1, 2026 to Sep 30, 2027")]
  expect tab.texts(css(".year-finding .like-for-like b")) == ["0 points", "0 points"]
  expect tab.count(css(".year-finding .set-aside")) == 2
  expect tab.has_text(css(".year-finding .changes .alert"), "different months of the year")
}

test "an unfinished year that's the latest says that it's unfinished" {
  ends = fixtures.good_novembers()
    .filter(it => it.day < fixtures.day("2024-10-01") or it.day >= fixtures.day("2026-10-01"))
  tab = open_at(either_leaf(), book_of(ends, closed_on: "2024-10-01"))
  expect latest(tab)[1] == covers("Year 3: Oct 1, 2026 to Sep 30, 2027, so far")
}

test "a change of one is a point" {
  (was, now, change) = each(("35 35", "35 20", "−1 point"), ("35 35 20", "35 35 35", "+1 point"))
  tab = open_at("Landings", book_of(marches("Edge", 2020, [2, 2]) + marches("Point", 2020, [4, 4])))
  tab.click("Correct landing 24")
  tab.type("Lengths in cm", tab.value("Lengths in cm").replace(was, now))
  tab.click("Save landing")
  tab.click(either_leaf())
  expect tab.texts(css(".change b")) == [change, "0 points", change, change, "0 points", change]
  expect tab.texts(css(".like-for-like b, .outcome > span b")) == List.filled(5, Text(change))
}

test "the example's sheet has each sample's latest year, and the cautions about years" {
  set_time_limit(120s)
  tab = open_tab("/")
  tab.click("Meeting")
  expect tab.texts(css(".finding h2")) == [returning, no_change, "Too few fish to say yet"]
  expect tab.texts(css(".latest h3")) == [returning, no_change, "{no_change}, compared with Year 1"]
  expect tab.texts(css(".outcome > span"))[1] == "Difference: +16 points (likely +10 to +22)"
  expect tab.has_text(css(".meeting"), "Among many years, too, one may look clear by luck.")
  expect tab.has_text(css(".meeting"), "in a year doesn't prove that a gain was lost.")
}
