// "At a glance", the summary at the top of Meeting. The tests' clock starts on 1 March 2027.
import json
import test_tabs { BrowserTab, css, open_tab, wait }
import ../rules/book { Book, Landing }
import ../rules/fixtures {
  as_species, came_and_went, landing, marches, tens, three_species_book_of,
}
import ./steps { correct }
import ./visits { open_at }

with test_tabs

const returning = "Larger fish are returning beside the reserve"
const no_change = "No clear change beside the reserve"

fn species(tab: BrowserTab) -> List<Text> { tab.texts(css(".glance hgroup > *")) }
fn gears(tab: BrowserTab) -> List<Text> { tab.texts(css(".glance h5")) }

// Each label, with what it says.
fn said(tab: BrowserTab) -> List<Text> {
  words = tab.texts(css(".glance :is(dt, dd)"))
  List.filled_by(words.size / 2, index => "{words[2 * index]} | {words[2 * index + 1]}")
}

const came_and_went_says: List<Text> = [
  "All years pooled | {returning}",
  "The latest year: Year 3 | {no_change}",
  "Adults near the reserve | 20% before the closure, 20% in Year 3",
  "Adults farther away | 40% before the closure, 40% in Year 3",
]

const too_few_says: List<Text> = [
  "All years pooled | Too few fish to say yet",
  "The latest year | No year can be compared yet",
]

test "a line has the pooled headline, and the latest year's headline and shares" {
  tab = open_at("Meeting", three_species_book_of(came_and_went()))
  expect species(tab) == ["Snapper", "960 fish measured"] and gears(tab) == ["Caught with Line"]
  expect said(tab) == came_and_went_says
  expect tab.texts(css(".meeting > header + .glance:has(+ ul) > h3")) == ["At a glance"]
}

fn two_species() -> List<Landing> { came_and_went() + as_species("Wrasse", fixtures.slow_rise()) }

test "the species with more fish comes first, and one with no landings has no line" {
  tab = open_at("Meeting", three_species_book_of(two_species()))
  expect species(tab) == ["Wrasse", "1,200 fish measured", "Snapper", "960 fish measured"]
  expect said(tab)[..4] == [
    "All years pooled | Too close to call",
    "The latest year: Year 4 | {returning}",
    "Adults near the reserve | 20% before the closure, 60% in Year 4",
    "Adults farther away | 40% before the closure, 40% in Year 4",
  ]
  expect said(tab)[4..] == came_and_went_says
}

test "it follows the book, and not what was chosen on The reserve" {
  tab = open_at("Meeting", three_species_book_of(two_species()))
  (names, at_first) = (species(tab), said(tab))
  tab.click("The reserve")
  tab.type("Species to look at", "Snapper")
  tab.type("Year to look at", "Year 2")
  tab.click("Meeting")
  expect species(tab) == names and said(tab) == at_first

  left = came_and_went().filter(it => it.day.year != 2023)
  tab.store(:unsent, "book", json.encode(fixtures.book_of(left)))
  expect species(tab) == ["Snapper", "720 fish measured"]
  expect said(tab)[1..] == [
    "The latest year: Year 2 | {returning}",
    "Adults near the reserve | 20% before the closure, 80% in Year 2",
    "Adults farther away | 40% before the closure, 40% in Year 2",
  ]
}

test "a baseline since the closure is named, and never labelled as before it" {
  tab = open_at("Meeting", three_species_book_of(fixtures.late_start()))
  expect species(tab) == ["Snapper", "720 fish measured"]
  expect said(tab) == [
    "All years pooled | Too few fish to say yet",
    "The latest year: Year 3 | {returning}, compared with Year 1",
    "Adults near the reserve | 20% in Year 1, 70% in Year 3",
    "Adults farther away | 40% in Year 1, 40% in Year 3",
  ]
}

test "a tie goes by name, and with no latest year there are no shares" {
  snapper = landing("2024-03-01", "35 ".repeat(60))
  bream = Landing { ..snapper, species: "Bream" }
  tab = open_at("Meeting", three_species_book_of([snapper, bream]))
  expect species(tab) == ["Bream", "60 fish measured", "Snapper", "60 fish measured"]
  expect said(tab) == too_few_says + too_few_says
}

test "an unfinished year is 'so far' until it ends, even if the page stays open" {
  caught = tens("Edge", "2025-11", 12, 2)
    + tens("Edge", "2026-11", 12, 7)
    + tens("Point", "2025-11", 12, 4)
    + tens("Point", "2026-11", 12, 4)
  (closed_on, by_tomorrow) = each(("2026-10-01", "Year 1 so far"), ("2026-03-02", "Year 1"))
  tab = open_at("Meeting", three_species_book_of(caught, closed_on: closed_on))
  expect species(tab) == ["Snapper", "480 fish measured"]
  for year in [Text("Year 1 so far"), Text(by_tomorrow)] {
    expect said(tab) == [
      "All years pooled | {returning}",
      "The latest year: {year} | {returning}",
      "Adults near the reserve | 20% before the closure, 70% in {year}",
      "Adults farther away | 40% before the closure, 40% in {year}",
    ]
    wait(16h)
  }
}

test "a corrected fish moves its share, to the nearest whole percent" {
  caught = marches("Edge", 2020, [2, 2]) + marches("Point", 2020, [4, 4])
  tab = open_at("Meeting", three_species_book_of(caught))
  correct(tab, 24, "35" + " 20".repeat(9))
  tab.click("Meeting")
  expect said(tab)[2] == "Adults near the reserve | 20% before the closure, 19% in Year 1"
}

test "a species with two gears has one line and one count, but no pooled finding or share" {
  tab = open_at("Meeting", three_species_book_of(fixtures.turn_to_lines()))
  expect species(tab) == [
    "Snapper",
    "1,140 fish measured",
    "Each gear catches its own sizes, so it's judged by itself.",
  ]
  expect gears(tab) == ["Caught with Line: 600 fish", "Caught with Net: 540 fish"]
  expect said(tab) == [
    "All years pooled | {no_change}",
    "The latest year: Year 1 | {no_change}",
    "Adults near the reserve | 80% before the closure, 80% in Year 1",
    "Adults farther away | 70% before the closure, 70% in Year 1",
    "All years pooled | {no_change}",
    "The latest year: Year 1 | {no_change}",
    "Adults near the reserve | 10% before the closure, 10% in Year 1",
    "Adults farther away | 10% before the closure, 10% in Year 1",
  ]
}

test "there's no summary without landings, or without a day of closure" {
  var open_ended = fixtures.book_of(came_and_went())
  open_ended.closed_on = none
  tab = open_at("Meeting", each(fixtures.small_book(), open_ended))
  expect tab.count(css(".blank")) == 1 and tab.count(css(".glance")) == 0
}

test "on a phone and on paper, nothing overlaps or is cut off, even with long names" {
  set_time_limit(120s)
  var saved = three_species_book_of(two_species() + [landing("2024-03-01", "20", gear: "Net")])
  saved.list("Humuhumunukunukuapuaa".repeat(3), :species(300), was: "Wrasse")
  saved.list("Monofilament".repeat(6), :gear, was: "Net")
  tab = open_at("Meeting", saved)
  for (width, is_printing) in [(360, false), (700, true)] {
    tab.resize(width, 740)
    tab.set_printing(is_printing)
    expect tab.is_visible("At a glance") and not tab.overflows_horizontally(css(".glance"))
    whole = tab.bounding_box(css(".glance"))
    expect whole.x + whole.width <= F64(width)
    boxes = tab.bounding_boxes(css(".glance :is(h3, h4, h5, p, dt, dd)"))
    expect boxes.size == 29 and boxes.all(one => boxes.count(other => other.overlaps(one)) == 1)
  }
}
