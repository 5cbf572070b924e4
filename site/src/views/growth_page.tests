import test_tabs { BoundingBox, BrowserTab, css, open_tab }
import ../rules/bays { nursery, steady }
import ../rules/book { Landing }
import ../rules/fixtures { book_of, landing }
import ./visits { open_with }
import ../rules/lengths

with test_tabs

// Near the reserve, snapper grow 2 cm a month from 24 cm in November. January has one landing, and
// a net has caught a crowd of tiddlers in it, which mustn't fill it in.
fn open_season() -> BrowserTab {
  var landings = List<Landing>()
  for (month, length) in [("2020-11", 24), ("2020-12", 26), ("2021-02", 30), ("2021-03", 32)] {
    landings.push(landing("{month}-05", "{length} ".repeat(20)))
    landings.push(landing("{month}-06", "{length - 1}.9 ".repeat(10)))
  }

  landings.push(landing("2021-03-07", "41 ".repeat(6), ground: "Point"))
  landings.push(landing("2021-01-05", "28 ".repeat(40)))
  landings.push(landing("2021-01-06", "9 ".repeat(20), gear: "Net"))
  landings.push(landing("2021-01-07", "9 ".repeat(20), gear: "Net"))
  open_with(book_of(landings))
}

test "the chart draws each month's classes, and a line through the humps" {
  tab = open_season()
  expect tab.texts(css(".month")) == ["", "", "too few", "", ""]

  // The chart runs from 22 to 43 cm, so the class of 24 cm has its top 18/21 of the way down.
  (short, common) =
    (css(".month:first-child rect:first-child"), css(".month:first-child rect:last-child"))
  expect tab.attribute(common, "y") == "85.71%" and tab.attribute(common, "width") == "92%"
  expect tab.attribute(short, "y") == "90.48%" and tab.attribute(short, "width") == "46%"
  expect ["x1", "y1", "x2", "y2"].map(it => tab.attribute(css("line.unseen"), it) else "")
    == ["30%", "80.95%", "70%", "61.9%"]
  expect tab.attribute(css(".adult-line"), "style") == "top: 61.9%;"
  expect tab.attribute(css(".closure"), "style") == "left: 40%;"
  expect tab.texts(css(".group p"))
    == ["24 cm in Nov 2020 → 32 cm in Mar 2021", "About 2.0 cm a month. Adult by Feb 2021."]
  expect tab.has_text(
    css(".group + .note"),
    "A line's late end and its “Adult by” are the least sure",
  )
}

test "a month can be opened, to see its classes and humps or why it's empty" {
  tab = open_season()
  expect tab.texts(css(".month-detail hgroup > *")) == ["Mar 2021", "36 fish, measured on 3 days"]
  expect tab.texts(css(".bar")) == ["10", "20", "6"]
  expect tab.attribute(css(".bar.tint-0"), "aria-label") == "6 fish from 41 to under 42 cm"
  expect tab.texts(css(".humps li")) == [
    "A hump of 30 fish around 32 cm, in group A",
    "A hump of 6 fish around 41 cm, not linked to a group",
  ]
  expect tab.is_disabled("Month after")
  tab.press_in(css(".histogram"), "end")
  expect tab.is_focused(css(".bar.tint-0"))

  tab.click("Jan 2021: 40 fish, left empty")
  expect tab.is_visible("40 fish, measured on 1 day") and tab.count(css(".bar")) == 0
  tab.click("Month before")
  expect tab.is_checked("Dec 2020: 30 fish")
}

test "another zone or gear shows only its own fish" {
  tab = open_season()
  tab.click("Farther away")
  expect tab.count(css(".month.too-few")) == 5 and tab.count(css(".group")) == 0
  tab.click("Near the reserve")
  expect tab.texts(css(".bar")) == ["10", "20"]
  tab.click("Feb 2021: 30 fish")
  tab.type("Caught with", "Net")
  expect tab.texts(css(".bar")) == ["40"] and tab.count(css(".month")) == 1
}

test "a larger species is drawn in wider classes, and a group may be adult from the start" {
  var landings = List<Landing>()
  for month in 0..4 {
    for date in 1..=2 {
      landings.push(bays.caught(month, date, List.filled(15, lengths.Length(410 + 40 * month))))
    }
  }

  var made = book_of(landings)
  made.list("Snapper", :species(400), was: "Snapper")
  tab = open_with(made)
  expect tab.attribute(css(".bar"), "aria-label") == "30 fish from 52 to under 54 cm"

  // The chart runs from 30 to 56 cm, so the class of 40 to 42 cm has its top 14/26 of the way down.
  expect ["y", "height"].map(it => tab.attribute(css(".month:first-child rect"), it) else "")
    == ["53.85%", "7.69%"]
  expect tab.texts(css(".group p"))
    == ["41 cm in Jan 2023 → 53 cm in Apr 2023", "About 4.0 cm a month. Adult when first seen."]
}

test "humps that only luck lined up stay in their months, with no line, letter or colour" {
  tab = open_with(steady(1))
  expect tab.count(css(".trail")) == 0 and tab.count(css(".group")) == 0
  expect tab.count(css(".month")) == 36 and tab.count(css(".month.too-few")) == 0
  expect tab.count(css(".month rect.tint-0")) == tab.count(css(".month rect"))
  expect tab.texts(css(".month-detail hgroup > *")) == ["Dec 2025", "40 fish, measured on 4 days"]
  humps = tab.texts(css(".humps li"))
  expect not humps.is_empty() and humps.all(hump => hump.ends_with(", not linked to a group"))
  tab.click("Near the reserve")
  expect tab.count(css(".trail")) == 0 and tab.count(css(".month.too-few")) == 0
}

test "one batch of young among other fish is the only group listed" {
  tab = open_with(nursery(1))
  expect tab.texts(css(".trail text")) == ["A"]
  expect tab.texts(css(".group p")) == [
    "10 cm in Jan 2023 → 21 cm in Dec 2023",
    "About 1.0 cm a month. Still young when last seen.",
  ]
}

test "with no group, the page says what it takes to get one for this species" {
  (adult_length, least_growth) = each((300, "3 cm"), (500, "6 cm"))
  var made = steady(1, months: 6)
  made.list("Snapper", :species(lengths.Length(adult_length)), was: "Snapper")
  expect open_with(made).is_visible(
    "No group can be followed yet. That takes a hump that's seen in 4 or more months, "
      + "is never missing for more than 2 in a row, and grows by {least_growth} or more, "
      + "even with any one of its months left out. "
      + "More fish have to move up with it than the luck of the catch could easily explain. "
      + "A species that breeds all year may never show one."
  )
}

// Each month from January 2025 has four days of ten fish, within 1 cm of its length.
fn months_around(middles: [Int]) -> List<Landing> {
  var landings = List<Landing>()
  for index, middle in middles {
    centimetres = "{middle - 1} ".repeat(2) + "{middle} ".repeat(6) + "{middle + 1} ".repeat(2)
    for date in 1..=4 {
      landings.push(landing("2025-0{index + 1}-0{date}", centimetres))
    }
  }

  landings
}

test "one landing gives no growth to fish that had none for five months" {
  (august, hump) = each<(List<Landing>, Int)>(
    ([landing("2025-08-01", "31 ".repeat(29)), landing("2025-08-02", "20")], 29),
    (
      [1, 2, 3, 4].map(date => landing("2025-08-0{date}", "12 ".repeat(10)))
        + [landing("2025-08-05", "31 ".repeat(6))],
      6,
    ),
  )
  tab = open_with(book_of(months_around([28, 27, 28, 27, 28]) + august))
  expect tab.texts(css(".group p")) == []
  expect tab.texts(css(".humps li")).last()
    == "A hump of {hump} fish around 31 cm, not linked to a group"
}

test "slow fish take five months to make a group, and quick ones four" {
  (middles, story) = each<(List<Int>, List<Text>)>(
    (
      [25, 26, 27, 28, 29],
      [
        "25 cm in Jan 2025 → 29 cm in May 2025",
        "About 1.0 cm a month. Still young when last seen.",
      ],
    ),
    ([25, 26, 27, 28], []),
    (
      [20, 22, 24, 26],
      [
        "20 cm in Jan 2025 → 26 cm in Apr 2025",
        "About 2.0 cm a month. Still young when last seen.",
      ],
    ),
  )
  expect open_with(book_of(months_around(middles))).texts(css(".group p")) == story
}

// No two counts are on one line with less than 3 px between them.
fn are_counts_apart(tab: BrowserTab) -> Bool {
  counts = tab.bounding_boxes(css(".bar span"))
  widened = counts.map(it => BoundingBox { ..it, x: it.x - 3.0, width: it.width + 6.0 })
  counts.size > 1 and widened.all(wide => counts.count(it => it.overlaps(wide)) == 1)
}

test "the example's two counts of 28 can't be read as one number" {
  set_time_limit(120s)
  tab = open_tab("/")
  expect tab.texts(css(".bar"))[..4] == ["14", "28", "28", "13"]
  for width in [360, 1280] {
    tab.resize(width, 740)
    expect are_counts_apart(tab) and not tab.overflows_horizontally(css(".month-detail .scroller"))
  }
}

test "nor can counts in the hundreds, on a histogram of many classes" {
  set_time_limit(120s)
  catch_of_a_day = List.filled_by(70, index => "{10 + index} ".repeat(50 + index % 7)).join("")
  tab = open_with(book_of(["2021-03-01", "2021-03-02"].map(day => landing(day, catch_of_a_day))))
  for width in [360, 1280] {
    tab.resize(width, 740)
    expect are_counts_apart(tab) and not tab.overflows_horizontally(css("html"))
  }
}
