import test_tabs { BrowserTab, css, open_tab }
import ../rules/fixtures { book_of, marches }
import ./visits { either_leaf, open_at, open_with }

with test_tabs

fn place(tab: BrowserTab, part: Str, names: [Str]) -> List<Text> {
  names.map(name => tab.attribute(css(".year-chart .overlay{part}"), name) else "")
}

test "each share is drawn with its margin, and no line crosses an empty one" {
  tab = open_at(either_leaf(), book_of(fixtures.gap_and_great_catch()))
  expect tab.texts(css(".year-chart .row-labels b")) == ["Before", "Year 1", "Year 2–3", "Year 4"]
  expect tab.texts(css(".year-chart .scale span")) == ["0%", "40%", "80%"]
  expect tab.count(css(".year-chart .too-few")) == 3

  // Each zone has just the one line, from before the closure to Year 1.
  expect place(tab, ".zone-near .link", ["x1", "y1", "x2", "y2"])
    == ["10.5%", "75%", "35.5%", "12.5%"]
  expect place(tab, ".zone-far .link", ["x1", "y1", "x2", "y2"]) == ["14.5%", "50%", "39.5%", "50%"]

  // The near shares are circles, and the far ones are squares.
  expect tab.count(css(".overlay.zone-near circle")) == 2 and tab.count(css(".overlay rect")) == 3
  expect place(tab, " circle:last-of-type", ["cx", "cy"]) == ["35.5%", "12.5%"]
  expect place(tab, " rect:last-of-type", ["x", "y"]) == ["89.5%", "50%"]

  // By hand, the last margin is 2.201 × √(p (1 − p) / 124) for p = 50/124, or 9.7 points of the 80.
  expect place(tab, ".zone-far .margin:last-of-type", ["y1", "y2"]) == ["62.12%", "37.88%"]
}

test "margins stop at 0% and 100%" {
  tab = open_at(either_leaf(), book_of(marches("Edge", 2020, [10]) + marches("Point", 2020, [0])))
  expect tab.texts(css(".year-chart .scale span")) == ["0%", "50%", "100%"]
  expect place(tab, ".zone-near .margin", ["y2"]) + place(tab, ".zone-far .margin", ["y1"])
    == ["0%", "100%"]
}

fn are_apart(tab: BrowserTab, selector: Str) -> Bool {
  boxes = tab.bounding_boxes(css(selector))
  boxes.size > 1 and boxes.all(one => boxes.count(other => other.overlaps(one)) == 1)
}

test "ten years fit a phone's picture" {
  set_time_limit(120s)
  tab = open_with(book_of(marches("Edge", 2020, [2]) + marches("Point", 2021, List.filled(10, 4))))
  tab.resize(360, 740)
  tab.click("The reserve")
  expect tab.count(css(".row-labels b")) == 11 and are_apart(tab, ".row-labels > div > *")
  expect not tab.overflows_horizontally(css(".year-chart .scroller"))
}

test "on a phone, nothing in the example's rows overlaps or is cut off" {
  set_time_limit(120s)
  tab = open_tab("/")
  tab.resize(360, 740)
  tab.click("Meeting")
  expect tab.count(css(".year-table .cell")) == 3 * 3 * 4 and are_apart(tab, ".year-table .cell")
  tables = tab.bounding_boxes(css(".year-table"))
  for words in tab.bounding_boxes(css(".year-table .cell > *")) {
    expect tables.any(it => {
      it.x <= words.x
        and words.x + words.width <= it.x + it.width + 0.5
        and it.y <= words.y
        and words.y + words.height <= it.y + it.height
    })
  }
}
