// Findings from catches that were made on different grounds, or in different months.
import test_tabs { BrowserTab, css }
import ../rules/book { Book, Landing }
import ../rules/fixtures { landing, marches, tens, wide_book_of }
import ./visits { either_leaf, open_at }

with test_tabs

const returning = "Larger fish are returning beside the reserve"
const too_unlike = "The catches are too unlike to compare"
const rising_anyway = "Adults are up, but it may not be the reserve"

// Adds Point, which is far away, and where 40% of March's fish are adult in both 2023 and 2024.
fn against_point(caught: [Landing]) -> Book {
  wide_book_of(caught + marches("Point", 2023, [4, 4]), closed_on: "2024-01-01")
}

fn figures(tab: BrowserTab) -> List<Text> { tab.texts(css(".finding .like-for-like b")) }

fn month_for_month(tab: BrowserTab) -> List<Text> { tab.texts(css(".month-for-month b")) }

// What each notice says before its advice.
fn set_aside(tab: BrowserTab) -> List<Text> {
  advice = " Measuring the same grounds in the same months, both near and far, would help."
  tab.texts(css(".finding .set-aside"))
    .map(it => Text(it.strip_suffix(advice) else panic("no advice")))
}

test "boats that move to a richer ground aren't taken for a recovery" {
  caught = tens("Edge", "2023-03", 15, 1)
    + tens("Reef", "2023-03", 3, 7)
    + tens("Edge", "2024-03", 3, 1)
    + tens("Reef", "2024-03", 15, 7)
  tab = open_at(either_leaf(), against_point(caught))
  expect tab.texts(css(".finding .like-for-like li"))
    == ["Change near the reserve: 0 points", "Difference between the two: 0 points"]
  expect set_aside(tab) == [
    "The change near the reserve was set aside, since it doesn't hold up like for like.",
    "The difference between the two zones was set aside, since it doesn't hold up like for like.",
  ]
  expect tab.texts(css(".finding .change p"))[0]
    == "Change near the reserve: +40 points (likely +26 to +54)"
  expect tab.texts(css(".finding h2")) == ["The catches are too unlike to compare"]
}

test "nor are boats that move to a richer season" {
  caught = tens("Edge", "2023-03", 15, 1)
    + tens("Edge", "2023-09", 3, 7)
    + tens("Edge", "2024-03", 3, 1)
    + tens("Edge", "2024-09", 15, 7)
  tab = open_at("The reserve", against_point(caught))
  expect figures(tab) == ["0 points", "too few fish match"]
  expect set_aside(tab)[1]
    == "The difference between the two zones was set aside, since too few fish match to check it like for like."
  expect tab.texts(css(".finding h2")) == ["The catches are too unlike to compare"]
}

test "closing the rich ground isn't taken for a fall" {
  caught =
    tens("Edge", "2023-03", 12, 1) + tens("Reef", "2023-03", 12, 7) + tens("Edge", "2024-03", 12, 1)
  tab = open_at("The reserve", against_point(caught))
  expect tab.texts(css(".finding .change b"))[0] == "−30 points"
  expect figures(tab) == ["0 points", "0 points"]
  expect tab.texts(css(".finding h2")) == ["The catches are too unlike to compare"]
}

test "the reserve gets no credit for a good year in which nobody measured far away" {
  tab = open_at("The reserve", against_point(good_year_at_edge()))
  expect tab.texts(css(".finding h2")) == ["Adults are up, but it may not be the reserve"]
  expect figures(tab) == ["+33 points", "0 points"]
  expect set_aside(tab) == [
    "The difference between the two zones was set aside, since it doesn't hold up like for like.",
  ]
}

test "a rise on every ground still counts" {
  caught = tens("Edge", "2023-03", 12, 1)
    + tens("Reef", "2023-03", 4, 3)
    + tens("Edge", "2024-03", 6, 5)
    + tens("Reef", "2024-03", 12, 9)
  tab = open_at("The reserve", against_point(caught))
  expect tab.texts(css(".finding .change b")) == ["+62 points", "0 points", "+62 points"]
  expect figures(tab) == ["+48 points", "+48 points"] and set_aside(tab) == []
  expect tab.texts(css(".finding h2")) == ["Larger fish are returning beside the reserve"]
}

test "fifty matching fish are enough, and forty aren't" {
  (in_march, figure, headline) = each(
    (5, "+60 points", "Larger fish are returning beside the reserve"),
    (4, "too few fish match", "The catches are too unlike to compare"),
  )
  caught = tens("Edge", "2023-03", in_march, 1)
    + tens("Edge", "2023-04", 12 - in_march, 1)
    + tens("Edge", "2024-03", 12, 7)
  tab = open_at("The reserve", against_point(caught))
  expect figures(tab) == [figure, figure]
  expect tab.texts(css(".finding h2")) == [headline]
}

test "where there was no trend, none is said to be set aside" {
  caught = tens("Edge", "2023-03", 12, 4) + tens("Edge", "2024-04", 12, 4)
  tab = open_at("The reserve", against_point(caught))
  expect figures(tab) == ["too few fish match", "too few fish match"] and set_aside(tab) == []
  expect tab.texts(css(".finding h2")) == ["No clear change beside the reserve"]
}

test "one landing doesn't turn boats that moved into a recovery" {
  caught = tens("Edge", "2023-03", 15, 1)
    + tens("Reef", "2023-03", 3, 7)
    + tens("Edge", "2024-03", 3, 1)
    + tens("Reef", "2024-03", 15, 7)
    + [landing("2024-03-20", "35 ".repeat(20))]
  tab = open_at("Meeting", against_point(caught))
  expect figures(tab) == ["+23 points", "+23 points"]
  expect month_for_month(tab) == ["+44 points", "+44 points"]
  expect tab.texts(css(".finding h2, .latest h3, .year-finding h2"))
    == [too_unlike, too_unlike, too_unlike]
  expect tab.texts(css(".glance dd"))[..2] == [too_unlike, too_unlike]
  expect set_aside(tab) == [
    "The change near the reserve was set aside, since it rests on one day's landings.",
    "The difference between the two zones was set aside, since it rests on one day's landings.",
  ]
  expect tab.texts(css(".year-finding .set-aside")) == tab.texts(css(".finding .set-aside"))
}

// Near the reserve, 40% of March's fish are adult in 2023 and 2024, and 90% in 2025.
fn good_year_at_edge() -> List<Landing> {
  tens("Edge", "2023-03", 12, 4) + tens("Edge", "2024-03", 12, 4) + tens("Edge", "2025-03", 24, 9)
}

test "one adult that's caught far away doesn't win the reserve the credit for a good year" {
  caught = good_year_at_edge() + [landing("2025-03-01", "35", "Point")]
  tab = open_at("The reserve", against_point(caught))
  expect tab.texts(css(".finding h2")) == [rising_anyway]
  expect set_aside(tab) == [
    "The difference between the two zones was set aside, since it doesn't hold up month for month.",
  ]
}

test "the reserve gets no credit for a good year that was measured more near it than far away" {
  tab = open_at("The reserve", against_point(good_year_at_edge() + tens("Point", "2025-03", 2, 9)))
  expect figures(tab) == ["+33 points", "+26 points"]
  expect tab.texts(css(".finding .month-for-month li")) == ["Difference between the two: 0 points"]
  expect tab.texts(css(".finding h2")) == [rising_anyway]
  expect set_aside(tab) == [
    "The difference between the two zones was set aside, since it doesn't hold up month for month.",
  ]
}

test "nor does it if that year has a full share in both zones" {
  caught = tens("Edge", "2023-03", 12, 4)
    + tens("Edge", "2024-03", 12, 4)
    + tens("Edge", "2025-03", 28, 10)
    + tens("Edge", "2025-03", 28, 10)
    + tens("Point", "2025-03", 5, 10)
  tab = open_at("Meeting", against_point(caught))
  expect tab.texts(css(".finding h2, .year-finding h2")) == [rising_anyway, rising_anyway]
  expect tab.texts(css(".glance dd"))[..2] == [rising_anyway, rising_anyway]
  expect month_for_month(tab) == ["0 points", "0 points"]
}

test "a rise that opens a gap in the same months still counts" {
  caught = marches("Edge", 2023, [2, 6, 9]) + tens("Point", "2025-03", 3, 3)
  tab = open_at("The reserve", against_point(caught))
  expect month_for_month(tab)[0] == "+48 points" and set_aside(tab) == []
  expect tab.texts(css(".finding h2")) == [returning]
}

test "fifty fish in the same months are enough, and forty aren't" {
  (days_at_point, figure, headline) =
    each((3, "+60 points", returning), (2, "too few fish match", rising_anyway))
  before = tens("Edge", "2023-03", 12, 1)
    + tens("Edge", "2023-04", 2, 1)
    + tens("Point", "2023-03", days_at_point, 4)
    + tens("Point", "2023-04", 12, 4)
  since = ["2024-03", "2024-04"].flat_map(
    month => tens("Edge", month, 12, 7) + tens("Point", month, 12, 4)
  )
  tab = open_at("The reserve", wide_book_of(before + since, closed_on: "2024-01-01"))
  expect figures(tab) == ["+60 points", "+60 points"] and month_for_month(tab) == [figure, figure]
  expect tab.texts(css(".finding h2")) == [headline]
  expect set_aside(tab)
    == if days_at_point == 3 {
      []
    } else {
      [
        "The difference between the two zones was set aside, since too few fish match to check it month for month.",
      ]
    }
}

// The sixty young fish far away are all that opens a gap in any month.
test "a difference that needs one day's landings to pass month for month is set aside" {
  caught = good_year_at_edge()
    + tens("Point", "2025-03", 2, 9)
    + [landing("2025-03-28", "20 ".repeat(60), "Point")]
  tab = open_at("The reserve", against_point(caught))
  expect month_for_month(tab)[0] == "+27 points"
  expect tab.texts(css(".finding h2")) == [rising_anyway]
  expect set_aside(tab) == [
    "The difference between the two zones was set aside, since it rests on one day's landings, month for month.",
  ]
}

test "the reserve gets no blame for a bad year that was measured more near it" {
  caught = ["Edge", "Point"].flat_map(ground => marches(ground, 2023, [6, 6]))
    + tens("Edge", "2025-03", 24, 1)
    + tens("Point", "2025-03", 2, 1)
  tab = open_at(either_leaf(), wide_book_of(caught, closed_on: "2024-01-01"))
  expect tab.texts(css(".finding .change b")) == ["−33 points", "−7 points", "−26 points"]
  expect figures(tab) == ["−33 points", "−26 points"] and month_for_month(tab)[0] == "0 points"
  expect set_aside(tab) == [
    "The difference between the two zones was set aside, since it doesn't hold up month for month.",
  ]
  expect tab.texts(css(".finding h2")) == ["Adults are down beside the reserve"]
  expect tab.texts(css(".year-finding .scope, .latest h3")) == [
    "No clear change beside the reserve",
    "Year 1: Jan 1, 2024 to Dec 31, 2024 (the latest year)",
  ]
  expect tab.texts(css(".outcome > b"))
    == ["Baseline", "No clear change beside the reserve", "Too few"]
}
