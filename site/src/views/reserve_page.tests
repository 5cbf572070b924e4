import test_tabs { BrowserTab, css, wait }
import ../rules/book { Landing }
import ../rules/fixtures { book_of, daily, landing, steady_bay }
import ./visits { open_at }

with test_tabs

test "the four shares, their changes and the finding are those of the chosen gear" {
  caught = steady_bay((4, 14), (8, 6)) + steady_bay((10, 2), (10, 2), gear: "Net")
  tab = open_at("The reserve", book_of(caught))
  expect tab.texts(css(".finding h2")) == ["Larger fish are returning beside the reserve"]
  expect tab.texts(css(".finding .box h4"))[..2] == ["Before the closure", "Since the closure"]
  expect tab.texts(css(".finding .box strong"))
    == ["20% adult", "70% adult", "40% adult", "30% adult"]
  expect tab.texts(css(".finding .box small"))[1] == "140 of 200 fish, on 10 days"
  expect tab.count(css(".finding .box.zone-near .adult")) == 20 + 70

  // By hand, the four margins are 2.262 × √(p (1 − p) / 204), or 6.4, 7.3, 7.8 and 7.3 points.
  expect tab.texts(css(".finding .change p")) == [
    "Change near the reserve: +50 points (likely +40 to +60)",
    "Change farther away: −10 points (likely −21 to +1)",
    "Difference between the two: +60 points (likely +46 to +74)",
  ]
  expect tab.attribute(css(".finding .zone-far .likely"), "x2") == "50.4%"
  expect tab.count(css(".finding .changes .alert")) == 0

  tab.type("Caught with", "Net")
  expect tab.texts(css(".finding h2")) == ["Adults are down beside the reserve"]
}

test "each finding is put in its own words" {
  (near, far, headline, because) = each(
    (
      (4, 14),
      (6, 6),
      "Larger fish are returning beside the reserve",
      "and by clearly more than farther away",
    ),
    ((4, 14), (6, 16), "Adults are up, but it may not be the reserve", "but not by clearly more"),
    (
      (10, 10),
      (14, 4),
      "Adults are holding up better beside the reserve",
      "it did worse farther away",
    ),
    (
      (14, 9),
      (18, 2),
      "Adults are down, though less so beside the reserve",
      "by clearly more farther away",
    ),
    ((14, 4), (14, 4), "Adults are down beside the reserve", "A very good year for young fish"),
    (
      (10, 10),
      (4, 14),
      "Adults are doing better away from the reserve",
      "it did better farther away",
    ),
    ((14, 15), (4, 4), "No clear change beside the reserve", "could be the luck of the catch"),
  )
  tab = open_at("The reserve", book_of(steady_bay(near, far)))
  expect tab.texts(css(".finding h2")) == [headline]
  expect tab.has_text(css(".finding h2 + p"), because)
}

test "a rise that needs every one of its days isn't announced" {
  others = steady_bay((4, 4), (4, 4)).filter(it => it.day.year == 2020 or it.ground == "Point")
  caught = others + daily("Edge", "2021-01", [7, 7, 7, 7, 8], out_of: 20)
  tab = open_at("The reserve", book_of(caught))
  expect tab.texts(css(".finding h2")) == ["Too close to call"]
}

test "another species is judged on its own fish, by its own adult length" {
  wrasse = steady_bay((4, 14), (8, 6)).map(it => Landing { ..it, species: "Wrasse" })
  tab = open_at("The reserve", book_of(steady_bay((4, 14), (8, 6)) + wrasse))
  tab.type("Species to look at", "Wrasse")
  expect tab.texts(css(".finding .box strong"))
    == ["100% adult", "100% adult", "100% adult", "100% adult"]
  expect tab.attribute(css(".zone-near .slot:last-child"), "aria-label")
    == "Jan 2021: 100% of 200 fish"
}

test "a box with four days has no share, and nothing is compared" {
  others = steady_bay((4, 4), (4, 4)).filter(it => it.day.year == 2020 or it.ground == "Point")
  caught = others + daily("Edge", "2021-01", [20, 20, 20, 20], out_of: 20)
  tab = open_at("The reserve", book_of(caught))
  expect tab.texts(css(".finding h2")) == ["Too few fish to say yet"]
  expect tab.texts(css(".finding .box strong"))
    == ["20% adult", "Too few", "20% adult", "20% adult"]
  expect tab.is_visible("80 fish, on 4 days") and tab.count(css(".finding .change")) == 0
}

test "the page warns when the seasons differ" {
  caught = steady_bay((4, 4), (4, 4)) + daily("Edge", "2021-06", [20, 20], out_of: 20)
  tab = open_at("The reserve", book_of(caught))
  expect tab.has_text(css(".finding .changes .alert"), "different months of the year")
}

// All over the bay, 20% of January's fish are adult and 70% of June's.
test "one stray fish in each box doesn't hide the warning about seasons" {
  (january, june) = (List.filled(10, 4), List.filled(10, 14))
  caught = daily("Edge", "2020-01", january, out_of: 20)
    + daily("Point", "2020-01", january, out_of: 20)
    + daily("Edge", "2021-06", june, out_of: 20)
    + daily("Point", "2021-01", january, out_of: 20)
  strays = [
    ("2020-06", "Edge"), ("2020-06", "Point"), ("2021-01", "Edge"), ("2021-06", "Point"),
  ].map(((month, ground)) => landing("{month}-01", "20", ground))
  tab = open_at("The reserve", book_of(caught + strays))
  expect tab.texts(css(".finding h2")) == ["The catches are too unlike to compare"]
  expect tab.count(css(".finding .changes .alert")) == 1
}

test "without a closing day, the page asks for one" {
  var undated = book_of(steady_bay((4, 14), (8, 6)))
  undated.closed_on = none
  tab = open_at("The reserve", undated)
  expect tab.is_visible("When did the reserve close?") and tab.count(css(".finding")) == 0
}

test "each zone's months are drawn to one scale, and thin months have no bar" {
  caught = steady_bay((4, 14), (8, 6)) + daily("Edge", "2020-02", [20], out_of: 20)
  tab = open_at("The reserve", book_of(caught))
  expect tab.attribute(css(".zone-near .slot:last-child"), "aria-label")
    == "Jan 2021: 70% of 200 fish"
  expect tab.attribute(css(".zone-far .slot:first-child div"), "style") == "height: 50%;"
  expect tab.count(css(".slot.too-few")) == 2 * 11 and tab.count(css(".slot div")) == 4
}

test "the keyboard can read each month's share, as the pointer can" {
  tab = open_at("The reserve", book_of(steady_bay((4, 14), (8, 6))))
  tab.focus("Year to look at")
  var read_out = List<Text>()
  for key in ["tab", "right", "right", "end", "tab", "left"] {
    tab.press(key)
    wait(1s)
    read_out.append(tab.texts(css("[role=tooltip]")))
  }

  expect read_out == [
    "Jan 2020: 20% of 200 fish",
    "Feb 2020: too few",
    "Jan 2021: 70% of 200 fish",
    "Jan 2021: 30% of 200 fish",
  ]
}
