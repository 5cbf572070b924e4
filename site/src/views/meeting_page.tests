import test_tabs { css }
import ../rules/fixtures { book_of, landing, steady_bay }
import ./visits { open_at }

test "the sheet has a finding for each species and gear, whatever it says" with test_tabs {
  by_net = steady_bay((10, 2), (10, 2), gear: "Net")
  wrasse = landing("2021-01-01", "20 21", species: "Wrasse")
  tab = open_at("Meeting", book_of(steady_bay((4, 14), (8, 6)) + by_net + [wrasse]))
  expect tab.is_visible(
    "The closure dates from January 1, 2021. We've measured 1,602 fish from 81 landings."
  )
  expect tab.texts(css(".finding .subject, .finding h2")) == [
    "Snapper · Line · adult from 30 cm",
    "Larger fish are returning beside the reserve",
    "Snapper · Net · adult from 30 cm",
    "Adults are down beside the reserve",
    "Wrasse · Line · adult from 20 cm",
    "Too few fish to say yet",
  ]
}

test "a finding with too few fish has boxes as wide as the others'" with test_tabs {
  set_time_limit(120s)
  tab = open_at(
    "Meeting",
    book_of(steady_bay((4, 14), (8, 6)) + [landing("2021-01-01", "20", gear: "Net")]),
  )
  for width in [360, 700, 1280] {
    tab.resize(width, 740)
    widths = tab.bounding_boxes(css(".finding .box")).map(it => it.width.round())
    expect widths == List.filled(8, widths[0])
  }
}

// Every year is compared with a long baseline and has a trend, which is the slowest kind of book.
test "the sheet opens for ten years and 7,000 landings" with test_tabs {
  set_time_limit(120s)
  caught = List.filled_by(7000, index => {
    day = fixtures.day("2016-01-01").plus_days(index / 2 * 3653 / 3500) else panic("it's a day")
    ground = if index % 2 == 0 { "Edge" } else { "Point" }
    adults = if ground == "Edge" and day.year >= 2021 { 6 } else { 2 }
    landing("{day}", "35 ".repeat(adults) + "20 ".repeat(10 - adults), ground)
  })

  tab = open_at("Meeting", book_of(caught))
  expect tab.texts(css(".outcome > b"))[1..]
    == List.filled(5, Text("Larger fish are returning beside the reserve"))
  expect tab.texts(css(".year-finding .change b")) == ["+40 points", "0 points", "+40 points"]
  expect tab.texts(css(".glance hgroup p")) == ["70,000 fish measured"]
  expect tab.texts(css(".glance dd"))[2] == "20% before the closure, 60% in Year 5"
}
