import test_tabs { css }
import ../rules/fixtures { book_of, landing, steady_bay }
import ./visits { open_with }

test "the sheet has a finding for each species and gear, whatever it says" with test_tabs {
  by_net = steady_bay((10, 2), (10, 2), gear: "Net")
  wrasse = landing("2021-01-01", "20 21", species: "Wrasse")
  tab = open_with(book_of(steady_bay((4, 14), (8, 6)) + by_net + [wrasse]))
  tab.click("Meeting")
  expect tab.is_visible(
    "The closure dates from January 1, 2021. We've measured 1,602 fish from 81 landings."
  )
  expect tab.texts(css(".finding .subject, .finding h2")) == [
    "Snapper · Line · adult from 30 cm",
    "Larger fish are returning beside the reserve",
    "Snapper · Net · adult from 30 cm",
    "Adults are down beside the reserve",
    "Wrasse · Line · adult from 20 cm",
    "Too few fish to say yet",
  ]
}

test "a finding with too few fish has boxes as wide as the others'" with test_tabs {
  set_time_limit(120s)
  tab = open_with(book_of(steady_bay((4, 14), (8, 6)) + [landing("2021-01-01", "20", gear: "Net")]))
  tab.click("Meeting")
  for width in [360, 700, 1280] {
    tab.resize(width, 740)
    widths = tab.bounding_boxes(css(".finding .box")).map(it => it.width.round())
    expect widths == List.filled(8, widths[0])
  }
}
