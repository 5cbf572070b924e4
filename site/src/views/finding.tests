// Findings from catches that were made on different grounds, or in different months.
import test_tabs { BrowserTab, css }
import ../rules/book { Landing }
import ../rules/fixtures { tens, wide_book_of }
import ./visits { open_with }

with test_tabs

// Far away, 40% of March's fish are adult in both 2023 and 2024.
fn open_finding(near: [Landing], leaf: Str = "The reserve") -> BrowserTab {
  far = tens("Point", "2023-03", 12, 4) + tens("Point", "2024-03", 12, 4)
  tab = open_with(wide_book_of(near + far))
  tab.click(leaf)
  tab
}

test "boats that move to a richer ground aren't taken for a recovery" {
  tab = open_finding(
    tens("Edge", "2023-03", 15, 1)
      + tens("Reef", "2023-03", 3, 7)
      + tens("Edge", "2024-03", 3, 1)
      + tens("Reef", "2024-03", 15, 7)
  )
  expect tab.texts(css(".change p"))[0] == "Change near the reserve: +40 points (likely +26 to +54)"
  expect tab.texts(css(".finding h2")) == ["The catches are too unlike to compare"]
}

test "nor are boats that move to a richer season" {
  tab = open_finding(
    tens("Edge", "2023-03", 15, 1)
      + tens("Edge", "2023-09", 3, 7)
      + tens("Edge", "2024-03", 3, 1)
      + tens("Edge", "2024-09", 15, 7)
  )
  expect tab.texts(css(".finding h2")) == ["The catches are too unlike to compare"]
}

test "closing the rich ground isn't taken for a fall" {
  tab = open_finding(
    tens("Edge", "2023-03", 12, 1) + tens("Reef", "2023-03", 12, 7) + tens("Edge", "2024-03", 12, 1)
  )
  expect tab.texts(css(".change b"))[0] == "−30 points"
  expect tab.texts(css(".finding h2")) == ["The catches are too unlike to compare"]
}

test "the reserve gets no credit for a good year in which nobody measured far away" {
  tab = open_finding(
    tens("Edge", "2023-03", 12, 4) + tens("Edge", "2024-03", 12, 4) + tens("Edge", "2025-03", 24, 9)
  )
  expect tab.texts(css(".finding h2")) == ["Adults are up, but it may not be the reserve"]
}
