// A saved book that can't be read.
import json
import test_tabs { BrowserTab, css }
import ./rules/fixtures { book_of, landing }
import ./views/visits { open_with_text }

with test_tabs

fn whole_text() -> Text {
  var kept = book_of([landing("2020-01-05", "20 21.5")])
  kept.village = "Île aux Sternes"
  json.encode(kept)
}

fn cut_text() -> Text { whole_text()[..whole_text().size - 1] }

fn save_village(tab: BrowserTab) {
  tab.click("Set-up")
  tab.type("Village or bay", "Tern Cove")
  tab.click("Save details")
}

test "saving the village's name doesn't write over a damaged book" {
  tab = open_with_text(cut_text())
  expect tab.has_text(css("main > .alert"), "can't be read")
  save_village(tab)
  expect tab.stored(:unsent, "book") == cut_text()
  tab.reload()
  expect tab.stored(:unsent, "book") == cut_text()
}

test "a damaged book is offered as it is, and not as an empty backup" {
  tab = open_with_text(cut_text())
  tab.click("Set-up")
  expect not tab.is_visible("Download a backup")
  tab.click("Download the saved text")
  expect tab.downloads()[0].text() == cut_text()
}
