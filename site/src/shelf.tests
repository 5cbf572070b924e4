// A saved book that can't be read.
import json
import test_tabs { BrowserTab, css }
import ./rules/fixtures { book_of, landing }
import ./views/visits { open_with_text }

with test_tabs

fn whole_text() -> Text {
  var kept = book_of([landing("2020-01-05", "20 21.5")])
  kept.village = "Île aux Sternes"
  json.encode(kept)
}

fn cut_text() -> Text { whole_text()[..whole_text().size - 1] }

fn save_village(tab: BrowserTab) {
  tab.click("Set-up")
  tab.type("Village or bay", "Tern Cove")
  tab.click("Save details")
}

test "saving the village's name doesn't write over a damaged book" {
  tab = open_with_text(cut_text())
  expect tab.has_text(css("main > .alert"), "can't be read")
  save_village(tab)
  expect tab.stored(:unsent, "book") == cut_text()
  tab.reload()
  expect tab.stored(:unsent, "book") == cut_text()
}

test "a damaged book is offered as it is, and not as an empty backup" {
  tab = open_with_text(cut_text())
  tab.click("Set-up")
  expect not tab.is_visible("Download a backup")
  tab.click("Download the saved text")
  expect tab.downloads()[0].text() == cut_text()
}

type Damage = cut | emptied | garbled_field | garbled_landing | unlisted_gear | other_json

fn damaged(damage: Damage) -> Text {
  match damage {
    :cut => cut_text()
    :emptied => ""
    :garbled_field => whole_text().replace("landings", "landinhs")
    :garbled_landing => whole_text().replace("215", "21x")
    :unlisted_gear => whole_text().replace(`"gear":"Line"`, `"gear":"Lime"`)
    :other_json => `{"length_book":` + whole_text() + "}"
  }
}

// Each way to change a book, as far as its last press.
type Change = village | new_name | new_landing | correction | undo

fn begin(tab: BrowserTab, change: Change) -> Str {
  tab.click(if change is :correction | :undo { "Landings" } else { "Set-up" })
  match change {
    :village => {
      tab.type("Village or bay", "Tern Cove")
      "Save details"
    }
    :new_name => {
      tab.click("Add a gear")
      tab.type("Name", "Spear")
      "Save"
    }
    :new_landing => {
      tab.click("Add a landing")
      for (field, text) in [("Species", "Snapper"), ("Ground", "Edge"), ("Gear", "Net")] {
        tab.type(field, text)
      }

      tab.type("Lengths in cm", "30")
      "Save landing"
    }
    :correction => {
      tab.click("Correct landing 1")
      "Save landing"
    }
    :undo => {
      tab.click("Remove landing 1")
      "Undo"
    }
  }
}

test "however a book is damaged, and whenever, no change that wasn't agreed to replaces it" {
  set_time_limit(300s)
  var replaced = List<Text>()
  for change in Change.all {
    for damage in Damage.all {
      tab = open_with_text(whole_text(), browser: "{change.name} {damage.name}")
      last_press = begin(tab, change)
      tab.store(:unsent, "book", damaged(damage))
      tab.click(last_press)
      if tab.stored(:unsent, "book") != damaged(damage) {
        replaced.push("{change.name} {damage.name}")
      }

      tab.close()
    }
  }

  expect replaced == []
}
