// A saved book that can't be read, or can't be saved.
import json
import test_tabs { BrowserTab, css, open_tab, role }
import ./rules/fixtures { book_of, landing }
import ./views/steps { choose_file, choose_names }
import ./views/visits { open_with_text, saved_book }

with test_tabs

fn whole_text() -> Text {
  var kept = book_of([landing("2020-01-05", "20 21.5")])
  kept.village = "Île aux Sternes"
  json.encode(kept)
}

fn cut_text() -> Text { whole_text()[..whole_text().size - 1] }

fn save_village(tab: BrowserTab) {
  tab.click("Set-up")
  tab.type("Village or bay", "Tern Cove")
  tab.click("Save details")
}

test "saving the village's name doesn't write over a damaged book" {
  tab = open_with_text(cut_text())
  expect tab.has_text(css("main > .alert"), "can't be read")
  save_village(tab)
  expect tab.is_visible("The saved book can't be read. First restore a backup, or start afresh.")
  expect tab.stored(:unsent, "book") == cut_text()
  tab.reload()
  expect tab.stored(:unsent, "book") == cut_text()
}

test "a damaged book is offered as it is, and not as an empty backup" {
  text = damaged(each(Damage.all))
  tab = open_with_text(text)
  tab.click("Landings")
  expect not tab.is_visible("Download CSV")
  tab.click("Set-up")
  expect not tab.is_visible(role(:button, "Download a backup"))
  tab.click("Download the saved text")
  expect tab.downloads()[0].text() == text
}

test "starting afresh takes a yes, and gives an empty book that saves as usual" {
  tab = open_with_text(cut_text())
  tab.click("Start afresh")
  tab.click("Cancel")
  expect tab.stored(:unsent, "book") == cut_text()
  tab.click("Start afresh")
  tab.click("Replace")
  expect saved_book(tab) == Book() and tab.count(css("main > .alert")) == 0
  save_village(tab)
  tab.reload()
  expect tab.texts(css(".masthead p")) == ["Tern Cove"]
}

fn restore_whole(tab: BrowserTab) {
  tab.click("Set-up")
  choose_file(tab, "backup.json", damaged(:whole_backup))
}

test "a yes to starting afresh doesn't erase what another tab has restored meanwhile" {
  first = open_with_text(cut_text())
  first.click("Start afresh")
  second = open_tab("/")
  restore_whole(second)
  expect second.has_text(css("dialog"), "Your book can't be read, and the backup has 1 landing.")
  expect second.stored(:unsent, "book") == cut_text()
  second.click("Replace")
  first.click("Replace")
  expect first.stored(:unsent, "book") == whole_text()
  expect first.is_visible("The book can be read again, so it was kept.")
}

test "the example still works beside a damaged book, and leads back to it" {
  tab = open_with_text(cut_text())
  tab.click("Set-up")
  tab.click("Look at the made-up example")
  save_village(tab)
  expect tab.texts(css(".masthead p")) == ["Tern Cove"] and tab.is_visible("Download a backup")
  tab.click("Back to our book")
  expect tab.is_visible("Start afresh") and tab.stored(:unsent, "book") == cut_text()
}

test "if the browser can't save what replaces a damaged book, the page says so" {
  tab = open_with_text(cut_text())
  tab.set_storage_full(true)
  if each(false, true) { tab.click("Start afresh") } else { restore_whole(tab) }
  tab.click("Replace")
  expect tab.is_visible("This browser couldn't save the new book, so nothing has changed.")
  expect tab.is_visible("Start afresh") and tab.stored(:unsent, "book") == cut_text()
}

test "changes that the browser can't save build on each other, and can be backed up" {
  tab = open_with_text(json.encode(Book()))
  tab.set_storage_full(true)
  save_village(tab)
  tab.click(begin(tab, :new_name))
  expect tab.texts(css(".masthead p, .list strong")) == ["Tern Cove", "Spear"]
  expect tab.has_text(css("main > .alert"), "couldn't save") and tab.is_visible("Download a backup")
}

type Damage = cut | emptied | garbled_field | garbled_landing | unlisted_gear | whole_backup

fn damaged(damage: Damage) -> Text {
  match damage {
    :cut => cut_text()
    :emptied => ""
    :garbled_field => whole_text().replace("landings", "landinhs")
    :garbled_landing => whole_text().replace("215", "21x")
    :unlisted_gear => whole_text().replace(`"gear":"Line"`, `"gear":"Lime"`)
    :whole_backup => `{"length_book":` + whole_text() + "}"
  }
}

// Each way to change a book, as far as its last press.
type Change = village | new_name | new_landing | correction | removal | undo

fn begin(tab: BrowserTab, change: Change) -> Str {
  tab.click(if change is :correction | :removal | :undo { "Landings" } else { "Set-up" })
  match change {
    :village => {
      tab.type("Village or bay", "Tern Cove")
      "Save details"
    }
    :new_name => {
      tab.click("Add a gear")
      tab.type("Name", "Spear")
      "Save"
    }
    :new_landing => {
      tab.click("Add a landing")
      choose_names(tab, gear: "Net")
      tab.type("Lengths in cm", "30")
      "Save landing"
    }
    :correction => {
      tab.click("Correct landing 1")
      "Save landing"
    }
    :removal => "Remove landing 1"
    :undo => {
      tab.click("Remove landing 1")
      "Undo"
    }
  }
}

test "however a book is damaged, and whenever, no change that wasn't agreed to replaces it" {
  set_time_limit(300s)
  (change, text) = (each(Change.all), damaged(each(Damage.all)))
  tab = open_with_text(whole_text())
  last_press = begin(tab, change)
  tab.store(:unsent, "book", text)
  tab.click(last_press)
  expect tab.stored(:unsent, "book") == text
}

test "a change that couldn't be saved doesn't later go over a damaged book" {
  tab = open_with_text(whole_text())
  tab.set_storage_full(true)
  save_village(tab)
  tab.set_storage_full(false)
  tab.store(:unsent, "book", cut_text())
  test_tabs.wait(10m)
  tab.click(begin(tab, :new_name))
  expect tab.stored(:unsent, "book") == cut_text()
}
