import test_tabs { BrowserTab, css, open_tab }
import ../rules/fixtures { book_of, landing }
import ./steps { choose_file, open_correction }
import ./visits { open_at, open_with, saved_landings }

with test_tabs

test "a backup replaces the book only if it can be read, and once that's agreed" {
  (kept, other) = (landing("2020-01-05", "20"), landing("2020-02-05", "30"))
  tab = open_at("Set-up", book_of([kept]))
  choose_file(tab, "notes.json", each("hello", `{"name":"some other program"}`))
  expect tab.is_visible("That file isn't a backup of a length book.")

  backup = json.encode(BackupFile { length_book: book_of([other, other]) })
  choose_file(tab, "first.json", backup)
  expect tab.is_visible("Your book has 1 landing, and the backup has 2.")
  tab.click("Cancel")
  expect saved_landings(tab) == [kept]
  choose_file(tab, "second.json", backup)
  tab.click("Replace")
  expect saved_landings(tab) == [other, other]
}

test "a downloaded backup restores the village's whole book in another browser" {
  var kept = book_of([landing("2020-01-05", "20 21.5"), landing("2021-02-05", "9", "Point", "Net")])
  kept.village = "Tern Cove"
  kept.add_landing(landing("2021-02-06", "10"), mark: "held")
  _ = kept.remove_landing(kept.add_landing(landing("2021-02-07", "11"), mark: "removed"))
  tab = open_at("Set-up", kept)
  tab.click("Download a backup")

  phone = open_tab("/", browser: "phone")
  phone.click("Set-up")
  choose_file(phone, "backup.json", tab.downloads()[0].text())
  phone.click("Replace")
  expect phone.texts(css(".masthead p")) == ["Tern Cove"]
  expect phone.value("Village or bay") == "Tern Cove"
  expect json.try_decode<Book>(phone.stored(:unsent, "book") else "") == kept
}

const made_up = "That backup is of the made-up example. It can't be restored, since its fish could pass for yours."

test "the example's backup is refused, and the village's book is unchanged" {
  visitor = open_tab("/", browser: "phone")
  visitor.click("Set-up")
  visitor.click("Download a backup")

  tab = open_with(book_of([landing("2020-01-05", "20")]))
  saved = tab.stored(:unsent, "book")
  tab.click("Set-up")
  choose_file(tab, "backup.json", visitor.downloads()[0].text())
  expect tab.count(css("dialog")) == 0
  expect tab.is_visible(made_up) and tab.stored(:unsent, "book") == saved
}

test "a backup is offered for restoring exactly if it's of a village's own book, whatever it holds" {
  set_time_limit(120s)
  (is_from_example, village) = (each(true, false), each("Heron Bay", "Tern Cove"))
  tab = open_at("Set-up", book_of([]))
  if is_from_example {
    tab.click("Look at the made-up example")
    tab.click("Set-up")
  }

  tab.type("Village or bay", village)
  tab.click("Save details")
  tab.click("Download a backup")

  // A first visit has the example open.
  other = if each(false, true) { open_tab("/", browser: "phone") } else { open_tab("/") }
  other.click("Set-up")
  choose_file(other, "fish-length-book.json", tab.downloads()[0].text())
  expect other.count(css("dialog")) == if is_from_example { 0 } else { 1 }
  expect other.is_visible(made_up) == is_from_example
}
