import test_tabs { BrowserTab, css, open_tab }
import ../rules/fixtures { book_of, landing, small_book }
import ./steps { fill_in }
import ./visits { open_at, open_with, saved_landings }

with test_tabs

test "lengths can be typed or tapped, and are saved with their day, ground and gear" {
  tab = open_with(small_book())
  fill_in(tab, "20 29.5", "Point", "Net")
  tab.click("Add a fish of 30 cm")
  expect tab.is_visible("3 fish, 1 of them adult.")
  tab.click("Save landing")
  expect saved_landings(tab) == [landing("2021-02-03", "20 29.5 30", "Point", "Net")]
  expect tab.is_visible("3 fish from 1 landing")
}

test "a slip is pointed out, and what was typed stays to be mended" {
  tab = open_with(small_book())
  fill_in(tab, "20 245", "Point", "Net")
  expect tab.is_visible("Was one really 245 cm?")
  tab.type("Lengths in cm", "20 24,5")
  tab.click("Save landing")
  expect tab.has_text(css("dialog .alert"), "Is “24,5” one fish or more?")
  expect tab.value("Lengths in cm") == "20 24,5" and saved_landings(tab) == []
}

test "lengths aren't thrown away without asking" {
  tab = open_with(small_book())
  fill_in(tab, "20 21", "Point", "Net")
  tab.press("escape")
  tab.click("Keep going")
  expect tab.value("Lengths in cm") == "20 21"
  tab.click("Cancel")
  tab.click("Throw away")
  tab.click("Add a landing")
  expect tab.value("Lengths in cm") == "" and tab.value("Gear") == "" and saved_landings(tab) == []
}

test "a landing that's half entered outlasts a reload" {
  tab = open_with(small_book())
  fill_in(tab, "20 21", "Point", "Net")
  tab.click("Add a fish of 30 cm")
  tab.reload()
  tab.click("Add a landing")
  tab.click("Save landing")
  expect saved_landings(tab) == [landing("2021-02-03", "20 21 30", "Point", "Net")]
}

test "the page asks before it's left with a landing that the browser couldn't save" {
  tab = open_with(small_book())
  fill_in(tab, "20 21", "Point", "Net")
  is_full = each(false, true)
  tab.set_storage_full(is_full)
  tab.click("Save landing")
  tab.reload()
  expect tab.browser_messages().has("Leave site?") == is_full
}

test "two tabs with forms open keep each other's landings" {
  first = open_with(small_book())
  second = open_tab("/")
  fill_in(first, "20", "Point", "Net")
  fill_in(second, "30", "Point", "Net")
  first.click("Save landing")
  second.click("Save landing")
  expect saved_landings(first).map(it => it.lengths) == [[200], [300]]
}

test "a landing is refused if its gear was removed in another tab" {
  first = open_with(small_book())
  fill_in(first, "20", "Point", "Net")
  second = open_tab("/")
  second.click("Set-up")
  second.click("Remove Net")
  first.click("Save landing")
  expect first.is_visible("The book has no gear called “Net”. Add it in Set-up.")
}

test "a book that isn't set up goes to Set-up first" {
  tab = open_with(book.Book())
  tab.click("Add a landing")
  expect tab.is_visible("Add a species")
}

test "the form starts with a book's only species and gear, but with none of several grounds" {
  var made = small_book()
  made.unlist(:species, "Wrasse")
  made.unlist(:gear, "Net")
  tab = open_with(made)
  tab.click("Add a landing")
  expect ["Species", "Ground", "Gear"].map(field => tab.value(field)) == ["Snapper", "", "Line"]
}
