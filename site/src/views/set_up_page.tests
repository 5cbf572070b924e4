import test_tabs { css, open_tab, role }
import ../rules/fixtures { book_of, landing, rising_book, small_book }
import ./steps { change_listing, rename }
import ./visits { either_leaf, open_at, open_with }

with test_tabs

test "a village sets up its own book, which is there on the next visit" {
  tab = open_tab("/")
  tab.click("Start our own book")
  tab.type("Village or bay", "Tern Cove")
  tab.type("First day of the closure", "2026-06-01")
  tab.click("Save details")
  tab.click("Add a species")
  tab.type("Name", " Bream ")
  tab.click("Save")
  expect tab.is_visible("Give the adult length in centimetres, from 1 to 500.")
  tab.type("Adult from (cm)", "24.5")
  tab.click("Save")
  tab.click("Add a ground")
  tab.type("Name", "Spit")
  tab.click("Save")
  expect tab.is_visible("Say where the ground is.")
  tab.type("Where it is", "Farther away")
  tab.click("Save")

  tab.reload()
  tab.click("Go to Set-up")
  expect tab.texts(css(".masthead p")) == ["Tern Cove"]
  expect tab.value("First day of the closure") == "2026-06-01"
  expect tab.texts(css(".list strong")) == ["Bream", "Spit"]
  expect tab.texts(css(".list small"))
    == ["Adult from 24.5 cm · 0 landings", "Farther away · 0 landings"]
}

test "a closing day that hasn't been saved is still there after a look at another page" {
  tab = open_at("Set-up", small_book())
  tab.type("First day of the closure", "2020-06-01")
  tab.click("Meeting")
  tab.click("Set-up")
  expect tab.value("First day of the closure") == "2020-06-01"
}

test "a gear can be renamed, but not pooled with another or removed while it's in use" {
  tab = open_at("Set-up", book_of([landing("2020-01-01", "20")]))
  tab.click("Change Line")
  tab.type("Name", "net")
  tab.click("Save")
  expect tab.is_visible("“Net” is already in the book.")
  tab.type("Name", "Handline")
  tab.click("Save")
  tab.click("Remove Net")
  tab.click("Remove Handline")
  expect tab.is_visible("“Handline” has landings in the book, so it has to stay.")
  expect tab.texts(css(".names-gear strong, .names-gear small")) == ["Handline", "1 landing"]
}

test "a renamed ground keeps its zone, and a renamed species its adult length" {
  tab = open_at("Set-up", book_of([landing("2020-01-01", "20", "Point")]))
  rename(tab, "Point", "Spit")
  rename(tab, "Snapper", "Bream")
  expect tab.texts(css(".list strong"))[..4] == ["Bream", "Wrasse", "Edge", "Spit"]
  expect tab.texts(css(".list small"))[..4] == [
    "Adult from 30 cm · 1 landing",
    "Adult from 20 cm · 0 landings",
    "Near the reserve · 0 landings",
    "Farther away · 1 landing",
  ]
}

test "scribbling in the example leaves the village's book alone" {
  tab = open_with(small_book())
  saved = tab.stored(:unsent, "book")
  tab.click("Set-up")
  tab.click("Look at the made-up example")
  tab.click("Set-up")
  tab.type("Village or bay", "Scribble")
  tab.click("Save details")
  expect tab.texts(css(".masthead p")) == ["Scribble"]
  tab.click("Back to our book")
  expect tab.value("Village or bay") == "" and tab.stored(:unsent, "book") == saved
}

test "the page says when the book can't be saved or read" {
  tab = open_at("Set-up", small_book())
  tab.set_storage_full(true)
  tab.type("Village or bay", "Tern Cove")
  tab.click("Save details")
  expect tab.has_text(css("main > .alert"), "couldn't save the book")
  expect tab.texts(css(".masthead p")) == ["Tern Cove"]

  tab.set_storage_full(false)
  tab.store(:unsent, "book", "not a book")
  tab.reload()
  expect tab.has_text(css("main > .alert"), "can't be read")
}

test "the finding follows the grounds' zones" {
  tab = open_at("The reserve", rising_book())
  expect tab.texts(css(".finding h2")) == ["Larger fish are returning beside the reserve"]
  change_listing(tab, "Edge", "Where it is", "Farther away")
  change_listing(tab, "Point", "Where it is", "Near the reserve")
  tab.click(either_leaf())
  expect tab.texts(css(".finding .change b")) == ["0 points", "+50 points", "−50 points"]
  expect tab.texts(css(".finding .month-for-month b")) == ["−50 points"]
  expect tab.texts(css(".finding h2")) == ["Adults are doing better away from the reserve"]
}

test "the finding follows the adult length, to the millimetre" {
  (adult_from, percents, headline) = each(
    ("35", [20, 70, 40, 40], "Larger fish are returning beside the reserve"),
    ("35.1", [0, 0, 0, 0], "No clear change beside the reserve"),
  )
  tab = open_with(rising_book())
  change_listing(tab, "Snapper", "Adult from (cm)", adult_from)
  tab.click(either_leaf())
  expect tab.texts(css(".finding .box strong")) == percents.map(it => "{it}% adult")
  expect tab.texts(css(".finding h2")) == [headline]
}

test "with a closure that's still to come, every fish is before it" {
  tab = open_at("Set-up", rising_book())
  tab.type("First day of the closure", "2028-01-01")
  tab.click("Save details")
  tab.click(either_leaf())
  expect tab.texts(css(".finding .box strong")) == ["45% adult", "Too few", "40% adult", "Too few"]
  expect tab.texts(css(".finding h2, .latest h3"))
    == ["Too few fish to say yet", "No year can be compared yet"]
  expect tab.texts(css(".when b, .outcome > b")) == ["Before the closure", "Baseline"]
}
