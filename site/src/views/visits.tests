// Ways for a page test to begin.
import json
import test_tabs { BrowserTab, open_blank_tab }
import ../rules/book { Book }

// Opens the page in a browser that has already saved this book.
pub fn open_with(saved: Book, browser: Str = "tab") -> BrowserTab {
  open_with_text(json.encode(saved), browser: browser)
}

// Does the same, and turns to one part of the book.
pub fn open_at(leaf: Str, saved: Book, browser: Str = "tab") -> BrowserTab {
  tab = open_with(saved, browser: browser)
  tab.click(leaf)
  tab
}

// Runs the test on each of the two parts that give findings.
pub fn either_leaf() -> Text { each("The reserve", "Meeting") }

pub fn open_with_text(saved: Str, browser: Str = "tab") -> BrowserTab {
  tab = open_blank_tab(browser: browser)
  tab.visit("/")
  tab.store(:unsent, "book", saved)
  tab.reload()
  tab
}

pub fn saved_book(tab: BrowserTab) -> Book {
  json.decode<Book>(tab.stored(:unsent, "book") else panic("nothing is saved"))
}

pub fn saved_landings(tab: BrowserTab) -> List<book.Landing> { saved_book(tab).landings.values() }
