// The two books that the page can have open. The village's own is saved in the browser, and the
// example can be scribbled in until the page is reloaded.
import json
import locale
import router
import storage
import time
import ./edition
import ./rules/book { Book, Original, Refusal }
import ./rules/example

const own_key = "book"

// Each of a Book's fields has a default, so one whose name was damaged would pass for an empty one.
fn read_book(text: Str) -> Book? {
  json.decode_strict<Book>(text) catch _ { none }
}

// Years of measuring mustn't be lost to a crash, and the area :unsent outlasts one.
live own = storage.slot(own_key, Book(), from_text: read_book, area: :unsent, shows_notice: false)

live untouched_example = example.build() catch _ { panic("the example is a valid book") }
var scribbled = @untouched_example

// A village that has a book always opens at it, so that no real landing goes into the example.
pub var is_example = @own.found is none and not @own.is_unreadable

pub live current = if @is_example { @scribbled } else { @own.value }
pub live has_own = @own.found is not none or @own.is_unreadable
pub live own_landing_count = @own.value.landings.size
pub live is_unreadable = @own.is_unreadable
pub live is_current_unreadable = @is_unreadable and not @is_example
pub live has_save_failed = @own.has_failed

// Changes that the browser couldn't save are only in this page.
task guard_unsaved_book {
  run while @has_save_failed

  await router.ask_before_leaving("This browser couldn't save the book. Leave anyway?")
}

pub fn open_example() { @is_example = true }
pub fn open_own() { @is_example = false }

// Returns false if a damaged book had to stay, since the browser wouldn't save the new one.
pub fn replace_own(restored: Book) -> Bool {
  if @is_unreadable {
    // An empty book stands in for the damaged one, so the slot would take another for no change.
    if not Storage.set(:unsent, own_key, json.encode(restored)) { return false }
    @own.read_again()
  } else {
    @own.set(restored)
  }

  edition.keep_up_with(:replacement)
  open_own()
  true
}

pub fn saved_text() -> Text? { Storage.get(:unsent, own_key) }

// This looks again, since the page may not yet have heard what another tab has done.
pub fn can_read_own() -> Bool {
  @own.read_again()
  not @is_unreadable
}

// Changes whichever book is open.
pub fn change<R: Owned>(make_change: pure fn(edit Book) -> R fails Refusal) -> R fails Refusal {
  change_one(@is_example, make_change)
}

pub fn change_one<R: Owned>(
  in_example: Bool,
  make_change: pure fn(edit Book) -> R fails Refusal,
) -> R fails Refusal {
  if in_example { return make_change(edit @scribbled) }
  if not can_read_own() { fail Refusal.unreadable }
  edition.keep_up_with(:change)
  @own.change(make_change)
}

// Whether a reload would find this landing as it is. It loses what was changed in the example, and
// what the browser couldn't save.
pub fn outlasts_reload(original: Original) -> Bool {
  if @is_example { return @untouched_example.original(original.id) == original }
  if not @has_save_failed { return true }
  read_book(saved_text() else return false)?.original(original.id) == original
}

pub fn today() -> time.Date { locale.local_date(Clock.now()) else time.date(Clock.now()) }
