// A correction belongs to the landing that it was begun on, whatever happens to the book meanwhile.
import json
import test_tabs { BrowserTab, css, open_tab }
import ../rules/book { Book, Landing, Mark }
import ../rules/fixtures { book_of, landing, small_book, two_landings }
import ./steps { choose_file, open_correction, rename }
import ./visits { open_at, open_with, saved_book, saved_landings }

with test_tabs

const half_typed = "31 32 33 34"

fn first() -> Landing { landing("2020-01-05", "31 32 33") }

fn book_with(only: Landing, mark: Mark?) -> Book {
  var made = small_book()
  made.add_landing(only, mark: mark)
  made
}

fn begin_correcting(tab: BrowserTab, id: Int = 1) {
  open_correction(tab, id)
  tab.type("Lengths in cm", half_typed)
}

fn restore(tab: BrowserTab, backup: Book) {
  tab.click("Set-up")
  choose_file(tab, "backup.json", `{"length_book":` + json.encode(backup) + "}")
  tab.click("Replace")
}

fn add_from_csv(tab: BrowserTab, row: Str) {
  tab.click("Landings")
  choose_file(tab, "phone.csv", "day,species,ground,gear,lengths_cm\n{row}\n")
}

fn offers_nothing(tab: BrowserTab, centimetres: Str) -> Bool {
  tab.value("Lengths in cm") == centimetres and not tab.has_text(css("dialog"), "You typed this")
}

test "a corrected gear isn't thrown away without asking" {
  tab = open_with(book_of([landing("2020-01-05", "20")]))
  open_correction(tab, 1)
  tab.type("Gear", "Net")
  tab.press("escape")
  tab.click("Keep going")
  expect tab.value("Gear") == "Net"
}

test "a correction changes no other landing, while another tab removes one" {
  tab = open_at("Landings", two_landings())
  tab.click("Correct landing 2")
  tab.type("Lengths in cm", "19")
  other = open_tab("/")
  other.click("Landings")
  removed = each(1, 2)
  other.click("Remove landing {removed}")
  tab.click("Save landing")
  expect saved_landings(tab).map(it => it.lengths)
    == if removed == 1 { [[190]] } else { [[200, 215]] }
  expect tab.is_visible("That landing is no longer in the book.") == (removed == 2)
}

test "a correction doesn't overwrite a landing that another tab has put under its number" {
  tab = open_at("Landings", two_landings())
  tab.click("Correct landing 1")
  tab.type("Lengths in cm", "20 22.5")
  restored = landing("2019-05-05", "40 41 42", "Point")
  tab.store(:unsent, "book", json.encode(book_of([restored])))
  tab.click("Save landing")
  expect saved_landings(tab) == [restored]
  expect tab.has_text(css("dialog .alert"), "That landing has been changed")
  expect tab.value("Lengths in cm") == "20 22.5"
}

test "a half-typed correction isn't offered on the landing that a backup puts in its place" {
  snapper = landing("2020-01-05", "31 32 33")
  wrasse = landing("2020-01-06", "11 12 13", "Point", "Net", species: "Wrasse")
  var own = book_of([])
  own.add_landing(snapper, mark: "snapper")
  phone = open_at("Landings", own, browser: "phone")
  phone.click("Download CSV")

  gathered = open_at("Landings", book_of([wrasse]))
  choose_file(gathered, "phone.csv", phone.downloads()[0].text())
  gathered.click("Set-up")
  gathered.click("Download a backup")

  open_correction(phone, 1)
  phone.type("Lengths in cm", "31 32 33 34")
  phone.reload()
  if each(true, false) {
    phone.click("Set-up")
    choose_file(phone, "backup.json", gathered.downloads()[0].text())
    phone.click("Replace")
    open_correction(phone, 1)
    expect phone.value("Lengths in cm") == "11 12 13"
    expect not phone.has_text(css("dialog"), "You typed this earlier")
    phone.click("Save landing")
    expect saved_landings(phone) == [wrasse, snapper]
  } else {
    open_correction(phone, 1)
    expect phone.value("Lengths in cm") == "31 32 33 34"
    expect phone.has_text(css("dialog"), "You typed this earlier")
  }
}

// Each way in which a landing's number can pass to another landing.
type Swap =
  | restore
  | restore_in_other_tab
  | restore_saved_late
  | start_afresh
  | unsaved_restore
  | unsaved_landing

test "however another landing gets its number, a correction isn't offered on that one" {
  set_time_limit(120s)
  (swap, is_marked) = (each(Swap.all), each(false, true))
  own = book_with(first(), if is_marked { Mark("first") } else { none })
  wrasse = landing("2020-01-05", "31 32 33", species: "Wrasse")
  other = book_with(wrasse, if is_marked { Mark("other") } else { none })
  tab = open_with(match swap {
    :unsaved_restore => other
    :unsaved_landing => small_book()
    else => own
  })

  // The book is too large to save, though a draft isn't.
  if swap is :unsaved_restore | :unsaved_landing {
    tab.set_storage_full(true)
    if swap == :unsaved_restore {
      restore(tab, own)
    } else {
      add_from_csv(tab, "2020-01-05,Snapper,Edge,Line,31 32 33")
    }

    tab.set_storage_full(false)
  }

  begin_correcting(tab)
  if swap == :restore_in_other_tab {
    restore(open_tab("/"), other)
    tab.type("Lengths in cm", "{half_typed} 35")
  }

  if swap == :start_afresh { tab.store(:unsent, "book", "damaged") }
  tab.reload()
  match swap {
    :restore => restore(tab, other)
    :restore_saved_late => {
      tab.set_storage_full(true)
      restore(tab, other)
      tab.set_storage_full(false)
      tab.type("Village or bay", "Tern Cove")
      tab.click("Save details")
      tab.reload()
    }
    :start_afresh => {
      tab.click("Start afresh")
      tab.click("Replace")
      tab.store(:unsent, "book", json.encode(other))
    }
    :unsaved_landing => add_from_csv(tab, "2020-01-05,Wrasse,Edge,Line,31 32 33")
    :restore_in_other_tab | :unsaved_restore => {}
  }

  open_correction(tab, 1)
  expect offers_nothing(tab, "31 32 33")
  tab.click("Save landing")
  expect saved_landings(tab) == [wrasse]
}

// The example has 883 landings again after each reload. Its latest is listed first.
test "nor is it in the example, which forgets the landings that were added to it" {
  set_time_limit(120s)
  tab = open_tab("/")
  add_from_csv(tab, "2027-01-05,Emperor,Heron Rock,Handline,31 32 33")
  begin_correcting(tab, id: 884)
  tab.reload()
  add_from_csv(tab, "2027-01-05,Rabbitfish,Heron Rock,Handline,11 12 13")
  open_correction(tab, 884)
  expect offers_nothing(tab, "11 12 13")
}

test "a form that's open during a restore doesn't correct another boat's landing that looks the same" {
  tab = open_with(book_with(first(), Mark("first")))
  begin_correcting(tab)
  restore(open_tab("/"), book_with(first(), Mark("other")))
  tab.click("Save landing")
  expect saved_landings(tab) == [first()]
  expect tab.has_text(css("dialog"), "That landing has been changed meanwhile.")
}

test "a correction that a restore left behind is shown until it's discarded" {
  tab = open_with(book_with(first(), Mark("first")))
  begin_correcting(tab)
  tab.reload()
  restore(tab, two_landings())
  tab.reload()
  expect tab.has_text(css(".unsaved"), "You typed this earlier, and it hasn't been saved")
  expect tab.has_text(css(".unsaved"), half_typed)
  expect tab.texts(css(".unsaved button")) == ["Discard"]

  tab.click("Discard")
  expect not tab.screen().contains(half_typed) and tab.count(css(".unsaved button")) == 0
  tab.reload()
  expect not tab.screen().contains(half_typed) and tab.count(css(".unsaved button")) == 0
  expect saved_book(tab) == two_landings()
}

// Each leaves the landing in the book, under its own number.
type Meanwhile = nothing | renaming | undo | csv

test "a correction is still offered on its own landing, whatever else is done in the book" {
  set_time_limit(120s)
  own = book_with(first(), each<Mark?>(none, Mark("first")))
  var tab = open_with(own)
  if each(false, true) { restore(tab, own) }
  begin_correcting(tab)
  tab.close()
  tab = open_tab("/")
  meanwhile = each(Meanwhile.all)
  match meanwhile {
    :nothing => {}
    :renaming => rename(tab, "Line", "Handline")
    :undo => {
      tab.click("Landings")
      tab.click("Remove landing 1")
      tab.click("Undo")
    }
    :csv => add_from_csv(tab, "2020-01-05,Wrasse,Edge,Line,11")
  }

  open_correction(tab, 1)
  if meanwhile == :renaming { tab.click("Continue here") }
  expect tab.value("Lengths in cm") == half_typed
}
