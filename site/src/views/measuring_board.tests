import test_tabs { BoundingBox, BrowserTab, css, wait }
import ../rules/fixtures { small_book }
import ../rules/lengths { Length }
import ./steps { fill_in }
import ./visits { open_with, saved_landings }

with test_tabs

test "the board runs to twice the adult length, in whole tens, and no farther than 500" {
  (adult_length, end) = each<(Length, Text)>((300, "60"), (301, "70"), (2600, "500"))
  var made = small_book()
  made.list("Snapper", :species(adult_length), was: "Snapper")
  tab = open_with(made)
  fill_in(tab, "")
  expect tab.texts(css(".board button:last-child")) == [end]
}

test "the board counts a typed fish at its whole centimetres" {
  tab = open_with(small_book())
  fill_in(tab, "35 35.9 36")
  expect [35, 36].flat_map(it => tab.texts(css(".board button:nth-child({it}) b"))) == ["2", "1"]
  expect tab.count(css(".board b")) == 2
}

// Presses the middle of this part of the screen, whatever is there by now.
fn tap_at(tab: BrowserTab, spot: BoundingBox) {
  dialog = tab.bounding_box(css("dialog"))
  (x, y) = (spot.x + spot.width / 2.0, spot.y + spot.height / 2.0)
  tab.point_at(css("dialog"), x - dialog.x, y - dialog.y)
  tab.pointer_down()
  tab.pointer_up()
  wait(700ms)
}

// Fish are counted by tapping one spot again and again, so the board has to stay under the finger.
test "sixty taps on one spot are sixty fish of one length, and each can still be changed" {
  set_time_limit(300s)
  (width, height) = each((360, 740), (360, 640), (390, 844), (412, 915), (1280, 900))
  tab = open_with(small_book())
  tab.resize(width, height)
  tab.click("Add a landing")
  tab.type("Species", "Snapper")
  (board, spot) = (tab.bounding_box(css(".board")), tab.bounding_box("Add a fish of 35 cm"))
  for _ in 0..60 { tap_at(tab, spot) }
  expect tab.value("Lengths in cm") == "35 ".repeat(60).trim()
  expect tab.bounding_box(css(".board")) == board

  tab.press_in("Lengths in cm", "ctrl+home")
  for key in ["delete", "2", "ctrl+end", "backspace", "6"] { tab.press(key) }
  tab.type("Ground", "Edge")
  tab.type("Gear", "Line")
  tab.click("Save landing")
  expect saved_landings(tab)[0].lengths.map(it => Int(it)) == [250] + List.filled(58, 350) + [360]
}

// Each is a form in which the next taps change how much room something takes.
type Start = empty | full_line | blank_lines | refused | restored | tiny_species | full_store

fn open_form(start: Start, width: Int, height: Int) -> BrowserTab {
  var made = small_book()
  if start == :tiny_species { made.list("Snapper", :species(15), was: "Snapper") }
  tab = open_with(made)
  tab.resize(width, height)
  tab.click("Add a landing")
  tab.type("Species", "Snapper")
  match start {
    :empty | :tiny_species => {}
    :full_line => tab.paste("Lengths in cm", "35 ".repeat(59))
    :blank_lines => tab.paste("Lengths in cm", "35\n\n\n\n")
    :refused => tab.click("Save landing")
    :restored => {
      tab.reload()
      tab.click("Add a landing")
    }
    :full_store => tab.set_storage_full(true)
  }

  tab
}

test "no touch moves the board, whatever it adds to the form or takes away" {
  set_time_limit(300s)
  (start, (width, height)) = (each(Start.all), each((360, 640), (1280, 900)))
  tab = open_form(start, width, height)

  // A form that's scrolled to its end has to scroll back if it gets any shorter.
  tab.scroll_by(css(".landing-dialog .note"), 0.0, 1000.0)
  board = tab.bounding_box(css(".board"))
  for taps in 1..=2 {
    tab.tap(css(".board button:last-child"))
    expect tab.texts(css(".board button:last-child b")) == ["{taps}"]
    expect tab.bounding_box(css(".board")) == board
  }
}
