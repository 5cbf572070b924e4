import test_tabs { BrowserTab, css, open_tab, wait }
import ../rules/fixtures { landing, two_landings }
import ./steps { choose_file, choose_names, open_correction, rename }
import ./visits { open_at, saved_landings }

with test_tabs

fn open_two() -> BrowserTab { open_at("Landings", two_landings()) }

test "the newest landing is listed first, and one can be corrected" {
  tab = open_two()
  expect tab.texts(css("tbody tr:first-child td"))[..6]
    == ["Feb 5, 2020", "Snapper", "Point", "Net", "1", "9"]
  tab.click("Correct landing 1")
  expect tab.value("Lengths in cm") == "20 21.5"
  tab.type("Lengths in cm", "20 31.5")
  tab.click("Save landing")
  expect saved_landings(tab).map(it => it.lengths) == [[200, 315], [90]]
}

test "Undo puts a landing back in the book that it came from" {
  tab = open_two()
  tab.click("Remove landing 1")
  expect saved_landings(tab).size == 1
  tab.click("Set-up")
  tab.click("Look at the made-up example")
  tab.click("Undo")
  expect saved_landings(tab).last() == landing("2020-01-05", "20 21.5")
}

test "a landing whose gear has gone meanwhile stays on offer, until that's listed again" {
  tab = open_two()
  tab.click("Remove landing 2")
  tab.click("Set-up")
  tab.click("Remove Net")
  tab.click("Undo")
  wait(10m)
  expect tab.is_visible(
    "The book has changed since that landing was removed. It was Snapper, from Point, by Net."
  )
  expect saved_landings(tab) == [landing("2020-01-05", "20 21.5")]

  tab.click("Add a gear")
  tab.type("Name", "Net")
  tab.click("Save")
  tab.click("Look at the made-up example")
  tab.click("Check it")
  choose_names(tab, "Point", "Net")
  tab.click("Save landing")
  expect saved_landings(tab).last() == landing("2020-02-05", "9", "Point", "Net")
}

test "checking a removed landing doesn't disturb another that's being entered" {
  tab = open_two()
  tab.click("Remove landing 2")
  tab.click("Set-up")
  tab.click("Remove Net")
  tab.click("Undo")
  open_correction(tab, 1)
  tab.click("Check it")
  tab.click("Save landing")
  expect saved_landings(tab) == [landing("2020-01-05", "20 21.5")]
  tab.click("Check it")
  tab.click("Cancel")
  tab.click("Keep going")
  expect tab.value("Lengths in cm") == "9"
}

test "Undo doesn't pool a landing with another gear that has taken its gear's name" {
  tab = open_two()
  tab.click("Remove landing 1")
  rename(tab, "Line", "Handline")
  rename(tab, "Net", "Line")
  tab.click("Undo")
  expect saved_landings(tab) == [landing("2020-02-05", "9", "Point", "Line")]
}

test "Undo doesn't double a landing that a file has brought back" {
  tab = open_two()
  tab.click("Download CSV")
  tab.click("Remove landing 1")
  choose_file(tab, "both.csv", tab.downloads()[0].text())
  tab.click("Undo")
  expect saved_landings(tab).map(it => it.lengths) == [[90], [200, 215]]
}

test "a removed landing can still be put back after its gear has been renamed" {
  tab = open_two()
  tab.click("Remove landing 1")
  rename(tab, "Line", "Handline")
  tab.click("Undo")
  tab.click("Check it")
  expect ["Species", "Ground", "Gear"].map(field => tab.value(field)) == ["", "", ""]
  choose_names(tab, "Edge", "Handline")
  tab.click("Save landing")
  expect saved_landings(tab).last() == landing("2020-01-05", "20 21.5", gear: "Handline")
}

test "a file that's brought in twice, in this tab or another, is counted once" {
  first = open_two()
  second = open_tab("/")
  second.click("Landings")
  row = "2020-03-01,Wrasse,Edge,Net,12 13\n"
  for index, tab in [first, second, first] {
    choose_file(tab, "{index}.csv", "day,species,ground,gear,lengths_cm\n{row}{row}")
  }

  expect second.is_visible("Added 0 landings, and skipped 2 that the book already had.")
  expect saved_landings(first).map(it => it.lengths) == [[200, 215], [90], [120, 130], [120, 130]]
}

test "a spreadsheet adds only the landings that are new, and none if a row is wrong" {
  tab = open_two()
  tab.click("Download CSV")
  longer = "{tab.downloads()[0].text()}2020-03-01,Wrasse,Edge,Net,12 13\r\n"
  choose_file(tab, "wrong.csv", "{longer}2020-03-02,Wrasse,Edge,Net,big")
  expect tab.has_text(css(".toast"), "Nothing was added. Row 5") and saved_landings(tab).size == 2

  choose_file(tab, "longer.csv", longer)
  expect tab.is_visible("Added 1 landing, and skipped 2 that the book already had.")
  expect saved_landings(tab).size == 3
}

test "Correct and Remove each have a finger's room" {
  set_time_limit(120s)
  tab = open_two()
  tab.resize(each(360, 1280), 740)
  buttons = tab.bounding_boxes(css("tbody button"))
  expect buttons.size == 4 and not tab.overflows_horizontally(css("html"))
  for index, button in buttons {
    expect button.width >= 40.0 and button.height >= 40.0
    expect not buttons[..index].any(other => other.overlaps(button))
  }

  tab.click("Correct landing 1")
  expect tab.value("Lengths in cm") == "20 21.5"
}
