// What a person does on the page, for any page test to use.
import test_tabs { BrowserTab, css }

// Gives a file to the open part's file button, which is for a CSV file or for a backup.
pub fn choose_file(tab: BrowserTab, name: Str, contents: [u8]) {
  tab.add_file(name, if name.ends_with(".csv") { "text/csv" } else { "application/json" }, contents)
  tab.type(css("input[type=file]"), name)
}

// Makes the landing that's on the form one of snapper.
pub fn choose_names(tab: BrowserTab, ground: Str = "Edge", gear: Str = "Line") {
  tab.type("Species", "Snapper")
  tab.type("Ground", ground)
  tab.type("Gear", gear)
}

// Leaves a new landing on the form, ready to be saved.
pub fn fill_in(
  tab: BrowserTab,
  centimetres: Str,
  ground: Str = "Edge",
  gear: Str = "Line",
  day: Str = "2021-02-03",
) {
  tab.click("Add a landing")
  tab.type("Day", day)
  choose_names(tab, ground, gear)
  tab.type("Lengths in cm", centimetres)
}

pub fn open_correction(tab: BrowserTab, id: Int) {
  tab.click("Landings")
  tab.click("Correct landing {id}")
}

// Gives a landing other lengths, and saves it.
pub fn correct(tab: BrowserTab, id: Int, centimetres: Str) {
  open_correction(tab, id)
  tab.type("Lengths in cm", centimetres)
  tab.click("Save landing")
}

// Changes one field of a species, a ground or a gear, in Set-up.
pub fn change_listing(tab: BrowserTab, name: Str, field: Str, text: Str) {
  tab.click("Set-up")
  tab.click("Change {name}")
  tab.type(field, text)
  tab.click("Save")
}

pub fn rename(tab: BrowserTab, was: Str, name: Str) { change_listing(tab, was, "Name", name) }
