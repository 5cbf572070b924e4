// Whatever is typed about a landing or the village stays, until it's saved or thrown away.
import test_tabs { BrowserTab, css, open_tab, wait }
import ../rules/fixtures { book_of, landing }
import ./steps { open_correction }
import ./visits { open_at, open_with }

with test_tabs

type Form = new_landing | correction | village

fn open(tab: BrowserTab, form: Form) {
  match form {
    :new_landing => tab.click("Add a landing")
    :correction => open_correction(tab, 1)
    :village => tab.click("Set-up")
  }
}

fn begin(form: Form, field: Str, text: Str) -> BrowserTab {
  tab = open_with(book_of([landing("2020-01-05", "20")]))
  open(tab, form)
  tab.type(field, text)
  tab
}

const landing_fields: List<(Text, Text)> = [
  ("Day", "2020-03-04"),
  ("Species", "Wrasse"),
  ("Ground", "Point"),
  ("Gear", "Net"),
  ("Lengths in cm", "31 3x"),
]

const village_fields: List<(Text, Text)> = [
  ("Village or bay", "Tern Cove"),
  ("First day of the closure", "2020-06-01"),
]

test "each field of each form outlasts a reload, and a closed tab" {
  set_time_limit(120s)
  form = each(Form.all)
  (field, text) = if form == :village { each(village_fields) } else { each(landing_fields) }
  var tab = begin(form, field, text)
  if each(false, true) {
    tab.close()
    tab = open_tab("/")
  } else {
    tab.reload()
  }

  open(tab, form)
  expect tab.value(field) == text
}

test "no change to a landing is thrown away without asking" {
  set_time_limit(120s)
  (form, (field, text)) = (each(Form.new_landing, Form.correction), each(landing_fields))
  tab = begin(form, field, text)
  if each(false, true) { tab.click("Cancel") } else { tab.press("escape") }
  tab.click("Keep going")
  expect tab.value(field) == text
}

test "what's thrown away or saved doesn't come back" {
  (form, is_saved) = (each(Form.new_landing, Form.correction), each(false, true))
  tab = begin(form, "Lengths in cm", "31")
  if is_saved {
    for (field, text) in landing_fields[..4] { tab.type(field, text) }
    tab.click("Save landing")
  } else {
    tab.press("escape")
    tab.click("Throw away")
  }

  tab.reload()
  expect tab.count(css(".unsaved button")) == 0
  open(tab, form)
  expect tab.value("Lengths in cm") == match form {
    :correction => if is_saved { "31" } else { "20" }
    else => ""
  }
}

test "a landing that's finished on the next day keeps the day of its catch" {
  tab = begin(:new_landing, "Lengths in cm", "31")
  day = tab.value("Day")
  tab.close()
  wait(24h)
  later = open_tab("/")
  expect later.texts(css(".unsaved button")) == ["Discard"]
  later.click("Add a landing")
  later.click("Cancel")
  later.click("Add a landing")
  later.click("Continue here")
  expect later.value("Day") == day and later.value("Lengths in cm") == "31"
}

test "what's typed in the example isn't offered to the village's book" {
  tab = open_at("Set-up", book_of([]))
  tab.click("Look at the made-up example")
  tab.click("Add a landing")
  tab.type("Lengths in cm", "31")
  tab.reload()
  tab.click("Add a landing")
  expect tab.value("Lengths in cm") == "" and not tab.is_visible("Continue here")
}
