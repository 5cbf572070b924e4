// Every landing in the book, to look through, correct or remove.
import fields
import icons { Icon }
import locale
import time
import extra/data_table { DataTable, column }
import widgets/toasts
import ../rules/book { Removal }
import ../rules/lengths
import ../shelf
import ./landing_form
import ./spreadsheet_buttons { SpreadsheetButtons }

pub data Line {
  id: Int,
  day: time.Date,
  species: Text,
  ground: Text,
  gear: Text,
  fish: Int,
  lengths: Text,
}

pub Line is fields.Fields

live lines = shelf.current.landings.map((id, it) => Line {
  id,
  day: it.day,
  species: it.species,
  ground: it.ground,
  gear: it.gear,
  fish: it.lengths.size,
  lengths: lengths.list_in_cm(it.lengths),
})

action remove(id: Int) {
  overlap if running

  // The other book may be open by the time that Undo is pressed.
  in_example = copy shelf.is_example
  removed = shelf.change(it => it.remove_landing(id)) catch refusal {
    return toasts.show(refusal.advice(), kind: :error)
  }

  removal = removed else return
  fish = removal.landing.lengths.size
  if await toasts.show_with_button("Removed a landing of {fish} fish.", "Undo") {
    shelf.change_one(in_example, it => it.put_back(removal)) catch refusal {
      if refusal == :already_back { return toasts.show(refusal.advice()) }
      await offer_again(removal, in_example, refusal.advice())
    }
  }
}

// The landing's names may now mean something else, or it may have been typed again, so someone has
// to check it. The offer stays, in case they first have to list a name, or finish another landing.
fn offer_again(removal: Removal, in_example: Bool, why: Str) {
  landing = removal.landing
  text = "{why} It was {landing.species}, from {landing.ground}, by {landing.gear}."
  while await toasts.show_with_button(text, "Check it", kind: :warning, duration: 0s) {
    if landing_form.is_open { continue }
    if in_example { shelf.open_example() } else { shelf.open_own() }
    return landing_form.enter_again(removal)
  }
}

pub view LandingsPage() {
  live columns = [
    column("day", "Day"),
    column("species", "Species", filter: true),
    column("ground", "Ground", filter: true),
    column("gear", "Gear", filter: true),
    column("fish", "Fish"),
    column("lengths", "Lengths (cm)", sortable: false, cell_class: "wrap"),
    data_table.actions_column("Actions", width: 120),
  ]
  live table = data_table.table(@lines, line => "{line.id}", @columns, default_sort: "-day")

  <section class="panel">
    <header>
      <h2>"Every landing"</h2>
      <SpreadsheetButtons/>
    </header>
    <DataTable table={@table} label="Every landing" empty="There are no landings in the book yet.">
      view cell(line, field) {
        match field {
          "day" => "{locale.date(line.day)}"
          "actions" => <Actions id={line.id}/>
          else => "{@table.cell_text(line, field)}"
        }
      }
    </DataTable>
  </section>
}

view Actions(id: Int) {
  <div class="landing-actions">
    <button
      class="ghost icon"
      aria-label="Correct landing {id}"
      data-tip="Correct"
      on.click={landing_form.correct(id)}
    >
      <Icon name={icons.pencil}/>
    </button>
    <button
      class="ghost icon"
      aria-label="Remove landing {id}"
      data-tip="Remove"
      on.click={remove(id)}
    >
      <Icon name={icons.trash}/>
    </button>
  </div>
}
