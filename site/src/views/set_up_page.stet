import calls
import drafts
import editing { Draft }
import form_state
import unicode
import widgets/toasts
import ../draft_names
import ../navigation
import ../rules/book { Day, Kind }
import ../shelf
import ./backup { Backup }
import ./name_list { NameList }

pub view SetUpPage() {
  <div class="side-by-side">
    <VillageForm/>
    <Backup/>
  </div>
  <div class="side-by-side">
    for kind in Kind.all { <NameList kind={kind}/> }
  </div>
  if not shelf.is_example {
    <p><button class="link" on.click={look_at_example()}>"Look at the made-up example"</button></p>
  }
}

fn look_at_example() {
  shelf.open_example()
  navigation.turn_to(:growth)
}

data Details { village: Text, closed_on: Day? }

view VillageForm() {
  live saved = Details { village: shelf.current.village, closed_on: shelf.current.closed_on }
  var draft = Draft.of(@saved)

  fn save(change: calls.Edit<Details>) -> Bool {
    details = form_state.typed(change)
    (village, day) = (Text(unicode.trim(details.village)), details.closed_on)
    shelf.change(it => { (it.village, it.closed_on) = (village, day) }) catch refusal {
      toasts.show(refusal.advice(), kind: :error)
      return false
    }

    toasts.show("The village's details are in the book.", kind: :success)
    true
  }

  name = draft_names.for_village()

  <form class="panel" edits={edit @draft} key={name} on.submit={if save(form) { form.reset() }}>
    <h2>"The village and its reserve"</h2>
    <label>"Village or bay" <input value={edit @draft.village}/></label>
    <label>
      "First day of the closure"
      <input type="date" min="1980-01-01" max="2100-12-31" value={edit @draft.closed_on}/>
    </label>
    <drafts.Autosave name={name}/>
    <footer><button>"Save details"</button></footer>
  </form>
}
