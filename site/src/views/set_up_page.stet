import unicode
import widgets/toasts
import ../navigation
import ../rules/book { Day, Kind }
import ../shelf
import ./backup { Backup }
import ./name_list { NameList }

pub view SetUpPage() {
  <div class="side-by-side">
    // The form starts over if another tab or a backup changes what it shows.
    <VillageForm key="{shelf.current.village} {shelf.current.closed_on?.text() else ""}"/>
    <Backup/>
  </div>
  <div class="side-by-side">
    for kind in Kind.all { <NameList kind={kind}/> }
  </div>
  if not shelf.is_example {
    <p><button class="link" on.click={look_at_example()}>"Look at the made-up example"</button></p>
  }
}

fn look_at_example() {
  shelf.open_example()
  navigation.turn_to(:growth)
}

view VillageForm() {
  var village = shelf.current.village
  var closed_on: Day? = shelf.current.closed_on

  fn save() {
    (name, day) = (Text(unicode.trim(@village)), @closed_on)
    shelf.change(it => { (it.village, it.closed_on) = (name, day) })
    toasts.show("The village's details are in the book.", kind: :success)
  }

  <form class="panel" on.submit={save()}>
    <h2>"The village and its reserve"</h2>
    <label>"Village or bay" <input value={edit @village}/></label>
    <label>
      "First day of the closure"
      <input type="date" min="1980-01-01" max="2100-12-31" value={edit @closed_on}/>
    </label>
    <footer><button>"Save details"</button></footer>
  </form>
}
