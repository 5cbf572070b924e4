import ../navigation
import ../shelf
import ./backup { DamagedBook }
import ./fish { Fish }

fn open_own_book() {
  shelf.open_own()
  if not shelf.current.is_set_up() { navigation.turn_to(:set_up) }
}

pub view Notices() {
  if shelf.is_example {
    <div class="example-notice">
      <p>
        <strong>"This is a made-up village. "</strong>
        "Try anything, since nothing that you change here is kept."
      </p>
      <button class="small" on.click={open_own_book()}>
        if shelf.has_own { "Back to our book" } else { "Start our own book" }
      </button>
    </div>
  } else if shelf.is_unreadable {
    <DamagedBook/>
  } else if shelf.has_save_failed {
    <p class="alert danger" role="alert">
      "This browser couldn't save the book. Download a backup from Set-up before you leave."
    </p>
  }
}

pub view NoLandingsYet() {
  <div class="panel blank">
    <Fish/>
    <h2>"No fish in the book yet"</h2>
    if shelf.current.is_set_up() {
      <p>"Press “Add a landing”, and measure a few fish from the next boat in."</p>
    } else {
      <p>"First list a species, a fishing ground and a gear."</p>
      <button on.click={navigation.turn_to(:set_up)}>"Go to Set-up"</button>
    }
  </div>
}

pub view NoClosureYet() {
  <div class="panel blank">
    <h2>"When did the reserve close?"</h2>
    <p>"The book needs that day, to tell before from after."</p>
    <button on.click={navigation.turn_to(:set_up)}>"Go to Set-up"</button>
  </div>
}
