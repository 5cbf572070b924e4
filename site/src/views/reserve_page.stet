import ../navigation
import ../rules/samples { Sample }
import ../shelf
import ./findings { Findings }
import ./share_chart { ShareChart }

pub view ReservePage(sample: Sample) {
  if shelf.current.closed_on is some(day) {
    <Findings sample={sample} closed_on={day} can_choose={true}/>
  } else {
    <NoClosureYet/>
  }
  <ShareChart sample={sample}/>
}

pub view NoClosureYet() {
  <div class="panel blank">
    <h2>"When did the reserve close?"</h2>
    <p>"The book needs that day, to tell before from after."</p>
    <button on.click={navigation.turn_to(:set_up)}>"Go to Set-up"</button>
  </div>
}
