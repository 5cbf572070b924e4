import ../navigation
import ../rules/assessment
import ../rules/samples { Sample }
import ../shelf
import ./calendar { calendar }
import ./findings { Findings }
import ./share_chart { ShareChart }

pub view ReservePage(sample: Sample) {
  live assessed = shelf.current.closed_on.map(day => assessment.of(sample, day))
  live date = calendar()

  if @assessed is some(assessed) {
    <Findings assessed={assessed} today={@date.today} can_choose={true}/>
  } else {
    <NoClosureYet/>
  }
  <ShareChart sample={sample}/>
}

pub view NoClosureYet() {
  <div class="panel blank">
    <h2>"When did the reserve close?"</h2>
    <p>"The book needs that day, to tell before from after."</p>
    <button on.click={navigation.turn_to(:set_up)}>"Go to Set-up"</button>
  </div>
}
