import ../rules/assessment
import ../rules/samples { Sample }
import ../shelf
import ./calendar { calendar }
import ./notices { NoClosureYet }
import ./report { Report }
import ./share_chart { ShareChart }

pub view ReservePage(sample: Sample) {
  live assessed = shelf.current.closed_on.map(day => assessment.of(sample, day))
  live date = calendar()

  if @assessed is some(assessed) {
    <Report assessed={assessed} today={@date.today} can_choose={true}/>
  } else {
    <NoClosureYet/>
  }
  <ShareChart sample={sample}/>
}
