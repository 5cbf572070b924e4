// A sheet to hand round before the vote. It has every sample, so nobody can pick the one that
// suits.
import icons { Icon }
import locale
import ../rules/book { Day }
import ../rules/samples
import ../rules/sheet
import ../shelf
import ./calendar { calendar }
import ./glance { Glance }
import ./notices { NoClosureYet, NoLandingsYet }
import ./report { Report }

pub view MeetingPage() {
  if shelf.current.landings.is_empty() {
    <NoLandingsYet/>
  } else if shelf.current.closed_on is some(day) {
    <Sheet closed_on={day}/>
  } else {
    <NoClosureYet/>
  }
}

view Sheet(closed_on: Day) {
  live found = sheet.of(shelf.current, closed_on)
  live date = calendar()

  <section class="panel meeting">
    <header>
      <hgroup>
        <h2>
          "Before we vote" if shelf.is_example { " (a made-up example)" }
        </h2>
        <p>"The closure dates from {locale.date(closed_on, :long)}. {totals()}"</p>
      </hgroup>
      <button on.click={Window.print()}><Icon name={icons.printer}/>"Print this sheet"</button>
    </header>
    <Glance lines={@found.lines} today={@date.today}/>
    <Cautions/>
  </section>
  for assessed in @found.findings key (assessed.sample.species, assessed.sample.gear) {
    <Report assessed={assessed} today={@date.today}/>
  }
}

fn totals() -> Text {
  landings = shelf.current.landings.values()
  fish = samples.count_fish(landings).with_commas()
  "We've measured {fish} fish from {landings.size.with_noun("landing", "landings")}."
}

view Cautions() {
  <ul>
    <li>
      "Each species and gear has its own finding. Don't set one gear's figures against another's."
    </li>
    <li>"A share isn't a count. It also rises when few young fish arrive."</li>
    <li>"Fish that grow slowly can take years to show a change."</li>
    <li>"Among many findings, one may look clear by luck. Trust those that agree."</li>
    <li>
      "Among many years, too, one may look clear by luck. And “No clear change” in a year doesn't prove that a gain was lost."
    </li>
  </ul>
}
