// How each fish is doing, in words that the chair can read aloud.
import time { Date }
import ../rules/assessment { Assessment }
import ../rules/book { Zone }
import ../rules/comparison { Period }
import ../rules/samples
import ../rules/shares
import ../rules/sheet { Line }
import ../rules/yearly { Compared }
import ../rules/years
import ./finding_words { headline }
import ./words { points }
import ./year_words { no_latest_year, year_headline, year_name }

pub view Glance(lines: [Line], today: Date) {
  <section class="glance">
    <h3>"At a glance"</h3>
    <ol>
      for line in lines { <SpeciesLine line={line} today={today}/> }
    </ol>
  </section>
}

view SpeciesLine(line: Line, today: Date) {
  has_several_gears = line.by_gear.size > 1

  <li>
    <hgroup>
      <h4>{line.species}</h4>
      <p>"{line.fish.with_commas()} fish measured"</p>
      if has_several_gears {
        <p class="why-apart">"Each gear catches its own sizes, so it's judged by itself."</p>
      }
    </hgroup>
    for assessed in line.by_gear key assessed.sample.gear {
      fish = samples.count_fish(assessed.sample.landings)
      <div class="by-gear">
        <h5>
          "Caught with {assessed.sample.gear}"
          if has_several_gears { ": {fish.with_commas()} fish" }
        </h5>
        <Headlines assessed={assessed} today={today}/>
      </div>
    }
  </li>
}

view Headlines(assessed: Assessment, today: Date) {
  <dl>
    <div>
      <dt>"All years pooled"</dt>
      <dd><b>{headline(assessed.pooled.verdict)}</b></dd>
    </div>
    if assessed.by_year.latest(today) is some(year) {
      has_ended = years.has_ended(year.year, assessed.by_year.closed_on, today)
      name = year_name(year.year) + if has_ended { "" } else { " so far" }
      <div>
        <dt>"The latest year: {name}"</dt>
        <dd><b>{year_headline(year)}</b></dd>
      </div>
      <Shares year={year} name={name}/>
    } else {
      <div>
        <dt>"The latest year"</dt>
        <dd><b>{no_latest_year}</b></dd>
      </div>
    }
  </dl>
}

// Each figure has its zone and its time in words, for a sheet that's printed in black and white.
view Shares(year: Compared, name: Str) {
  baseline: Text = if year.baseline == 0 {
    "before the closure"
  } else {
    "in {year_name(year.baseline)}"
  }

  for zone in Zone.all {
    <div>
      <dt>"Adults {zone.label.lower_ascii()}"</dt>
      <dd>
        <b>{percent(year, zone, :before)}</b> " {baseline}, "
        <span><b>{percent(year, zone, :since)}</b> " in {name}"</span>
      </dd>
    </div>
  }
}

fn percent(year: Compared, zone: Zone, period: Period) -> Text {
  "{points(shares.estimate(year.finding.comparison.tallies(zone, period)).value)}%"
}
