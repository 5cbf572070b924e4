// One year's finding, and the figures behind it.
import time { Date }
import ../rules/samples { Sample }
import ../rules/yearly { Compared, Yearly }
import ./evidence { Evidence }
import ./finding_words { reason }
import ./verdict_heading { VerdictHeading }
import ./words { sample_label }
import ./year_words { dates, no_latest_year, year_headline, year_name }

fn with_dates(year: Compared, by_year: Yearly, today: Date) -> Text {
  "{year_name(year.year)}: {dates(year.year, year.year, by_year.closed_on, today)}"
}

pub view LatestHeadline(by_year: Yearly, today: Date) {
  latest = by_year.latest(today)

  <VerdictHeading verdict={latest?.finding.verdict else :too_few} class="latest">
    <p class="scope">"The latest year alone"</p>
    if latest is some(year) {
      <h3>{year_headline(year)}</h3>
      <p>"{with_dates(year, by_year, today)}. Its own figures come after “Year by year”."</p>
    } else {
      <h3>{no_latest_year}</h3>
      <p>"That takes enough fish, near and far, both in a baseline and in a later year."</p>
    }
  </VerdictHeading>
}

pub view YearFinding(sample: Sample, by_year: Yearly, today: Date, can_choose: Bool) {
  var wanted: Int? = none

  latest = by_year.latest(today) else return

  // The year that was chosen may have lost its finding since.
  year = by_year.compared.first_where(it => it.year == @wanted) else latest

  <section class="panel year-finding">
    <p class="subject">{sample_label(sample)}</p>
    if can_choose {
      <div class="picker">
        <label>
          "Year to look at"
          <select value={year.year} on.change={@wanted = value}>
            for choice in by_year.compared {
              <option value={choice.year}>{year_name(choice.year)}</option>
            }
          </select>
        </label>
      </div>
    }
    <VerdictHeading verdict={year.finding.verdict}>
      <p class="scope">
        {with_dates(year, by_year, today)} if year.year == latest.year { " (the latest year)" }
      </p>
      <h2>{year_headline(year)}</h2>
      <p>{reason(year.finding.verdict)}</p>
    </VerdictHeading>
    <Evidence
      finding={year.finding}
      before={year_name(year.baseline)}
      since={year_name(year.year)}
    />
  </section>
}
