// Each year's shares and finding.
import fields
import time { Date }
import extra/data_table { Query, column }
import ../rules/book { Zone }
import ../rules/shares
import ../rules/yearly { Yearly }
import ../rules/years { Row }
import ./evidence { Likely }
import ./words { points }
import ./year_words { dates, row_name, year_headline }

pub data Line { position: Int }

pub Line is fields.Fields

pub view YearTable(by_year: Yearly, today: Date) {
  live lines = List.filled_by(by_year.rows.size, position => Line { position })
  live columns = [
    column("when", "When", cell_class: "wrap", has_data: false),
    column("near", Zone.near.label, cell_class: "wrap", has_data: false),
    column("far", Zone.far.label, cell_class: "wrap", has_data: false),
    column("finding", "Finding", cell_class: "wrap", has_data: false),
  ]

  // All the rows are on one page, so that they're all printed.
  live table =
    data_table.table(@lines, line => "{line.position}", @columns, Query { page_size: @lines.size })

  <data_table.Table table={@table} label="Year by year" class="year-table">
    view cell(line, field) {
      row = by_year.rows.get(line.position) else return
      match field {
        "when" => <When row={row} by_year={by_year} today={today}/>
        "near" => <Share row={row} zone={:near}/>
        "far" => <Share row={row} zone={:far}/>
        else => <RowFinding row={row} by_year={by_year}/>
      }
    }
  </data_table.Table>
}

view When(row: Row, by_year: Yearly, today: Date) {
  <div class="cell when">
    <b>{row_name(row)}</b>
    <small>{dates(row.first, row.last, by_year.closed_on, today)}</small>
  </div>
}

view Share(row: Row, zone: Zone) {
  tallies = row.tallies(zone)

  <div class="cell share zone-{zone.name}" class.too-few={row.share(zone) is none}>
    match row.share(zone) {
      some(share) => <b>"{points(share.value)}% adult"</b>
      none => <b>"Left empty"</b>
    }
    <small>
      "{shares.fish_in(tallies).with_commas()} fish, on {tallies.size.with_noun("day", "days")}"
    </small>
  </div>
}

view RowFinding(row: Row, by_year: Yearly) {
  <div class="cell outcome">
    if by_year.finding_for(row.first) is some(year) {
      <b>{year_headline(year)}</b>
      <span>"Difference: " <Likely estimate={year.finding.comparison.estimate(:lead)}/></span>
    } else if by_year.baseline == row.first {
      <b class="badge">"Baseline"</b>
    } else if by_year.baseline is some(baseline) and baseline < row.first {
      <b>"Too few"</b>
    } else {
      "—"
    }
  </div>
}
