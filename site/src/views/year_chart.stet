// The near and far shares in each row, with their margins. The zones differ in their symbols and
// lines as well as their colours, for a sheet that's printed in black and white.
import time { Date }
import ../rules/book { Zone }
import ../rules/yearly { Yearly }
import ../rules/years { Row }
import ./timeline { Frame, middle_of }

pub view YearChart(by_year: Yearly, today: Date) {
  rows = by_year.rows
  highest = rows
    .flat_map(row => Zone.all.filter_map(zone => row.share(zone)))
    .map(it => (100.0 * it.high()).ceil().to_int_clamped(1, 100))
    .max()
  top = 20 * (highest else 100).ceil_div(20)

  <figure class="year-chart" class.crowded={rows.size > 6}>
    <Frame
      columns={rows.size}
      ticks={timeline.percent_ticks(top)}
      role="img"
      aria-label="The share of adults in each row of the table that follows"
    >
      view plot() {
        <div class="slots">
          for row in rows {
            <div>
              for zone in Zone.all { <div class.too-few={row.share(zone) is none}></div> }
            </div>
          }
        </div>
        for zone in Zone.all { <Series rows={rows} zone={zone} top={top}/> }
      }
      view labels() { <RowLabels by_year={by_year} today={today}/> }
    </Frame>
    <figcaption class="note">
      for zone in Zone.all {
        <span class="key zone-{zone.name}">
          <svg aria-hidden="true">
            <line class="link" x1="0" x2="100%" y1="50%" y2="50%"/>
            <ZoneSymbol zone={zone} x={50.0} y={50.0}/>
          </svg>
          {zone.label}
        </span>
      }
      <span>
        "The share of adults before the closure, and in each year since. The true share is likely to be along its upright bar. Hatching means too few fish: near on a year's left, and far on its right."
      </span>
    </figcaption>
  </figure>
}

// The zones stand a little apart, so that neither's bar hides the other's.
fn across(position: Int, row_count: Int, zone: Zone) -> F64 {
  aside = min(2.0, 20.0 / F64(row_count))
  (middle_of(position, row_count) + if zone == :near { -aside } else { aside }).round_to(2)
}

// A margin may reach past 0% or 100%, where no share can be.
fn down(share: F64, top: Int) -> F64 {
  (100.0 - 100.0 * 100.0 * share.clamp(0.0, 1.0) / F64(top)).round_to(2)
}

view Series(rows: [Row], zone: Zone, top: Int) {
  <svg class="overlay zone-{zone.name}">
    for position in 1..rows.size {
      (some(from), some(to)) =
        (rows[position - 1].share(zone), rows[position].share(zone)) else continue
      <line
        class="link"
        x1="{across(position - 1, rows.size, zone)}%"
        y1="{down(from.value, top)}%"
        x2="{across(position, rows.size, zone)}%"
        y2="{down(to.value, top)}%"
      />
    }
    for position, row in rows {
      share = row.share(zone) else continue
      x = across(position, rows.size, zone)
      (low, high) = (down(share.low(), top), down(share.high(), top))
      <line class="margin" x1="{x}%" x2="{x}%" y1="{low}%" y2="{high}%"/>
      <ZoneSymbol zone={zone} x={x} y={down(share.value, top)}/>
    }
  </svg>
}

view ZoneSymbol(zone: Zone, x: F64, y: F64) {
  match zone {
    :near => <circle cx="{x}%" cy="{y}%" r="4.5"/>
    :far => <rect x="{x}%" y="{y}%" width="8" height="8" transform="translate(-4 -4)"/>
  }
}

view RowLabels(by_year: Yearly, today: Date) {
  <div class="row-labels">
    for row in by_year.rows {
      <div>
        if row.first == 0 {
          <b class="before">"Before"</b>
        } else {
          <b>
            <span class="word">"Year "</span>
            if row.first == row.last { "{row.first}" } else { "{row.first}–{row.last}" }
          </b>
        }
        if not years.has_ended(row.last, by_year.closed_on, today) { <span>"so far"</span> }
      </div>
    }
  </div>
}
