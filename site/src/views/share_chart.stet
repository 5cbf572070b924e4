// The share of adults in each month, with a row for each zone.
import ../rules/book { Zone }
import ../rules/lengths { Length }
import ../rules/months { Month }
import ../rules/samples { Sample }
import ../rules/shares
import ./bar_row { BarRow }
import ./timeline { Timeline }
import ./words { month_name, points }

fn percent_adult(month: Month, adult_length: Length) -> Int? {
  measured = (try month.shown).lengths
  points(F64(shares.count_adults(measured, adult_length)) / F64(measured.size))
}

pub view ShareChart(sample: Sample) {
  live calendar = months.calendar_of(sample)
  live rows = Zone.all.map(zone => months.of(sample.within(zone), @calendar))

  // Both rows have one scale, so that their bars can be compared by eye.
  live highest =
    @rows.flat_map(row => row.filter_map(it => percent_adult(it, sample.adult_length))).max()
  live top = 20 * max(1, (@highest else 0).ceil_div(20))
  live ticks = timeline.percent_ticks(@top)

  <section class="panel">
    <hgroup>
      <h2>"The share of adults, month by month"</h2>
      <p>
        "It swings with the seasons, so set each month against the same one in another year. Hatched months have too few fish."
      </p>
    </hgroup>
    for zone in Zone.all {
      <div class="share-chart zone-{zone.name}">
        <h3>{zone.label}</h3>
        <Timeline calendar={@calendar} ticks={@ticks}>
          <BarRow id="shares-{zone.name}" class="slots" label={zone.label} count={@calendar.size}>
            for month in @rows[Int(zone)] {
              <MonthBar month={month} adult_length={sample.adult_length} top={@top}/>
            }
          </BarRow>
        </Timeline>
      </div>
    }
  </section>
}

view MonthBar(month: Month, adult_length: Length, top: Int) {
  percent = percent_adult(month, adult_length)
  figure = percent.map(it => "{it}% of {month.fish} fish") else "too few"
  label = "{month_name(month.when)}: {figure}"

  <div
    class="slot"
    class.too-few={percent is none}
    role="img"
    tabindex="-1"
    aria-label={label}
    data-tip={label}
  >
    if percent is some(share) { <div style.height="{100 * share / top}%"></div> }
  </div>
}
