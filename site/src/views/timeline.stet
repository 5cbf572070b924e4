// The frame of a chart that runs along months or years. Everything in it is placed by percentages,
// so that it stretches to any width while its lettering keeps its size.
import locale
import time { YearMonth }
import ../shelf

// `top` is a percentage of the chart's height.
pub data Tick { top: F64, key label: Text }

// How far across the chart the middle of a month is.
pub fn middle_of(month: Int, month_count: Int) -> F64 {
  (100.0 * (F64(month) + 0.5) / F64(month_count)).round_to(2)
}

// The scale of a chart of shares, from `top` per cent down to 0.
pub fn percent_ticks(top: Int) -> List<Tick> {
  [0, 1, 2].map(step => Tick { top: 100.0 - 50.0 * F64(step), label: "{top * step / 2}%" })
}

pub view Frame(columns: Size, ticks: [Tick], plot: view(), labels: view(), ...div) {
  <div class="timeline" ...>
    <div class="scale" aria-hidden="true">
      for tick in ticks { <span style.top="{tick.top}%">{tick.label}</span> }
    </div>
    <div class="scroller">
      <div class="strip" style.--columns={columns}>
        <div class="plot">
          for tick in ticks { <div class="gridline" style.top="{tick.top}%"></div> }
          plot()
        </div>
        labels()
      </div>
    </div>
  </div>
}

pub view Timeline(calendar: [YearMonth], ticks: [Tick], children: view(), ...div) {
  <Frame columns={calendar.size} ticks={ticks} ...>
    view plot() {
      <Closure calendar={calendar}/>
      children()
    }
    view labels() { <MonthLabels calendar={calendar}/> }
  </Frame>
}

view Closure(calendar: [YearMonth]) {
  (some(closed_on), some(first)) = (shelf.current.closed_on, calendar.first()) else return
  months_in = F64(first.months_until(closed_on.year_month())) + F64(closed_on.day - 1) / 31.0
  left = max(0.0, 100.0 * months_in / F64(calendar.size)).round_to(2)

  if left < 100.0 {
    <div class="closure" style.left="{left}%"><span>"Reserve closed"</span></div>
  }
}

view MonthLabels(calendar: [YearMonth]) {
  is_crowded = calendar.size > 12

  <div class="month-labels" aria-hidden="true">
    for index, when in calendar key index {
      <div>
        <span class.initial={is_crowded}>{locale.month_name(when.month, short: true)}</span>
        if when.month == 1 or (index == 0 and (when.month < 12 or not is_crowded)) {
          <b>"{when.year}"</b>
        }
      </div>
    }
  </div>
}
