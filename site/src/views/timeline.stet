// The frame of a chart that runs along the months. Everything in it is placed by percentages, so
// that it stretches to any width while its lettering keeps its size.
import locale
import time { YearMonth }
import ../shelf

// `top` is a percentage of the chart's height.
pub data Tick { top: F64, key label: Text }

// How far across the chart the middle of a month is.
pub fn middle_of(month: Int, month_count: Int) -> F64 {
  (100.0 * (F64(month) + 0.5) / F64(month_count)).round_to(2)
}

pub view Timeline(calendar: [YearMonth], ticks: [Tick], children: view(), ...div) {
  <div class="timeline" ...>
    <div class="scale" aria-hidden="true">
      for tick in ticks { <span style.top="{tick.top}%">{tick.label}</span> }
    </div>
    <div class="scroller">
      <div class="strip" style.--months={calendar.size}>
        <div class="plot">
          <Closure calendar={calendar}/>
          for tick in ticks { <div class="gridline" style.top="{tick.top}%"></div> }
          children()
        </div>
        <MonthLabels calendar={calendar}/>
      </div>
    </div>
  </div>
}

view Closure(calendar: [YearMonth]) {
  (some(closed_on), some(first)) = (shelf.current.closed_on, calendar.first()) else return
  months_in = F64(first.months_until(closed_on.year_month())) + F64(closed_on.day - 1) / 31.0
  left = max(0.0, 100.0 * months_in / F64(calendar.size)).round_to(2)

  if left < 100.0 {
    <div class="closure" style.left="{left}%"><span>"Reserve closed"</span></div>
  }
}

view MonthLabels(calendar: [YearMonth]) {
  is_crowded = calendar.size > 12

  <div class="month-labels" aria-hidden="true">
    for index, when in calendar key index {
      <div>
        <span class.initial={is_crowded}>{locale.month_name(when.month, short: true)}</span>
        if when.month == 1 or (index == 0 and (when.month < 12 or not is_crowded)) {
          <b>"{when.year}"</b>
        }
      </div>
    }
  </div>
}
