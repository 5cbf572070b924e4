// Each month's lengths stand as a column of bars, and a line runs through each group's humps.
import ../rules/growth { Growth }
import ../rules/months { Month }
import ./timeline { Tick, Timeline, middle_of }
import ./words { cm, group_letter, month_name, tint }

// The lengths at the bottom and the top of the chart, in millimetres.
data Scale { low: Int, high: Int }

fn Scale.top_of(self, length: Int) -> F64 {
  (100.0 * F64(@high - length) / F64(@high - @low)).round_to(2)
}

fn Scale.ticks(self) -> List<Tick> {
  step = [20, 50, 100, 200, 500].first_where(it => (@high - @low) / it <= 10) else 1000
  var ticks = List<Tick>()
  for count in @low.ceil_div(step)..=@high / step {
    ticks.push(Tick { top: @top_of(count * step), label: cm(count * step) })
  }

  ticks
}

fn describe(month: Month) -> Text {
  counted = "{month_name(month.when)}: {month.fish} fish"
  if month.shown is none { "{counted}, left empty" } else { counted }
}

pub view GrowthChart(found: Growth, chosen: Int? = none, on.choose: Int) {
  live extent = found.extent()
  live scale = Scale { low: @extent.from * found.width, high: @extent.to * found.width }

  <Timeline class="growth-chart" calendar={found.months.map(it => it.when)} ticks={@scale.ticks()}>
    <div class="months" role="radiogroup" aria-label="Month to look at">
      for index, month in found.months {
        <label class="month" class.too-few={month.shown is none} data-tip={describe(month)}>
          <input
            type="radio"
            name="month"
            aria-label={describe(month)}
            checked={chosen == index}
            on.change={on.choose(index)}
          />
          if month.shown is none {
            <span>"too few"</span>
          } else {
            <Bars found={found} month={index} scale={@scale}/>
          }
        </label>
      }
    </div>
    <div class="adult-line" style.top="{@scale.top_of(found.adult_length)}%">
      <span>"Adult from {cm(found.adult_length)}"</span>
    </div>
    <svg class="overlay" aria-hidden="true">
      for index in 0..found.groups.size { <Trail found={found} group={index} scale={@scale}/> }
    </svg>
  </Timeline>
}

view Bars(found: Growth, month: Size, scale: Scale) {
  bars = found.bars(month)
  most = bars.map(bar => bar.fish).max() else return
  height = (100.0 * F64(found.width) / F64(scale.high - scale.low)).round_to(2)

  <svg aria-hidden="true">
    for bar in bars {
      width = (92.0 * F64(bar.fish) / F64(most)).ceil()
      <rect
        class="tint-{tint(bar.group)}"
        x="{50.0 - width / 2.0}%"
        y="{scale.top_of((bar.index + 1) * found.width)}%"
        width="{width}%"
        height="{height}%"
      />
    }
  </svg>
}

view Trail(found: Growth, group: Size, scale: Scale) {
  seen = found.groups[group].sightings
  points = seen.map(it => (middle_of(it.month, found.months.size), scale.top_of(it.length)))

  <g class="trail tint-{tint(group)}">
    for index in 1..points.size {
      (from, to) = (points[index - 1], points[index])
      <line
        class.unseen={seen[index].month - seen[index - 1].month > 1}
        x1="{from.0}%"
        y1="{from.1}%"
        x2="{to.0}%"
        y2="{to.1}%"
      />
    }
    for index, (x, y) in points key index {
      <circle cx="{x}%" cy="{y}%" r={if index == 0 { 9.0 } else { 3.5 }}/>
    }
    <text x="{points[0].0}%" y="{points[0].1}%">{group_letter(group)}</text>
  </g>
}
