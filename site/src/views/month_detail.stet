// One month of the growth chart, with the count in each length class.
import icons { Icon }
import ../rules/growth { Bar, Growth }
import ../rules/months
import ./bar_row { BarRow }
import ./words { cm, group_letter, month_name, tint }

pub view MonthDetail(found: Growth, index: Size, on.choose: Int) {
  month = found.months.get(index) else return

  <section class="panel month-detail">
    <header>
      <hgroup>
        <h2>{month_name(month.when)}</h2>
        <p>"{month.fish} fish, measured on {month.days.with_noun("day", "days")}"</p>
      </hgroup>
      <div class="row">
        <button
          class="icon"
          aria-label="Month before"
          disabled={index == 0}
          on.click={on.choose(index - 1)}
        >
          <Icon name={icons.chevron_left}/>
        </button>
        <button
          class="icon"
          aria-label="Month after"
          disabled={index + 1 == found.months.size}
          on.click={on.choose(index + 1)}
        >
          <Icon name={icons.chevron_right}/>
        </button>
      </div>
    </header>
    if month.shown is none {
      <p class="too-few left-empty">
        "Left empty. A month needs {months.least_fish} fish, from {months.least_days} or more days."
      </p>
    } else {
      <Histogram found={found} month={index}/>
      <HumpList found={found} month={index}/>
    }
  </section>
}

// The height of a line of counts, as a percentage of the histogram's.
const count_height = 6

// How far each count is lifted off its bar. One that would be level with its neighbour's goes a
// line above that, or 28 and 28 would read as 2828.
fn lifts_of(bars: [Bar], most: Int) -> List<Int> {
  var lifts = List<Int>(), last_level = 0
  for at, bar in bars {
    top = 100 * bar.fish / most
    is_crowded =
      at > 0 and bars[at - 1].index + 1 == bar.index and (top - last_level).abs() < count_height
    last_level = if is_crowded { last_level + count_height } else { top }
    lifts.push(last_level - top)
  }

  lifts
}

view Histogram(found: Growth, month: Size) {
  (bars, extent) = (found.bars(month), found.extent())
  most = bars.map(bar => bar.fish).max() else return
  lifts = lifts_of(bars, most)

  <div class="scroller" style.--classes={extent.to - extent.from} style.--digits={"{most}".size}>
    <BarRow id="histogram" class="histogram" label="Length classes" count={bars.size}>
      for index in extent.from..extent.to {
        (from, to) = (index * found.width / 10, (index + 1) * found.width / 10)
        <div class="length-class">
          if bars.find_where(it => it.index == index) is some(at) {
            bar = bars[at]
            label = "{bar.fish} fish from {from} to under {to} cm"
            <div
              class="bar tint-{tint(bar.group)}"
              style.height="{100 * bar.fish / most}%"
              role="img"
              tabindex="-1"
              aria-label={label}
              data-tip={label}
            >
              <span style.--lift={lifts[at]}>"{bar.fish}"</span>
            </div>
          }
          if index % 5 == 0 { <small>"{from}"</small> }
        </div>
      }
      <small>"cm"</small>
    </BarRow>
  </div>
}

view HumpList(found: Growth, month: Size) {
  <ul class="humps">
    for hump in found.humps[month] key hump.length {
      group = found.group_of(month, hump)
      <li class="tint-{tint(group)}">
        "A hump of {hump.fish} fish around {cm(hump.length)}, "
        if group is some(index) {
          "in group {group_letter(index)}"
        } else {
          "not linked to a group"
        }
      </li>
    }
  </ul>
}
