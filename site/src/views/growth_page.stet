import time { YearMonth }
import ../rules/book { Zone }
import ../rules/growth
import ../rules/months
import ../rules/samples { Sample }
import ./growth_chart { GrowthChart }
import ./group_list { GroupList }
import ./month_detail { MonthDetail }

pub view GrowthPage(sample: Sample) {
  var zone: Zone? = none
  var wanted_month: YearMonth? = none
  live found = growth.of(sample, @zone)
  live chosen: Int = @found.months.find_where(it => it.when == @wanted_month)
    else @found.months.find_last_where(it => it.shown is not none)
    else @found.months.size - 1

  fn choose(index: Int) { @wanted_month = @found.months.get(index)?.when }

  <section class="panel">
    <header>
      <hgroup>
        <h2>"Each year's young, growing up"</h2>
        <p>
          "Each column is one month's fish, and bulges where many are the same length. "
          "A line follows one of those humps as its fish grow."
        </p>
      </hgroup>
      <div class="segmented" role="group" aria-label="Grounds">
        <button aria-pressed={@zone is none} on.click={@zone = none}>"Whole bay"</button>
        for choice in Zone.all {
          <button aria-pressed={@zone == choice} on.click={@zone = choice}>{choice.label}</button>
        }
      </div>
    </header>
    <GrowthChart found={@found} chosen={@chosen} on.choose={choose(value)}/>
    <p class="note">
      "A month stays empty until it has {months.least_fish} fish, from {months.least_days} or more days. "
      "A dotted line crosses months in which a group wasn't seen."
      if @found.months.size > 12 {
        <span class="narrow-only">" Swipe the chart for earlier months."</span>
      }
    </p>
  </section>
  <div class="side-by-side">
    <MonthDetail found={@found} index={@chosen} on.choose={choose(value)}/>
    <GroupList found={@found}/>
  </div>
}
