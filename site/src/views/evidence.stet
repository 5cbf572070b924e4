// The figures behind a finding, whether that's for all the years or for one.
import ../rules/book { Zone }
import ../rules/checks { Figures }
import ../rules/comparison { Change, Comparison }
import ../rules/finding { Finding, SetAside }
import ../rules/seasons
import ../rules/shares { Estimate, Tally }
import ./finding_words { change_label, why_set_aside }
import ./fish { Fish }
import ./words { change_in_points, points, signed_points }

// `before` and `since` are the names of the two times that are compared.
pub view Evidence(finding: Finding, before: Str, since: Str) {
  found = finding.comparison

  for trend in finding.set_aside { <SetAsideNotice trend={trend}/> }
  <div class="evidence">
    <div class="boxes">
      for zone in Zone.all {
        <h3 class="zone-{zone.name}">{zone.label}</h3>
        <ShareBox zone={zone} label={before} tallies={found.tallies(zone, :before)}/>
        <ShareBox zone={zone} label={since} tallies={found.tallies(zone, :since)}/>
      }
    </div>
    if found.has_enough() { <Changes found={found} figures={finding.checks.whole}/> }
  </div>
}

view SetAsideNotice(trend: SetAside) {
  <p class="alert warning set-aside">
    "{why_set_aside(trend)} "
    "Measuring the same grounds in the same months, both near and far, would help."
  </p>
}

view ShareBox(zone: Zone, label: Str, tallies: [Tally]) {
  (fish, days) = (shares.fish_in(tallies).with_commas(), tallies.size.with_noun("day", "days"))

  <div class="box zone-{zone.name}" class.too-few={not shares.are_enough(tallies)}>
    <h4>{label}</h4>
    if shares.are_enough(tallies) {
      share = shares.estimate(tallies).value
      <strong>"{points(share)}% adult"</strong>
      <Shoal share={share}/>
      <small>"{shares.adults_in(tallies).with_commas()} of {fish} fish, on {days}"</small>
    } else {
      <strong>"Too few"</strong>
      <small>"{fish} fish, on {days}"</small>
    }
  </div>
}

// A hundred fish, of which the large ones stand for the adults.
view Shoal(share: F64) {
  adults = points(share)

  <div class="shoal">
    for index in 0..100 {
      <Fish class={if index < adults { "adult" } else { "young" }}/>
    }
  </div>
}

view Changes(found: Comparison, figures: Figures) {
  reach = Change.all
      .map(it => found.estimate(it))
      .map(it => points(it.value.abs() + it.margin))
      .max()
    else return

  <div class="changes">
    <h3>"Could it be luck?"</h3>
    for change in Change.all {
      <Range change={change} estimate={found.estimate(change)} reach={reach + 2}/>
    }
    <p class="note">
      "The true change is likely to be somewhere along its bar. If a bar crosses the upright line, there may have been no change at all."
    </p>
    if not seasons.are_alike(found) {
      <p class="alert warning">
        "The four boxes cover different months of the year, so the season may explain a change."
      </p>
    }
    <LikeForLike figures={figures}/>
    <MonthForMonth figures={figures}/>
  </div>
}

view LikeForLike(figures: Figures) {
  <div class="like-for-like">
    <h3>"Like for like"</h3>
    <ul>
      for change in [Change.near, Change.lead] {
        <Figure change={change} figure={figures.get(:like_for_like, change)}/>
      }
    </ul>
    <p class="note">
      "Each ground is set against itself in the same month of the year. A change counts only if this goes the same way and is at least half as large, even with any one day left out."
    </p>
  </div>
}

view MonthForMonth(figures: Figures) {
  <div class="month-for-month">
    <h3>"Month for month"</h3>
    <ul><Figure change={:lead} figure={figures.get(:month_for_month, :lead)}/></ul>
    <p class="note">
      "Near is set against far in each month that both were measured, so a good year all over the bay counts for nothing. The difference has to pass this check in the same way."
    </p>
  </div>
}

view Figure(change: Change, figure: F64?) {
  <li>
    "{change_label(change)}: "
    match figure {
      some(found) => <b>{change_in_points(found)}</b>
      none => <b>"too few fish match"</b>
    }
  </li>
}

// The track runs from minus `reach` points to plus `reach`.
view Range(change: Change, estimate: Estimate, reach: Int) {
  (low, high) = (estimate.low(), estimate.high())

  <div class="change zone-{change.name}">
    <p>"{change_label(change)}: " <Likely estimate={estimate}/></p>
    <svg aria-hidden="true">
      <line class="likely" x1="{along(low, reach)}%" x2="{along(high, reach)}%" y1="50%" y2="50%"/>
      <line class="zero" x1="50%" x2="50%" y1="0" y2="100%"/>
      <circle cx="{along(estimate.value, reach)}%" cy="50%" r="6"/>
    </svg>
  </div>
}

pub view Likely(estimate: Estimate) {
  <b>{change_in_points(estimate.value)}</b>
  <small class="muted">
    " (likely {signed_points(estimate.low())} to {signed_points(estimate.high())})"
  </small>
}

fn along(change: F64, reach: Int) -> F64 { (50.0 + 50.0 * 100.0 * change / F64(reach)).round_to(1) }
