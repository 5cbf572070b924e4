// What one sample says about the reserve, and the figures behind that.
import ../rules/book { Zone }
import ../rules/comparison { Change, Comparison, Flaw, Judgement, SetAside, Verdict }
import ../rules/samples { Sample }
import ../rules/seasons
import ../rules/shares { Estimate, Tally }
import ./fish { Fish }
import ./words { change_in_points, points, signed_points, subject_of }

pub table headline(verdict: Verdict) -> Str {
  :too_few         => "Too few fish to say yet"
  :returning       => "Larger fish are returning beside the reserve"
  :rising_anyway   => "Adults are up, but it may not be the reserve"
  :holding_better  => "Adults are holding up better beside the reserve"
  :falling_less    => "Adults are down, though less so beside the reserve"
  :falling         => "Adults are down beside the reserve"
  :lagging         => "Adults are doing better away from the reserve"
  :too_unlike      => "The catches are too unlike to compare"
  :too_close       => "Too close to call"
  :no_clear_change => "No clear change beside the reserve"
}

pub table reason(verdict: Verdict) -> Text {
  :too_few         => "Each of the four boxes needs {shares.least_fish} fish, from {shares.least_days} or more days."
  :returning       => "The share of adults rose near the reserve, and by clearly more than farther away."
  :rising_anyway   => "The share of adults rose near the reserve, but not by clearly more than farther away."
  :holding_better  => "The share of adults hasn't clearly risen near the reserve, but it did worse farther away."
  :falling_less    => "The share of adults fell near the reserve, and by clearly more farther away."
  :falling         => "The share of adults fell near the reserve. A very good year for young fish can do that too."
  :lagging         => "The share of adults hasn't clearly changed near the reserve, and it did better farther away."
  :too_unlike      => "The boxes differ, but that may only be because of where and when the boats went."
  :too_close       => "There's a hint of a change, but leaving out one day's landings is enough to lose it."
  :no_clear_change => "Any change so far could be the luck of the catch. That doesn't show that the reserve has failed."
}

table title(change: Change) -> Str {
  :near => "Change near the reserve"
  :far  => "Change farther away"
  :lead => "Difference between the two"
}

table subject(change: Change) -> Str {
  :near => "change near the reserve"
  :far  => "change farther away"
  :lead => "difference between the two zones"
}

table fault(flaw: Flaw) -> Str {
  :too_few_match(:like_for_like)      => "too few fish match to check it like for like"
  :too_few_match(:month_for_month)    => "too few fish match to check it month for month"
  :not_borne_out(:like_for_like)      => "it doesn't hold up like for like"
  :not_borne_out(:month_for_month)    => "it doesn't hold up month for month"
  :rests_on_one_day(:like_for_like)   => "it rests on one day's landings"
  :rests_on_one_day(:month_for_month) => "it rests on one day's landings, month for month"
}

// The finding from all the years pooled. Its children go beside its headline.
pub view Finding(sample: Sample, found: Comparison, judged: Judgement, children: view()) {
  <section class="panel finding">
    <p class="subject">{subject_of(sample)}</p>
    <div class="side-by-side">
      <Heading verdict={judged.verdict}>
        <p class="scope">"All years since the closure, pooled"</p>
        <h2>{headline(judged.verdict)}</h2>
        <p>{reason(judged.verdict)}</p>
      </Heading>
      children()
    </div>
    <p class="scope pooled">"The figures for all years pooled"</p>
    <Evidence found={found} judged={judged} before="Before the closure" since="Since the closure"/>
  </section>
}

pub view Heading(verdict: Verdict, children: view(), ...hgroup) {
  <hgroup data-verdict={verdict.name} ...>children()</hgroup>
}

// `before` and `since` are the names of the two times that are compared.
pub view Evidence(found: Comparison, judged: Judgement, before: Str, since: Str) {
  for trend in judged.set_aside { <SetAsideNotice trend={trend}/> }
  <div class="evidence">
    <div class="boxes">
      for zone in Zone.all {
        <h3 class="zone-{zone.name}">{zone.label}</h3>
        <ShareBox zone={zone} label={before} tallies={found.tallies(zone, :before)}/>
        <ShareBox zone={zone} label={since} tallies={found.tallies(zone, :since)}/>
      }
    </div>
    if found.has_enough() { <Changes found={found}/> }
  </div>
}

view SetAsideNotice(trend: SetAside) {
  <p class="alert warning set-aside">
    "The {subject(trend.change)} was set aside, since {fault(trend.flaw)}. "
    "Measuring the same grounds in the same months, both near and far, would help."
  </p>
}

view ShareBox(zone: Zone, label: Str, tallies: [Tally]) {
  (fish, days) = (shares.fish_in(tallies).with_commas(), tallies.size.with_noun("day", "days"))

  <div class="box zone-{zone.name}" class.too-few={not shares.are_enough(tallies)}>
    <h4>{label}</h4>
    if shares.are_enough(tallies) {
      share = shares.estimate(tallies).value
      <strong>"{points(share)}% adult"</strong>
      <Shoal share={share}/>
      <small>"{shares.adults_in(tallies).with_commas()} of {fish} fish, on {days}"</small>
    } else {
      <strong>"Too few"</strong>
      <small>"{fish} fish, on {days}"</small>
    }
  </div>
}

// A hundred fish, of which the large ones stand for the adults.
view Shoal(share: F64) {
  adults = points(share)

  <div class="shoal">
    for index in 0..100 {
      <Fish class={if index < adults { "adult" } else { "young" }}/>
    }
  </div>
}

view Changes(found: Comparison) {
  reach = Change.all
      .map(it => found.estimate(it))
      .map(it => points(it.value.abs() + it.margin))
      .max()
    else return

  <div class="changes">
    <h3>"Could it be luck?"</h3>
    for change in Change.all {
      <Range change={change} estimate={found.estimate(change)} reach={reach + 2}/>
    }
    <p class="note">
      "The true change is likely to be somewhere along its bar. If a bar crosses the upright line, there may have been no change at all."
    </p>
    if not seasons.are_alike(found) {
      <p class="alert warning">
        "The four boxes cover different months of the year, so the season may explain a change."
      </p>
    }
    <LikeForLike found={found}/>
    <MonthForMonth found={found}/>
  </div>
}

view LikeForLike(found: Comparison) {
  <div class="like-for-like">
    <h3>"Like for like"</h3>
    <ul>
      for change in [Change.near, Change.lead] {
        <Figure change={change} figure={found.like_for_like(change)}/>
      }
    </ul>
    <p class="note">
      "Each ground is set against itself in the same month of the year. A change counts only if this goes the same way and is at least half as large, even with any one day left out."
    </p>
  </div>
}

view MonthForMonth(found: Comparison) {
  <div class="month-for-month">
    <h3>"Month for month"</h3>
    <ul><Figure change={:lead} figure={found.month_for_month()}/></ul>
    <p class="note">
      "Near is set against far in each month that both were measured, so a good year all over the bay counts for nothing. The difference has to pass this check in the same way."
    </p>
  </div>
}

view Figure(change: Change, figure: F64?) {
  <li>
    "{title(change)}: "
    match figure {
      some(found) => <b>{change_in_points(found)}</b>
      none => <b>"too few fish match"</b>
    }
  </li>
}

// The track runs from minus `reach` points to plus `reach`.
view Range(change: Change, estimate: Estimate, reach: Int) {
  (low, high) = (estimate.low(), estimate.high())

  <div class="change zone-{change.name}">
    <p>"{title(change)}: " <Likely estimate={estimate}/></p>
    <svg aria-hidden="true">
      <line class="likely" x1="{along(low, reach)}%" x2="{along(high, reach)}%" y1="50%" y2="50%"/>
      <line class="zero" x1="50%" x2="50%" y1="0" y2="100%"/>
      <circle cx="{along(estimate.value, reach)}%" cy="50%" r="6"/>
    </svg>
  </div>
}

pub view Likely(estimate: Estimate) {
  <b>{change_in_points(estimate.value)}</b>
  <small class="muted">
    " (likely {signed_points(estimate.low())} to {signed_points(estimate.high())})"
  </small>
}

fn along(change: F64, reach: Int) -> F64 { (50.0 + 50.0 * 100.0 * change / F64(reach)).round_to(1) }
