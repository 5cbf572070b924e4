// Each group's story, with its fish drawn to scale as it was first and last seen.
import ../rules/groups { Group, Sighting }
import ../rules/growth { Growth }
import ./fish { Fish }
import ./words { cm, group_letter, month_name, tint }

fn month_of(found: Growth, seen: Sighting) -> Text { month_name(found.months[seen.month].when) }

fn stage(found: Growth, group: Group) -> Text {
  seen = group.grown_up() else return "Still young when last seen."
  if seen == group.first() { "Adult when first seen." } else { "Adult by {month_of(found, seen)}." }
}

pub view GroupList(found: Growth) {
  longest = found.extent().to * found.width

  <section class="panel">
    <h2>"Groups growing up together"</h2>
    if found.groups.is_empty() {
      <p class="muted">
        "No group can be followed yet. That takes a hump that's seen in {groups.least_months} or more months, "
        "is never missing for more than {groups.longest_step - 1} in a row, "
        "and grows by {cm(groups.least_classes_grown * found.width)} or more, even with any one of its months left out. "
        "More fish have to move up with it than the luck of the catch could easily explain. "
        "A species that breeds all year may never show one."
      </p>
    }
    for index, group in found.groups key index {
      (first, last) = (group.first(), group.last())
      <article class="group tint-{tint(index)}">
        <div class="then-and-now">
          <Fish style.width="{56 * first.length / longest}%"/>
          <Fish style.width="{56 * last.length / longest}%"/>
        </div>
        <div>
          <h3>"Group {group_letter(index)}"</h3>
          <p>
            "{cm(first.length)} in {month_of(found, first)} → {cm(last.length)} in {month_of(found, last)}"
          </p>
          <p class="note">
            "About {(group.monthly_growth() / 10.0).to_fixed(1)} cm a month. {stage(found, group)}"
          </p>
        </div>
      </article>
    }
    if not found.groups.is_empty() {
      <p class="note">
        "A line's late end and its “Adult by” are the least sure, since older fish of different ages run together."
      </p>
    }
  </section>
}
