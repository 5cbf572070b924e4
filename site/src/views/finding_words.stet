// A finding, as the page writes it.
import ../rules/checks { Check }
import ../rules/comparison { Change }
import ../rules/finding { SetAside, Verdict }
import ../rules/shares
import ../rules/trends { Fault }

pub table headline(verdict: Verdict) -> Str {
  :too_few         => "Too few fish to say yet"
  :returning       => "Larger fish are returning beside the reserve"
  :rising_anyway   => "Adults are up, but it may not be the reserve"
  :holding_better  => "Adults are holding up better beside the reserve"
  :falling_less    => "Adults are down, though less so beside the reserve"
  :falling         => "Adults are down beside the reserve"
  :lagging         => "Adults are doing better away from the reserve"
  :too_unlike      => "The catches are too unlike to compare"
  :too_close       => "Too close to call"
  :no_clear_change => "No clear change beside the reserve"
}

pub table reason(verdict: Verdict) -> Text {
  :too_few         => "Each of the four boxes needs {shares.least_fish} fish, from {shares.least_days} or more days."
  :returning       => "The share of adults rose near the reserve, and by clearly more than farther away."
  :rising_anyway   => "The share of adults rose near the reserve, but not by clearly more than farther away."
  :holding_better  => "The share of adults hasn't clearly risen near the reserve, but it did worse farther away."
  :falling_less    => "The share of adults fell near the reserve, and by clearly more farther away."
  :falling         => "The share of adults fell near the reserve. A very good year for young fish can do that too."
  :lagging         => "The share of adults hasn't clearly changed near the reserve, and it did better farther away."
  :too_unlike      => "The boxes differ, but that may only be because of where and when the boats went."
  :too_close       => "There's a hint of a change, but leaving out one day's landings is enough to lose it."
  :no_clear_change => "Any change so far could be the luck of the catch. That doesn't show that the reserve has failed."
}

pub table change_label(change: Change) -> Str {
  :near => "Change near the reserve"
  :far  => "Change farther away"
  :lead => "Difference between the two"
}

pub fn why_set_aside(trend: SetAside) -> Text {
  why = what_failed(trend.flaw.fault, trend.flaw.check)
  "The {change_in_a_sentence(trend.change)} was set aside, since {why}."
}

table change_in_a_sentence(change: Change) -> Str {
  :near => "change near the reserve"
  :far  => "change farther away"
  :lead => "difference between the two zones"
}

table what_failed(fault: Fault, check: Check) -> Str {
  :too_few_match    | :like_for_like   => "too few fish match to check it like for like"
  :too_few_match    | :month_for_month => "too few fish match to check it month for month"
  :not_borne_out    | :like_for_like   => "it doesn't hold up like for like"
  :not_borne_out    | :month_for_month => "it doesn't hold up month for month"
  :rests_on_one_day | :like_for_like   => "it rests on one day's landings"
  :rests_on_one_day | :month_for_month => "it rests on one day's landings, month for month"
}
