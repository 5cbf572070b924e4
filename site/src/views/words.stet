// Figures and dates as the page writes them.
import locale
import time { YearMonth }
import ../rules/lengths
import ../rules/samples { Sample }

pub fn cm(millimetres: Int) -> Text { "{lengths.in_cm(millimetres)} cm" }

pub fn sample_label(sample: Sample) -> Text {
  "{sample.species} · {sample.gear} · adult from {cm(sample.adult_length)}"
}

pub fn month_name(when: YearMonth) -> Text {
  "{locale.month_name(when.month, short: true)} {when.year}"
}

// Groups are lettered from A to Z, and then from A2.
pub fn group_letter(index: Int) -> Text {
  letter = Char(u8(65 + index % 26))
  if index < 26 { "{letter}" } else { "{letter}{index / 26 + 1}" }
}

expect [group_letter(0), group_letter(25), group_letter(26)] == ["A", "Z", "A2"]

// The style sheet has six colours for groups, and 0 is the grey of fish that aren't in one.
pub fn tint(group: Int?) -> Int { group.map(index => index % 6 + 1) else 0 }

// A share, as a whole number of percentage points.
pub fn points(share: F64) -> Int { (100.0 * share).round().to_int_clamped() }

pub fn signed_points(change: F64) -> Text {
  whole = points(change)
  if whole > 0 { "+{whole}" } else if whole < 0 { "−{-whole}" } else { "0" }
}

pub fn change_in_points(change: F64) -> Text {
  "{signed_points(change)} {if points(change).abs() == 1 { "point" } else { "points" }}"
}

expect [-0.016, -0.014, -0.004, 0.0, 0.006, 0.11].map(change_in_points)
  == ["−2 points", "−1 point", "0 points", "0 points", "+1 point", "+11 points"]
