import ./bays { caught }
import ./fixtures { sample_of }
import ./lengths
import ./book

// Whether a chain through 10, 14, 18 and 22 cm is believed, given each month's fish near it. Every
// month is made up to `fish` with others that are far from the chain.
fn is_believed(near: [Str], fish: [Int] = [30, 30, 30, 30]) -> Bool {
  var landings = List<book.Landing>()
  for month, centimetres in near {
    measured = lengths.parse_list(centimetres)
    landings.push(caught(month, 1, measured))
    landings.push(caught(month, 2, List.filled(fish[month] - measured.size, lengths.Length(500))))
  }

  sample = sample_of(landings)
  chain = List.filled_by(4, month => Sighting { month, length: 100 + 40 * month })
  is_ruled_out(chain, months.of(sample, months.calendar_of(sample)), 10)
}

// A fish on the chain scores 4, where luck would give it 1 with a variance of 3. So three months of
// two fish lead by 18 / √18 = 4.24 standard deviations, and with three fish by 27 / √27 = 5.2.
test "the lead has to be more than 4.5 standard deviations" {
  expect not is_believed(["10 10", "14 14", "18 18", "22 22"])
  expect is_believed(["10 10 10", "14 14 14", "18 18 18", "22 22 22"])
}

test "one crowded month can't carry a chain" {
  expect not is_believed(["10 10", "14 ".repeat(25), "18 18", "22 22"])
}

test "fish that are at the chain's lengths in every month are no sign of growth" {
  all = "10 14 18 22 ".repeat(6)
  expect not is_believed([all, all, all, all])
}

// Here luck would give a fish of the first three months only 4/13, with a variance of 1.14, and one
// of the last 40/13, with 2.84. The least lead is (4 × 48/13 + 2 × 12/13) / √10.2 = 5.2.
test "luck puts more fish in a month with a larger catch" {
  expect is_believed(["10 10", "14 14", "18 18", "22 22"], [30, 30, 30, 300])
}
