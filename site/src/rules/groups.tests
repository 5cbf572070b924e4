// These fish are adult from 30 cm, so a class is 1 cm wide.
fn monthly(lengths: [Int]) -> Group? {
  from_chain(List.filled_by(lengths.size, month => Sighting { month, length: lengths[month] }), 300)
}

test "a group has to grow by three classes, with any one month left out" {
  expect monthly([100, 110, 120, 130, 140]) is not none
  expect monthly([100, 110, 120, 130, 139]) is none
  expect monthly([101, 110, 120, 130, 140]) is none
  expect monthly([100, 110, 120, 130]) is none
}

// Three months' middle may be a third, which can't be held exactly.
test "exactly three classes are enough, wherever they are in the calendar" {
  first = each(0..40)
  chain = [0, 1, 3, 4].map(it => Sighting { month: Size(first + it), length: 100 + 10 * it })
  expect from_chain(chain, 300) is not none
}

test "a hump may move up by a tenth of the adult length a month, give or take a class" {
  (months, most) = each((1, 140), (2, 170), (3, 200))
  follows = [89, 90, most, most + 1].map(length => {
    can_follow(Sighting { month: 0, length: 100 }, Sighting { month: Size(months), length }, 300)
  })

  expect follows == [false, true, true, false]
}

test "a chain with one impossible step isn't a group" {
  expect monthly([100, 115, 130, 170]) is not none
  expect monthly([100, 115, 130, 171]) is none
}

test "a group is grown up from exactly the adult length" {
  expect monthly([255, 270, 285, 300])?.grown_up() == Sighting { month: 3, length: 300 }
  expect monthly([300, 315, 330, 345])?.grown_up() == Sighting { month: 0, length: 300 }
  expect monthly([254, 269, 284, 299]) is some(group) and group.grown_up() is none
}
