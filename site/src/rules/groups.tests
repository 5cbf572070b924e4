// These fish are adult from 30 cm, so a class is 1 cm wide.
fn monthly(lengths: [Int]) -> Group? {
  from_chain(List.filled_by(lengths.size, month => Sighting { month, length: lengths[month] }), 300)
}

test "a group has to grow by three classes" {
  expect monthly([100, 110, 120, 130]) is not none
  expect monthly([100, 110, 120, 129]) is none
}

test "a hump may move up by a tenth of the adult length a month, give or take a class" {
  (months, most) = each((1, 140), (2, 170), (3, 200))
  follows = [89, 90, most, most + 1].map(length => {
    can_follow(Sighting { month: 0, length: 100 }, Sighting { month: Size(months), length }, 300)
  })

  expect follows == [false, true, true, false]
}

test "a chain with one impossible step isn't a group" {
  expect monthly([100, 110, 120, 160]) is not none
  expect monthly([100, 110, 120, 161]) is none
}

test "a group is grown up from exactly the adult length" {
  expect monthly([270, 280, 290, 300])?.grown_up() == Sighting { month: 3, length: 300 }
  expect monthly([300, 310, 320, 330])?.grown_up() == Sighting { month: 0, length: 300 }
  expect monthly([269, 279, 289, 299]) is some(group) and group.grown_up() is none
}
