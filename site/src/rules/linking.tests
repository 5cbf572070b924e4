fn lengths_followed(hump_lengths: [List<Int>]) -> List<List<Int>> {
  follow(hump_lengths, 300).map(group => group.sightings.map(seen => seen.length))
}

expect lengths_followed([]) == []

test "two ages are followed side by side" {
  expect lengths_followed([[100, 220], [115, 235], [130, 250], [145, 265, 400]])
    == [[220, 235, 250, 265], [100, 115, 130, 145]]
}

test "a group is followed across two empty months, but not three" {
  expect lengths_followed([[100], [110], [], [], [140], [150]]) == [[100, 110, 140, 150]]
  expect lengths_followed([[100], [110], [], [], [], [150], [160]]) == []
}

test "a group that slowed down while it was unseen is picked up again" {
  expect lengths_followed([[215], [230], [237], [250], [265], [], [], [275]])
    == [[215, 230, 237, 250, 265, 275]]
}

test "three months, a hump that stays put and a hump that shrinks aren't groups" {
  expect lengths_followed([[100], [120], [140]]) == []
  expect lengths_followed([[350], [355], [348], [352], [356], [351]]) == []
  expect lengths_followed([[200], [190], [180], [170], [160]]) == []
}

test "a group doesn't leap to older fish when its own hump is missing" {
  expect lengths_followed([[100], [110], [120], [130], [170], [150]]) == [[100, 110, 120, 130, 150]]
}

test "a stray hump doesn't take a group's next step" {
  expect lengths_followed([[100], [110], [120, 125], [140], [150]]) == [[100, 110, 120, 140, 150]]
}

test "a group knows its pace, and when it grew up" {
  [group] = follow([[], [260], [280], [300], [295], [320]], 300) else panic("there's one group")
  expect group.monthly_growth().is_near(13.5, 1e-9)
  expect group.last().month - group.first().month == 4
  expect group.grown_up() == Sighting { month: 5, length: 320 }
}

type Wobble = Int where 0 <= it <= 30

test "no hump is in two groups, even where they run together" (wobbles: List<(Wobble, Wobble)>) {
  var crowded = List<List<Int>>()
  for month, (lower, upper) in wobbles {
    crowded.push([100 + 15 * month + lower, 131 + 15 * month + upper])
  }

  used = follow(crowded, 300).flat_map(group => group.sightings)
  expect Set.of(used).size == used.size
}
