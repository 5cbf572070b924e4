import ./fixtures { day, landing }

fn advice_for(typed: Entry) -> Text {
  _ = typed.to_landing(day("2021-05-05")) catch mistake { return mistake.advice }
  "It's fine."
}

test "each missing or impossible part has its advice" {
  good = of(landing("2021-05-05", "20 21.5"))
  expect good.to_landing(day("2021-05-05")) == landing("2021-05-05", "20 21.5")
  expect advice_for(Entry { ..good, day: none }) == "Give the day of the landing."
  expect advice_for(Entry { ..good, day: day("2021-05-06") }) == "That day hasn't come yet."
  expect advice_for(Entry { ..good, day: Date.of(21, 5, 5) }).starts_with("Check the year.")
  expect advice_for(Entry { ..good, species: "" }) == "Choose the species."
  expect advice_for(Entry { ..good, ground: "" }) == "Choose the ground."
  expect advice_for(Entry { ..good, gear: "" }) == "Choose the gear."
  expect advice_for(Entry { ..good, lengths: " , " }) == "Give the length of at least one fish."
}

expect surprising([200, 900], 300) is none
expect surprising([200, 901], 300) == 901
