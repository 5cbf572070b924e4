// A made-up village, so that a first visit has something to show. Its fish hatch each November and
// grow by von Bertalanffy's curve, and near the reserve fewer of them die once it has closed.
import random { Rng }
import time { Date, YearMonth }
import ./book { Book, Landing, Zone }
import ./lengths { Length }

const first_month = YearMonth { year: 2024, month: 1 }
const months_kept = 36
const closing_month = 12

// `growth` and the deaths are rates for a year. Rabbitfish roam, so the reserve doesn't shelter
// them.
table Fish | label: Str | adult: Length | longest: F64 | growth: F64 | deaths: F64
    | sheltered_deaths: F64 {
  emperor    | "Emperor"    | 280 | 470.0 | 0.5 | 1.8 | 0.2
  rabbitfish | "Rabbitfish" | 210 | 320.0 | 0.8 | 1.6 | 1.6
}

// `smallest` is the length at which the gear catches half of the fish that meet it.
table Gear | label: Str    | smallest: F64 {
  trap     | "Basket trap" | 110.0
  line     | "Handline"    | 230.0
}

table Ground | label: Str     | zone: Zone {
  buoys      | "Marker buoys" | :near
  sands      | "Long Sands"   | :far
  heron      | "Heron Rock"   | :near
  creek      | "Creek mouth"  | :far
}

pub fn build(seed: Int = 3) -> Book {
  var made = Book(), rng = random.new(seed)
  made.village = "Heron Bay"
  made.closed_on = date_in(closing_month, 1)
  for fish in Fish.all { made.list(fish.label, :species(fish.adult)) }
  for ground in Ground.all { made.list(ground.label, :ground(ground.zone)) }
  for gear in Gear.all { made.list(gear.label, :gear) }

  for month in 0..months_kept {
    for (fish, gear, trips) in trips_in(month) {
      for trip in 0..trips {
        ground = Ground.all[(month + trip) % Ground.all.size]
        made.add_landing(go_fishing(edit rng, month, fish, gear, ground))
      }
    }
  }

  made
}

fn trips_in(month: Int) -> List<(Fish, Gear, Int)> {
  is_stormy = month % 12 == 6 or month == 19
  if is_stormy {
    return [(:emperor, :trap, month / 12 % 2), (:rabbitfish, :trap, 1)]
  }

  // Hardly anyone measured handline catches until the reserve had closed.
  line_trips = if month < closing_month { month % 3 / 2 } else { 5 }
  [(:emperor, :trap, 14), (:rabbitfish, :trap, 10), (:emperor, :line, line_trips)]
}

fn go_fishing(edit rng: Rng, month: Int, fish: Fish, gear: Gear, ground: Ground) -> Landing {
  ages = List.filled_by(4, years => (month + 2) % 12 + 12 * years)
  chances = ages.map(age => survival(fish, ground.zone, month, age) * catchability(fish, gear, age))
  measured = List.filled_by(rng.between(7, 12), _ => {
    age = ages[rng.weighted(chances) else panic("some age can be caught")]
    length = length_at(fish, age) + rng.normal() * (7.0 + 0.02 * length_at(fish, age))
    Length(5 * (length / 5.0).round().to_int_clamped(2, 1000))
  })

  day = date_in(month, rng.between(1, 28))
  Landing { day, species: fish.label, ground: ground.label, gear: gear.label, lengths: measured }
}

// Ages are in months.
fn length_at(fish: Fish, age: Int) -> F64 {
  fish.longest * (1.0 - (-fish.growth * F64(age) / 12.0).exp())
}

fn survival(fish: Fish, zone: Zone, month: Int, age: Int) -> F64 {
  sheltered = if zone == :near { (month - closing_month).clamp(0, age) } else { 0 }
  (-(fish.deaths * F64(age - sheltered) + fish.sheltered_deaths * F64(sheltered)) / 12.0).exp()
}

fn catchability(fish: Fish, gear: Gear, age: Int) -> F64 {
  1.0 / (1.0 + ((gear.smallest - length_at(fish, age)) / 8.0).exp())
}

fn date_in(month: Int, day: Int) -> Date {
  (first_month.plus_months(month) else panic("that's only years away")).first_day().with_day(day)
}
