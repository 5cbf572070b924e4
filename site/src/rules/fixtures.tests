// Small books for the tests to start from.
import json
import time
import ./book { Book, Day, Landing }
import ./lengths
import ./samples { Sample }

pub fn day(text: Str) -> Day { time.Date.parse(text) else panic("that isn't a date") }

// Every book here closes on this day, unless its test names another.
const usual_closure = "2021-01-01"

// Snapper are adult from 30 cm. Edge is near the reserve, and Point is far.
pub fn small_book(closed_on: Str = usual_closure) -> Book {
  var made = Book()
  made.closed_on = day(closed_on)
  made.list("Snapper", :species(300))
  made.list("Wrasse", :species(200))
  made.list("Edge", :ground(:near))
  made.list("Point", :ground(:far))
  made.list("Line", :gear)
  made.list("Net", :gear)
  made
}

pub fn landing(
  date: Str,
  centimetres: Str,
  ground: Str = "Edge",
  gear: Str = "Line",
  species: Str = "Snapper",
) -> Landing {
  Landing { day: day(date), species, ground, gear, lengths: lengths.parse_list(centimetres) }
}

fn filled(take made: Book, landings: [Landing]) -> Book {
  for one in landings { made.add_landing(one) }

  made
}

pub fn book_of(landings: [Landing], closed_on: Str = usual_closure) -> Book {
  filled(small_book(closed_on: closed_on), landings)
}

// Reef is near the reserve too, and Bank is far.
pub fn wide_book_of(landings: [Landing], closed_on: Str = usual_closure) -> Book {
  var made = small_book(closed_on: closed_on)
  made.list("Reef", :ground(:near))
  made.list("Bank", :ground(:far))
  filled(made, landings)
}

// Every species is adult from 30 cm, and Bream are listed too.
pub fn three_species_book_of(landings: [Landing], closed_on: Str = usual_closure) -> Book {
  var made = small_book(closed_on: closed_on)
  made.list("Wrasse", :species(300), was: "Wrasse")
  made.list("Bream", :species(300))
  filled(made, landings)
}

pub fn snapper_by_line(from: Book) -> Sample {
  samples.draw(from, "Snapper", "Line") else panic("snapper are listed")
}

pub fn sample_of(landings: [Landing]) -> Sample { snapper_by_line(book_of(landings)) }
pub fn wide_sample_of(landings: [Landing]) -> Sample { snapper_by_line(wide_book_of(landings)) }

// A landing of snapper on each of a month's first days, with that day's number of adults.
pub fn daily(
  ground: Str,
  month: Str,
  adults: [Int],
  out_of: Int = 10,
  gear: Str = "Line",
) -> List<Landing> {
  List.filled_by(adults.size, index => {
    centimetres = "35 ".repeat(adults[index]) + "20 ".repeat(out_of - adults[index])
    landing("{month}-{(index + 1).zero_pad(2)}", centimetres, ground, gear)
  })
}

// Short for days that are all alike, with this many adults in ten.
pub fn tens(ground: Str, month: Str, days: Int, adults: Int) -> List<Landing> {
  daily(ground, month, List.filled(days, adults))
}

// Ten days for each zone and period, with this many adults among each day's 20 fish.
pub fn steady_bay(near: (Int, Int), far: (Int, Int), gear: Str = "Line") -> List<Landing> {
  daily("Edge", "2020-01", List.filled(10, near.0), out_of: 20, gear: gear)
    + daily("Edge", "2021-01", List.filled(10, near.1), out_of: 20, gear: gear)
    + daily("Point", "2020-01", List.filled(10, far.0), out_of: 20, gear: gear)
    + daily("Point", "2021-01", List.filled(10, far.1), out_of: 20, gear: gear)
}

pub fn two_landings() -> Book {
  book_of([landing("2020-01-05", "20 21.5"), landing("2020-02-05", "9", "Point", "Net")])
}

// A backup that was edited by hand can list two names that differ only in their capitals.
pub fn book_with_two_nets() -> Book {
  made = book_of([landing("2020-03-01", "20"), landing("2020-03-02", "30", gear: "Net")])
  json.decode<Book>(json.encode(made).replace(`"Line"`, `"net"`))
}

// Twelve landings of ten snapper in each March from this year on, with this many adults in each.
pub fn marches(ground: Str, from: Int, adults: [Int]) -> List<Landing> {
  List
    .filled_by(adults.size, index => tens(ground, "{from + index}-03", 12, adults[index]))
    .flat_map(it => it)
}

// Year 1 is good near the reserve. After two years' gap, Year 4 has just one great catch there.
pub fn gap_and_great_catch() -> List<Landing> {
  marches("Edge", 2020, [2, 7])
    + marches("Point", 2020, [4, 4])
    + marches("Point", 2024, [4])
    + [landing("2024-03-01", "35 ".repeat(60))]
}

// The adults came back to the near grounds for two years, and then went.
pub fn came_and_went() -> List<Landing> {
  marches("Edge", 2020, [2, 7, 8, 2]) + marches("Point", 2020, [4, 4, 4, 4])
}

pub fn slow_rise() -> List<Landing> {
  marches("Edge", 2020, [2, 2, 2, 2, 6]) + marches("Point", 2020, [4, 4, 4, 4, 4])
}

// Before the closure, each zone was measured on only this many days.
pub fn late_start(days_before: Int = 0) -> List<Landing> {
  tens("Edge", "2020-03", days_before, 1)
    + tens("Point", "2020-03", days_before, 4)
    + marches("Edge", 2021, [2, 3, 7])
    + marches("Point", 2021, [4, 4, 4])
}

// Adults come near the reserve each November. It closed on 1 October 2024, so Year 3 has only had
// its good season.
pub fn good_novembers() -> List<Landing> {
  novembers = [2023, 2024, 2025, 2026].flat_map(
    year => tens("Edge", "{year}-11", 12, 7) + tens("Point", "{year}-11", 12, 4)
  )
  novembers + marches("Edge", 2024, [1, 1, 1]) + marches("Point", 2024, [4, 4, 4])
}

pub fn as_species(species: Str, landings: [Landing]) -> List<Landing> {
  landings.map(it => Landing { ..it, species })
}

// Lines take larger snapper than nets do, and the near boats turn from nets to lines. Neither
// gear's share of adults changes anywhere.
pub fn turn_to_lines() -> List<Landing> {
  by_net =
    tens("Edge", "2020-03", 24, 1) + tens("Edge", "2021-03", 6, 1) + marches("Point", 2020, [1, 1])
  by_net.map(it => Landing { ..it, gear: "Net" })
    + tens("Edge", "2020-03", 6, 8)
    + tens("Edge", "2021-03", 30, 8)
    + marches("Point", 2020, [7, 7])
}

// Edge's adults go from 20% in March 2023 to 70% in March 2024, while Point's stay at 40%.
pub fn rising_book() -> Book {
  book_of(marches("Edge", 2023, [2, 7]) + marches("Point", 2023, [4, 4]), closed_on: "2024-01-01")
}
