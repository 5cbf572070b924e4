// A landing as it's being typed, and what stops it from going in the book.
import time { Date }
import ./book { Day, Landing, Mark }
import ./lengths { Length }

// A removed landing that's entered again keeps its mark, or its lack of one.
pub type Origin = new | unmarked | marked(Mark)

pub data Entry {
  day: Date?,
  species: Text,
  ground: Text,
  gear: Text,
  lengths: Text,
  origin: Origin = :new,
}

pub data Mistake { advice: Text }

pub fn of(landing: Landing) -> Entry {
  Entry {
    day: landing.day,
    species: landing.species,
    ground: landing.ground,
    gear: landing.gear,
    lengths: lengths.list_in_cm(landing.lengths),
  }
}

pub fn Entry.to_landing(self, today: Date) -> Landing fails Mistake {
  day = landing_day(@day else fail Mistake { advice: "Give the day of the landing." }, today)
  if @species.is_empty() { fail Mistake { advice: "Choose the species." } }
  if @ground.is_empty() { fail Mistake { advice: "Choose the ground." } }
  if @gear.is_empty() { fail Mistake { advice: "Choose the gear." } }

  measured = lengths.parse_list(@lengths) catch problem {
    fail Mistake { advice: problem.advice() }
  }

  if measured.is_empty() {
    fail Mistake { advice: "Give the length of at least one fish." }
  }

  Landing { day, species: @species, ground: @ground, gear: @gear, lengths: measured }
}

pub fn landing_day(date: Date, today: Date) -> Day fails Mistake {
  if date > today { fail Mistake { advice: "That day hasn't come yet." } }
  Day.of(date) else fail Mistake { advice: "Check the year. The book runs from 1980 to 2100." }
}

// Returns a length so great that it was probably typed in millimetres, or without its point.
pub fn surprising(measured: [Length], adult_length: Length) -> Length? {
  measured.first_where(length => length > 3 * adult_length)
}

// Opening a landing to correct it, and saving it untouched, changes nothing.
pub proof fn entry_reads_back(landing: Landing, today: Date) {
  require landing.day <= today, landing.species != "", landing.ground != "", landing.gear != ""

  claim of(landing).to_landing(today) == landing
}
