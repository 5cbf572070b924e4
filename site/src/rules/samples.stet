// A sample is one species caught with one gear. Every chart and finding starts from a sample, and
// only this file can make one, which is how catches from different gear are kept apart.
import ./book { Book, Day, Landing, Zone }
import ./classes
import ./lengths { Length }

pub type Sample {
  pub readonly species: Text,
  pub readonly gear: Text,
  pub readonly adult_length: Length,
  pub readonly landings: List<Landing>,
  pub readonly grounds: Map<Text, Zone>,
}
  claim every landing in @landings { landing.species == @species and landing.gear == @gear }
  claim every landing in @landings { @grounds.has(landing.ground) }

// A sample has all the book's landings of its species and gear, and judges them as the book does.
pub spec fn is_drawn_from(sample: Sample, book: Book) -> Bool {
  sample.landings == book.landings.values()
      .filter(it => it.species == sample.species and it.gear == sample.gear)
    and book.adult_lengths.get(sample.species) == sample.adult_length
    and identical(sample.grounds, book.grounds)
}

pub fn draw(book: Book, species: Str, gear: Str) -> Sample? {
  claim (result is none) == not book.adult_lengths.has(species)
  claim if result is some(sample) {
    sample.species == species and sample.gear == gear and is_drawn_from(sample, book)
  }

  Sample {
    species,
    gear,
    adult_length: try book.adult_lengths.get(species),
    landings: book.landings.values().filter(it => it.species == species and it.gear == gear),
    grounds: book.grounds,
  }
}

// Returns each sample that has a landing, starting with the one that has the most fish.
pub fn all_in(book: Book) -> List<Sample> {
  claim every sample in result { is_drawn_from(sample, book) and sample.landings.size > 0 }

  // No landing is left off the meeting's sheet, and none is on it twice.
  claim every _, landing in book.landings {
    any sample in result {
      sample.species == landing.species and sample.gear == landing.gear
    }
  }

  claim result.all_distinct(sample => (sample.species, sample.gear))

  pairs = Set.of(book.landings.map((_, landing) => (landing.species, landing.gear)))
  drawn = pairs.keys().map(((species, gear)) => {
    draw(book, species, gear) else panic("a landing's species is listed")
  })

  prove drawn.all_distinct(sample => (sample.species, sample.gear))
  drawn.sorted_by(sample => (-count_fish(sample.landings), sample.species[..], sample.gear[..]))
}

pub fn Sample.within(self, zone: Zone) -> Sample {
  claim result.landings == @landings.filter(it => @grounds[it.ground] == zone)
  claim identical(result, Sample { ..self, landings: result.landings })

  Sample { ..self, landings: @landings.filter(landing => @grounds.get(landing.ground) == zone) }
}

// The sample as if only the wanted days had been fished. Removing a landing moves another in the
// book, and the order of a sum can change how it rounds, so these come in an order of their own.
pub fn Sample.on_days(self, is_wanted: pure fn(Day) -> Bool) -> Sample {
  claim is_permutation(result.landings, @landings.filter(it => is_wanted(it.day)))
  claim result.is_judged_as(self) and result.is_in_order()

  var landings = @landings.filter(it => is_wanted(it.day))
  prove is_strict_weak_order(landings, comes_before)
  landings.sort_with(comes_before)
  Sample { ..self, landings }
}

// Two samples differ in nothing but their landings.
pub spec fn Sample.is_judged_as(self, other: Sample) -> Bool {
  identical(self, Sample { ..other, landings: @landings })
}

fn comes_before(one: Landing, other: Landing) -> Bool {
  (one.day, one.ground, one.lengths) < (other.day, other.ground, other.lengths)
}

pub spec fn Sample.is_in_order(self) -> Bool { @landings.sorted(comes_before) }

pub proof fn has_one_order(one: Sample, other: Sample) {
  require one.is_judged_as(other) and is_permutation(one.landings, other.landings)
  require one.is_in_order() and other.is_in_order()

  claim identical(one, other)

  permutation_sorted(one.landings, other.landings, comes_before)
}

pub fn Sample.class_width(self) -> classes.Width { classes.width_for(@adult_length) }

pub fn count_fish(landings: [Landing]) -> Int {
  claim result == landings.sum(it => it.lengths.size)

  landings.sum(landing => landing.lengths.size)
}

pub fn lengths_of(landings: [Landing]) -> List<Length> {
  claim result == landings.flat_map(it => it.lengths)
  claim result.size == landings.sum(it => it.lengths.size)

  var lengths = List<Length>()
  for landing in landings { lengths.extend(landing.lengths) }

  lengths
}

// Boats that fish on the same day meet the same shoals, and one landing may be entered in several
// parts. So evidence is counted in days, and not in entries.
pub fn days_of(landings: [Landing]) -> List<Day> {
  claim result.size <= landings.size
  claim every day in result {
    any landing in landings { landing.day == day }
  }

  claim every landing in landings { result.has(landing.day) }
  claim every later in 0..result.size {
    every earlier in 0..later { result[earlier] != result[later] }
  }

  Set.of(landings.map(landing => landing.day)).keys()
}
