// A sample is one species caught with one gear. Every chart and finding starts from a sample, and
// only this file can make one, which is how catches from different gear are kept apart.
import ./book { Book, Day, Landing, Zone }
import ./classes
import ./lengths { Length }

pub type Sample {
  pub readonly species: Text,
  pub readonly gear: Text,
  pub readonly adult_length: Length,
  pub readonly landings: List<Landing>,
  pub readonly grounds: Map<Text, Zone>,
}
  claim every landing in @landings { landing.species == @species and landing.gear == @gear }

pub fn draw(book: Book, species: Str, gear: Str) -> Sample? {
  claim (result is none) == not book.adult_lengths.has(species)
  claim if result is some(sample) {
    sample.species == species
      and sample.gear == gear
      and sample.landings
        == book.landings.values().filter(it => it.species == species and it.gear == gear)
  }

  Sample {
    species,
    gear,
    adult_length: try book.adult_lengths.get(species),
    landings: book.landings.values().filter(it => it.species == species and it.gear == gear),
    grounds: book.grounds,
  }
}

// Returns each sample that has a landing, starting with the one that has the most fish.
pub fn all_in(book: Book) -> List<Sample> {
  pairs = Set.of(book.landings.map((_, landing) => (landing.species, landing.gear)))
  pairs
    .filter_map(((species, gear)) => draw(book, species, gear))
    .sorted_by(sample => (-count_fish(sample.landings), sample.species[..], sample.gear[..]))
}

pub fn Sample.within(self, zone: Zone) -> Sample {
  Sample { ..self, landings: @landings.filter(landing => @grounds.get(landing.ground) == zone) }
}

pub fn Sample.class_width(self) -> classes.Width { classes.width_for(@adult_length) }

pub fn count_fish(landings: [Landing]) -> Int { landings.sum(landing => landing.lengths.size) }

pub fn lengths_of(landings: [Landing]) -> List<Length> {
  claim result.size == landings.sum(it => it.lengths.size)

  var lengths = List<Length>()
  for index, landing in landings {
    invariant lengths.size == landings[..index].sum(it => it.lengths.size)

    lengths.extend(landing.lengths)
  }

  lengths
}

// Boats that fish on the same day meet the same shoals, and one landing may be entered in several
// parts. So evidence is counted in days, and not in entries.
pub fn days_of(landings: [Landing]) -> List<Day> {
  claim result.size <= landings.size
  claim every day in result {
    any landing in landings { landing.day == day }
  }

  claim every landing in landings { result.has(landing.day) }
  claim every later in 0..result.size {
    every earlier in 0..later { result[earlier] != result[later] }
  }

  Set.of(landings.map(landing => landing.day)).keys()
}
