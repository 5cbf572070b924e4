// What the meeting's sheet gives: every sample's findings, and a line for each species to sum them
// up. It's made from the book alone.
import unicode
import ./assessment { Assessment }
import ./book { Book, Day }
import ./samples

// A line counts all of a species' fish, but has no finding for them all together. A change of gear
// alone could look like larger fish returning, so each gear keeps its own.
pub data Line { key species: Text, fish: Int, by_gear: List<Assessment> }

pub data Sheet { lines: List<Line>, findings: List<Assessment> }

pub fn of(book: Book, closed_on: Day) -> Sheet {
  findings = samples.all_in(book).map(sample => assessment.of(sample, closed_on))
  Sheet { lines: lines_of(findings), findings }
}

fn lines_of(findings: [Assessment]) -> List<Line> {
  names = Set.of(findings.map(it => it.sample.species)).keys()
  names.map(species => line_of(species, findings)).sorted_by(place_of)
}

fn line_of(species: Str, findings: [Assessment]) -> Line {
  by_gear = findings.filter(it => it.sample.species == species)
  Line { species, fish: by_gear.sum(it => samples.count_fish(it.sample.landings)), by_gear }
}

// Names go in the order that Set-up lists them.
fn place_of(line: Line) -> (Int, Text) { (-line.fish, unicode.name_key(line.species)) }
