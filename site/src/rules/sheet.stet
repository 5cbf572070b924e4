// What the meeting's sheet gives: every sample's findings, and a line for each species to sum them
// up. It's made from the book alone.
import unicode
import ./assessment { Assessment }
import ./book { Book, Day, Landing }
import ./samples { Sample }

part proofs/sheet

// A line counts all of a species' fish, but has no finding for them all together. A change of gear
// alone could look like larger fish returning, so each gear keeps its own.
pub data Line { key species: Text, fish: Int, by_gear: List<Assessment> }

pub data Sheet { lines: List<Line>, findings: List<Assessment> }

pub fn of(book: Book, closed_on: Day) -> Sheet {
  spec landings = book.landings.values()

  // Every measured fish is counted in exactly one line, which is its species'.
  claim every _, landing in book.landings {
    any line in result.lines { line.species == landing.species }
  }

  claim result.lines.all_distinct(line => line.species)
  claim every line in result.lines {
    line.fish > 0 and line.fish == fish_of(line.species, landings)
  }

  claim result.lines.sum(line => line.fish) == landings.sum(it => it.lengths.size)
  claim are_in_order(result.lines)

  // Each sample is on the sheet, and a line gives just the findings that its species has there.
  claim identical(result.findings.map(it => it.sample), samples.all_in(book))
  claim every one in result.findings { one.by_year.closed_on == closed_on }
  claim every line in result.lines {
    identical(line.by_gear, result.findings.filter(it => it.sample.species == line.species))
  }

  // Nothing that's read aloud mixes two gears, or leaves out some of one gear's landings.
  claim every line in result.lines {
    every one in line.by_gear { samples.is_drawn_from(one.sample, book) }
  }

  findings = assess_each(samples.all_in(book), closed_on)
  lines = lines_of(findings)
  prove are_drawn_from(findings, book)
  prove every line in lines {
    line.fish > 0 and line.fish == fish_of(line.species, landings)
  } by {
    gears_add_up(line, findings, book)
  }

  proof lines_add_up(lines, landings)
  Sheet { lines, findings }
}

// The prover can't follow `map` with this result, but it can follow a loop.
fn assess_each(all: [Sample], closed_on: Day) -> List<Assessment> {
  claim identical(result.map(it => it.sample), all)
  claim every one in result { one.by_year.closed_on == closed_on }

  var findings = List<Assessment>()
  for sample in all { findings.push(assessment.of(sample, closed_on)) }

  findings
}

spec fn fish_of(species: Str, landings: [Landing]) -> Int {
  landings.sum(it => if it.species == species { it.lengths.size } else { 0 })
}

spec fn are_in_order(lines: [Line]) -> Bool {
  every index in 1..lines.size {
    (above, below) = (lines[index - 1], lines[index])
    above.fish > below.fish
      or (above.fish == below.fish
        and unicode.name_key(above.species) <= unicode.name_key(below.species))
  }
}

fn lines_of(findings: [Assessment]) -> List<Line> {
  claim result.all_distinct(line => line.species) and are_in_order(result)
  claim every line in result { is_line_of(line, findings) and line.by_gear.size > 0 }
  claim every one in findings {
    any line in result { line.species == one.sample.species }
  }

  names = Set.of(findings.map(it => it.sample.species)).keys()
  lines = names.map(species => line_of(species, findings))
  prove lines.all_distinct(line => line.species)

  // Names go in the order that Set-up lists them.
  lines.sorted_by(line => (-line.fish, unicode.name_key(line.species)))
}

spec fn is_line_of(line: Line, findings: [Assessment]) -> Bool {
  identical(line.by_gear, findings.filter(it => it.sample.species == line.species))
    and line.fish == line.by_gear.sum(one => one.sample.landings.sum(it => it.lengths.size))
}

fn line_of(species: Str, findings: [Assessment]) -> Line {
  claim result.species == species and is_line_of(result, findings)

  by_gear = findings.filter(it => it.sample.species == species)
  Line { species, fish: by_gear.sum(it => samples.count_fish(it.sample.landings)), by_gear }
}
