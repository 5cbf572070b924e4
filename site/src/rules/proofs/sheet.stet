// Why a line's gears add up to its species' fish, and the lines to the book's.
part of sheet

spec fn are_drawn_from(findings: [Assessment], book: Book) -> Bool {
  findings.all_distinct(it => (it.sample.species, it.sample.gear))
    and (every one in findings {
      samples.is_drawn_from(one.sample, book) and one.sample.landings.size > 0
    })
    and every landing in book.landings.values() {
      any one in findings {
        one.sample.species == landing.species and one.sample.gear == landing.gear
      }
    }
}

proof fn gears_add_up(line: Line, findings: [Assessment], book: Book) {
  require are_drawn_from(findings, book) and is_line_of(line, findings) and line.by_gear.size > 0

  claim line.fish > 0 and line.fish == fish_of(line.species, book.landings.values())

  sum_by_rows_or_columns(
    line.by_gear,
    book.landings.values(),
    (one, it) => if it.species == one.sample.species and it.gear == one.sample.gear {
      it.lengths.size
    } else {
      0
    },
    one => one.sample.landings.sum(it => it.lengths.size),
    it => if it.species == line.species { it.lengths.size } else { 0 },
  )
}

proof fn lines_add_up(lines: [Line], landings: [Landing]) {
  require lines.all_distinct(line => line.species)
  require every line in lines { line.fish == fish_of(line.species, landings) }
  require every landing in landings {
    any line in lines { line.species == landing.species }
  }

  claim lines.sum(line => line.fish) == landings.sum(it => it.lengths.size)

  sum_by_rows_or_columns(
    lines,
    landings,
    (line, it) => if it.species == line.species { it.lengths.size } else { 0 },
    line => line.fish,
    it => it.lengths.size,
  )
}
