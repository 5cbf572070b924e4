import ./book { Landing }
import ./fixtures { as_species, came_and_went, day, landing, three_species_book_of }

fn lines_for(landings: [Landing]) -> List<Line> {
  of(three_species_book_of(landings), day("2021-01-01")).lines
}

fn counts(lines: [Line]) -> List<Text> { lines.map(it => "{it.species} {it.fish}") }

test "the species with the most fish comes first, and one with no landings has no line" {
  lines = lines_for(came_and_went() + as_species("Wrasse", fixtures.slow_rise()))
  expect counts(lines) == ["Wrasse 1200", "Snapper 960"]
  expect lines.map(it => it.by_gear.map(one => one.pooled.verdict)) == [[:too_close], [:returning]]
  expect lines_for([]).is_empty()
}

test "a species is placed by the fish of all its gears, and not by its largest sample" {
  lines = lines_for([
    landing("2020-03-01", "20 20 20 20"),
    landing("2020-03-01", "20 20", species: "Wrasse"),
    landing("2020-03-01", "20 20 20", gear: "Net", species: "Wrasse"),
  ])
  expect counts(lines) == ["Wrasse 5", "Snapper 4"]
  expect lines[0].by_gear.map(it => it.sample.gear) == ["Net", "Line"]
}

test "ties go by name, whatever its capitals" {
  var made = three_species_book_of([])
  made.list("cod", :species(300))
  for species in ["Snapper", "cod", "Bream"] {
    made.add_landing(landing("2024-03-01", "35", species: species))
  }

  expect counts(of(made, day("2021-01-01")).lines) == ["Bream 1", "cod 1", "Snapper 1"]
}

test "a change of gear isn't taken for larger fish returning" {
  caught = fixtures.turn_to_lines()
  [line] = lines_for(caught) else panic("there's one species")
  expect line.fish == 1140
  expect line.by_gear.map(it => it.pooled.verdict) == [:no_clear_change, :no_clear_change]

  // This is what pooling the gears would have said.
  [pooled] = lines_for(caught.map(it => Landing { ..it, gear: "Line" })) else panic("it's one too")
  expect pooled.by_gear.map(it => it.pooled.verdict) == [:returning]
}

type Pick = Int where 0 <= it <= 2

test "the lines match a plain count of the book" (catches: List<(Pick, Bool, Pick)>) {
  names: List<Text> = ["Bream", "Snapper", "Wrasse"]
  caught = catches.map(((species, is_net, extra)) => {
    gear = if is_net { "Net" } else { "Line" }
    landing("2024-03-01", "35 ".repeat(extra + 1), gear: gear, species: names[species])
  })

  var expected = List<Text>()
  for fish in reverse 1..=3 * caught.size {
    for name in names {
      if caught.filter(it => it.species == name).sum(it => it.lengths.size) == fish {
        expected.push("{name} {fish}")
      }
    }
  }

  expect counts(lines_for(caught)) == expected
}
