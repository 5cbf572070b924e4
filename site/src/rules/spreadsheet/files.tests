// Files for the tests of reading and merging.
import ../book { Book }
import ../fixtures
import ./layout { Row }
import ./reading { parse }

pub const six_headings = "day,species,ground,gear,lengths_cm,mark\n"

// Each row is a snapper by line, and is given from its lengths on.
pub fn rows_for(into: Book, ends: [Str]) -> List<Row> {
  lines =
    ends.map(end => if end.is_empty() { ",,,,,\n" } else { "2020-01-05,Snapper,Edge,Line,{end}\n" })
  parse(six_headings + lines.join(""), into, fixtures.day("2022-01-01"))
}
