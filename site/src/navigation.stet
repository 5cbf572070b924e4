// Which part of the book is open.
pub table Leaf | label: Str {
  growth       | "Growing up"
  reserve      | "The reserve"
  meeting      | "Meeting"
  landings     | "Landings"
  set_up       | "Set-up"
}

pub var leaf = Leaf.growth

pub fn turn_to(next: Leaf) { @leaf = next }
