// A fish's length, and how people write one.

// Lengths are kept in whole millimetres, so that no rounding can move a fish across the edge of a
// length class. The limits, 1 cm and 5 m, take in everything from whitebait to marlin.
pub type Length = Int where 10 <= it <= 5000

pub type Unreadable = not_a_length(Text) | unclear_comma(Text)

type Centimetres = Decimal(1)

// Reads centimetres, as in "24", "24.5" or "24,5".
pub fn parse(text: Str) -> Length? {
  centimetres = try Centimetres.read(text.trim().replace(",", "."))
  Length.of(centimetres.units)
}

// Reads several lengths, with spaces, line breaks, commas or semicolons between them.
pub fn parse_list(text: Str) -> List<Length> {
  var found = List<Length>()
  for word in text.replace(";", " ").words() {
    pieces = word.split(',').list().filter(piece => not piece.is_empty())
    for index, piece in pieces {
      // "24,5" could be one fish or two, and a guess might put a fish in the book that never was.
      if index > 0 and piece.size == 1 { fail Unreadable.unclear_comma(word) }
      found.push(parse(piece) else fail Unreadable.not_a_length(piece))
    }
  }

  found
}

pub fn Unreadable.advice(self) -> Text {
  match self {
    :not_a_length(word) =>
      "“{word}” isn't a length. Write centimetres from 1 to 500, such as 24 or 24.5."
    :unclear_comma(word) =>
      "Is “{word}” one fish or more? Use a point for a decimal, and a space between fish."
  }
}

// Writes millimetres as centimetres, as in "24" or "24.5".
pub fn in_cm(millimetres: Int) -> Text {
  require millimetres >= 0

  if millimetres % 10 == 0 { "{millimetres / 10}" } else { "{millimetres / 10}.{millimetres % 10}" }
}

pub fn list_in_cm(lengths: [Length]) -> Text { lengths.map(length => in_cm(length)).join(" ") }
