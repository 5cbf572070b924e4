// A fish's length, and how people write one.
part proofs/lengths

// Lengths are kept in whole millimetres, so that no rounding can move a fish across the edge of a
// length class. The limits, 1 cm and 5 m, take in everything from whitebait to marlin.
pub type Length = Int where 10 <= it <= 5000

pub type Unreadable = not_a_length(Text) | unclear_comma(Text)

type Centimetres = Decimal(1)

// Reads centimetres, as in "24", "24.5" or "24,5".
pub fn parse(text: Str) -> Length? {
  claim every length: Length {
    if text == written(length) { result == length }
  }

  prove every length: Length {
    if text == written(length) {
      text.trim().replace(",", ".") == text and Centimetres.read(text)?.units == length
    }
  } by {
    is_a_decimal(length, text)
  }

  centimetres = try Centimetres.read(text.trim().replace(",", "."))
  Length.of(centimetres.units)
}

// Reads several lengths, with spaces, line breaks, commas or semicolons between them.
pub fn parse_list(text: Str) -> List<Length> {
  claim every lengths: List<Length> {
    if text == written_list(lengths) { succeeds and result == lengths }
  }

  words = text.replace(";", " ").words().list()
  prove every lengths: List<Length> {
    if text == written_list(lengths) { words == lengths.map(it => written(it)) }
  } by {
    words_of_list(lengths)
  }

  var found = List<Length>()
  for index, word in words {
    invariant every lengths: List<Length> {
      if text == written_list(lengths) { found == lengths[..index] }
    }

    found.append(parse_word(word))
  }

  found
}

fn parse_word(word: Str) -> List<Length> {
  claim every length: Length {
    if word == written(length) { succeeds and result == [length] }
  }

  pieces = word.split(',').list().filter(piece => not piece.is_empty())
  prove every length: Length {
    if word == written(length) { pieces == [word] }
  }

  // "24,50" could be one fish or two, and "20,24,5" two or three. A guess might put a fish in the
  // book that never was.
  if pieces.size == 2 and not word.has('.') { fail Unreadable.unclear_comma(word) }

  var found = List<Length>()
  for index, piece in pieces {
    if index > 0 and piece.size == 1 { fail Unreadable.unclear_comma(word) }
    found.push(parse(piece) else fail Unreadable.not_a_length(piece))
  }

  found
}

pub fn Unreadable.advice(self) -> Text {
  match self {
    :not_a_length(word) =>
      "“{word}” isn't a length. Write centimetres from 1 to 500, such as 24 or 24.5."
    :unclear_comma(word) =>
      "Is “{word}” one fish or more? Use a point for a decimal, and a space between fish."
  }
}

// Writes millimetres as centimetres, as in "24" or "24.5".
pub fn in_cm(millimetres: Int) -> Text {
  require millimetres >= 0

  claim result == written(millimetres)

  if millimetres % 10 == 0 { "{millimetres / 10}" } else { "{millimetres / 10}.{millimetres % 10}" }
}

pub fn list_in_cm(lengths: [Length]) -> Text {
  claim result == written_list(lengths)

  lengths.map(length => in_cm(length)).join(" ")
}

pub spec fn written_list(lengths: [Length]) -> [u8] { lengths.map(it => written(it)).join(" ") }

// A length in centimetres, with a point only if it needs one.
pub spec fn written(millimetres: Int) -> [u8] {
  if millimetres % 10 == 0 {
    signed_decimal(millimetres / 10)
  } else {
    signed_decimal(millimetres / 10) + "." + signed_decimal(millimetres % 10)
  }
}

pub proof fn lengths_read_back(lengths: [Length]) {
  claim parse_list(list_in_cm(lengths)) == lengths
}
