// Why the lengths that the page writes are read back the same.
part of lengths

proof fn is_a_decimal(length: Length, text: Str) {
  require text == written(length)

  claim Centimetres.read(text)?.units == length

  if length % 10 == 0 {
    is_a_whole_number(length / 10, text)
  } else {
    prove text == fixed_point_text(length, 1)
  }
}

proof fn is_a_whole_number(whole: Int, text: Str) {
  require 1 <= whole <= 500, text == decimal(whole)
  claim Centimetres.read(text)?.units == 10 * whole

  decimal_back(whole)
  prove every c in text.bytes { c is '0'..='9' }
}

proof fn is_plain(length: Length) {
  claim written(length).size > 0 and every c in written(length) { c is '0'..='9' | '.' }
}

proof fn words_join(a: [u8], b: [u8]) {
  claim (a + " " + b).word_list() == a.word_list() + b.word_list()
}

proof fn words_of_list(lengths: [Length]) {
  claim written_list(lengths).word_list() == lengths.map(it => written(it))
  claim not written_list(lengths).has(';')

  if lengths.last() is some(last) {
    rest = lengths[..lengths.size - 1]
    words_of_list(rest)
    is_plain(last)
    words_join(written_list(rest), written(last))
    prove written(last).word_list() == [written(last)]
    prove lengths.map(it => written(it))[..lengths.size - 1] == rest.map(it => written(it))
  }
}
