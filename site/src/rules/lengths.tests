expect parse("24") == 240
expect parse(" 24.5 ") == 245
expect parse("24,5") == 245
expect parse("1") == 10 and parse("500") == 5000

test "what isn't a length from 1 to 500 cm is refused" {
  expect parse(each("", "0", "0.9", "500.1", "-24", "24.55", "2 4", "big", "99999999999999999999"))
    is none
}

expect parse_list("") == []
expect parse_list("24 18.5\n31;9, 8,") == [240, 185, 310, 90, 80]
expect parse_list("24,25,9.5") == [240, 250, 95]
expect parse_list("20 24,5") fails Unreadable.unclear_comma("24,5")
expect parse_list("24,50") fails Unreadable.unclear_comma("24,50")
expect parse_list("20,24,5") fails Unreadable.unclear_comma("20,24,5")
expect parse_list("24, 50 24.5,50") == [240, 500, 245, 500]
expect parse_list("20 2o") fails Unreadable.not_a_length("2o")

test "a number with a decimal comma is never read as two fish" {
  (before, after, places) = (each("", "30 ", "30;"), each("", ",", ", 30", " 30"), each(1..=3))
  for whole in [1, 9, 24, 120, 500] {
    for fraction in 0..10.pow(places) {
      typed = "{before}{whole},{fraction.zero_pad(places)}{after}"
      expect parse_list(typed) fails Unreadable.unclear_comma(_)
    }
  }
}

test "lengths read back as they were written" (lengths: List<Length>) {
  expect parse_list(list_in_cm(lengths)) == lengths
}
