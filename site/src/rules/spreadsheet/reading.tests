import ../fixtures { landing, small_book }
import ./files { rows_for, six_headings }

const top_row = "Day;Species;Ground;Gear;Lengths_cm\n"

fn advice_for(text: Str) -> Text {
  into = small_book()
  _ = parse(text, into, fixtures.day("2022-01-01")) catch mistake { return mistake.advice }
  "It's fine."
}

test "cells may be separated by commas, semicolons, tabs or bars, and lines may end in any way" {
  file = "\u{feff}{top_row}2020-01-05;Snapper;Edge;Line;20 21.5\n"
    .replace(";", each(",", ";", "\t", "|"))
    .replace("\n", each("\n", "\r\n", "\r"))
  into = small_book()
  expect parse(file, into, fixtures.day("2022-01-01"))
    == [Row.unmarked(landing("2020-01-05", "20 21.5"))]
}

test "a row that's wrong is named" {
  expect advice_for("").starts_with("The first row has to be")
  expect advice_for("{top_row}2020-01-05;SNAPPER;edge;Line;20\n;;;;") == "It's fine."
  expect advice_for("{top_row}2020-01-05;Snapper") == "Row 2: It needs five cells."
  expect advice_for("{top_row}5/1/20;Snapper;Edge;Line;20")
    == "Row 2: Write the day as in 2026-03-31."
  expect advice_for("{top_row}2020-01-05;Snapper;Edge;Spear;20")
    .starts_with("Row 2: The book has no gear")
}

test "a mark is read from a sixth column, and only if the file has one" {
  expect rows_for(small_book(), ["20, m ", "20, ", "20"]).map(it => it.mark())
    == [some("m"), none, none]
  expect advice_for("{top_row}2020-01-05;Snapper;Edge;Line;20;5") == "Row 2: It needs five cells."
  expect advice_for("{six_headings}2020-01-05,Snapper,Edge,Line,20,m,n")
    == "Row 2: It needs six cells."
  expect advice_for("{six_headings},,,,,m") == "Row 2: Write the day as in 2026-03-31."
}

test "two rows with one mark refuse the file, even if the book knows that mark" {
  var into = small_book()
  if each(false, true) { into.add_landing(landing("2020-01-05", "20"), mark: "m") }
  expect rows_for(into, ["20,m", "20,n", "", each("20,m", "21,m")]) fails Mistake {
    advice: "Row 5: It has the same mark as row 2.",
  }
}
