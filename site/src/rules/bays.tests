// Books of made-up bays, in which it's known whether any fish grow up together.
import random { Rng }
import ./book { Book, Landing }
import ./fixtures { book_of, day }
import ./lengths { Length }

// A book's number is where its dice start.
type Dice { last: Int }

fn Dice.roll(edit self, sides: Int) -> Int {
  @last = @last * 48271 % 2147483647
  @last % sides
}

// Every month's fish come from the same spread, of 13 to 43 cm.
pub fn steady(number: Int, months: Int = 36, days: Int = 4) -> Book {
  rolled(number, months, days, young: 0)
}

// Half the fish are as in a steady book, and the rest grow by 1 cm a month from 10 cm in January.
pub fn nursery(number: Int, months: Int = 12) -> Book { rolled(number, months, 4, young: 5) }

// Each landing has ten fish, and starts with its `young`.
fn rolled(number: Int, months: Int, days: Int, young: Int = 0) -> Book {
  var dice = Dice { last: number }, landings = List<Landing>()
  for month in 0..months {
    for date in 1..=days {
      landings.push(caught(month, date, List.filled_by(10, fish => {
        centimetres = if fish < young {
          8 + month % 12 + dice.roll(3) + dice.roll(3)
        } else {
          13 + dice.roll(11) + dice.roll(11) + dice.roll(11)
        }

        Length(10 * centimetres)
      })))
    }
  }

  book_of(landings)
}

// The shapes that lengths can have when nothing grows, each in tenths of the adult length.
pub type Spread = bell | flat | mostly_small | two_crowds

pub fn Spread.draw(self, edit rng: Rng) -> F64 {
  match self {
    :bell => 9.0 + 1.8 * rng.normal()
    :flat => 4.0 + 10.0 * rng.float()
    :mostly_small => 4.0 + 4.0 * rng.normal().abs()
    :two_crowds => (if rng.chance(0.5) { 6.0 } else { 10.0 }) + 1.2 * rng.normal()
  }
}

// Each month has from 30 to 60 fish from each ground. `draw` gives one fish of a month, in tenths
// of the adult length.
pub fn drawn(
  seed: Int,
  months: Int,
  draw: fn(edit Rng, Int) -> F64,
  adult_length: Length = 300,
  grounds: [Str] = ["Edge"],
) -> Book {
  var rng = random.new(seed), made = book_of([])
  made.list("Snapper", :species(adult_length), was: "Snapper")
  for month in 0..months {
    for ground in grounds {
      for date in 1..=rng.between(3, 6) {
        measured = List.filled_by(10, _ => {
          Length((draw(edit rng, month) * F64(adult_length) / 10.0).to_int_clamped(10, 5000))
        })

        made.add_landing(caught(month, date, measured, ground))
      }
    }
  }

  made
}

// Each day's fish come from one shoal. `middle` gives its usual length in a month, and `scatter` is
// how much its fish differ, both in millimetres.
pub fn shoaling(
  seed: Int,
  months: Int,
  middle: fn(edit Rng, Int) -> F64,
  days: Int = 4,
  fish: Int = 10,
  scatter: F64 = 10.0,
) -> Book {
  var rng = random.new(seed), made = book_of([])
  for month in 0..months {
    for date in 1..=days {
      usual = middle(edit rng, month)
      measured =
        List.filled_by(fish, _ => Length((usual + scatter * rng.normal()).to_int_clamped(10, 5000)))
      made.add_landing(caught(month, date, measured))
    }
  }

  made
}

// A shoal of a species that breeds all year, which is as likely in one month as in another.
pub fn any_shoal(edit rng: Rng, _month: Int) -> F64 { 280.0 + 50.0 * rng.normal() }

// Month 0 is January 2023.
pub fn caught(month: Int, date: Int, measured: [Length], ground: Str = "Edge") -> Landing {
  when = day("{2023 + month / 12}-{(month % 12 + 1).zero_pad(2)}-{date.zero_pad(2)}")
  Landing { day: when, species: "Snapper", ground, gear: "Line", lengths: measured }
}

expect steady(1).landings.values()[0].lengths == lengths.parse_list("25 36 28 33 27 25 31 36 31 24")
expect nursery(1).landings.values()[0].lengths == lengths.parse_list("9 9 11 12 12 32 23 28 32 36")
