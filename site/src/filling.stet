// What a place in a display is filled with, and how rows of places are written.
import json { Json }

pub table Filling | label: Str  | letter: Str | firmness: Size {
  firm            | "Firm"      | "f"         | 260
  ordinary        | "Ordinary"  | "o"         | 180
  soft            | "Soft"      | "s"         | 110
  very_soft       | "Very soft" | "v"         | 70
  bruised         | "Bruised"   | "x"         | 110
  gap             | "Gap"       | "g"         | 0
}

pub Filling is Json

// A pyramid's rows go from the top down, so each has one more place than the one before.
pub type Rows = List<List<Filling>>
  where 3 <= it.size <= 6 and every index, row in it { row.size == index + 1 }

pub fn Filling.from_letter(letter: Str) -> Filling? {
  Filling.all.first_where(it => it.letter == letter)
}

// Reads rows such as "g-vx-ooo".
pub fn read_rows(text: Str) -> Rows? {
  var rows = List<List<Filling>>()
  for letters in text.split('-') {
    var row = List<Filling>()
    for letter in letters.chars { row.push(try Filling.from_letter("{letter}")) }
    rows.push(row)
  }

  Rows.of(rows)
}

pub fn write_rows(rows: Rows) -> Text {
  rows.map(row => row.map(it => it.letter).join("")).join("-")
}

// For rows that are written in the source.
pub fn rows_of(text: Str) -> Rows { read_rows(text) else panic("{text} isn't a pyramid") }
