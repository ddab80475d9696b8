// How the grocer judges a display: by counting sound fruit and complete rows.
import ./stand { Place, RowCount }

// What the grocer sees of one tomato that's on the tray. It may be perched in no proper place.
pub data Exhibit { place: Place?, is_bruised: Bool }

// `complete_rows` has an answer for each row, from the bottom up.
pub data Verdict { sound: Int, bruised: Int, complete_rows: List<Bool> }

pub fn Verdict.complete_row_count(self) -> Int {
  claim result == @complete_rows.filter(it => it).size

  @complete_rows.count(it => it)
}

// A display is mended when every row is complete and nothing bruised is left in it.
pub fn Verdict.is_perfect(self) -> Bool {
  claim result == (@bruised == 0 and not @complete_rows.has(false))

  @bruised == 0 and @complete_rows.all(it => it)
}

pub fn judge(exhibits: [Exhibit], rows: RowCount) -> Verdict {
  claim result.sound == exhibits.count(it => not it.is_bruised)
  claim result.bruised == exhibits.count(it => it.is_bruised)
  claim result.sound + result.bruised == exhibits.size
  claim result.complete_rows.size == rows
  claim every row in 0..rows {
    result.complete_rows[row] == every column in 0..rows - row {
      any it in exhibits { not it.is_bruised and it.place == Place { row, column } }
    }
  }

  // A display never passes while a customer could find a bruised tomato in it.
  claim if result.is_perfect() {
    every it in exhibits { not it.is_bruised }
  }

  bruised = exhibits.count(it => it.is_bruised)
  complete_rows = List.filled_by(rows, row => is_complete(exhibits, row, rows - row))
  Verdict { sound: exhibits.size - bruised, bruised, complete_rows }
}

fn is_complete(exhibits: [Exhibit], row: Int, width: Int) -> Bool {
  for column in 0..width {
    if not exhibits.has(Exhibit { place: Place { row, column }, is_bruised: false }) {
      return false
    }
  }

  true
}
