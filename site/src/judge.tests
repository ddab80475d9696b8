fn sound(row: Int, column: Int) -> Exhibit {
  Exhibit { place: Place { row, column }, is_bruised: false }
}

test "a full display of sound fruit is perfect" {
  verdict = judge([sound(1, 0), sound(0, 1), sound(0, 0)], 2)
  expect verdict == Verdict { sound: 3, bruised: 0, complete_rows: [true, true] }
  expect verdict.is_perfect()
}

test "a bruised tomato spoils its row" {
  verdict = judge([sound(1, 0), Exhibit { ..sound(0, 1), is_bruised: true }, sound(0, 0)], 2)
  expect verdict == Verdict { sound: 2, bruised: 1, complete_rows: [false, true] }
  expect verdict.complete_row_count() == 1 and not verdict.is_perfect()
}

test "two tomatoes in one place don't fill the next" {
  expect judge([sound(0, 0), sound(0, 0)], 2).complete_rows == [false, false]
}

test "a bruised tomato that's in no place still spoils the display" {
  expect not judge([sound(0, 0), Exhibit { place: none, is_bruised: true }], 1).is_perfect()
}

expect judge([], 1) == Verdict { sound: 0, bruised: 0, complete_rows: [false] }
