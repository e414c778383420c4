import calibration { Correction, NotAProbability }
import ./helpers { restored_from_json, row }

// Floats hold these numbers exactly, so points on the line between the rows are exact too.
fn in_eighths() -> Correction {
  Correction.from_rows([row(0.125, 0.25, 0.25), row(0.75, 0.875, 0.5)])
}

fn corrected(prediction: F64) -> F64 { in_eighths().apply(prediction) }

test "the correction is flat in a row and beyond the ends, and straight between rows" {
  expect corrected(each(0.0, 0.125, 0.2, 0.25)) == 0.25
  expect corrected(0.375) == 0.3125 and corrected(0.5) == 0.375
  expect corrected(each(0.75, 0.8, 0.875, 1.0)) == 0.5
}

test "only a probability can be corrected" {
  expect corrected(each(-0.1, 70.0, F64.nan())) fails NotAProbability {}
}

test "a table that could reverse two predictions is refused" {
  expect Correction.from_rows([]) fails :empty
  expect Correction.from_rows([row(0.4, 0.3, 0.5)]) fails :out_of_order(0)
  expect Correction.from_rows([row(0.1, 0.3, 0.2), row(0.3, 0.4, 0.5)]) fails :out_of_order(1)
  expect Correction.from_rows([row(0.1, 0.2, 0.5), row(0.3, 0.4, 0.4)]) fails :out_of_order(1)
}

test "rounding doesn't take the line past the row above" {
  // Here the progress rounds to 1, and 0.3 + (0.9 - 0.3) is more than 0.9.
  correction = Correction.from_rows([row(0.2, 0.2, 0.3), row(0.9, 0.9, 0.9)])
  expect correction.apply(0.9.nextafter(0.0)) <= 0.9
}

test "a correction can be saved and restored" {
  expect restored_from_json(in_eighths()).rows == in_eighths().rows
}
