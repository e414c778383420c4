// A table that turns a stated probability into a better one.
import ./cases { Probability }

// Predictions from `lowest` to `highest`, including both, become `corrected`.
pub data Row { lowest: Probability, highest: Probability, corrected: Probability }

// Between two rows, the correction follows a straight line from one to the other. Its span is from
// the first row's lowest to the last row's highest, including both.
pub type Correction { pub readonly rows: List<Row> }
  claim are_in_order(@rows)

// Why a table was refused. The Int is the position of the first bad row, from 0.
pub type InvalidRows = empty | out_of_order(Int)

InvalidRows is Shown {
  fn text(self) -> Text {
    match self {
      :empty => "the correction has no rows"
      :out_of_order(at) => "row {at} is backward, overlaps the row before it, or corrects to less"
    }
  }
}

pub data NotAProbability {}

NotAProbability is Shown {
  fn text(self) -> Text { "the prediction isn't a number from 0 to 1" }
}

// Restores a correction from its `rows`, for a program that has saved them.
pub fn Correction.from_rows(take rows: List<Row>) -> Correction fails InvalidRows {
  claim succeeds == are_in_order(old rows)
  claim if succeeds { identical(result.rows, old rows) }

  if rows.is_empty() { fail :empty }
  for at, row in rows {
    if row.lowest > row.highest { fail :out_of_order(at) }
    if at > 0 and (rows[at - 1].highest >= row.lowest or rows[at - 1].corrected > row.corrected) {
      fail :out_of_order(at)
    }
  }

  Correction { rows }
}

// Beyond the first or the last row, this stays at that row's value.
pub fn Correction.apply(self, prediction: F64) -> F64 fails NotAProbability {
  claim never panics
  claim succeeds == (0.0 <= prediction <= 1.0)
  claim if succeeds { 0.0 <= result <= 1.0 }
  claim every row in @rows {
    if row.lowest <= prediction <= row.highest { succeeds and result == row.corrected }
  }

  if not (0.0 <= prediction <= 1.0) { fail NotAProbability {} }
  @look_up(prediction)
}

// Corrects a prediction in the table's span as `apply` does, and returns any other as it was. But
// one that would then cross the nearest row's value gets that value, so that no two are reversed.
pub fn Correction.apply_within_span(self, prediction: F64) -> F64 fails NotAProbability {
  spec first = @rows[0]
  spec last = @rows[@rows.size - 1]

  claim never panics
  claim succeeds == (0.0 <= prediction <= 1.0)
  claim if succeeds { 0.0 <= result <= 1.0 }
  claim if first.lowest <= prediction <= last.highest {
    succeeds and identical(result, @apply(prediction))
  }

  claim if succeeds and prediction < first.lowest {
    identical(result, if prediction > first.corrected { F64(first.corrected) } else { prediction })
  }

  claim if succeeds and prediction > last.highest {
    identical(result, if prediction < last.corrected { F64(last.corrected) } else { prediction })
  }

  corrected = @apply(prediction)
  if prediction < @rows[0].lowest and prediction <= corrected { return prediction }
  if prediction > @rows[@rows.size - 1].highest and prediction >= corrected { return prediction }
  corrected
}

internal fn Correction.look_up(self, prediction: Probability) -> F64 {
  at = @rows.partition_point(row => row.highest < prediction)
  if at == @rows.size { return @rows[at - 1].corrected }
  if at == 0 or prediction >= @rows[at].lowest { return @rows[at].corrected }
  interpolate(@rows[at - 1], @rows[at], prediction)
}

fn interpolate(below: Row, above: Row, prediction: Probability) -> F64 {
  require below.highest < prediction < above.lowest, below.corrected <= above.corrected
  claim below.corrected <= result <= above.corrected

  progress = (prediction - below.highest) / (above.lowest - below.highest)

  // Rounding could take the line just past the upper row, and so reverse two predictions.
  min(below.corrected + (above.corrected - below.corrected) * progress, above.corrected)
}

pub proof fn keeps_order(correction: Correction, lower: F64, higher: F64) {
  require 0.0 <= lower <= higher <= 1.0
  claim correction.apply(lower) <= correction.apply(higher)

  at = correction.rows.partition_point(row => row.highest < lower)
  if 0 < at < correction.rows.size and higher < correction.rows[at].lowest {
    line_rises(correction.rows[at - 1], correction.rows[at], lower, higher)
  }
}

pub proof fn apply_within_span_keeps_order(correction: Correction, lower: F64, higher: F64) {
  require 0.0 <= lower <= higher <= 1.0
  claim correction.apply_within_span(lower) <= correction.apply_within_span(higher)

  keeps_order(correction, lower, higher)
}

// Any table's rows can be restored, and then give the same answers both ways.
pub proof fn restored_answers_alike(saved: Correction, prediction: F64) {
  require 0.0 <= prediction <= 1.0
  claim Correction.from_rows(saved.rows) returns restored
    and identical(restored.apply(prediction), saved.apply(prediction))
    and identical(restored.apply_within_span(prediction), saved.apply_within_span(prediction))
}

// Each step rounds, but none of them reverses two numbers.
proof fn line_rises(below: Row, above: Row, lower: Probability, higher: Probability) {
  require below.highest < lower <= higher < above.lowest, below.corrected <= above.corrected
  claim interpolate(below, above, lower) <= interpolate(below, above, higher)

  width = above.lowest - below.highest
  rise = above.corrected - below.corrected
  prove 0.0 < width <= 1.0 and 0.0 <= rise <= 1.0
  prove 0.0 <= lower - below.highest <= higher - below.highest <= width
  first = (lower - below.highest) / width
  second = (higher - below.highest) / width
  prove 0.0 <= first <= second <= 1.0
  prove 0.0 <= rise * first <= rise * second <= 1.0
  prove below.corrected + rise * first <= below.corrected + rise * second
}

pub spec fn are_in_order(rows: [Row]) -> Bool {
  rows.size > 0 and (every row in rows { row.lowest <= row.highest }) and every j in 0..rows.size {
    every i in 0..j {
      rows[i].highest < rows[j].lowest and rows[i].corrected <= rows[j].corrected
    }
  }
}
