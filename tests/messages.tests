import calibration { InvalidCases, InvalidFolds, InvalidOptions, InvalidRows, NotAProbability }

test "a refusal says what is wrong, and where" {
  expect "{InvalidCases.empty}" == "there are no cases"
  expect "{InvalidCases.bad_prediction(3)}" == "the prediction of case 3 isn't a number from 0 to 1"
  expect "{InvalidCases.bad_weight(0)}"
    == "the weight of case 0 isn't a number above 0 and at most 1e+290"
  expect "{InvalidOptions.bad_hold_out}".starts_with("hold_out has to")
  expect "{InvalidOptions.bad_significance}".starts_with("significance has to")
  expect "{InvalidOptions.too_few_rounds}".starts_with("rounds has to")
  expect "{InvalidFolds.wrong_label_count}" == "there has to be one label for each case"
  expect "{InvalidFolds.too_few_folds}" == "there have to be at least two folds"
  expect "{InvalidFolds.too_many_folds}" == "there are more folds than groups of cases"
  expect "{InvalidRows.empty}" == "the correction has no rows"
  expect "{InvalidRows.out_of_order(2)}".starts_with("row 2 ")
  expect "{NotAProbability {}}" == "the prediction isn't a number from 0 to 1"
}
