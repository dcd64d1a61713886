test "each misfit says what went wrong" {
  expect Misfit.too_large.text() == "the reading is too large for the scale"
  expect Misfit.too_precise.text() == "the reading would have to be rounded to fit the scale"
}

test "each refusal says what went wrong" {
  expect Refusal.all.map(refusal => refusal.text()) == [
    "the exponent is outside the channel's declared range",
    "the reading is too large for the channel's scale",
    "the reading would have to be rounded to fit the channel's scale",
    "the channel can't count any more readings",
  ]
}

test "each reason not to close says what went wrong" {
  expect CloseError.all.map(error => error.text()) == [
    "that period is neither the open one nor the one that was closed last",
    "the channel can't number any more periods",
  ]
}

test "each reason not to change the scale says what went wrong" {
  expect ScaleError.all.map(error => error.text()) == [
    "that scale is coarser than the channel's",
    "no reading in the channel's range but zero could fit that scale",
    "the channel's running total is too large for that scale",
    "a reading in the open period is too large for that scale",
  ]
}

test "each reason not to restore says what went wrong" {
  expect RestoreError.all.map(error => error.text()) == [
    "the save is damaged",
    "the save has an unknown format version",
    "the save's figures contradict each other",
  ]
}
