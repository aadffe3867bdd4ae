type Abort {}

test "the body runs once, and its failure is passed on" {
  var runs = 0
  expect with_stack(() => {
    runs += 1
    fail Abort {}
  }) fails Abort {}

  expect runs == 1
}
