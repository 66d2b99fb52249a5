import ./samples { space }

test "spaces overlap if they share even one suite on one day" {
  expect space("AB", 1, 10).overlaps(space("BC", 10, 20))
  expect not space("AB", 1, 10).overlaps(space("BC", 11, 20))
  expect not space("AB", 1, 10).overlaps(space("C", 1, 10))
}

test "the shared part has the suites and the days that are in both" {
  expect space("AB", 1, 10).shared_with(space("BC", 5, 20)) == space("B", 5, 10)
  expect space("AB", 1, 10).shared_with(space("C", 5, 20)) is none
}

test "a space contains another only if it has all of its suites and days" {
  expect space("AB", 1, 10).contains(each(space("AB", 1, 10), space("B", 2, 9)))
  expect not space("AB", 2, 9)
    .contains(each(space("BC", 2, 9), space("A", 1, 9), space("A", 2, 10)))
}
