import ./samples { day }

fn days(first: Int, last: Int) -> Days { Days { first_day: day(first), last_day: day(last) } }

test "gaps are found between runs that are unsorted, nested or outside the term" {
  taken = [days(8, 9), days(30, 40), days(3, 6), days(4, 5), days(-9, -5), days(7, 7)]
  expect gaps(days(1, 20), taken) == [days(1, 2), days(10, 20)]
  expect gaps(days(3, 9), taken).is_empty()
  expect gaps(days(1, 20), []) == [days(1, 20)]
}
