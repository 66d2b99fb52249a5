import ./samples { day, right, space }

test "a right is live up to and including its last day for notice" {
  renewal = right(:renewal, space("A", 100, 200), notice: (20, 30))
  expect renewal.is_live(day(each(1, 20, 30))) and not renewal.is_live(day(31))
  expect not Right { ..renewal, standing: each(Standing.waived, Standing.exercised) }.is_live(
    day(25)
  )
}

test "an offer can't hurry a tenant who may renew or expand" {
  kind = each(Kind.renewal, Kind.expansion)
  expect right(kind, space("A", 100, 200), notice: (20, 30)).deadline(day(1)) == day(30)
}

test "the days to answer a first offer fall within its dates for notice" {
  first_offer = right(:first_offer(5), space("A", 100, 200), notice: (20, 30))
  expect first_offer.deadline(day(1)) == day(25)
  expect first_offer.deadline(day(22)) == day(27)
  expect first_offer.deadline(day(28)) == day(30)
  expect Right { ..first_offer, kind: :first_offer(Int.max_value()) }.deadline(day(1)) == day(30)
}
