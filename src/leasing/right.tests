import ./samples { day, right, space }

test "a right is live, and ties up its space, up to and including its last day for notice" {
  standing = each(Standing.held, Standing.waived, Standing.exercised, Standing.void)
  renewal = Right { ..right(:renewal, space("A", 100, 200), notice: (20, 30)), standing }
  today = each(1, 20, 25, 30, 31)
  expected = standing is :held and today <= 30
  expect renewal.is_live(day(today)) == expected and renewal.ties_up_space(day(today)) == expected
}

test "a noticed right isn't live, and ties up its space only until its last day for notice" {
  noticed = Right { ..right(:renewal, space("A", 100, 200), notice: (20, 30)), standing: :noticed }
  today = each(30, 31)
  expect not noticed.is_live(day(today)) and noticed.is_live_or_noticed(day(today))
  expect noticed.ties_up_space(day(today)) == (today == 30)
}

test "an offer can't hurry a tenant who may renew or expand" {
  kind = each(Kind.renewal, Kind.expansion)
  expect right(kind, space("A", 100, 200), notice: (20, 30)).deadline(day(1)) == day(30)
}

test "the days to answer a first offer fall within its dates for notice" {
  first_offer = right(:first_offer(5), space("A", 100, 200), notice: (20, 30))
  expect first_offer.deadline(day(1)) == day(25)
  expect first_offer.deadline(day(22)) == day(27)
  expect first_offer.deadline(day(28)) == day(30)
  expect Right { ..first_offer, kind: :first_offer(Int.max_value()) }.deadline(day(1)) == day(30)
}
