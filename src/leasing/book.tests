import ./samples { day, space }

fn Book.move_in(edit self, tenant: Str, take wanted: Space) {
  @record_occupancy(tenant, Occupancy { tenant, space: wanted })
}

test "a suite's next occupant can start the day after the last one leaves" {
  var book = Book(day(1))
  book.move_in("acme", space("AB", 1, 10))
  expect book.move_in("bolt", space("BC", 10, 20)) fails :occupied
  book.move_in("bolt", space("BC", 11, 20))
}

test "ending or removing an occupancy frees its space" {
  var book = Book(day(1))
  book.move_in("acme", space("A", 2, 10))
  expect book.end_occupancy("acme", day(each(1, 11))) fails :not_in_term
  book.end_occupancy("acme", day(5))
  expect book.is_occupied(space("A", 5, 5)) and not book.is_occupied(space("A", 6, 10))
  book.remove_occupancy("acme")
  expect not book.is_occupied(space("A", 2, 10))
  expect book.remove_occupancy("acme") fails :not_found
}
