// A Book is what's been promised in one property. It's a plain value that uses no clock or disk,
// and its methods are the only way to change it.
import time { Date }
import ./refusal { Refusal }
import ./right { Right }
import ./space { collide, Space }

pub data Occupancy { tenant: Text, space: Space }

pub type Book {
  pub readonly today: Date,
  pub readonly occupancies: Map<Text, Occupancy>,
  pub readonly rights: Map<Text, Right>,
}
  claim every method {
    if (old self).has_single_occupants() { @has_single_occupants() }
  }

// No suite has two occupants on any day.
spec fn Book.has_single_occupants(self) -> Bool {
  every a, first in @occupancies {
    every b, second in @occupancies { a == b or not collide(first.space, second.space) }
  }
}

pub fn Book.new(
  today: Date,
  take occupancies: Map<Text, Occupancy> = Map(),
  take rights: Map<Text, Right> = Map(),
) -> Book {
  Book { today, occupancies, rights }
}

pub fn Book.is_occupied(self, space: Space) -> Bool {
  @occupancies.any((_, occupancy) => occupancy.space.overlaps(space))
}

pub fn Book.record_occupancy(edit self, id: Str, take occupancy: Occupancy) {
  if @is_occupied(occupancy.space) { fail Refusal.occupied }
  @occupancies[id] = occupancy
}

// Moves an occupancy's last day earlier.
pub fn Book.end_occupancy(edit self, id: Str, last_day: Date) {
  edit occupancy = @occupancies.get(id) else fail Refusal.not_found
  if not occupancy.space.first_day <= last_day <= occupancy.space.last_day {
    fail Refusal.not_in_term
  }

  occupancy.space.last_day = last_day
}

pub fn Book.remove_occupancy(edit self, id: Str) {
  _ = @occupancies.swap_remove(id) else fail Refusal.not_found
}

pub fn Book.record_right(edit self, id: Str, take right: Right) {
  require not @rights.has(id)

  @rights[id] = right
}

// Gives up a right for good.
pub fn Book.waive(edit self, id: Str) {
  edit right = @rights.get(id) else fail Refusal.not_found
  if not right.is_live(@today) { fail Refusal.option_ended }
  right.standing = :waived
}
