// How a tenant stays longer, in the same occupancy and so in the same lease.
part of book

// Moves an occupancy's last day later.
pub fn Book.extend_occupancy(edit self, id: Str, last_day: Date) {
  claim @spares_occupancies(old self, id)

  occupancy = @occupancies.get(id) else fail Refusal.not_found
  term = occupancy.space
  if last_day < term.last_day { fail Refusal.not_later }
  if last_day > term.last_day {
    first_day = term.last_day.plus_days(1) else panic("last_day is later")
    added = Space { suites: term.suites, first_day, last_day }
    if @is_occupied(added) { fail Refusal.occupied }
  }

  @occupancies[id].space.last_day = last_day
  @settle()
}
