// Runs of days, and the gaps between them.
import json { Json }
import time { Date }

// Both the first and the last day are included.
pub data Days { first_day: Date, last_day: Date }
pub Days is Json

// Returns the runs of days in `term` that aren't in any of `taken`, in order.
pub fn gaps(term: Days, taken: [Days]) -> List<Days> {
  var found = List<Days>(), next = term.first_day
  for busy in taken.sorted_by(days => days.first_day) {
    if busy.first_day > term.last_day { break }
    if busy.first_day > next {
      day_before = busy.first_day.plus_days(-1) else panic("`next` is earlier")
      found.push(Days { first_day: next, last_day: day_before })
    }

    if busy.last_day >= term.last_day { return found }
    next = max(next, busy.last_day.plus_days(1) else panic("the term ends later"))
  }

  found.push(Days { first_day: next, last_day: term.last_day })
  found
}
