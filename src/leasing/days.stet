// Runs of days, and the gaps between them.
import json { Json }
import time { Date }

// Both the first and the last day are included.
pub data Days { first_day: Date, last_day: Date }
pub Days is Json

pub fn day_before(day: Date) -> Date {
  day.plus_days(-1) else panic("it isn't the calendar's first day")
}

spec fn are_apart(a: Days, b: Days) -> Bool { a.last_day < b.first_day or b.last_day < a.first_day }

// Returns the runs of days in `term` that aren't in any of `taken`, in order.
pub fn gaps(term: Days, taken: [Days]) -> List<Days> {
  claim every free in result {
    term.first_day <= free.first_day and free.last_day <= term.last_day
  }

  claim every free in result {
    every busy in taken { are_apart(free, busy) }
  }

  var found = List<Days>(), next = term.first_day
  in_order = taken.sorted_by(days => days.first_day)
  for done, busy in in_order {
    invariant term.first_day <= next
    invariant every i in 0..done { in_order[i].last_day < next }

    // A gap ends before the run that closes it, and the later runs begin later still.
    invariant every free in found {
      every other in in_order { are_apart(free, other) }
    }

    if busy.first_day > term.last_day { break }
    if busy.first_day > next {
      found.push(Days { first_day: next, last_day: day_before(busy.first_day) })
    }

    if busy.last_day >= term.last_day { return found }
    next = max(next, busy.last_day.plus_days(1) else panic("the term ends later"))
  }

  found.push(Days { first_day: next, last_day: term.last_day })
  found
}
