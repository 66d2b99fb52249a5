// A right that belongs to a lease is backed while that lease hasn't run out and, if it's a renewal,
// while it follows on. A live right becomes void once it isn't.
import time { Date }
import ./book { Book }
import ./days { day_before }
import ./forecast { Fate }
import ./right { Holder, Right }
import ./space { Space }

const forever = Date { year: 9999, month: 12, day: 31 }

// Finds the rights of these leases that become void before they expire, if nobody acts, and gives
// the last day on which each is live. `since` is the first day on which any could be void, so a
// right that had expired by then stays expired. A notice is taken to stay pending, unless `fates`
// has its right's id.
pub fn last_days(
  book: Book,
  leases: Set<Text>,
  since: Date,
  fates: Map<Text, Fate> = Map(),
) -> Map<Text, Date> {
  var found = Map<Text, Date>(), backing = Backing { floor: day_before(since) }
  if leases.is_empty() { return found }
  for id, occupancy in book.occupancies {
    lease = occupancy.lease(id)
    if not leases.has(lease) { continue }
    backing.extend_lease(lease, occupancy.space.last_day)
    backing.extend_term(lease, occupancy.space, forever)
  }

  var holders = List<Holder>()
  for id, right in book.rights {
    lease = right.lease else continue
    if right.standing is not :held | :noticed or not leases.has(lease) { continue }
    holders.push(Holder { id, right })
    if right.standing is :noticed and right.kind is :renewal {
      fate = fates.get(id)
      backing.extend_lease(
        lease,
        if fate?.is_firm is some(true) { right.space.last_day } else { noticed_until(fate) },
      )
      backing.extend_term(lease, right.space, noticed_until(fate))
    }
  }

  // In this order, a term comes after every one that it could follow.
  holders.sort_by_int(holder => holder.right.space.first_day.day_number())
  for Holder { id, right } in holders {
    lease = right.lease else panic("only a lease's rights were kept")
    var last_day = backing.last_day(lease, right)
    if right.standing is :noticed { last_day = max(last_day, noticed_until(fates.get(id))) }
    if last_day < right.notice_until { found[id] = last_day }
    if right.kind is :renewal {
      backing.extend_term(lease, right.space, min(last_day, right.notice_until))
    }
  }

  found
}

// The last day on which a notice is pending or firm.
fn noticed_until(fate: Fate?) -> Date {
  if fate is some(known) and not known.is_firm { known.last_day } else { forever }
}

type Backing {
  floor: Date,  // No answer is earlier than this.
  // The last day before each lease has run out.
  leases: Map<Text, Date> = Map(),
  // By a lease and the number of a term's first day, the last day on which that term follows on.
  next_terms: Map<(Text, Int), Date> = Map(),
}

fn Backing.extend_lease(edit self, lease: Str, until: Date) {
  edit known = @leases.get_or_insert(lease, @floor)
  known = max(known, until)
}

// Lets the term after `term` follow on, at least through the day `until`.
fn Backing.extend_term(edit self, lease: Str, term: Space, until: Date) {
  edit known = @next_terms.get_or_insert((lease, term.last_day.day_number() + 1), @floor)
  known = max(known, until)
}

fn Backing.last_day(self, lease: Str, right: Right) -> Date {
  runs_until = @leases.get(lease) else @floor
  if right.kind is not :renewal { return runs_until }
  min(runs_until, @next_terms.get((lease, right.space.first_day.day_number())) else @floor)
}
