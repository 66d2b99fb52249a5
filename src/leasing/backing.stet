// A right that belongs to a lease is backed while that lease hasn't run out and, if it's a renewal,
// while it follows on. A live right becomes void once it isn't. Days are numbers here.
part backing_lemmas

import time { Date, DayNumber }
import ./book { Book, is_part_of, is_renewal_of }
import ./days { day_before }
import ./forecast { Fate }
import ./right { Holder, Right }
import ./space { Space }

const forever: DayNumber = Date { year: 9999, month: 12, day: 31 }.day_number()

// Finds the rights of these leases that become void before they expire, if nobody acts, and gives
// the last day on which each is live. `since` is the first day on which any could be void, so a
// right that had expired by then stays expired. A notice is taken to stay pending, unless `fates`
// has its right's id.
pub fn last_days(
  book: Book,
  leases: Set<Text>,
  since: Date,
  fates: Map<Text, Fate> = Map(),
) -> Map<Text, DayNumber> {
  claim every id, _ in result {
    book.rights.get(id) is some(right)
      and is_open(right, leases)
      and since <= right.notice_until
      and (right.standing is :held or not fates.is_empty())
  }

  // Those that are void by today are just the ones that aren't backed once they've all gone.
  claim every id, right in book.rights {
    if fates.is_empty() and is_gone(result, id, book.today) and right.lease is some(lease) {
      not is_backed_without(result, book, lease, right)
    }
  }

  claim every id, right in book.rights {
    if fates.is_empty()
        and since <= book.today <= right.notice_until
        and right.standing is :held
        and right.lease is some(lease)
        and leases.has(lease) {
      is_gone(result, id, book.today) or is_backed_without(result, book, lease, right)
    }
  }

  var found = Map<Text, DayNumber>()
  if leases.is_empty() { return found }
  var backing = Backing(book, leases, day_before(since).day_number(), fates)
  spec start = backing
  holders = in_order_of_terms(book, leases)
  backing.add_renewals(holders, fates)
  for done, Holder { id, right } in holders {
    invariant every key, last_day in found {
      book.rights.get(key) is some(it)
        and is_open(it, leases)
        and last_day < it.notice_until.day_number()
        and it.lease is some(its)
        and last_day == backing.last_day(its, it, fates.get(key))
    }

    invariant every i in 0..done {
      if holders[i].right.lease is some(its)
          and backing.last_day(its, holders[i].right, fates.get(holders[i].id))
            < holders[i].right.notice_until.day_number() {
        found.has(holders[i].id)
      }
    }

    lease = right.lease else panic("only a lease's rights were kept")
    last_day = backing.last_day(lease, right, fates.get(id))
    if last_day < right.notice_until.day_number() { found[id] = last_day }
  }

  prove every id, right in book.rights {
    if fates.is_empty()
        and is_open(right, leases)
        and right.lease is some(lease)
        and book.today <= right.notice_until {
      is_gone(found, id, book.today)
        == (backing.last_day(lease, right, none) < book.today.day_number())
    }
  }

  prove if fates.is_empty() { backing.is_closed(start, book, leases) } by {
    added_all(start, backing, book, leases, holders, fates)
  }

  prove every _, right in book.rights {
    if fates.is_empty()
        and right.standing is :held
        and right.lease is some(lease)
        and leases.has(lease) {
      is_right_about(backing, found, book, lease, right)
    }
  } by {
    if right.lease is some(lease) {
      finds_the_backed(start, backing, found, book, leases, lease, right)
    }
  }

  found
}

spec fn is_open(right: Right, leases: Set<Text>) -> Bool {
  right.standing is :held | :noticed and right.lease is some(lease) and leases.has(lease)
}

pub spec fn is_gone(last_days: Map<Text, DayNumber>, id: Text, today: Date) -> Bool {
  last_days.get(id) is some(last_day) and last_day < today.day_number()
}

// The right would be backed in `book` even without the rights that are gone by today.
pub spec fn is_backed_without(
  last_days: Map<Text, DayNumber>,
  book: Book,
  lease: Text,
  right: Right,
) -> Bool {
  book.is_running(lease)
    and (right.kind is not :renewal
      or is_followed_without(last_days, book, lease, right.space.first_day.day_number()))
}

spec fn is_followed_without(
  last_days: Map<Text, DayNumber>,
  book: Book,
  lease: Text,
  first: Int,
) -> Bool {
  is_anchored(book, lease, first) or any id, earlier in book.rights {
    earlier.standing is :held
      and leads_to(earlier, lease, first)
      and book.today <= earlier.notice_until
      and not is_gone(last_days, id, book.today)
  }
}

// A term that begins on the day `first` follows an occupancy or a notice.
spec fn is_anchored(book: Book, lease: Text, first: Int) -> Bool {
  (any id, it in book.occupancies { is_part_of(lease, id, it) and next_day(it.space) == first })
    or any _, it in book.rights { it.standing is :noticed and leads_to(it, lease, first) }
}

spec fn leads_to(right: Right, lease: Text, first: Int) -> Bool {
  is_renewal_of(lease, right) and next_day(right.space) == first
}

fn next_day(term: Space) -> Int { term.last_day.day_number() + 1 }

// The held and noticed rights of these leases. A term comes after every one that it could follow.
fn in_order_of_terms(book: Book, leases: Set<Text>) -> List<Holder> {
  claim is_in_order(result) and lists_all(result, book, leases)

  var holders = List<Holder>()
  for id, right in book.rights {
    lease = right.lease else continue
    if right.standing is :held | :noticed and leases.has(lease) {
      holders.push(Holder { id, right })
    }
  }

  holders.sort_by_int(holder => holder.right.space.first_day.day_number())
  holders
}

// The last day on which a notice is pending or firm.
fn noticed_until(fate: Fate?) -> DayNumber {
  if fate is some(known) and not known.is_firm { known.last_day.day_number() } else { forever }
}

type Backing {
  floor: DayNumber,  // No answer is earlier than this.
  // The last day before each lease has run out.
  leases: Map<Text, DayNumber> = Map(),
  // By a lease and a term's first day, the last day on which that term follows on.
  next_terms: Map<(Text, Int), DayNumber> = Map(),
}

// What the occupancies and the notices of these leases back.
fn Backing.new(book: Book, leases: Set<Text>, floor: DayNumber, fates: Map<Text, Fate>) -> Backing {
  spec today = book.today.day_number()
  claim result.floor == floor
  claim if fates.is_empty() { result.is_start(book, leases) }

  var backing = Backing { floor }
  for id, occupancy in book.occupancies {
    invariant backing.floor == floor
    invariant every its in leases {
      (today <= backing.runs_until(its))
        == (today <= floor or any key, it in book.occupancies {
          not _rest.has(key) and is_part_of(its, key, it) and book.today <= it.space.last_day
        })
    }

    invariant every its: Text, first: Int {
      if leases.has(its) {
        (today <= backing.follows_until(its, first))
          == (today <= floor or any key, it in book.occupancies {
            not _rest.has(key) and is_part_of(its, key, it) and next_day(it.space) == first
          })
      }
    }

    lease = occupancy.lease(id)
    if not leases.has(lease) { continue }
    backing.let_run_until(lease, occupancy.space.last_day.day_number())
    backing.let_follow_until(lease, next_day(occupancy.space), forever)
  }

  spec occupied = backing
  for id, right in book.rights {
    invariant backing.floor == floor
    invariant every its in leases {
      if fates.is_empty() {
        (today <= backing.runs_until(its))
          == (today <= occupied.runs_until(its) or any key, it in book.rights {
            not _rest.has(key) and it.standing is :noticed and is_renewal_of(its, it)
          })
      }
    }

    invariant every its: Text, first: Int {
      if fates.is_empty() and leases.has(its) {
        (today <= backing.follows_until(its, first))
          == (today <= occupied.follows_until(its, first) or any key, it in book.rights {
            not _rest.has(key) and it.standing is :noticed and leads_to(it, its, first)
          })
      }
    }

    lease = right.renews() else continue
    if right.standing is not :noticed or not leases.has(lease) { continue }
    fate = fates.get(id)
    is_firm = fate?.is_firm is some(true)
    backing.let_run_until(
      lease,
      if is_firm { right.space.last_day.day_number() } else { noticed_until(fate) },
    )
    backing.let_follow_until(lease, next_day(right.space), noticed_until(fate))
  }

  backing
}

// Lets each term follow on from the renewals before it, for as long as those are backed and live.
fn Backing.add_renewals(edit self, holders: [Holder], fates: Map<Text, Fate>) {
  proved require is_in_order(holders)
  claim @has_added(old self, holders, holders.size, fates)

  for done, Holder { id, right } in holders {
    invariant @has_added(old self, holders, done, fates)

    lease = right.renews() else continue
    spec earlier = self
    @let_follow_until(lease, next_day(right.space), @ends_after(lease, right, fates.get(id)))
    prove every i in 0..=done {
      every its: Text {
        @ends_after(its, holders[i].right, fates.get(holders[i].id))
          == earlier.ends_after(its, holders[i].right, fates.get(holders[i].id))
      }
    }
  }
}

fn Backing.runs_until(self, lease: Str) -> DayNumber { max(@floor, @leases.get(lease) else @floor) }

fn Backing.follows_until(self, lease: Str, first: Int) -> DayNumber {
  max(@floor, @next_terms.get((lease, first)) else @floor)
}

fn Backing.let_run_until(edit self, lease: Str, until: DayNumber) {
  @leases[lease] = max(@runs_until(lease), until)
}

fn Backing.let_follow_until(edit self, lease: Str, first: Int, until: DayNumber) {
  @next_terms[(lease, first)] = max(@follows_until(lease, first), until)
}

// The last day on which a right is backed. `fate` is that of its notice, which keeps it from
// becoming void while it's pending.
fn Backing.last_day(self, lease: Str, right: Right, fate: Fate?) -> DayNumber {
  var until = @runs_until(lease)
  if right.kind is :renewal {
    until = min(until, @follows_until(lease, right.space.first_day.day_number()))
  }

  if right.standing is :noticed { max(until, noticed_until(fate)) } else { until }
}

// The last day before a right expires or becomes void.
fn Backing.ends_after(self, lease: Str, right: Right, fate: Fate?) -> DayNumber {
  min(@last_day(lease, right, fate), right.notice_until.day_number())
}
