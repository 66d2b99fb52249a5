// Why one pass over a lease's terms finds just the rights that aren't backed.
part of backing

// It has just what the occupancies and the notices of these leases back today.
spec fn Backing.is_start(self, book: Book, leases: Set<Text>) -> Bool {
  today = book.today.day_number()
  (every lease in leases {
    (today <= @runs_until(lease)) == (today <= @floor or book.is_running(lease))
  })
    and every lease: Text, first: Int {
      if leases.has(lease) {
        (today <= @follows_until(lease, first))
          == (today <= @floor or is_anchored(book, lease, first))
      }
    }
}

spec fn lists_all(holders: [Holder], book: Book, leases: Set<Text>) -> Bool {
  (every it in holders {
    identical(book.rights.get(it.id), it.right) and is_open(it.right, leases)
  })
    and every id, right in book.rights {
      if is_open(right, leases) {
        any it in holders { it.id == id }
      }
    }
}

spec fn is_in_order(holders: [Holder]) -> Bool {
  every i in 0..holders.size {
    every j in i..holders.size {
      holders[i].right.space.first_day <= holders[j].right.space.first_day
    }
  }
}

// Each term follows on for as long as it did `before`, or as any of the first `count` holders that
// it follows lasts, and no longer.
spec fn Backing.has_added(
  self,
  before: Backing,
  holders: [Holder],
  count: Int,
  fates: Map<Text, Fate>,
) -> Bool {
  @floor == before.floor
    and identical(@leases, before.leases)
    and 0 <= count <= holders.size
    and (every lease: Text, first: Int {
      before.follows_until(lease, first) <= @follows_until(lease, first)
    })
    and (every i in 0..count {
      if holders[i].right.kind is :renewal and holders[i].right.lease is some(lease) {
        @ends_after(lease, holders[i].right, fates.get(holders[i].id))
          <= @follows_until(lease, next_day(holders[i].right.space))
      }
    })
    and every lease: Text, first: Int {
      @follows_until(lease, first) == before.follows_until(lease, first) or any i in 0..count {
        leads_to(holders[i].right, lease, first)
          and @follows_until(lease, first)
            == @ends_after(lease, holders[i].right, fates.get(holders[i].id))
      }
    }
}

// `has_added`, once that's every right of these leases.
spec fn Backing.is_closed(self, start: Backing, book: Book, leases: Set<Text>) -> Bool {
  @floor == start.floor
    and identical(@leases, start.leases)
    and (every lease: Text, first: Int {
      start.follows_until(lease, first) <= @follows_until(lease, first)
    })
    and (every _, right in book.rights {
      if is_open(right, leases) and right.kind is :renewal and right.lease is some(lease) {
        @ends_after(lease, right, none) <= @follows_until(lease, next_day(right.space))
      }
    })
    and every lease: Text, first: Int {
      @follows_until(lease, first) == start.follows_until(lease, first)
        or any _, right in book.rights {
          is_open(right, leases)
            and leads_to(right, lease, first)
            and @follows_until(lease, first) == @ends_after(lease, right, none)
        }
    }
}

proof fn added_all(
  start: Backing,
  backing: Backing,
  book: Book,
  leases: Set<Text>,
  holders: [Holder],
  fates: Map<Text, Fate>,
) {
  require fates.is_empty(),
    backing.has_added(start, holders, holders.size, fates),
    lists_all(holders, book, leases)
  claim backing.is_closed(start, book, leases)
}

spec fn is_right_about(
  backing: Backing,
  found: Map<Text, DayNumber>,
  book: Book,
  lease: Text,
  right: Right,
) -> Bool {
  today = book.today.day_number()
  (today <= backing.last_day(lease, right, none))
    == (today <= backing.floor or is_backed_without(found, book, lease, right))
}

proof fn finds_the_backed(
  start: Backing,
  backing: Backing,
  found: Map<Text, DayNumber>,
  book: Book,
  leases: Set<Text>,
  lease: Text,
  right: Right,
) {
  require leases.has(lease),
    right.standing is :held,
    start.is_start(book, leases),
    backing.is_closed(start, book, leases)
  require every id, it in book.rights {
    if is_open(it, leases) and it.lease is some(its) and book.today <= it.notice_until {
      is_gone(found, id, book.today) == (backing.last_day(its, it, none) < book.today.day_number())
    }
  }

  claim is_right_about(backing, found, book, lease, right)

  (today, first) = (book.today.day_number(), right.space.first_day.day_number())
  prove backing.runs_until(lease) == start.runs_until(lease)

  prove if is_followed_without(found, book, lease, first) {
    today <= backing.follows_until(lease, first)
  }
}
