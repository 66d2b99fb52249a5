// Why ending or removing an occupancy, and then settling, keeps the promises.
part of book

// Nothing has changed since `before`, except that this occupancy has been cut, and that its lease's
// options have been given up if the manager said so.
spec fn Book.is_cutting(self, before: Book, id: Text, cut: Cut, consent: Consent) -> Bool {
  @today == before.today
    and (every key: Text {
      key == id or identical(@occupancies.get(key), before.occupancies.get(key))
    })
    and (if cut is :end_on(day) {
      @has_ended_early(before, id, day)
        and @occupancies.get(id)?.renews == before.occupancies.get(id)?.renews
    })
    and if consent is :void_options {
      @is_giving_up(before, before.lease_cut_short(id, cut))
    } else {
      identical(@rights, before.rights) and identical(@reservations, before.reservations)
    }
}

// No right or reservation has changed since `before`, except that the rights at stake are void, and
// their notices are withdrawn.
spec fn Book.is_giving_up(self, before: Book, cut_lease: Text?) -> Bool {
  @today == before.today
    and (every id, _ in @rights { before.rights.has(id) })
    and (every id, was in before.rights {
      identical(
        @rights.get(id),
        if before.is_at_stake(id, cut_lease) { Right { ..was, standing: :void } } else { was },
      )
    })
    and (every id, _ in @reservations { before.reservations.has(id) })
    and every id, was in before.reservations {
      @reservations.get(id) is some(now)
        and if before.is_notice_at_stake(was, cut_lease) {
          now.status is :withdrawn and now.offer is none and passes_the_same(was, now)
        } else {
          identical(now, was)
        }
    }
}

proof fn cutting_spares_other_leases(
  first: Book,
  cutting: Book,
  last: Book,
  id: Text,
  cut: Cut,
  consent: Consent,
  lease: Text,
  right: Right,
) {
  require cutting.is_cutting(first, id, cut, consent), first.lease_cut_short(id, cut) != lease
  claim if last.is_still_backed(first, lease, right) { last.is_still_backed(cutting, lease, right) }

  prove cutting.cuts_only(first, first.lease_cut_short(id, cut))
  prove every key: Text {
    last.became_exercised(first, key) == last.became_exercised(cutting, key)
  }
}

proof fn cutting_then_settling(
  first: Book,
  cutting: Book,
  last: Book,
  id: Text,
  cut: Cut,
  consent: Consent,
) {
  spec cut_lease = first.lease_cut_short(id, cut)

  require cutting.is_cutting(first, id, cut, consent)
  require last.only_eases(cutting),
    last.spares_reservations(cutting, none),
    last.voids_only_leased(cutting, last.today, none)
  require if cutting.has_whole_notices() { last.voids_with_cause(cutting, none) }

  claim last.keeps_terms(first)
  claim if consent is :void_options {
    last.has_given_up_options(first, cut_lease)
      and last.voids_only_leased(first, last.today, cut_lease)
  } else {
    last.spares_reservations(first, none) and last.voids_only_leased(first, last.today, none)
  }

  claim if first.has_whole_notices() {
    cutting.has_whole_notices() and last.voids_with_cause(first, cut_lease)
  }

  prove if first.has_whole_notices() { cutting.has_whole_notices() }
  prove every _, right in last.rights {
    if right.lease is some(lease)
        and cut_lease != lease
        and last.is_still_backed(first, lease, right) {
      last.is_still_backed(cutting, lease, right)
    }
  } by {
    if right.lease is some(lease) and cut_lease != lease {
      cutting_spares_other_leases(first, cutting, last, id, cut, consent, lease, right)
    }
  }
}

// Options that are kept still stand once the Book has settled.

// The lease backs each of its live and noticed rights.
spec fn Book.backs_options(self, lease: Text) -> Bool {
  every id, right in @rights {
    if @is_at_stake(id, lease) { @is_backed(lease, right) }
  }
}

proof fn backed_once_cut(first: Book, cutting: Book, id: Text, cut: Cut, lease: Text) {
  require first.can_cut(id, cut, :keep_options), cutting.is_cutting(first, id, cut, :keep_options)
  require first.lease_cut_short(id, cut) == lease
  claim cutting.backs_options(lease)
}

// A term is backed by an earlier one, so this goes through them by their first days, up to `day`.
// Every date's number is between -1,000,000 and 3,000,000.
proof fn backed_terms_stay(first: Book, last: Book, lease: Text, day: Int) {
  require first.backs_options(lease), last.only_eases(first), last.voids_with_cause(first, none)
  require not last.has_lost_notice(first, lease)
  claim every id, right in last.rights {
    if first.is_at_stake(id, lease) and right.space.first_day.day_number() <= day {
      right.standing is not :void
    }
  }

  decreases day + 1_000_000

  if day >= -1_000_000 { backed_terms_stay(first, last, lease, day - 1) }
}

proof fn kept_options_stand(first: Book, cutting: Book, last: Book, id: Text, cut: Cut) {
  require first.can_cut(id, cut, :keep_options), cutting.is_cutting(first, id, cut, :keep_options)
  require last.only_eases(cutting), last.voids_with_cause(cutting, none)
  claim last.keeps_options(first, first.lease_cut_short(id, cut))

  if first.lease_cut_short(id, cut) is some(lease) {
    backed_once_cut(first, cutting, id, cut, lease)
    if not last.has_lost_notice(cutting, lease) {
      backed_terms_stay(cutting, last, lease, 3_000_000)
    }
  }
}
