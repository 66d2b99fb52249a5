// How an occupancy is ended early or removed. Either cuts its lease short, so the manager has to
// say what becomes of that lease's options.
part of book

pub type Cut = end_on(Date) | remove

// What a manager allows a cut to do with its lease's options. With `neither`, it's refused if there
// are any.
pub type Consent = neither | void_options | keep_options

pub fn Book.cut_occupancy(edit self, id: Str, cut: Cut, consent: Consent = :neither) {
  spec lease = (old self).lease_cut_short(id, cut)
  claim succeeds == (old self).can_cut(id, cut, consent)
  claim @spares_occupancies(old self, id)
  claim if succeeds and cut is :end_on(last_day) { @has_ended_early(old self, id, last_day) }
  claim if (old self).has_whole_notices() { @voids_with_cause(old self, lease) }

  // The lease's options and notices are given up if the manager said so, and not otherwise.
  claim if consent is :void_options {
    (fails or @has_given_up_options(old self, lease))
      and @voids_only_leased(old self, @today, lease)
  } else {
    @spares_reservations(old self, none) and @voids_only_leased(old self, @today, none)
  }

  claim if consent is :keep_options and (old self).has_whole_notices() {
    @keeps_options(old self, lease)
  }

  @check_cut(id, cut, consent)
  if consent is :void_options { @give_up_options(id, cut) }
  match cut {
    :end_on(last_day) => @occupancies[id].space.last_day = last_day
    :remove => _ = @occupancies.swap_remove(id)
  }

  prove @is_cutting(old self, id, cut, consent)
  prove if (old self).has_single_occupants() { @has_single_occupants() }
  prove if (old self).offers_what_is_shared() { @offers_what_is_shared() }
  spec cutting = self
  @settle()
  proof cutting_then_settling(old self, cutting, self, id, cut, consent)
  proof if consent is :keep_options and (old self).has_whole_notices() {
    kept_options_stand(old self, cutting, self, id, cut)
  }
}

fn Book.check_cut(self, id: Str, cut: Cut, consent: Consent) {
  claim succeeds == @can_cut(id, cut, consent)

  term = @occupancies.get(id)?.space else fail Refusal.not_found
  if cut is :end_on(last_day) and not term.first_day <= last_day <= term.last_day {
    fail Refusal.not_in_term
  }

  if consent is :void_options or @options_at_stake(id, cut).is_empty() { return }
  if consent is :neither or not @would_back_options(id, cut) { fail Refusal.has_options }
}

// The ids of the live and noticed rights of the occupancy's lease, in the order that they were
// recorded. None is at stake if it's to end on the last day that it already has.
pub fn Book.options_at_stake(self, id: Str, cut: Cut) -> List<Text> {
  claim every key: Text {
    result.has(key) == @is_at_stake(key, @lease_cut_short(id, cut))
  }

  occupancy = @occupancies[id]
  if cut is :end_on(last_day) and last_day >= occupancy.space.last_day { return [] }
  lease = occupancy.lease(id)
  @rights.filter_map<Text>((key, it) => {
    if it.lease == lease and it.is_live_or_noticed(@today) { key } else { none }
  }).sorted()
}

// Whether the occupancy's lease wouldn't have run out after this cut, and each of that lease's live
// and noticed renewals would follow on.
fn Book.would_back_options(self, id: Str, cut: Cut) -> Bool {
  claim if @lease_of(id) is some(its) {
    result
      == (@is_running_after(id, cut, its) and every _, right in @rights {
        if is_renewal_of(its, right) and is_in_force(right, @today) {
          @is_followed_after(id, cut, its, right.space.first_day.day_number())
        }
      })
  }

  lease = @occupancies[id].lease(id)
  occupied_until = @occupancies.filter_map<Int>((key, it) => {
    end = if key != id {
      it.space.last_day
    } else if cut is :end_on(last_day) {
      last_day
    } else {
      return none
    }

    if it.lease(key) == lease { end.day_number() } else { none }
  })

  renewals = @rights.filter((_, it) => it.renews() == lease and it.is_live_or_noticed(@today))
  is_running = occupied_until.any(end => @today.day_number() <= end)
    or renewals.any((_, it) => it.standing is :noticed)
  prove is_running == @is_running_after(id, cut, lease)
  (ends, renewal_ends) = (Set.of(occupied_until), last_days_of(renewals))
  prove every end: Int {
    (ends.has(end) or renewal_ends.has(end)) == @is_followed_after(id, cut, lease, end + 1)
  }

  is_running and renewals.all((_, it) => {
    eve = it.space.first_day.day_number() - 1
    ends.has(eve) or renewal_ends.has(eve)
  })
}

fn last_days_of(rights: Map<Text, Right>) -> Set<Int> {
  claim every day: Int {
    result.has(day) == any _, it in rights { it.space.last_day.day_number() == day }
  }

  Set.of(rights.map<Int>((_, it) => it.space.last_day.day_number()))
}

// Voids the rights that are at stake, and withdraws their notices.
fn Book.give_up_options(edit self, id: Str, cut: Cut) {
  claim identical(@occupancies, old @occupancies)
  claim @is_giving_up(old self, (old self).lease_cut_short(id, cut))

  ids = Set.of(@options_at_stake(id, cut))
  make_void(edit @rights, ids)
  withdraw_notices(edit @reservations, ids, @today)
}

fn withdraw_notices(edit reservations: Map<Text, Reservation>, right_ids: Set<Text>, today: Date) {
  claim every id, _ in old reservations { reservations.has(id) }
  claim every id, now in reservations {
    (old reservations).get(id) is some(was)
      and if was.status is :pending
          and was.exercises is some(right_id)
          and right_ids.has(right_id) {
            now.status is :withdrawn and now.offer is none and passes_the_same(was, now)
          } else {
            identical(now, was)
          }
  }

  for _, edit notice in reservations {
    invariant every key, now in reservations {
      (old reservations).get(key) is some(was)
        and if not _rest.has(key)
            and was.status is :pending
            and was.exercises is some(right_id)
            and right_ids.has(right_id) {
              now.status is :withdrawn and now.offer is none and passes_the_same(was, now)
            } else {
              identical(now, was)
            }
    }

    if notice.status is :pending and notice.exercises is some(id) and right_ids.has(id) {
      notice.close_offer(:withdrawn, today)
      notice.status = :withdrawn
    }
  }
}
