// A Book's claims are about the rows that it was given. These rules test the stored rows themselves
// after every change, so they also cover the loading and saving.
part of records

pub fn Records.check_rules(self, before: Records, edit tx: Tx) {
  single_occupants = @occupancies.all_changes(before.occupancies, (key, _, row) => {
    added = row else return true
    @occupancies.all().under(key.0).all(other => {
      other.key() == key or not other.value().space.overlaps(added.space)
    })
  })

  tx.guard_rule("no suite has two occupants on any day", single_occupants)
}
