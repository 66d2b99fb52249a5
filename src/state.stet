// The stored data.
import server/saved_state { Tx }
import server/store
import ./access { Viewer }
import ./calendar { Now, TimeZone }
import ./leasing/book { Book }
import ./leasing/refusal { Refusal }
import ./records { Records }

pub type Name = Text where 1 <= it.size <= 200 and not it.is_blank(), "must have 1 to 200 bytes"

pub data Property { name: Name, time_zone: TimeZone, creator: Text }
pub data PropertyIndexes { creator: store.Index<Text> }

pub PropertyIndexes is store.Indexes<Text, Property> {
  fn add_keys(edit self, _id: Text, property: Property) { @creator.add(property.creator) }
}

// Managers keep the records and speak for the tenants. Agents request suites.
pub type Role = manager | agent

pub data PersonIndexes { member: store.Index<Text>, manages: store.Index<Text> }

pub PersonIndexes is store.Indexes<(Text, Text), Role> {
  fn add_keys(edit self, key: (Text, Text), role: Role) {
    (property, member) = key
    @member.add(member)
    if role is :manager { @manages.add(property) }
  }
}

// All that's known of a suite is its name, which is in its key.
pub data Suite {}

// A key of two parts begins with the property's id.
pub type State {
  pub properties: store.Table<Text, Property, store.InMemory, PropertyIndexes> = store.Table(),
  pub people: store.Table<(Text, Text), Role, store.InMemory, PersonIndexes> = store.Table(),
  pub suites: store.Table<(Text, Text), Suite> = store.Table(),
  pub records: Records = Records(),
}

pub State is store.Tables

pub State is saved_state.Stored {
  keeps_members = true

  // This runs after every change, whichever route or job made it. If a rule is broken, nothing is
  // saved.
  fn rules(before: State, after: State, edit tx: Tx) {
    has_manager = after.people.all_changes(before.people, ((property, _), _, _) => {
      after.people.count_by(it => it.manages, property) > 0
    })

    tx.guard_rule("a property has a manager", has_manager, message: "A property needs a manager.")

    // Whoever creates a property makes themselves its first manager.
    managers_appoint = after.people.all_changes(before.people, ((property, _), _, _) => {
      before.people.get((property, tx.user_id)) is some(:manager)
        or (not before.properties.has(property)
          and after.properties.get(property)?.creator == tx.user_id)
    })

    kept_managers_appoint = tx.keeps_rule("only a manager changes the people", managers_appoint)
    proved require kept_managers_appoint

    managers_add_suites = after.suites.all_changes(before.suites, ((property, _), _, _) => {
      before.people.get((property, tx.user_id)) is some(:manager)
    })

    kept_managers_add_suites = tx.keeps_rule("only a manager adds suites", managers_add_suites)
    proved require kept_managers_add_suites

    (user_id, now) = (copy tx.user_id, tx.now)
    after.records.check_author(before.records, edit tx, property => {
      before.people.get((property, user_id)) is some(:manager)
    })

    after.records.check_rules(
      before.records,
      edit tx,
      property => after.time_at(property, now).today,
    )
  }
}

pub const database = saved_state.Database<State>.new()

pub fn State.time_at(self, property: Str, moment: Moment) -> Now {
  Now(moment, (@properties.get(property) else panic("a property is never removed")).time_zone)
}

pub fn State.book(self, viewer: Viewer, moment: Moment) -> Book {
  @records.book(viewer, @time_at(viewer.property, moment))
}

// Runs `action` on the Book of the viewer's property, and returns the new Book.
pub fn State.change_book(
  edit self,
  viewer: Viewer,
  tx: Tx,
  action: fn(edit Book) fails Refusal,
) -> Book {
  @records.change(viewer, @time_at(viewer.property, tx.now), action)
}
