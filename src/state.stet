// The stored data.
import server/saved_state
import server/store
import ./calendar { TimeZone }

pub type Name = Text where 1 <= it.size <= 200 and not it.is_blank(), "must have 1 to 200 bytes"

pub data Property { name: Name, time_zone: TimeZone, creator: Text }
pub data PropertyIndexes { creator: store.Index<Text> }

pub PropertyIndexes is store.Indexes<Text, Property> {
  fn add_keys(edit self, _id: Text, property: Property) { @creator.add(property.creator) }
}

pub type State {
  pub properties: store.Table<Text, Property, store.InMemory, PropertyIndexes> = store.Table(),
}

pub State is store.Tables

pub State is saved_state.Stored {
  keeps_members = true

  fn rules(_before: State, _after: State, edit _tx: saved_state.Tx) {}
}

pub const database = saved_state.Database<State>.new()
