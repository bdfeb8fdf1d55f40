// The saved data. It only grows, so its tables are on disk.
import server/saved_state
import server/store
import ./consent { Statement }
import ./names { CustomerId }

pub data Customer { consent: List<Statement> = [] }

pub type State { customers: store.Table<CustomerId, Customer, store.OnDisk> = store.Table() }

pub State is store.Tables

pub State is saved_state.Stored {
  fn rules(_before: State, _after: State, edit _tx: saved_state.Tx) {}
}

pub const database = saved_state.Database<State>.new()

// A customer who has never been mentioned has an empty record.
pub fn State.customer(self, id: CustomerId) -> Customer { @customers.get(id) else Customer {} }

pub fn State.edit_customer(edit self, id: CustomerId, change: fn(edit Customer)) {
  var customer = @customer(id)
  change(edit customer)
  @customers.put(id, customer)
}
