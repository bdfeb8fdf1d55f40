// The saved data. It only grows, so its tables are on disk.
import server/saved_state
import server/store
import ./consent { Statement }
import ./names { ClientId, CustomerId }

// Each client has its own customers, even where two use the same id.
pub type CustomerKey = (ClientId, CustomerId)

pub data Customer { consent: List<Statement> = [] }

pub type State { customers: store.Table<CustomerKey, Customer, store.OnDisk> = store.Table() }

pub State is store.Tables

pub State is saved_state.Stored {
  fn rules(_before: State, _after: State, edit _tx: saved_state.Tx) {}
}

pub const database = saved_state.Database<State>.new()

// A customer who has never been mentioned has an empty record.
pub fn State.customer(self, key: CustomerKey) -> Customer { @customers.get(key) else Customer {} }

pub fn State.edit_customer(edit self, key: CustomerKey, change: fn(edit Customer)) {
  var customer = @customer(key)
  change(edit customer)
  @customers.put(key, customer)
}
