// The stored data, and the rules that every change to it has to follow.
import server/saved_state
import server/store
import ./names { Name }

data Site { connections_opened: Int = 0 }

pub type State { sites: store.Table<Name, Site> = store.Table() }

pub State is store.Tables

pub const database = saved_state.Database<State>.new()

pub State is saved_state.Stored {
  fn rules(_before: State, _after: State, edit _tx: saved_state.Tx) {}
}

// Each site's connections are numbered from 1.
pub fn State.new_connection_id(edit self, site: Name) -> Int {
  var row = @sites.get(site) else Site {}
  row.connections_opened += 1
  @sites.put(site, row)
  row.connections_opened
}
