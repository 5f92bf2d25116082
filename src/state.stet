// The stored data, and the rules that every change to it has to follow.
import server/saved_state
import server/store
import ./catalog { Catalog }
import ./history { Record }
import ./live { Live }
import ./logbook { Logbook }
import ./names { Name }

pub type State { pub logbook: Logbook = Logbook(), pub catalog: Catalog = Catalog() }

pub State is store.Tables

pub const database = saved_state.Database<State>.new()

pub State is saved_state.Stored {
  fn rules(before: State, after: State, edit tx: saved_state.Tx) {
    closes_stay_deliberate = after.logbook.records.all_changes(
      before.logbook.records,
      (_, was, now) => match (was, now) {
        (some(earlier), some(later)) if earlier.status.is_deliberate() =>
          later.status == earlier.status
        else => true
      },
    )
    tx.guard_rule("a deliberate close never becomes a cut", closes_stay_deliberate)
  }
}

// Returns all that's known of a site's connections at this moment.
pub fn history_of(site: Name) -> List<Record> {
  database.state().logbook.history(site, Live.of_site(site))
}
