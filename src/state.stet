// The stored data, and the rules that every change to it has to follow.
import server/saved_state
import server/store
import ./catalog { Catalog }
import ./history { Record, Trial, TrialKind }
import ./live { Live }
import ./logbook { Logbook }
import ./names { Name }
import ./trials

pub type State { pub logbook: Logbook = Logbook(), pub catalog: Catalog = Catalog() }

pub State is store.Tables

pub const database = saved_state.Database<State>.new()

pub State is saved_state.Stored {
  fn rules(before: State, after: State, edit tx: saved_state.Tx) {
    closes_stay_deliberate = after.logbook.records.all_changes(
      before.logbook.records,
      (_, was, now) => match (was, now) {
        (some(earlier), some(later)) if earlier.status.is_deliberate() =>
          later.status == earlier.status
        else => true
      },
    )
    kept_closes_stay_deliberate =
      tx.keeps_rule("a deliberate close never becomes a cut", closes_stay_deliberate)
    proved require kept_closes_stay_deliberate

    // **Quitting.** However a socket ends, that alone is never saved as a cut.
    cuts_are_confirmed = after.logbook.records.all_changes(
      before.logbook.records,
      (_, was, now) => match now {
        some(later) if later.status is :cut(symptom, _) =>
          symptom is :stalled or later.is_reported_lost or was?.status == later.status
        else => true
      },
    )
    kept_cuts_are_confirmed =
      tx.keeps_rule("a new cut is a stall or was reported lost", cuts_are_confirmed)
    proved require kept_cuts_are_confirmed

    // **Forgetting.** No change brings a limit back by dropping the connection that outlived it.
    proved require every site: Name {
      logbook.forgets_in_order(before.logbook, after.logbook, site)
    }

    proved require if before.logbook.is_valid() { after.logbook.is_valid() }
  }
}

// Returns all that's known of a site's connections at this moment.
pub fn history_of(site: Name) -> List<Record> {
  claim any saved_state.Database<State>.state returned saved {
    any Live.of_site(asked) returned gauges {
      asked == site and result == saved.logbook.history(site, gauges)
    }
  }

  database.state().logbook.history(site, Live.of_site(site))
}

pub fn due_trial(site: Name, kind: TrialKind) -> Trial? {
  claim any history_of(asked) returned records {
    any saved_state.Database<State>.state returned saved {
      asked == site and result == trials.due(kind, records, saved.logbook.rest_ends(site))
    }
  }

  trials.due(kind, history_of(site), database.state().logbook.rest_ends(site))
}
