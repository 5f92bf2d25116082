// What's recorded about one connection: how far it got, and whether it ended in a cut.
import bytes { Bytes }
import server/store

// Each site's connections are numbered from 1.
pub type ConnectionId = distinct Int

// How far a connection had got when it was last heard from. A gateway cuts silently, so a socket
// that's still open proves nothing beyond that moment.
pub data Meter {
  stamp: Size,  // Orders these moments across all connections, even if the clock is set back.
  age_ms: Size = 0,
  bytes: Size = 0,  // In both directions.
  longest_idle_ms: Size = 0,
}

// Older records also have a speed, which is skipped when they're read.
pub Meter is Bytes { removed = ["sending_us", "sending_bytes"] }

// The moment when a connection was found to be gone.
pub data Break {
  noticed_at: Moment,
  idle_ms: Size,  // Since it was last heard from.
  was_mid_request: Bool,
}

pub type Symptom =
  | reset     // TCP reported that the connection was reset or dead, and the caller had lost it.
  | stalled   // The rest of a request never came.
  | reported  // The caller said on another connection that it had lost this one.

pub type Status =
  | open
  | closed_by_caller
  | closed_by_server
  // These two are unconfirmed breaks. A gateway can cause either, but so can a caller that quits.
  | hung_up(Break)  // An orderly close with no BYE.
  | reset(Break)
  | cut(Symptom, Break)

pub fn Status.is_deliberate(self) -> Bool { self is :closed_by_caller | :closed_by_server }

pub type TrialKind = age | bytes

// A connection's try at getting past one suspected limit. The target is in that limit's own unit.
pub data Trial { kind: TrialKind, target: Size }

pub type Record {
  pub readonly id: ConnectionId,
  pub readonly meter: Meter,
  pub readonly status: Status = :open,
  pub readonly is_reported_lost: Bool = false,  // Its site has said LOST.
  pub readonly trial: Trial? = none,
  // Staff have cleared its break. That only shortens their report, and it's evidence as before.
  pub readonly is_cleared: Bool = false,
}
  // **Clearing.** A cut is never cleared, and nor is a connection that has yet to break.
  claim if @is_cleared { @status is :hung_up(_) | :reset(_) | :closed_by_caller }

pub Record is store.Row

pub fn Record.new(id: ConnectionId, meter: Meter) -> Record { Record { id, meter } }

// Takes in that the connection has become a trial, if it has. It then stays that one.
pub fn Record.mark(edit self, trial: Trial?) { @trial = @trial else trial }

// Clears its unconfirmed break, and returns whether it had one to clear.
pub fn Record.clear(edit self) -> Bool {
  if @is_cleared or @status is not :hung_up(_) | :reset(_) { return false }
  @is_cleared = true
  true
}

// Takes in a reading, unless the record has a later one. A connection that's heard from after it
// was reported lost was only slow, so that withdraws its cut.
pub fn Record.hear(edit self, meter: Meter) {
  claim @meter == if meter.stamp > old @meter.stamp { meter } else { old @meter }
  claim @status == old @status or (old @status is :cut(_, _) and @status is :open)
  claim if @status is :cut(_, _) { @meter == old @meter }

  if meter.stamp <= @meter.stamp { return }
  @meter = meter
  if @status is :cut(_, _) { @status = :open }
}

// Takes in one account of how the connection ended. Its own socket and its successor may each give
// one, in either order.
pub fn Record.end(edit self, ending: Status) {
  // **Deliberate closes.** Nothing turns one into a cut, and the caller's word withdraws a cut.
  claim if old @status is :closed_by_caller | :closed_by_server { @status == old @status }
  claim if ending is :closed_by_caller { @status is :closed_by_caller | :closed_by_server }
  claim if @status is :cut(_, _) {
    old @status is :cut(_, _) or ending is :cut(_, _) or (ending is :reset(_) and @is_reported_lost)
  }

  claim @is_reported_lost == (old @is_reported_lost or ending is :cut(:reported, _))
  claim @is_cleared == (old @is_cleared and @status is not :cut(_, _))

  // The first account is always recorded, so no break is missed.
  claim if old @status is :open {
    if ending is :reset(found) and @is_reported_lost {
      @status == :cut(:reset, found)
    } else {
      @status == ending
    }
  }

  // **Confirming.** LOST makes a cut of an unconfirmed break, as it was first noticed.
  claim if ending is :cut(:reported, _) {
    match old @status {
      :reset(found) => @status == :cut(:reset, found)
      :hung_up(found) => @status == :cut(:reported, found)
      else => true
    }
  }

  if ending is :cut(:reported, _) { @is_reported_lost = true }
  @status = match (@status, ending) {
    // A LOST can overtake its connection's last bytes, which withdraw the cut until the reset.
    (:open, :reset(found)) if @is_reported_lost => :cut(:reset, found)
    (:open, _) | (:hung_up(_) | :reset(_) | :cut(_, _), :closed_by_caller) => ending
    (:reset(first_noticed), :cut(:reported, _)) => :cut(:reset, first_noticed)
    (:hung_up(first_noticed), :cut(:reported, _)) => :cut(:reported, first_noticed)
    else => return
  }

  if @status is :cut(_, _) { @is_cleared = false }
}
