// A trial is a connection that its caller offers to go past one suspected limit. This says how each
// one has turned out.
import ./history { Record }
import ./limits

pub type Outcome = running | passed | broke

// Returns none if it's no trial, or was closed on purpose short of its target.
pub fn outcome(record: Record) -> Outcome? {
  trial = try record.trial
  if limits.reached(record.meter, limits.tested_by(trial.kind)) >= trial.target { return :passed }
  match record.status {
    :open => :running
    :cut(_, _) | :reset(_) | :hung_up(_) => :broke
    :closed_by_caller | :closed_by_server => none
  }
}
