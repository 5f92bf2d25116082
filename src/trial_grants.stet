// Offers a site the trials that are due, and grants them. trials.stet says when one is due.
import server/saved_state
import ./history { TrialKind }
import ./link { Link }
import ./live { Live }
import ./names { Name }
import ./recorder
import ./rejection { Rejection }
import ./state { due_trial }

pub fn due_kinds(site: Name) -> List<TrialKind> {
  TrialKind.all.filter_map(kind => due_trial(site, kind)?.kind)
}

// Returns the target. It may only use ports that don't wait, so the next request to ask finds this
// trial in its gauge. It's saved with the connection's progress, before the reply.
pub fn grant(edit link: Link, kind: TrialKind) -> Size uses Live, saved_state.Store.state {
  claim if succeeds {
    (old link.gauge.trial) is none and any due_trial(site, asked) returned offered {
      site == old link.site
        and asked == kind
        and link.gauge.trial == offered
        and offered?.target == result
    }
  }

  claim if fails { link.gauge.trial == old link.gauge.trial }

  if link.gauge.trial is not none or recorder.is_abandoned(link) { fail Rejection.undue }
  trial = due_trial(link.site, kind) else fail Rejection.undue
  link.begin_trial(trial)
  trial.target
}
