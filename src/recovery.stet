// The service's own outage isn't a crash, so its start gives the runs under way a new lease.
import server/rules
import ./state { Run, database, State }

// There may be more runs under way than one change can save.
const runs_per_change = 1_000

// This has to finish before any run can lapse, or any request is answered.
pub fn renew_leases() {
  under_way = runs_under_way(database.state())
  for ids in under_way.chunks(runs_per_change) {
    database.change(rules.no_caller(), (state, tx) => {
      tx.allow_when_full()  // or a service that's short of room couldn't start
      state.mark_recovery()
      for id in ids { renew(edit state, id, tx.now) }
    })
  }
}

fn runs_under_way(state: State) -> List<Text> {
  claim every id: Text {
    if state.runs.row(id) is some(run) and run.outcome is :running { result.has(id) }
  }

  state.runs.all_by(it => it.under_way).keys()
}

fn renew(edit state: State, id: Str, now: Moment) {
  // Whatever its deadline was, a machine that has its key keeps its run for a whole lease.
  claim if (old state).runs.row(id) is some(run)
      and run.outcome is :running
      and state.machines.row(run.machine) is some(machine)
      and machine.key_hash is not none {
    state.studies.row(run.study) is some(study)
      and state.runs.row(id)
        == Run { ..run, deadline: now + Duration.from_seconds(study.lease_seconds) }
  }

  var run = state.runs.get(id) else panic("runs aren't removed")
  if run.outcome is not :running or state.machine(run.machine).is_revoked() { return }
  run.deadline = state.study(run.study).deadline_from(now)
  state.runs.put(id, run)
}
