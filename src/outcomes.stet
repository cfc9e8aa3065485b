// How a run ends, and what that does to its candidate, its machine and its study's budget. Its
// machine reports a result or a crash, or else one of the two jobs here lapses it.
import server/http
import server/jobs
import server/saved_state { Tx }
import ./budget { Effort }
import ./reserve { is_countable, result_uncovers_nobody, stays_covered }
import ./score { Score }
import ./state {
  Crash, CrashMessage, database, Number, Outcome, Result, result_backs_its_candidate, ResultKey,
  Run, SavedState, State,
}

pub fn record_result(edit state: State, run_id: Str, score: Score, saved: SavedState) {
  claim if (old state).is_consistent() { state.is_consistent() }

  // It never lowers `finalists_covered`.
  claim if (old state).runs.row(run_id) is some(ended)
      and is_countable(old state)
      and (old state).withdrawals_agree() {
    stays_covered(old state, state, ended.study)
  }

  run = end_run(edit state, run_id, :scored)
  key: ResultKey = (run.study, run.level, score, run.number)
  state.results.insert(key, Result { run: run_id })
  if state.candidate(run.study, run.number).withdrawn { state.bar(key) }
  state.saved_states.insert((run.study, run.number, run.level), saved)

  // The prover can do without this step, but only by a long search.
  prove if (old state).is_consistent() { state.is_consistent() } by {
    result_backs_its_candidate(old state, state, run_id, key)
  }

  prove if is_countable(old state) and (old state).withdrawals_agree() {
    stays_covered(old state, state, key.0)
  } by {
    result_uncovers_nobody(old state, state, run_id, key)
  }
}

// The candidate gets no result, and keeps its level, where it's tried again.
pub fn record_crash(edit state: State, run_id: Str, used: Effort, message: CrashMessage) {
  claim if (old state).is_consistent() { state.is_consistent() }
  claim identical(state.results, (old state).results)

  _ = end_run(edit state, run_id, :crashed(Crash { used }))
  if not message.is_empty() { state.crash_messages.insert(run_id, message) }
}

// A machine that has gone silent, or been revoked, is taken to have crashed.
pub fn record_lapse(edit state: State, run_id: Str) {
  claim if (old state).is_consistent() { state.is_consistent() }
  claim identical(state.results, (old state).results)

  _ = end_run(edit state, run_id, :lapsed)
}

// Returns the run as it has ended.
fn end_run(edit state: State, run_id: Str, outcome: Outcome) -> Run {
  require outcome is not :running

  // No machine is paused, or let off, by another's run.
  claim state.machines.differs_only_at((old state).machines, result.machine)

  var run = state.runs.get(run_id) else panic("the caller found the run")
  if run.outcome is not :running { panic("the caller saw that the run is under way") }
  held = run.claimed()
  run.outcome = outcome
  state.runs.put(run_id, run)

  var study = state.study(run.study)
  study.budget.settle(held, run.spent())
  state.studies.put(run.study, study)

  var candidate = state.candidate(run.study, run.number), machine = state.machine(run.machine)
  if outcome is :scored {
    candidate.stage = :scored
    machine.crashes_in_a_row = 0
  } else {
    candidate.stage = :crashed
    candidate.crashes += 1
    candidate.crashed_on = run.machine
    machine.crashes_in_a_row += 1
  }

  state.candidates.put((run.study, run.number), candidate)
  state.machines.put(run.machine, machine)
  run
}

// ## The jobs that lapse runs

pub fn add_jobs(edit router: http.Router<Text>) {
  router.background(
    () => jobs.when_due(database, state => state.runs.times(it => it.deadline), lapse_overdue)
  )

  router.background(
    () => jobs.when_due(
      database,
      state => state.machines.times(it => it.next_lapses),
      lapse_revoked,
    )
  )
}

fn lapse_overdue(edit state: State, edit tx: Tx, id: Str) {
  run = state.runs.get(id) else panic("a run that's due is stored")
  if run.outcome is :running and run.deadline <= tx.now { record_lapse(edit state, id) }
}

// Other writers wait for a change, and a machine may have any number of runs under way.
const lapses_per_change = 500

// Lapses the next batch of a revoked machine's runs.
fn lapse_revoked(edit state: State, edit _tx: Tx, machine_id: Str) {
  claim identical(state.results, (old state).results)
  claim every id: Text {
    if (old state).runs.row(id)?.machine != machine_id {
      identical(state.runs.row(id), (old state).runs.row(id))
    }
  }

  machine = state.machine(machine_id)
  if not machine.is_revoked() { panic("only a revoked machine's runs are due to lapse") }
  under_way = state.runs.all_with_key(it => it.under_way, (machine.study, machine_id))
  ids = under_way.limit(lapses_per_change).keys()
  for id in ids {
    // Each run that has changed is this machine's, has lapsed, and is recorded on its candidate.
    invariant every other: Text {
      identical(state.runs.row(other), (old state).runs.row(other))
        or (state.runs.row(other) is some(run)
          and run.machine == machine_id
          and run.outcome is :lapsed
          and state.candidates.row((run.study, run.number))?.crashed_on == machine_id)
    }

    // No candidate is charged twice, since it has just one run under way.
    invariant if (old state).is_consistent() {
      state.is_consistent() and every key: (Text, Number) {
        identical(state.candidates.row(key), (old state).candidates.row(key))
          or ((old state).candidates.row(key) is some(was)
            and state.candidates.row(key) is some(now)
            and was.stage is :running
            and now.stage is :crashed
            and now.level == was.level
            and now.crashes == was.crashes + 1)
      }
    }

    // Each of those candidates is left to be retried at its run's level.
    invariant every other: Text {
      if (old state).is_consistent()
          and not identical(state.runs.row(other), (old state).runs.row(other))
          and state.runs.row(other) is some(run) {
        state.candidates.row((run.study, run.number)) is some(candidate)
          and candidate.stage is :crashed
          and candidate.level == run.level
      }
    }

    record_lapse(edit state, id)
  }

  // A step that leaves its row's time as it was saves nothing. So if there may be more, the time
  // moves on by a moment, which leaves the next batch due at once.
  next_lapses = if ids.size < lapses_per_change {
    none
  } else {
    machine.next_lapses.map(due => due + 1ms)
  }

  _ = state.machines.update(machine_id, it => { it.next_lapses = next_lapses })
}
