// How a run ends, and what that does to its candidate, its machine and its study's budget.
import ./budget { Effort }
import ./reserve { is_countable, result_uncovers_nobody, stays_covered }
import ./score { Score }
import ./state { Crash, CrashMessage, Outcome, Result, ResultKey, Run, SavedState, Stage, State }

pub fn record_result(edit state: State, run_id: Str, score: Score, saved: SavedState) {
  claim if (old state).is_consistent() { state.is_consistent() }

  // It never lowers `finalists_covered`.
  claim if (old state).runs.row(run_id) is some(ended)
      and is_countable(old state)
      and (old state).withdrawals_agree() {
    stays_covered(old state, state, ended.study)
  }

  run = end_run(edit state, run_id, :scored, :scored)
  key: ResultKey = (run.study, run.level, score, run.number)
  barred = state.candidate(run.study, run.number).withdrawn
  state.results.insert(key, Result { run: run_id, barred })
  if barred { state.barred.insert(key, ()) }
  state.saved_states.insert((run.study, run.number, run.level), saved)
  prove if is_countable(old state) and (old state).withdrawals_agree() {
    stays_covered(old state, state, key.0)
  } by {
    result_uncovers_nobody(old state, state, run_id, key)
  }
}

// The candidate gets no result, and keeps its level, where it's tried again.
pub fn record_crash(edit state: State, run_id: Str, used: Effort, message: CrashMessage) {
  claim if (old state).is_consistent() { state.is_consistent() }
  claim identical(state.results, (old state).results)

  _ = end_run(edit state, run_id, :crashed(Crash { used }), :crashed)
  if not message.is_empty() { state.crash_messages.insert(run_id, message) }
}

// A machine that has gone silent, or been revoked, is taken to have crashed.
pub fn record_lapse(edit state: State, run_id: Str) {
  claim if (old state).is_consistent() { state.is_consistent() }
  claim identical(state.results, (old state).results)

  _ = end_run(edit state, run_id, :lapsed, :crashed)
}

// Returns the run as it has ended.
fn end_run(edit state: State, run_id: Str, outcome: Outcome, stage: Stage) -> Run {
  // No machine is paused, or let off, by another's run.
  claim state.machines.differs_only_at((old state).machines, result.machine)

  var run = state.runs.get(run_id) else panic("the caller found the run")
  if run.outcome is not :running { panic("the caller saw that the run is under way") }
  held = run.claimed()
  run.outcome = outcome
  state.runs.put(run_id, run)

  var study = state.study(run.study)
  study.budget.settle(held, run.spent())
  state.studies.put(run.study, study)

  var candidate = state.candidate(run.study, run.number)
  candidate.stage = stage
  if stage is :crashed {
    candidate.crashes += 1
    candidate.crashed_on = run.machine
  }

  state.candidates.put((run.study, run.number), candidate)

  var machine = state.machine(run.machine)
  machine.crashes_in_a_row = if stage is :crashed { machine.crashes_in_a_row + 1 } else { 0 }
  state.machines.put(run.machine, machine)
  run
}
