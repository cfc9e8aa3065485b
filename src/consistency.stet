// How candidates, runs and results agree with each other. The scheduler goes by a candidate's row,
// so the rules on promotions and retries depend on that row's being right. `State.rules` proves
// that every change keeps all this true. None of it runs.
part of state

type Candidates = store.Table<(Text, Number), Candidate, store.InMemory, CandidateIndexes>
type Runs = store.Table<Text, Run, store.InMemory, RunIndexes>
type Results = store.Table<ResultKey, Result, store.InMemory, ResultIndexes>

pub spec fn State.is_consistent(self) -> Bool {
  opaque

  runs_fit_candidates(@runs, @candidates)
    and results_fit_candidates(@results, @candidates)
    and stages_are_backed(@candidates, @runs, @results)
    and runs_one_at_a_time(@runs)
    and one_result_per_level(@results)
    and scored_runs_have_results(@runs, @results)
    and barred_are_listed(@results, @barred)
}

pub proof fn new_state_is_consistent() { claim State {}.is_consistent() }

// Only a promoted candidate has a longer run, however old the run is.
pub proof fn longer_run_was_earned(state: State, run_id: Text) {
  require state.is_consistent()

  claim if state.runs.row(run_id) is some(run) and run.level > 0 {
    any score: Score {
      state.results.row((run.study, run.level - 1, score, run.number)) is some(result)
        and result.promotion is not none
    }
  }
}

// A candidate runs at a level again only if its other runs there crashed or lapsed.
pub proof fn no_level_is_run_twice(state: State, id: Text, other_id: Text) {
  require state.is_consistent(), id != other_id

  claim if state.runs.row(id) is some(run)
      and state.runs.row(other_id) is some(other)
      and (run.study, run.number, run.level) == (other.study, other.number, other.level) {
    run.outcome is :crashed(_) | :lapsed or other.outcome is :crashed(_) | :lapsed
  }
}

pub proof fn promoted_has_moved_up(state: State, key: ResultKey) {
  require state.is_consistent(), state.results.row(key) is some(it) and it.promotion is not none

  claim state.candidates.row((key.0, key.3)) is some(candidate)
    and candidate.level > key.1
    and candidate.stage is not :untried
}

pub proof fn candidate_has_one_result(state: State, key: ResultKey, other: ResultKey) {
  require state.is_consistent(),
    state.results.row(key) is not none,
    state.results.row(other) is not none

  claim if (key.0, key.1, key.3) == (other.0, other.1, other.3) { key == other }
}

// A candidate that has come to a level has a result there, is yet to get one there, or is running.
pub proof fn entrant_is_accounted_for(state: State, study_id: Str, number: Number, level: Int) {
  require state.is_consistent(), level >= 0

  claim if state.candidates.row((study_id, number)) is some(it) and it.level >= level {
    (it.level == level and it.stage is :untried | :crashed)
      or has_result(state.results, study_id, number, level)
      or has_run_under_way(state.runs, study_id, number)
  }
}

// Recording a run's result, at `key`, leaves every candidate with the rows that its stage needs.
pub proof fn result_backs_its_candidate(before: State, after: State, id: Text, key: ResultKey) {
  require before.is_consistent()
  require before.runs.row(id) is some(run) and (run.study, run.number) == (key.0, key.3)
  require after.runs.differs_only_at(before.runs, id)
  require after.results.differs_only_at(before.results, key), after.results.row(key) is not none
  require after.candidates.differs_only_at(before.candidates, (key.0, key.3))
  require before.candidates.row((key.0, key.3))?.level == key.1
  require after.candidates.row((key.0, key.3)) is some(it)
    and it.level == key.1
    and it.stage is :scored
  claim stages_are_backed(after.candidates, after.runs, after.results)
}

// What the scheduler and the plan need of withdrawn candidates. It follows from `is_consistent`,
// and it's true of any data from before there were withdrawals.
pub spec fn State.withdrawals_agree(self) -> Bool {
  opaque

  barred_are_listed(@results, @barred)
    and (every key: ResultKey {
      if @results.row(key) is some(result) {
        result.barred
          == (result.promotion is none and @candidates.row((key.0, key.3))?.withdrawn == true)
      }
    })
    and every id: Text {
      if @runs.row(id) is some(run)
          and run.outcome is :running
          and @candidates.row((run.study, run.number)) is some(candidate)
          and candidate.withdrawn {
        candidate.stage is :running and candidate.level == run.level
      }
    }
}

pub proof fn consistent_withdrawals_agree(state: State) {
  claim if state.is_consistent() { state.withdrawals_agree() }
}

spec fn barred_are_listed(results: Results, barred: store.Table<ResultKey, ()>) -> Bool {
  every key: ResultKey {
    (barred.row(key) is not none) == (results.row(key)?.barred == true)
  }
}

// No run is above its candidate's level, and one that's under way is at it.
spec fn runs_fit_candidates(runs: Runs, candidates: Candidates) -> Bool {
  every id: Text {
    if runs.row(id) is some(run) {
      candidates.row((run.study, run.number)) is some(candidate)
        and run.level <= candidate.level
        and if run.outcome is :running {
          run.level == candidate.level and candidate.stage is :running
        }
    }
  }
}

// A candidate has left just the levels where its result was promoted. Its other result, if it has
// one, is barred exactly if it's withdrawn.
spec fn results_fit_candidates(results: Results, candidates: Candidates) -> Bool {
  every key: ResultKey {
    if results.row(key) is some(result) {
      candidates.row((key.0, key.3)) is some(candidate)
        and if result.promotion is none {
          key.1 == candidate.level
            and candidate.stage is :scored
            and result.barred == candidate.withdrawn
        } else {
          key.1 < candidate.level and not result.barred
        }
    }
  }
}

// No candidate skips a level, or is stranded as running with no run, or as scored with no result.
spec fn stages_are_backed(candidates: Candidates, runs: Runs, results: Results) -> Bool {
  every key: (Text, Number) {
    if candidates.row(key) is some(candidate) {
      (every level in 0..candidate.level { has_result(results, key.0, key.1, level) })
        and (if candidate.stage is :untried { candidate.level == 0 })
        and (if candidate.stage is :running { has_run_under_way(runs, key.0, key.1) })
        and (if candidate.stage is :scored { has_result(results, key.0, key.1, candidate.level) })
    }
  }
}

spec fn has_result(results: Results, study_id: Text, number: Number, level: Level) -> Bool {
  any score: Score { results.row((study_id, level, score, number)) is not none }
}

spec fn has_run_under_way(runs: Runs, study_id: Text, number: Number) -> Bool {
  any id: Text {
    runs.row(id) is some(run)
      and run.study == study_id
      and run.number == number
      and run.outcome is :running
  }
}

spec fn runs_one_at_a_time(runs: Runs) -> Bool {
  every id: Text {
    every other_id: Text {
      if runs.row(id) is some(run)
          and runs.row(other_id) is some(other)
          and run.outcome is :running
          and other.outcome is :running
          and run.study == other.study
          and run.number == other.number {
        id == other_id
      }
    }
  }
}

spec fn one_result_per_level(results: Results) -> Bool {
  every key: ResultKey {
    every other: ResultKey {
      if results.row(key) is not none
          and results.row(other) is not none
          and key.0 == other.0
          and key.1 == other.1
          and key.3 == other.3 {
        key.2 == other.2
      }
    }
  }
}

spec fn scored_runs_have_results(runs: Runs, results: Results) -> Bool {
  every id: Text {
    if runs.row(id) is some(run) and run.outcome is :scored {
      any score: Score {
        results.row((run.study, run.level, score, run.number))?.run == id
      }
    }
  }
}
