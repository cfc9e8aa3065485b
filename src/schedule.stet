// Which run a machine gets when it asks for work.
import ./state { Level, Number, Run, State, Study }

// A run that could start now.
pub data Job { number: Number, level: Level }

// Returns none if no candidate has a run that the budget covers.
pub fn next_job(state: State, study_id: Str, study: Study) -> Job? {
  if not study.budget.covers(study.cost(0)) { return none }
  untried = state.candidates.all_with_key(it => it.untried, study_id).limit(1).keys()
  (_, number) = try untried.first()
  Job { number, level: 0 }
}

// Gives the machine the study's next job, and holds its effort.
pub fn start_run(edit state: State, run_id: Str, study_id: Str, machine: Str, now: Moment) -> Run? {
  var study = state.study(study_id)
  job = try next_job(state, study_id, study)
  Job { number, level } = job
  effort = study.cost(level)
  study.budget.hold(effort)
  state.studies.put(study_id, study)

  var candidate = state.candidate(study_id, number)
  candidate.stage = :running
  state.candidates.put((study_id, number), candidate)

  run = Run { study: study_id, number, level, machine, effort, started: now, outcome: :running }
  state.runs.insert(run_id, run)
  run
}
