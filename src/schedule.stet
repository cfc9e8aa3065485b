// Which run a machine gets when it asks for work. Promotions are decided here, at each claim and
// from the results so far, which is why no machine waits for a round to end.
import ./state { Level, Number, Place, Promotion, ResultKey, Run, State, Study }

// A run that could start now.
pub data Job { number: Number, level: Level, kind: JobKind }

// A promotion has the candidate's result at the level below, and that result's place.
pub type JobKind = first_run | promotion(ResultKey, Place) | retry

// Returns the job at the highest level, or none if no candidate has one that the budget covers.
pub fn next_job(state: State, study_id: Str, study: Study) -> Job? {
  claim if result is some(job) { study.budget.covers(study.cost(job.level)) }
  claim if result is some(job) and job.kind is :promotion(key, place) {
    is_earned(state, study, key, place)
      and key.0 == study_id
      and key.1 + 1 == job.level
      and key.3 == job.number
  }

  // Whatever else is under way, a machine isn't turned away while there's a candidate to try.
  claim if has_untried(state, study_id) and study.levels[0] <= study.budget.available() {
    result is not none
  }

  for level in reverse 0..study.levels.size {
    invariant level > 0 or not (has_untried(state, study_id) and study.budget.covers(study.cost(0)))

    if not study.budget.covers(study.cost(level)) { continue }
    job = retry(state, study_id, study, level) else newcomer(state, study_id, study, level)
    if job is not none { return job }
  }

  none
}

spec fn has_untried(state: State, study_id: Str) -> Bool {
  any number: Number { state.candidates.row((study_id, number))?.stage == :untried }
}

// Whether this result is unpromoted, and has a `place` that's in the top share.
spec fn is_earned(state: State, study: Study, key: ResultKey, place: Place) -> Bool {
  state.results.row(key) is some(result)
    and result.promotion is none
    and place == state.place(key)
    and place.rank * study.promote_one_in <= place.out_of
}

// Retries come before newcomers, or a crash could lose a candidate its turn at the budget.
fn retry(state: State, study_id: Str, study: Study, level: Level) -> Job? {
  fewest = state.candidates.all_by(it => it.crashed).under((study_id, level)).limit(1).to_list()
  ((_, number), candidate) = try fewest.first()
  if study.may_retry(candidate) { Job { number, level, kind: :retry } } else { none }
}

fn newcomer(state: State, study_id: Str, study: Study, level: Level) -> Job? {
  if level == 0 { first_run(state, study_id) } else { promotion(state, study_id, study, level) }
}

fn first_run(state: State, study_id: Str) -> Job? {
  claim if has_untried(state, study_id) { result is not none }
  claim if result is some(job) { job.level == 0 and job.kind is :first_run }

  untried = state.candidates.all_with_key(it => it.untried, study_id).limit(1).keys()
  (_, number) = try untried.first()
  Job { number, level: 0, kind: :first_run }
}

// If the best of those who are still at the level below isn't in its top share, none of them is.
fn promotion(state: State, study_id: Str, study: Study, level: Level) -> Job? {
  require level > 0

  best = state.results.all_with_key(it => it.unpromoted, (study_id, level - 1)).limit(1).keys()
  key = try best.first()
  place = state.place(key)
  if not study.is_in_top_share(place) { return none }
  Job { number: key.3, level, kind: :promotion(key, place) }
}

// Gives the machine the study's next job, and holds its effort.
pub fn start_run(edit state: State, run_id: Str, study_id: Str, machine: Str, now: Moment) -> Run? {
  var study = state.study(study_id)
  Job { number, level, kind } = try next_job(state, study_id, study)
  effort = study.cost(level)
  study.budget.hold(effort)
  state.studies.put(study_id, study)

  var candidate = state.candidate(study_id, number)
  if kind is :promotion(key, place) {
    _ = state.results.update(key, result => { result.promotion = Promotion { place, at: now } })
    candidate.level = level
    candidate.crashes = 0
  }

  candidate.stage = :running
  state.candidates.put((study_id, number), candidate)

  run = Run {
    study: study_id,
    number,
    level,
    machine,
    effort,
    started: now,
    deadline: study.deadline_from(now),
    outcome: :running,
  }

  state.runs.insert(run_id, run)
  run
}
