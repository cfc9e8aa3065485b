// Which run a machine gets when it asks for work. Promotions are decided here, at each claim and
// from the results so far, which is why no machine waits for a round to end.
part schedule_proofs, schedule_spec

import ./obstacles { in_the_way, keeps_results, obstacles_at, served_before }
import ./reserve {
  candidates_in, has_share_for, full_last_level_has_its_finalists, has_its_finalists, is_countable,
  has_open_place, lowest_open_level_has_entrants, set_aside_at, settled_at, may_start, Reserve,
  reserve_of, start_uncovers_nobody, stays_covered,
}
import ./state {
  Candidate, beats, Level, Number, Place, Promotion, promoted_has_moved_up,
  candidate_has_one_result, entrant_is_accounted_for, Result, ResultKey, results_at, Run, State,
  Study,
}

// A run that could start now.
pub data Job { number: Number, level: Level, kind: JobKind }

// A promotion has the candidate's result at the level below, and that result's place.
pub type JobKind = first_run | promotion(ResultKey, Place) | retry

// Returns the job at the highest level, or none if no candidate has one that may start.
// It passes over the retries whose latest run crashed or lapsed on the `avoided` machine, and skips
// the promotions that have to wait.
pub fn next_job(state: State, study_id: Str, study: Study, avoided: Text?) -> Job? {
  claim if result is some(job) { is_next(state, study_id, study, job, avoided) }
  claim if result is some(job) and state.withdrawals_agree() {
    is_affordable(study, job.level) and may_start(state, study_id, study, job.level)
  }

  claim if result is some(job) and job.kind is :promotion(key, place) { place == state.place(key) }
  claim if result is some(job) and job.kind is :promotion(_, _) and state.withdrawals_agree() {
    not yields_to_first_run(state, study_id, study, job.level)
      and not yields_to_retry(state, study_id, study, job.level)
  }

  // Whatever else is under way, a machine isn't turned away while there's a run that may start,
  // other than a retry that's passed over or a promotion that yields to one.
  claim every level in 0..study.levels.size {
    if state.withdrawals_agree() and has_work_at(state, study_id, study, level, avoided) {
      result is not none
    }
  }

  // Nor is it given a shorter run, except in place of a promotion that yields to a first run.
  claim every level in 0..study.levels.size {
    if state.withdrawals_agree() and has_turn_at(state, study_id, study, level, avoided) {
      result is some(job) and job.level >= level
    }
  }

  reserve = reserve_of(state, study_id, study)
  first = if reserve.lets_start(study, 0) { first_run(state, study_id) } else { none }
  for level in reverse 0..study.levels.size {
    // None of the levels that were tried first had a run to give.
    invariant every higher in level..study.levels.size {
      if state.withdrawals_agree() { not has_turn_at(state, study_id, study, higher, avoided) }
    }

    if not reserve.lets_start(study, level) { continue }
    if retry(state, study_id, study, level, avoided) is some(job) { return job }
    if level == 0 { return first }
    must_wait = waits_for_retry(state, study_id, study, level, reserve)
      or waits_for_first_run(state, study_id, study, level, first)
    if not must_wait and promotion(state, study_id, study, level) is some(job) { return job }
  }

  none
}

// ## Retries

// Retries come first at their level, or a crash could lose a candidate its turn at the budget.
fn retry(state: State, study_id: Str, study: Study, level: Level, avoided: Text?) -> Job? {
  claim if has_retry(state, study_id, study, level, avoided) { result is not none }
  claim if result is some(job) {
    job.level == level
      and job.kind is :retry
      and is_next_retry(state, study_id, study, level, job.number, avoided)
  }

  // The first row usually settles it, so more are read only if all so far were passed over.
  var count = 1
  loop {
    fewest = least_crashed(state, study_id, level, count)
    for at, (key, candidate) in fewest {
      invariant every i in 0..at { avoided is not none and fewest[i].1.crashed_on == avoided }

      if not study.may_retry(candidate) { return none }
      if avoided is none or candidate.crashed_on != avoided {
        return Job { number: key.1, level, kind: :retry }
      }
    }

    if fewest.size < count { return none }
    count *= 8
  }
}

// Up to `count` of the candidates that a crash has left at this level, fewest crashes first.
fn least_crashed(
  state: State,
  study_id: Str,
  level: Level,
  count: Int,
) -> List<((Text, Number), Candidate)> {
  claim every i in 0..result.size {
    state.candidates.row((study_id, result[i].0.1)) == result[i].1
      and result[i].1.stage is :crashed
      and result[i].1.level == level
      and not result[i].1.withdrawn
  }

  claim every other: Number {
    if crashes_at(state, study_id, level, other, none) is some(crashes) {
      every i in 0..result.size {
        result[i].1.crashes <= crashes or any j in 0..i { result[j].0.1 == other }
      }
    }
  }

  claim every other: Number {
    if result.size < count and crashes_at(state, study_id, level, other, none) is not none {
      any i in 0..result.size { result[i].0.1 == other }
    }
  }

  rows = state.candidates.all_by(it => it.crashed).under((study_id, level)).limit(count).to_list()
  prove every i in 0..rows.size { rows.map(row => row.0)[i] == rows[i].0 }
  prove every i in 0..rows.size { state.candidates.row(rows[i].0) == rows[i].1 }
  prove every i in 0..rows.size { rows[i].1.stage is :crashed and not rows[i].1.withdrawn }
  prove every i in 0..rows.size { rows[i].0.0 == study_id and rows[i].1.level == level }
  rows
}

// ## First runs

fn first_run(state: State, study_id: Str) -> Job? {
  claim if has_untried(state, study_id) { result is not none }
  claim if result is some(job) {
    job.level == 0 and job.kind is :first_run and is_next_untried(state, study_id, job.number)
  }

  untried = state.candidates.all_with_key(it => it.untried, study_id).limit(1).keys()
  (_, number) = try untried.first()
  Job { number, level: 0, kind: :first_run }
}

// ## Promotions

// If the best of those who could leave the level below isn't in its top share, none of them is.
fn promotion(state: State, study_id: Str, study: Study, level: Level) -> Job? {
  require level > 0
  claim if has_leader(state, study_id, study, level - 1) { result is not none }
  claim if result is some(job) {
    job.level == level
      and job.kind is :promotion(key, place)
      and key.0 == study_id
      and key.1 + 1 == level
      and key.3 == job.number
      and place == state.place(key)
      and is_next_leader(state, study, key)
  }

  best = state.results.all_with_key(it => it.promotable, (study_id, level - 1)).limit(1).keys()
  key = try best.first()
  prove key.0 == study_id and key.1 == level - 1 and is_promotable(state, key)
  prove every other: ResultKey {
    if other.0 == key.0 and other.1 == key.1 and is_promotable(state, other) {
      not beats(other, key)
    }
  }

  prove every other: ResultKey {
    if other.0 == key.0 and other.1 == key.1 and is_leader(state, study, other) {
      is_leader(state, study, key)
    }
  } by {
    no_worse_is_a_leader(state, study, key, other)
  }

  place = state.place(key)
  prove study.is_in_top_share(place) == is_leader(state, study, key)
  if not study.is_in_top_share(place) { return none }
  Job { number: key.3, level, kind: :promotion(key, place) }
}

// ## Why a promotion into a level may have to wait

// A retry that's passed over keeps its open place, and so the budget that's kept for that. The
// claims call this `yields_to_retry`.
fn waits_for_retry(
  state: State,
  study_id: Str,
  study: Study,
  level: Level,
  reserve: Reserve,
) -> Bool {
  reserve.plan.open_places[level] > 0 and can_retry_anyone(state, study_id, study, level)
}

// If the candidate with the fewest crashes is set aside, they all are.
fn can_retry_anyone(state: State, study_id: Str, study: Study, level: Level) -> Bool {
  claim result == has_retry(state, study_id, study, level, none)

  fewest = least_crashed(state, study_id, level, 1)
  fewest.first() is some((_, candidate)) and study.may_retry(candidate)
}

// Settings that come from worst to best each lead on arrival, and would all be promoted. `first` is
// the first run that may start, if there is one. The claims call this `yields_to_first_run`.
fn waits_for_first_run(
  state: State,
  study_id: Str,
  study: Study,
  level: Level,
  first: Job?,
) -> Bool {
  first is not none and has_promoted_its_share(state, study_id, study, level - 1)
}

fn has_promoted_its_share(state: State, study_id: Str, study: Study, level: Level) -> Bool {
  claim result == is_share_used_up(state, study_id, study, level)

  rows = state.results.all_with_key(it => it.promoted, (study_id, level))
  prove every key: ResultKey {
    rows.plan.rows.has(key) == promoted_at(state, study_id, level).has(key)
  }

  prove rows.plan.rows.size() == promoted_at(state, study_id, level).size()
  rows.count() >= study.top_share(state.count_results(study_id, level))
}

// ## Starting a run

// The index is in order of machine, so if it has another's run, the first or the last is one.
fn is_another_at_work(state: State, study_id: Str, machine: Str) -> Bool {
  claim result == has_other_run_under_way(state, study_id, machine)

  first = run_at_end(state, study_id, :first) else return false
  last = run_at_end(state, study_id, :last) else return false
  state.runs.get(first)?.machine != machine or state.runs.get(last)?.machine != machine
}

type End = first | last

// The study's run under way whose machine's id comes first, or last.
fn run_at_end(state: State, study_id: Str, end: End) -> Text? {
  claim if result is some(id) { is_under_way(state, study_id, id) }
  claim every id: Text {
    if is_under_way(state, study_id, id) and state.runs.row(id) is some(run) {
      result is some(found)
        and state.runs.row(found) is some(own)
        and if end is :first { own.machine <= run.machine } else { own.machine >= run.machine }
    }
  }

  rows = state.runs.all_by(it => it.under_way).under(study_id)
  ids = if end is :first { rows.limit(1).keys() } else { rows.reversed().limit(1).keys() }
  prove every i in 0..ids.size { is_under_way(state, study_id, ids[i]) }
  prove every id: Text {
    if is_under_way(state, study_id, id) { ids.size == 1 }
  }

  try ids.first()
}

// Gives the machine the study's next job, and holds its effort.
pub fn start_run(edit state: State, run_id: Str, study_id: Str, machine: Str, now: Moment) -> Run? {
  claim if (old state).withdrawals_agree() {
    (result is not none) == has_work(old state, study_id, machine)
  }

  claim if (old state).is_consistent() { state.is_consistent() }

  // It never lowers `finalists_covered`.
  claim if result is not none and is_countable(old state) and (old state).withdrawals_agree() {
    stays_covered(old state, state, study_id)
  }

  // Whatever kind of run it is, a withdrawn candidate doesn't get it.
  claim if (old state).withdrawals_agree() and result is some(run) {
    (old state).candidates.row((study_id, run.number))?.withdrawn == false
  }

  // While another is at work, a machine isn't given back a candidate that it has just crashed.
  claim if (old state).is_consistent()
      and result is some(run)
      and has_other_run_under_way(old state, study_id, machine) {
    (old state).candidates.row((study_id, run.number)) is some(given)
      and not (given.stage is :crashed and given.crashed_on == machine)
  }

  var study = state.study(study_id)
  avoided: Text? = if is_another_at_work(state, study_id, machine) { machine } else { none }
  Job { number, level, kind } = try next_job(state, study_id, study, avoided)
  effort = study.cost(level)
  study.budget.hold(effort)
  state.studies.put(study_id, study)

  var candidate = state.candidate(study_id, number)
  prove if (old state).is_consistent() {
    match kind {
      :first_run => candidate.stage is :untried and candidate.level == 0
      :retry => candidate.stage is :crashed and candidate.level == level
      :promotion(_, _) => candidate.stage is :scored and candidate.level + 1 == level
    }
  }

  prove if (old state).is_consistent() { not candidate.withdrawn }
  if kind is :promotion(key, place) {
    _ = state.results.update(key, result => { result.promotion = Promotion { place, at: now } })
    candidate.level = level
    candidate.crashes = 0
  }

  candidate.stage = :running
  candidate.crashed_on = none
  state.candidates.put((study_id, number), candidate)

  run = Run {
    study: study_id,
    number,
    level,
    machine,
    effort,
    started: now,
    deadline: study.deadline_from(now),
    outcome: :running,
  }

  state.runs.insert(run_id, run)
  prove keeps_results(old state, state)
  prove if (old state).is_consistent() { state.is_consistent() }
  prove if is_countable(old state) and (old state).withdrawals_agree() {
    stays_covered(old state, state, study_id)
  } by {
    start_uncovers_nobody(old state, state, run_id, run, (old state).study(study_id), study)
  }

  run
}
