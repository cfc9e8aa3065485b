// The terms of the scheduler's claims. They read the rows themselves, and use none of the indexes
// or helpers that the scheduler does, so that a slip in one of those can't change both.
part of schedule

// Whether some run may start now, other than a retry that this machine must pass over, or a
// promotion that yields to one.
pub spec fn has_work(state: State, study_id: Str, machine: Text) -> Bool {
  avoided: Text? = if has_other_run_under_way(state, study_id, machine) { machine } else { none }
  state.studies.row(study_id) is some(study)
    and any level in 0..study.levels.size { has_work_at(state, study_id, study, level, avoided) }
}

pub spec fn has_other_run_under_way(state: State, study_id: Str, machine: Str) -> Bool {
  any id: Text {
    state.runs.row(id) is some(run)
      and run.study == study_id
      and run.machine != machine
      and run.outcome is :running
  }
}

pub spec fn is_under_way(state: State, study_id: Str, id: Text) -> Bool {
  state.runs.row(id) is some(run) and run.study == study_id and run.outcome is :running
}

pub spec fn is_idle(state: State, study_id: Str) -> Bool {
  every id: Text { not is_under_way(state, study_id, id) }
}

spec fn has_work_at(state: State, study_id: Str, study: Study, level: Int, avoided: Text?) -> Bool {
  has_newcomer = if level == 0 {
    has_untried(state, study_id)
  } else {
    has_leader(state, study_id, study, level - 1)
      and not yields_to_retry(state, study_id, study, level)
  }

  may_start(state, study_id, study, level)
    and (has_newcomer or has_retry(state, study_id, study, level, avoided))
}

// Whether a level has work that comes before any at the levels below.
spec fn has_turn_at(state: State, study_id: Str, study: Study, level: Int, avoided: Text?) -> Bool {
  has_work_at(state, study_id, study, level, avoided)
    and (has_retry(state, study_id, study, level, avoided)
      or not yields_to_first_run(state, study_id, study, level))
}

spec fn is_affordable(study: Study, level: Int) -> Bool {
  total = study.levels.get(level) else return false
  already_had = if level == 0 { 0 } else { study.levels[level - 1] }
  study.budget.spent + study.budget.claimed + total - already_had <= study.budget.limit
}

// Whether it's this job's turn, among those at its level.
spec fn is_next(state: State, study_id: Str, study: Study, job: Job, avoided: Text?) -> Bool {
  match job.kind {
    :retry => is_next_retry(state, study_id, study, job.level, job.number, avoided)
    :first_run => job.level == 0
      and is_next_untried(state, study_id, job.number)
      and not has_retry(state, study_id, study, job.level, avoided)
    :promotion(key, _) => key.0 == study_id
      and key.1 + 1 == job.level
      and key.3 == job.number
      and is_next_leader(state, study, key)
      and not has_retry(state, study_id, study, job.level, avoided)
  }
}

// ## First runs

spec fn is_untried(state: State, study_id: Str, number: Number) -> Bool {
  state.candidates.row((study_id, number)) is some(it) and it.stage is :untried and not it.withdrawn
}

spec fn has_untried(state: State, study_id: Str) -> Bool {
  any number: Number { is_untried(state, study_id, number) }
}

spec fn is_next_untried(state: State, study_id: Str, number: Number) -> Bool {
  is_untried(state, study_id, number) and every other: Number {
    if is_untried(state, study_id, other) { number <= other }
  }
}

// ## Retries

// How often a candidate has crashed at this level, or none unless a crash has left it there. It's
// also none if it's withdrawn, or that crash was on the `avoided` machine.
spec fn crashes_at(
  state: State,
  study_id: Str,
  level: Int,
  number: Number,
  avoided: Text?,
) -> Int? {
  candidate = try state.candidates.row((study_id, number))
  if candidate.withdrawn { return none }
  if avoided is some(machine) and candidate.crashed_on == machine { return none }
  if candidate.stage is :crashed and candidate.level == level { candidate.crashes } else { none }
}

spec fn has_retry(state: State, study_id: Str, study: Study, level: Int, avoided: Text?) -> Bool {
  any number: Number {
    crashes_at(state, study_id, level, number, avoided) is some(crashes)
      and crashes < study.max_crashes
  }
}

// The fewest crashes come first.
spec fn is_next_retry(
  state: State,
  study_id: Str,
  study: Study,
  level: Int,
  number: Number,
  avoided: Text?,
) -> Bool {
  own = crashes_at(state, study_id, level, number, avoided) else return false
  own < study.max_crashes and every other: Number {
    if crashes_at(state, study_id, level, other, avoided) is some(crashes) { own <= crashes }
  }
}

// ## Promotions

spec fn is_promotable(state: State, key: ResultKey) -> Bool {
  state.results.row(key) is some(result) and result.promotion is none and not result.barred
}

// Whether this result is in its level's top share, is yet to be promoted, and isn't barred.
spec fn is_leader(state: State, study: Study, key: ResultKey) -> Bool {
  rank = state.betters(key).size() + 1
  is_promotable(state, key)
    and rank * study.promote_one_in <= min(state.rivals(key).size(), 1 << 50)
}

spec fn has_leader(state: State, study_id: Str, study: Study, level: Int) -> Bool {
  any key: ResultKey {
    key.0 == study_id and key.1 == level and is_leader(state, study, key)
  }
}

// Nobody is promoted ahead of a better result that could be.
spec fn is_next_leader(state: State, study: Study, key: ResultKey) -> Bool {
  is_leader(state, study, key) and every other: ResultKey {
    if other.0 == key.0 and other.1 == key.1 and is_promotable(state, other) {
      not beats(other, key)
    }
  }
}

spec fn promoted_at(state: State, study_id: Str, level: Int) -> SpecMap<ResultKey, Result> {
  results_at(state, study_id, level).filter((_, result) => result.promotion is not none)
}

// Whether a level has already promoted as many as its top share holds.
spec fn is_share_used_up(state: State, study_id: Str, study: Study, level: Int) -> Bool {
  results = min(results_at(state, study_id, level).size(), 1 << 50)
  promoted_at(state, study_id, level).size() >= results / study.promote_one_in
}

// Whether promotions into this level have to wait for the first runs.
spec fn yields_to_first_run(state: State, study_id: Str, study: Study, level: Int) -> Bool {
  level > 0
    and has_untried(state, study_id)
    and may_start(state, study_id, study, 0)
    and is_share_used_up(state, study_id, study, level - 1)
}

// Whether promotions into this level have to wait, because a retry there may fill an open place.
spec fn yields_to_retry(state: State, study_id: Str, study: Study, level: Int) -> Bool {
  has_open_place(state, study_id, study, level) and has_retry(state, study_id, study, level, none)
}
