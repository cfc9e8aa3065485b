// The terms of the claims about finalists, in the words of README.md. They read the rows
// themselves, and use none of the code's indexes or helpers, so that a slip can't change both.
part of reserve

// ## What the rows add up to

spec fn under_way_at(state: State, study_id: Str, level: Int) -> SpecMap<Text, Run> {
  state.runs.contents()
    .filter((_, run) => run.study == study_id and run.level == level and run.outcome is :running)
}

pub spec fn set_aside_at(
  state: State,
  study_id: Str,
  max_crashes: Int,
  level: Int,
) -> SpecMap<(Text, Number), Candidate> {
  state.candidates.contents().filter((key, candidate) => {
    key.0 == study_id
      and candidate.level == level
      and if candidate.withdrawn {
        candidate.stage is :untried | :crashed
      } else {
        candidate.stage is :crashed and candidate.crashes >= max_crashes
      }
  })
}

// Those that are set aside for their crashes alone.
spec fn crashed_out_at(
  state: State,
  study_id: Str,
  max_crashes: Int,
  level: Int,
) -> SpecMap<(Text, Number), Candidate> {
  state.candidates.contents().filter((key, candidate) => {
    key.0 == study_id
      and candidate.level == level
      and not candidate.withdrawn
      and candidate.stage is :crashed
      and candidate.crashes >= max_crashes
  })
}

pub spec fn candidates_in(state: State, study_id: Str) -> SpecMap<(Text, Number), Candidate> {
  state.candidates.contents().filter((key, _) => key.0 == study_id)
}

// The store counts no further than 1 << 50.
spec fn true_tally(state: State, study_id: Str, study: Study, level: Int) -> Tally {
  total = study.levels.get(level) else 0
  already_had = study.levels.get(level - 1) else 0
  Tally {
    cost: max(total - already_had, 0),
    results: min(results_at(state, study_id, level).size(), 1 << 50),
    under_way: min(under_way_at(state, study_id, level).size(), 1 << 50),
    set_aside: min(set_aside_at(state, study_id, study.max_crashes, level).size(), 1 << 50),
  }
}

spec fn true_census(state: State, study_id: Str, study: Study) -> Census {
  opaque

  claim result.levels.size == study.levels.size
  claim every level in 0..study.levels.size {
    result.levels[level] == true_tally(state, study_id, study, level)
  }

  claim result.candidates == min(candidates_in(state, study_id).size(), 1 << 50)
  claim result.promote_one_in == study.promote_one_in
  claim result.available == study.budget.limit - study.budget.spent - study.budget.claimed
  claim identical(result.state, state) and result.study_id == study_id

  Census {
    levels: range_list(0, study.levels.size)
      .map(level => true_tally(state, study_id, study, level)),
    candidates: min(candidates_in(state, study_id).size(), 1 << 50),
    promote_one_in: study.promote_one_in,
    available: study.budget.limit - study.budget.spent - study.budget.claimed,
    has_withdrawals: withdrawn_in(state, study_id).size() > 0,
    state,
    study_id,
  }
}

// ## The plan for a number of finalists

// How many results a level needs. It's none if the level above has no open place.
spec fn need_at(census: Census, finalists: Int, level: Int) -> Int {
  decreases census.levels.size - level
  claim result >= 0

  if level < 0 or level >= census.levels.size { return 0 }
  if level == census.levels.size - 1 { return max(finalists, 0) }
  (above, need_above) = (census.levels[level + 1], need_at(census, finalists, level + 1))
  if need_above <= above.results + above.under_way { return 0 }
  census.promote_one_in * share_for(census, level, need_above + above.set_aside)
}

// How large a level's top share has to be for `entrants` to be promoted from it.
spec fn share_for(census: Census, level: Int, entrants: Int) -> Int {
  entrants + obstacles_at(census.state, census.study_id, level, entrants)
}

spec fn open_at(census: Census, finalists: Int, level: Int) -> Int {
  tally = census.levels.get(level) else return 0
  max(need_at(census, finalists, level) - tally.results - tally.under_way, 0)
}

// The cost of a run for each open place, from this level up.
spec fn cost_from(census: Census, finalists: Int, level: Int) -> Int {
  decreases census.levels.size - level
  claim result >= 0

  tally = census.levels.get(level) else return 0
  open_at(census, finalists, level) * tally.cost + cost_from(census, finalists, level + 1)
}

spec fn is_within_reach(census: Census, finalists: Int) -> Bool {
  cost_from(census, finalists, 0) <= census.available
    and if open_at(census, finalists, 0) > 0 {
      census.candidates >= need_at(census, finalists, 0) + census.levels[0].set_aside
    }
}

spec fn most_within_reach(census: Census, most: Int) -> Int {
  claim 0 <= result <= max(most, 0)
  claim result == 0 or is_within_reach(census, result)
  claim every more in result + 1..most + 1 { not is_within_reach(census, more) }

  if most <= 0 { return 0 }
  if is_within_reach(census, most) { most } else { most_within_reach(census, most - 1) }
}

spec fn is_true_plan(census: Census, plan: Plan) -> Bool {
  plan.cost == cost_from(census, plan.finalists, 0)
    and plan.open_places.size == census.levels.size
    and every level in 0..census.levels.size {
      plan.open_places[level] == open_at(census, plan.finalists, level)
    }
}

// ## What a study keeps

pub spec fn finalists_covered(state: State, study_id: Str, study: Study) -> Int {
  most_within_reach(true_census(state, study_id, study), study.finalists)
}

// Whether a run at this level may start.
pub spec fn may_start(state: State, study_id: Str, study: Study, level: Int) -> Bool {
  opaque
  census = true_census(state, study_id, study)
  tally = census.levels.get(level) else return false
  covered = finalists_covered(state, study_id, study)
  allowance = if census.levels[census.levels.size - 1].results < covered {
    study.crash_allowance
  } else {
    0
  }

  open_at(census, covered, level) > 0
    or census.available - tally.cost >= cost_from(census, covered, 0) + allowance
}

// The store counts no further than 1 << 50 rows, which no memory could hold.
pub spec fn is_countable(state: State) -> Bool {
  state.runs.contents().size() < 1 << 50
    and state.results.contents().size() < 1 << 50
    and state.candidates.contents().size() < 1 << 50
}

// Whether a change has left the study's `finalists_covered` at least as high as it was.
pub spec fn stays_covered(before: State, after: State, study_id: Str) -> Bool {
  opaque

  before.studies.row(study_id) is some(earlier)
    and after.studies.row(study_id) is some(later)
    and finalists_covered(after, study_id, later) >= finalists_covered(before, study_id, earlier)
}

pub spec fn has_open_place(state: State, study_id: Str, study: Study, level: Int) -> Bool {
  open_at(true_census(state, study_id, study), finalists_covered(state, study_id, study), level) > 0
}

// Whether the last level has `finalists_covered` results or more, and nothing is reserved.
pub spec fn has_its_finalists(state: State, study_id: Str, study: Study) -> Bool {
  covered = finalists_covered(state, study_id, study)
  results_at(state, study_id, study.levels.size - 1).size() >= covered
    and cost_from(true_census(state, study_id, study), covered, 0) == 0
}

// Whether a level's top share has room for `entrants`, and for the obstacles in their way.
pub spec fn has_share_for(
  state: State,
  study_id: Str,
  study: Study,
  level: Int,
  entrants: Int,
) -> Bool {
  results_at(state, study_id, level).size()
    >= study.promote_one_in * (entrants + obstacles_at(state, study_id, level, entrants))
}

// How many candidates have a result at this level, or are set aside there.
pub spec fn settled_at(state: State, study_id: Str, study: Study, level: Int) -> Int {
  results_at(state, study_id, level).size()
    + set_aside_at(state, study_id, study.max_crashes, level).size()
}
