// Lemmas about plans. None of this runs.
part of reserve

// Below a level that has no open place, there are none, and so nothing more to pay for.
proof fn nothing_open_below(census: Census, finalists: Int, level: Int) {
  require 0 <= level < census.levels.size, open_at(census, finalists, level) == 0
  decreases level
  claim every lower in 0..level { open_at(census, finalists, lower) == 0 }
  claim cost_from(census, finalists, 0) == cost_from(census, finalists, level + 1)

  if level > 0 { nothing_open_below(census, finalists, level - 1) }
}

proof fn fewer_need_less(census: Census, fewer: Int, more: Int, level: Int) {
  require fewer <= more, 0 <= level <= census.levels.size
  decreases census.levels.size - level
  claim need_at(census, fewer, level) <= need_at(census, more, level)
  claim cost_from(census, fewer, level) <= cost_from(census, more, level)

  if level < census.levels.size { fewer_need_less(census, fewer, more, level + 1) }
  if census.levels.get(level + 1) is some(above) {
    fewer_meet_fewer(
      census.state,
      census.study_id,
      level,
      need_at(census, fewer, level + 1) + above.set_aside,
      need_at(census, more, level + 1) + above.set_aside,
    )
  }
}

proof fn fewer_are_within_reach(census: Census, fewer: Int, more: Int) {
  require fewer <= more
  claim if is_within_reach(census, more) { is_within_reach(census, fewer) }

  fewer_need_less(census, fewer, more, 0)
}

proof fn no_finalists_need_nothing(census: Census) {
  claim every level in 0..census.levels.size { open_at(census, 0, level) == 0 }
  claim cost_from(census, 0, 0) == 0

  if census.levels.size > 0 { nothing_open_below(census, 0, census.levels.size - 1) }
}

// The budget covers a run for any open place of a plan that's within reach.
proof fn open_place_is_paid_for(census: Census, finalists: Int, level: Int) {
  require 0 <= level < census.levels.size
  claim if open_at(census, finalists, level) > 0 {
    census.levels[level].cost <= cost_from(census, finalists, 0)
  }
}

// ## Starting a run, or recording its result, never lowers `finalists_covered`

spec fn filled(tally: Tally) -> Int { tally.results + tally.under_way }

// `key` has the candidate that was worked on, and is that of its new result if it has one.
spec fn is_no_emptier(before: Census, after: Census, key: ResultKey) -> Bool {
  after.levels.size == before.levels.size
    and after.promote_one_in == before.promote_one_in
    and after.candidates >= before.candidates
    and (before.study_id == key.0 and after.study_id == key.0)
    and bars_only_its_own(before.state, after.state, key)
    and every level in 0..before.levels.size {
      after.levels[level].cost == before.levels[level].cost
        and filled(after.levels[level]) >= filled(before.levels[level])
        and after.levels[level].set_aside <= before.levels[level].set_aside
    }
}

// What the plan saves, from `level` up, if a run has taken an open place at `at`.
spec fn saving(before: Census, after: Census, finalists: Int, at: Int, level: Int) -> Int {
  was = before.levels.get(at) else return 0
  now = after.levels.get(at) else return 0
  if level <= at and filled(now) > filled(was) and open_at(before, finalists, at) > 0 {
    was.cost
  } else {
    0
  }
}

proof fn fuller_needs_less(
  before: Census,
  after: Census,
  key: ResultKey,
  finalists: Int,
  at: Int,
  level: Int,
) {
  require is_no_emptier(before, after, key), 0 <= level <= before.levels.size
  decreases before.levels.size - level
  claim need_at(after, finalists, level) <= need_at(before, finalists, level)
  claim cost_from(after, finalists, level) + saving(before, after, finalists, at, level)
    <= cost_from(before, finalists, level)

  if level < before.levels.size {
    fuller_needs_less(before, after, key, finalists, at, level + 1)
    if level + 1 < before.levels.size {
      spec fewer = need_at(after, finalists, level + 1) + after.levels[level + 1].set_aside
      spec more = need_at(before, finalists, level + 1) + before.levels[level + 1].set_aside
      fewer_meet_fewer(before.state, before.study_id, level, fewer, more)
      work_adds_no_obstacle(before.state, after.state, key, level, fewer)
    }
  }
}

proof fn fuller_stays_covered(before: Census, after: Census, key: ResultKey, most: Int, at: Int) {
  require is_no_emptier(before, after, key), most >= 0
  require after.available + saving(before, after, most_within_reach(before, most), at, 0)
    >= cost_from(before, most_within_reach(before, most), 0)
  claim most_within_reach(after, most) >= most_within_reach(before, most)

  spec covered = most_within_reach(before, most)
  fuller_needs_less(before, after, key, covered, at, 0)
}

// Only this candidate has changed, and it's running or has a result.
spec fn moves_on(before: State, after: State, study_id: Str, number: Number) -> Bool {
  after.candidates.differs_only_at(before.candidates, (study_id, number))
    and after.candidates.row((study_id, number)) is some(candidate)
    and candidate.stage is :running | :scored
}

proof fn nobody_is_set_aside(
  before: State,
  after: State,
  study_id: Str,
  number: Number,
  max_crashes: Int,
  level: Int,
) {
  require moves_on(before, after, study_id, number)
  claim candidates_in(after, study_id).size() >= candidates_in(before, study_id).size()
  claim set_aside_at(after, study_id, max_crashes, level).size()
    <= set_aside_at(before, study_id, max_crashes, level).size()

  prove every key: (Text, Number) {
    if set_aside_at(after, study_id, max_crashes, level).has(key) {
      set_aside_at(before, study_id, max_crashes, level).has(key)
    }
  }
}

// The run is new, its candidate isn't withdrawn, and no result has come or gone.
pub spec fn is_start(before: State, after: State, id: Text, run: Run) -> Bool {
  before.runs.row(id) is none
    and after.runs.row(id) is some(stored)
    and identical(stored, run)
    and run.outcome is :running
    and after.runs.differs_only_at(before.runs, id)
    and moves_on(before, after, run.study, run.number)
    and after.candidates.row((run.study, run.number))?.withdrawn == false
    and keeps_results(before, after)
    and every key: ResultKey {
      (after.results.row(key) is none) == (before.results.row(key) is none)
    }
}

proof fn start_fills_a_place(before: State, after: State, id: Text, run: Run, level: Int) {
  require is_start(before, after, id, run)
  claim results_at(after, run.study, level).size() == results_at(before, run.study, level).size()
  claim under_way_at(after, run.study, level).size()
    == under_way_at(before, run.study, level).size() + Int(level == run.level)

  prove every key: ResultKey {
    results_at(after, run.study, level).has(key) == results_at(before, run.study, level).has(key)
  }

  spec others = under_way_at(after, run.study, level).without(id)
  prove every other: Text {
    others.has(other) == under_way_at(before, run.study, level).has(other)
  }

  prove others.size() == under_way_at(before, run.study, level).size()
}

// Only the study's budget has changed, and this much less of it is available.
spec fn pays(earlier: Study, later: Study, effort: Int) -> Bool {
  identical(later, Study { ..earlier, budget: later.budget })
    and later.budget.limit - later.budget.spent - later.budget.claimed + effort
      == earlier.budget.limit - earlier.budget.spent - earlier.budget.claimed
}

pub proof fn start_uncovers_nobody(
  before: State,
  after: State,
  id: Text,
  run: Run,
  earlier: Study,
  later: Study,
) {
  require is_start(before, after, id, run), is_countable(before)
  require before.studies.row(run.study) is some(was) and identical(was, earlier)
  require after.studies.row(run.study) is some(now) and identical(now, later)
  require may_start(before, run.study, earlier, run.level)
  require pays(earlier, later, run.effort), reaches_level(earlier.levels, run.level, run.effort)
  claim stays_covered(before, after, run.study)

  spec was = true_census(before, run.study, earlier)
  spec now = true_census(after, run.study, later)
  prove every level in 0..was.levels.size {
    now.levels[level].cost == was.levels[level].cost
      and filled(now.levels[level]) == filled(was.levels[level]) + Int(level == run.level)
      and now.levels[level].set_aside <= was.levels[level].set_aside
  } by {
    start_fills_a_place(before, after, id, run, level)
    nobody_is_set_aside(before, after, run.study, run.number, earlier.max_crashes, level)
  }

  nobody_is_set_aside(before, after, run.study, run.number, earlier.max_crashes, 0)
  spec key: ResultKey = (run.study, run.level, 0, run.number)
  no_finalists_need_nothing(was)
  fuller_stays_covered(was, now, key, earlier.finalists, run.level)
}

// The run was under way, and now has this new result.
pub spec fn is_finish(before: State, after: State, id: Text, key: ResultKey) -> Bool {
  before.runs.row(id) is some(run)
    and (run.study, run.level) == (key.0, key.1)
    and after.runs.differs_only_at(before.runs, id)
    and before.results.row(key) is none
    and after.results.row(key) is not none
    and after.results.differs_only_at(before.results, key)
    and moves_on(before, after, key.0, key.3)
    and bars_only_its_own(before, after, key)
}

proof fn result_keeps_its_place(before: State, after: State, id: Text, key: ResultKey, level: Int) {
  require is_finish(before, after, id, key)
  claim results_at(after, key.0, level).size()
    == results_at(before, key.0, level).size() + Int(level == key.1)
  claim under_way_at(after, key.0, level).size()
    >= under_way_at(before, key.0, level).size() - Int(level == key.1)

  spec earlier = results_at(after, key.0, level).without(key)
  prove every other: ResultKey {
    earlier.has(other) == results_at(before, key.0, level).has(other)
  }

  prove earlier.size() == results_at(before, key.0, level).size()
  spec others = under_way_at(before, key.0, level).without(id)
  prove every other: Text {
    if others.has(other) { under_way_at(after, key.0, level).has(other) }
  }

  prove others.size() <= under_way_at(after, key.0, level).size()
}

pub proof fn result_uncovers_nobody(before: State, after: State, id: Text, key: ResultKey) {
  require is_finish(before, after, id, key), is_countable(before)
  require before.studies.row(key.0) is some(earlier)
    and after.studies.row(key.0) is some(later)
    and pays(earlier, later, 0)
  claim stays_covered(before, after, key.0)

  if before.studies.row(key.0) is some(earlier) and after.studies.row(key.0) is some(later) {
    spec was = true_census(before, key.0, earlier)
    spec now = true_census(after, key.0, later)
    prove every level in 0..was.levels.size {
      now.levels[level].cost == was.levels[level].cost
        and filled(now.levels[level]) >= filled(was.levels[level])
        and now.levels[level].set_aside <= was.levels[level].set_aside
    } by {
      result_keeps_its_place(before, after, id, key, level)
      nobody_is_set_aside(before, after, key.0, key.3, earlier.max_crashes, level)
    }

    nobody_is_set_aside(before, after, key.0, key.3, earlier.max_crashes, 0)
    no_finalists_need_nothing(was)
    prove is_no_emptier(was, now, key)
    fuller_stays_covered(was, now, key, earlier.finalists, 0)
  }
}

// ## What schedule_proofs.stet needs to know of plans

proof fn idle_level_is_empty(state: State, study_id: Str, level: Int) {
  require is_idle(state, study_id)
  claim under_way_at(state, study_id, level).size() == 0

  spec ids = under_way_at(state, study_id, level).keys()
  if ids.size > 0 { prove is_under_way(state, study_id, ids[0]) }
}

pub proof fn full_last_level_has_its_finalists(state: State, study_id: Str, study: Study) {
  require is_idle(state, study_id),
    not has_open_place(state, study_id, study, study.levels.size - 1)
  claim has_its_finalists(state, study_id, study)

  spec last = study.levels.size - 1
  idle_level_is_empty(state, study_id, last)
  nothing_open_below(
    true_census(state, study_id, study),
    finalists_covered(state, study_id, study),
    last,
  )
}

// More candidates have been let into the lowest open level, or could be, than have settled there.
pub proof fn lowest_open_level_has_entrants(state: State, study_id: Str, study: Study, level: Int) {
  require is_countable(state), is_idle(state, study_id), 0 <= level < study.levels.size
  require has_open_place(state, study_id, study, level),
    level == 0 or not has_open_place(state, study_id, study, level - 1)
  claim may_start(state, study_id, study, level)
  claim if level == 0 {
    candidates_in(state, study_id).size() > settled_at(state, study_id, study, 0)
  } else {
    has_share_for(state, study_id, study, level - 1, settled_at(state, study_id, study, level) + 1)
  }

  spec census = true_census(state, study_id, study)
  no_finalists_need_nothing(census)
  idle_level_is_empty(state, study_id, level - 1)
  if level > 0 {
    spec covered = finalists_covered(state, study_id, study)
    spec entrants = need_at(census, covered, level) + census.levels[level].set_aside
    spec fewer = settled_at(state, study_id, study, level) + 1
    fewer_meet_fewer(state, study_id, level - 1, fewer, entrants)
    prove study.promote_one_in * share_for(census, level - 1, fewer)
      <= study.promote_one_in * share_for(census, level - 1, entrants)
  }
}
