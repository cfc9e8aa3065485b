// What a study keeps of its budget to finish its best candidates. None of this is stored, since it
// changes with every run, and with the study's settings.
part reserve_proofs, reserve_spec

import server/store
import ./budget { Effort }
import ./obstacles {
  bars_only_its_own, clear_study_has_none, count_obstacles, fewer_meet_fewer, keeps_results,
  withdrawn_in, obstacles_at, work_adds_no_obstacle,
}
import ./schedule { is_idle, is_under_way }
import ./state {
  Candidate, Count, Finalists, Level, Number, OneIn, reaches_level, Result, ResultKey, results_at,
  Run, State, Study,
}

// What it still takes to have `finalists` results at the last level. It has a run for each open
// place, and `open_places` counts them at each level.
pub data Plan { finalists: Finalists, open_places: List<Int>, cost: Effort }

// `plan` is the largest that's within reach. `allowance` is the study's `crash_allowance` until
// that plan's finalists have their results, and then 0.
pub data Reserve { plan: Plan, allowance: Effort }

// How much a run has to leave available, unless its level has an open place.
pub fn Reserve.kept(self) -> Int { @plan.cost + @allowance }

// The plan is within reach, so the budget covers a run for any of its open places.
pub fn Reserve.lets_start(self, study: Study, level: Level) -> Bool {
  @plan.open_places[level] > 0 or study.cost(level) + @kept() <= study.budget.available()
}

pub fn reserve_of(state: State, study_id: Str, study: Study) -> Reserve {
  claim result.plan.cost <= study.budget.available()
  claim if state.withdrawals_agree() {
    result.plan.finalists == finalists_covered(state, study_id, study)
      and is_true_plan(true_census(state, study_id, study), result.plan)
  }

  claim every level in 0..study.levels.size {
    if state.withdrawals_agree() {
      result.lets_start(study, level) == may_start(state, study_id, study, level)
    }
  }

  spec counted = true_census(state, study_id, study)
  spec covered = finalists_covered(state, study_id, study)
  proof no_finalists_need_nothing(counted)
  prove every level in 0..study.levels.size {
    if open_at(counted, covered, level) > 0 {
      counted.levels[level].cost <= cost_from(counted, covered, 0)
    }
  } by {
    open_place_is_paid_for(counted, covered, level)
  }

  if study.finalists == 0 {
    return Reserve { plan: empty_plan(study.levels.size), allowance: 0 }
  }

  census = census_of(state, study_id, study)
  plan = largest_plan(census, study.finalists)
  finished = census.levels[census.levels.size - 1].results
  Reserve { plan, allowance: if finished < plan.finalists { study.crash_allowance } else { 0 } }
}

// `cost` is that of one run. `set_aside` counts the candidates that will get no result here,
// because they crashed too often or were withdrawn.
data Tally { cost: Effort, results: Size, under_way: Size, set_aside: Size }

// All that a plan depends on. Its obstacles differ with its size, so they're counted from `state`.
type Census {
  levels: List<Tally>,
  candidates: Size,
  promote_one_in: OneIn,
  available: Effort,
  has_withdrawals: Bool,
  state: read State,
  study_id: Str,
}
  claim @has_withdrawals == (withdrawn_in(@state, @study_id).size() > 0)

// Most studies have none, and needn't count them for each plan that's tried.
fn Census.obstacles(self, level: Level, entrants: Int) -> Int {
  claim if @state.withdrawals_agree() {
    result == obstacles_at(@state, @study_id, level, entrants)
  } by {
    if not @has_withdrawals { clear_study_has_none(@state, @study_id, level, entrants) }
  }

  if @has_withdrawals { count_obstacles(@state, @study_id, level, entrants) } else { 0 }
}

// The store makes each of these counts without visiting the rows.
fn census_of(state: State, study_id: Str, study: Study) -> Census {
  claim identical(result, true_census(state, study_id, study))

  Census {
    levels: List.filled_by(study.levels.size, level => tally_of(state, study_id, study, level)),
    candidates: count_candidates(state, study_id),
    promote_one_in: study.promote_one_in,
    available: study.budget.available(),
    has_withdrawals: has_withdrawals(state, study_id),
    state,
    study_id,
  }
}

fn tally_of(state: State, study_id: Str, study: Study, level: Level) -> Tally {
  claim result == true_tally(state, study_id, study, level)

  Tally {
    cost: study.cost(level),
    results: state.count_results(study_id, level),
    under_way: count_under_way(state, study_id, level),
    set_aside: count_set_aside(state, study_id, study.max_crashes, level),
  }
}

fn count_candidates(state: State, study_id: Str) -> Size {
  claim result == min(candidates_in(state, study_id).size(), 1 << 50)

  rows = state.candidates.all().under(study_id)
  prove every key: (Text, Number) {
    rows.plan.rows.has(key) == candidates_in(state, study_id).has(key)
  }

  prove rows.plan.rows.size() == candidates_in(state, study_id).size()
  rows.count()
}

fn has_withdrawals(state: State, study_id: Str) -> Bool {
  claim result == (withdrawn_in(state, study_id).size() > 0)

  rows = state.candidates.all_with_key(it => it.withdrawn, study_id)
  prove every key: (Text, Number) {
    rows.plan.rows.has(key) == withdrawn_in(state, study_id).has(key)
  }

  prove rows.plan.rows.size() == withdrawn_in(state, study_id).size()
  rows.count() > 0
}

fn count_under_way(state: State, study_id: Str, level: Level) -> Size {
  claim result == min(under_way_at(state, study_id, level).size(), 1 << 50)

  rows = state.runs.all_with_key(it => it.under_way_at, (study_id, level))
  prove every id: Text {
    rows.plan.rows.has(id) == under_way_at(state, study_id, level).has(id)
  }

  prove rows.plan.rows.size() == under_way_at(state, study_id, level).size()
  rows.count()
}

fn count_set_aside(state: State, study_id: Str, max_crashes: Int, level: Level) -> Count {
  claim result == set_aside_at(state, study_id, max_crashes, level).size()

  dropped = state.candidates.all_with_key(it => it.dropped, (study_id, level))
  spec rows = dropped.plan.rows
  spec others = crashed_out_at(state, study_id, max_crashes, level)
  spec both = set_aside_at(state, study_id, max_crashes, level)
  prove every key: (Text, Number) { not (rows.has(key) and others.has(key)) }
  prove every key: (Text, Number) { rows.union(others).has(key) == both.has(key) }
  prove rows.union(others).size() == both.size()
  prove rows.size() + others.size() == both.size()
  dropped.count() + count_crashed_out(state, study_id, max_crashes, level)
}

// A proof can follow the store's count of one index key, but not of a range. So this takes a step
// for each different number of crashes. There's just one, unless `max_crashes` has been lowered.
fn count_crashed_out(state: State, study_id: Str, max_crashes: Int, level: Level) -> Count {
  claim result == crashed_out_at(state, study_id, max_crashes, level).size()

  var count: Count = 0, least = max_crashes
  loop {
    invariant count + crashed_out_at(state, study_id, least, level).size()
      == crashed_out_at(state, study_id, max_crashes, level).size()

    spec rest = crashed_out_at(state, study_id, least, level)
    crashes = fewest_crashes(state, study_id, least, level) else {
      prove rest.size() == 0
      return count
    }

    rows = state.candidates.all_with_key(it => it.crashed, (study_id, level, crashes))
    least = crashes + 1
    spec same = rows.plan.rows
    spec more = crashed_out_at(state, study_id, least, level)
    prove every key: (Text, Number) { same.has(key) == (rest.get(key)?.crashes == crashes) }
    prove every key: (Text, Number) { not (same.has(key) and more.has(key)) }
    prove every key: (Text, Number) { same.union(more).has(key) == rest.has(key) }
    prove same.union(more).size() == rest.size()
    prove same.size() + more.size() == rest.size()
    count += rows.count()
  }
}

// The fewest crashes, from `least` up, with which any candidate is left at this level.
fn fewest_crashes(state: State, study_id: Str, least: Int, level: Level) -> Int? {
  claim if result is some(fewest) { fewest >= least }
  claim every key: (Text, Number) {
    if crashed_out_at(state, study_id, least, level).get(key) is some(candidate) {
      result is some(fewest) and fewest <= candidate.crashes
    }
  }

  first: (Text, Level, Int) = (study_id, level, least)
  start: store.Prefix<(Text, Level, Int)> = first
  prove every other: (Text, Level, Int) {
    if other.0 == first.0 and other.1 == first.1 { start.follows(other) == (other.2 < least) }
  } by {
    prove start.follows(other) == (other.2 < least)
  }

  keys =
    state.candidates.all_by(it => it.crashed).under((study_id, level)).from(start).limit(1).keys()
  prove every i in 0..keys.size {
    state.candidates.row(keys[i]) is some(it) and it.stage is :crashed and not it.withdrawn
  }

  prove every i in 0..keys.size {
    keys[i].0 == study_id and state.candidates.row(keys[i]) is some(it) and it.level == level
  }

  prove every i in 0..keys.size {
    state.candidates.row(keys[i]) is some(it) and it.crashes >= least
  }

  prove every key: (Text, Number) {
    if crashed_out_at(state, study_id, least, level).has(key) { keys.size == 1 }
  }

  (_, number) = try keys.first()
  state.candidate(study_id, number).crashes
}

fn empty_plan(levels: Size) -> Plan {
  Plan { finalists: 0, open_places: List.filled(levels, 0), cost: 0 }
}

// If a plan is within reach, so is every smaller one, so the search can halve its range each time.
fn largest_plan(census: Census, most: Finalists) -> Plan {
  claim result.cost <= census.available
  claim if census.state.withdrawals_agree() {
    result.finalists == most_within_reach(census, most)
      and is_true_plan(census, result)
      and is_within_reach(census, result.finalists)
  }

  spec agrees = census.state.withdrawals_agree()
  proof no_finalists_need_nothing(census)
  var best = empty_plan(census.levels.size), too_many: Int = most + 1
  while best.finalists + 1 < too_many {
    invariant best.finalists < too_many <= most + 1 and best.cost <= census.available

    // `best` is within reach.
    invariant if agrees {
      is_true_plan(census, best) and is_within_reach(census, best.finalists)
    }

    // `too_many` isn't, or is more than were asked for.
    invariant if agrees {
      too_many == most + 1 or not is_within_reach(census, too_many)
    }

    middle = (best.finalists + too_many) / 2
    match plan_for(census, middle) {
      some(plan) => best = plan
      none => too_many = middle
    }
  }

  spec covered = most_within_reach(census, most)
  prove if agrees and covered >= too_many { false } by {
    fewer_are_within_reach(census, too_many, covered)
  }

  best
}

// Returns none unless the plan is within reach. It gives up at the first level that the budget
// can't cover, since the need could otherwise grow a millionfold at each of 32 levels.
fn plan_for(census: Census, finalists: Finalists) -> Plan? {
  claim if result is some(plan) {
    plan.finalists == finalists and plan.cost <= census.available
  }

  claim if census.state.withdrawals_agree() {
    (result is not none) == is_within_reach(census, finalists)
  }

  claim if census.state.withdrawals_agree() and result is some(plan) { is_true_plan(census, plan) }

  spec agrees = census.state.withdrawals_agree()
  var open_places = List.filled(census.levels.size, 0), cost: Effort = 0, need = i128(finalists)
  for level, tally in reverse census.levels {
    invariant if agrees { cost == cost_from(census, finalists, level) }
    invariant if agrees and level > 0 { need == need_at(census, finalists, level - 1) }
    invariant if agrees and level == 0 { is_within_reach(census, finalists) }
    invariant every higher in level..census.levels.size {
      if agrees { open_places[higher] == open_at(census, finalists, higher) }
    }

    open = need - tally.results - tally.under_way
    if open <= 0 {
      prove if agrees {
        cost == cost_from(census, finalists, 0)
          and every lower in 0..level { open_at(census, finalists, lower) == 0 }
      } by {
        nothing_open_below(census, finalists, level)
      }

      break
    }

    if open * tally.cost > census.available - cost { return none }
    open_places[level] = Int(open)
    cost += Int(open * tally.cost)

    entrants = need + tally.set_aside
    if level > 0 {
      need = (entrants + census.obstacles(level - 1, Int(entrants))) * census.promote_one_in
    } else if entrants > census.candidates {
      return none
    }
  }

  Plan { finalists, open_places, cost }
}
