// What a study keeps of its budget to finish its best candidates. None of this is stored, since it
// changes with every run, and with the study's settings.
import ./budget { Effort }
import ./state { Finalists, Level, OneIn, State, Study }

// What it still takes to have `finalists` results at the last level. It has a run for each open
// place, and `open_places` counts them at each level.
pub data Plan { finalists: Finalists, open_places: List<Int>, cost: Effort }

// `plan` is the largest that's within reach. `allowance` is the study's `crash_allowance` until
// that plan's finalists have their results, and then 0.
pub data Reserve { plan: Plan, allowance: Effort }

// How much a run has to leave available, unless its level has an open place.
pub fn Reserve.kept(self) -> Int { @plan.cost + @allowance }

// The plan is within reach, so the budget covers a run for any of its open places.
pub fn Reserve.lets_start(self, study: Study, level: Level) -> Bool {
  @plan.open_places[level] > 0 or study.cost(level) + @kept() <= study.budget.available()
}

pub fn reserve_of(state: State, study_id: Str, study: Study) -> Reserve {
  if study.finalists == 0 {
    return Reserve { plan: empty_plan(study.levels.size), allowance: 0 }
  }

  census = census_of(state, study_id, study)
  plan = largest_plan(census, study.finalists)
  finished = census.levels[census.levels.size - 1].results
  Reserve { plan, allowance: if finished < plan.finalists { study.crash_allowance } else { 0 } }
}

// `cost` is that of one run, and `set_aside` counts the candidates that crashed too often here.
data Tally { cost: Effort, results: Size, under_way: Size, set_aside: Size }

// All that a plan depends on.
data Census { levels: List<Tally>, candidates: Size, promote_one_in: OneIn, available: Effort }

// The store makes each of these counts without visiting the rows.
fn census_of(state: State, study_id: Str, study: Study) -> Census {
  Census {
    levels: List.filled_by(study.levels.size, level => tally_of(state, study_id, study, level)),
    candidates: state.candidates.count_under(study_id),
    promote_one_in: study.promote_one_in,
    available: study.budget.available(),
  }
}

fn tally_of(state: State, study_id: Str, study: Study, level: Level) -> Tally {
  crashed = state.candidates.all_by(it => it.crashed).under((study_id, level))
  Tally {
    cost: study.cost(level),
    results: state.results.count_under((study_id, level)),
    under_way: state.runs.count_by(it => it.under_way_at, (study_id, level)),
    set_aside: crashed.from((study_id, level, study.max_crashes)).count(),
  }
}

fn empty_plan(levels: Size) -> Plan {
  Plan { finalists: 0, open_places: List.filled(levels, 0), cost: 0 }
}

// If a plan is within reach, so is every smaller one, so the search can halve its range each time.
fn largest_plan(census: Census, most: Finalists) -> Plan {
  var best = empty_plan(census.levels.size), too_many: Int = most + 1
  while best.finalists + 1 < too_many {
    middle = (best.finalists + too_many) / 2
    match plan_for(census, middle) {
      some(plan) => best = plan
      none => too_many = middle
    }
  }

  best
}

// Returns none unless the plan is within reach. It gives up at the first level that the budget
// can't cover, since the need could otherwise grow a millionfold at each of 32 levels.
fn plan_for(census: Census, finalists: Finalists) -> Plan? {
  var open_places = List.filled(census.levels.size, 0), cost: Effort = 0, need = i128(finalists)
  for level, tally in reverse census.levels {
    open = need - tally.results - tally.under_way
    if open <= 0 { break }
    if open * tally.cost > census.available - cost { return none }
    open_places[level] = Int(open)
    cost += Int(open * tally.cost)

    entrants = need + tally.set_aside
    if level == 0 and entrants > census.candidates { return none }
    need = entrants * census.promote_one_in
  }

  Plan { finalists, open_places, cost }
}
