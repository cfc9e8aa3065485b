// The routes by which analysts set up studies and follow their spending.
import error
import json { Json }
import server/http { Created, Reply, Request, Response }
import server/verbs { Verbs }
import ./access { Analyst }
import ./budget { Budget, Effort }
import ./paging { Listing, Wanted }
import ./progress { StudyStatus }
import ./reserve { Plan, reserve_of }
import ./score
import ./state {
  database, Finalists, LeaseSeconds, Level, Levels, MaxCrashes, MaxCrashesInARow, Name, Number,
  OneIn, State, Study,
}

pub fn add_routes(edit router: http.Router<Text>) {
  router.write("POST /studies", create)
  router.read("GET /studies", list)
  router.read("GET /studies/:id", show)
  router.write("PATCH /studies/:id", amend)
}

// `reserved` is a part of `available`.
data Spending {
  budget: Effort,
  spent: Effort,
  claimed: Effort,
  available: Effort,
  reserved: Effort,
}

data Leader { candidate: Number, error: F64, withdrawn: Bool }

data LevelView {
  total_effort: Effort,
  results: Int,
  promoted: Int,
  spent: Int,
  open_places: Int,
  leader: Leader?,
}

data StudyView is Json {
  id: Text,
  name: Text,
  status: StudyStatus,
  promote_one_in: Int,
  max_crashes: Int,
  max_crashes_in_a_row: Int,
  lease_seconds: Int,
  finalists: Int,
  finalists_covered: Int,
  crash_allowance: Effort,
  candidates: Int,
  spending: Spending,
  levels: List<LevelView>,
}

fn view_of(state: State, id: Str, study: Study) -> StudyView {
  Study {
    name,
    levels,
    promote_one_in,
    max_crashes,
    max_crashes_in_a_row,
    lease_seconds,
    budget,
    finalists,
    crash_allowance,
  } = study

  plan = reserve_of(state, id, study).plan
  StudyView {
    id,
    name,
    status: progress.study_status(state, id, study),
    promote_one_in,
    max_crashes,
    max_crashes_in_a_row,
    lease_seconds,
    finalists,
    finalists_covered: plan.finalists,
    crash_allowance,
    candidates: state.candidates.count_under(id),
    spending: Spending {
      budget: budget.limit,
      spent: budget.spent,
      claimed: budget.claimed,
      available: budget.available(),
      reserved: plan.cost,
    },
    levels: List.filled_by(levels.size, level => level_view(state, id, study, plan, level)),
  }
}

fn level_view(state: State, id: Str, study: Study, plan: Plan, level: Level) -> LevelView {
  results = state.results.count_under((id, level))
  best = state.results.all().under((id, level)).limit(1).keys()
  LevelView {
    total_effort: study.levels[level],
    results,
    promoted: state.results.count_by(it => it.promoted, (id, level)),
    spent: state.runs.sum_by(it => it.spent, (id, level)),
    open_places: plan.open_places[level],
    leader: best.first().map(key => Leader {
      candidate: key.3,
      error: score.to_error(key.2),
      withdrawn: state.candidate(id, key.3).withdrawn,
    }),
  }
}

data NewStudy is Json {
  name: Name,
  levels: Levels,
  budget: Effort,
  promote_one_in: OneIn = 3,
  max_crashes: MaxCrashes = 3,
  max_crashes_in_a_row: MaxCrashesInARow = 10,
  lease_seconds: LeaseSeconds = 3_600,
  finalists: Finalists = 0,
  crash_allowance: Effort = 0,
}

fn create(analyst: Analyst, request: Request, new: NewStudy) -> Response {
  database.write(request, analyst, (state, tx) => {
    id = tx.new_id()
    study = Study {
      name: new.name,
      levels: new.levels,
      promote_one_in: new.promote_one_in,
      max_crashes: new.max_crashes,
      max_crashes_in_a_row: new.max_crashes_in_a_row,
      lease_seconds: new.lease_seconds,
      budget: Budget(new.budget),
      finalists: new.finalists,
      crash_allowance: new.crash_allowance,
    }

    state.studies.insert(id, study)
    Created(view_of(state, id, study)).respond()
  })
}

fn list(_: Analyst, request: Request, wanted: Wanted) -> Listing<StudyView> {
  database.read(request, state => {
    newest_first = state.studies.all().reversed()
    paging.listing(
      newest_first.page(wanted.from, wanted.limit, (id, study) => view_of(state, id, study))
    )
  })
}

fn show(_: Analyst, request: Request, id: Str) -> StudyView {
  database.read(request, state => view_of(state, id, error.found(state.studies.get(id))))
}

data Amendment {
  budget: Effort? = none,
  max_crashes: MaxCrashes? = none,
  max_crashes_in_a_row: MaxCrashesInARow? = none,
  finalists: Finalists? = none,
  crash_allowance: Effort? = none,
}

Amendment is Json { null_is_none = false }

// Raising a limit lets the candidates or machines that it had stopped go on.
fn amend(analyst: Analyst, request: Request, id: Str, amendment: Amendment) -> Response {
  database.write(request, analyst, (state, _) => {
    var study = error.found(state.studies.get(id))
    if amendment.budget is some(limit) and not study.budget.set_limit(limit) {
      committed = study.budget.spent + study.budget.claimed
      fail error.conflict("{committed} is already spent or claimed.", code: "budget_committed")
    }

    if amendment.max_crashes is some(most) { study.max_crashes = most }
    if amendment.max_crashes_in_a_row is some(most) { study.max_crashes_in_a_row = most }
    if amendment.finalists is some(count) { study.finalists = count }
    if amendment.crash_allowance is some(effort) { study.crash_allowance = effort }
    state.studies.put(id, study)
    http.json_of(200, view_of(state, id, study))
  })
}
