// The routes by which analysts set up studies and follow their spending.
import error
import json { Json }
import server/http { Created, Reply, Request, Response }
import server/verbs { Verbs }
import ./access { Analyst }
import ./budget { Budget, Effort }
import ./state { database, LeaseSeconds, Levels, MaxCrashes, Name, OneIn, Study }

pub fn add_routes(edit router: http.Router<Text>) {
  router.write("POST /studies", create)
  router.read("GET /studies/:id", show)
}

data Spending { budget: Effort, spent: Effort, claimed: Effort, available: Effort }

data StudyView is Json {
  id: Text,
  name: Text,
  levels: List<Effort>,
  promote_one_in: Int,
  max_crashes: Int,
  lease_seconds: Int,
  spending: Spending,
}

fn view_of(id: Str, study: Study) -> StudyView {
  Study { name, levels, promote_one_in, max_crashes, lease_seconds, budget } = study
  spending = Spending {
    budget: budget.limit,
    spent: budget.spent,
    claimed: budget.claimed,
    available: budget.available(),
  }

  StudyView { id, name, levels, promote_one_in, max_crashes, lease_seconds, spending }
}

data NewStudy is Json {
  name: Name,
  levels: Levels,
  budget: Effort,
  promote_one_in: OneIn = 3,
  max_crashes: MaxCrashes = 3,
  lease_seconds: LeaseSeconds = 3_600,
}

fn create(analyst: Analyst, request: Request, new: NewStudy) -> Response {
  database.write(request, analyst, (state, tx) => {
    id = tx.new_id()
    study = Study {
      name: new.name,
      levels: new.levels,
      promote_one_in: new.promote_one_in,
      max_crashes: new.max_crashes,
      lease_seconds: new.lease_seconds,
      budget: Budget(new.budget),
    }

    state.studies.insert(id, study)
    Created(view_of(id, study)).respond()
  })
}

fn show(_: Analyst, request: Request, id: Str) -> StudyView {
  database.read(request, state => view_of(id, error.found(state.studies.get(id))))
}
