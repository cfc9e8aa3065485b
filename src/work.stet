// The routes by which machines claim runs and report on them.
import json { Json, RawJson }
import server/http { Created, Reply, Request, Response, SignedIn }
import server/verbs { Verbs }
import ./access
import ./budget { Effort }
import ./schedule
import ./state { database, Level, Number, Run, State }

pub fn add_routes(edit router: http.Router<Text>) {
  router.with(access.for_machines, group => { group.write("POST /runs", claim_run) })
}

data Assignment is Json {
  id: Text,
  candidate: Number,
  settings: RawJson,
  level: Level,
  effort: Effort,
  total_effort: Effort,
}

fn assignment_of(state: State, id: Str, run: Run) -> Assignment {
  Assignment {
    id,
    candidate: run.number,
    settings: state.settings_of(run.study, run.number),
    level: run.level,
    effort: run.effort,
    total_effort: state.study(run.study).levels[run.level],
  }
}

fn claim_run(machine: SignedIn<Text>, request: Request) -> Response {
  database.write(request, machine, (state, tx) => {
    study_id = access.study_of_machine(state, tx)
    id = tx.new_id()
    run = schedule.start_run(edit state, id, study_id, tx.user_id, tx.now) else {
      tx.rollback()  // so that an idle machine's polls write nothing and use up no idempotency keys
      return http.empty(204)
    }

    Created(assignment_of(state, id, run)).respond()
  })
}
