// The route by which analysts see where each unit of effort went.
import error
import json { Json }
import server/http { Request }
import server/verbs { Verbs }
import ./access { Analyst }
import ./budget { Effort }
import ./paging { Listing, Wanted }
import ./state { database, Level, Number, Run, State }

pub fn add_routes(edit router: http.Router<Text>) { router.read("GET /studies/:id/runs", list) }

data RunView is Json {
  id: Text,
  candidate: Number,
  level: Level,
  machine: Text,
  started: Moment,
  effort: Effort,
  spent: Effort,
  outcome: Text,
  message: Text?,
}

fn view_of(state: State, id: Str, run: Run) -> RunView {
  RunView {
    id,
    candidate: run.number,
    level: run.level,
    machine: run.machine,
    started: run.started,
    effort: run.effort,
    spent: run.spent(),
    outcome: match run.outcome {
      :running => "running"
      :scored => "scored"
      :crashed(_) => "crashed"
      :lapsed => "lapsed"
    },
    message: if run.outcome is :crashed(crash) {
      state.crash_messages.get(id) else crash.old_message
    } else {
      none
    },
  }
}

fn list(_: Analyst, request: Request, id: Str, wanted: Wanted) -> Listing<RunView> {
  database.read(request, state => {
    _ = error.found(state.studies.get(id))
    rows = state.runs.all_with_key(it => it.study, id)
    paging.listing(
      rows.page(wanted.from, wanted.limit, (run_id, run) => view_of(state, run_id, run))
    )
  })
}
