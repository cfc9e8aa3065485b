// The route by which analysts see how a level's results rank.
import error
import json { Json, RawJson }
import server/http { Request }
import server/verbs { Verbs }
import ./access { Analyst }
import ./paging { Listing, Wanted }
import ./score
import ./state { database, Level, Number }

pub fn add_routes(edit router: http.Router<Text>) {
  router.read("GET /studies/:id/standings/:level", list)
}

data Standing is Json {
  rank: Int,
  candidate: Number,
  error: F64,
  promoted: Bool,
  withdrawn: Bool,
  settings: RawJson,
}

fn list(_: Analyst, request: Request, id: Str, level: Level, wanted: Wanted) -> Listing<Standing> {
  database.read(request, state => {
    study = error.found(state.studies.get(id))
    if level >= study.levels.size { fail error.not_found() }
    rows = state.results.all().under((id, level))
    paging.listing(rows.page(wanted.from, wanted.limit, (key, result) => Standing {
      rank: state.place(key).rank,
      candidate: key.3,
      error: score.to_error(key.2),
      promoted: result.promotion is not none,
      withdrawn: state.candidate(id, key.3).withdrawn,
      settings: state.settings_of(id, key.3),
    }))
  })
}
