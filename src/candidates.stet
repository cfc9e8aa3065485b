// The routes by which analysts add and withdraw candidates, and see how each has fared.
import error
import json { Json, RawJson }
import server/http { Created, Reply, Request, Response }
import server/verbs { Verbs }
import ./access { Analyst }
import ./paging { Listing, Wanted }
import ./progress
import ./reserve { Reserve, reserve_of }
import ./score
import ./state { Candidate, database, Level, Number, Place, Result, ResultKey, State, Study }

pub fn add_routes(edit router: http.Router<Text>) {
  router.with(http.Options { max_body: 16 << 20, cpu: 5s }, group => {
    group.write("POST /studies/:id/candidates", add)
  })

  router.with(http.Options { cpu: 5s }, group => {
    group.write("POST /studies/:id/withdrawals", withdraw)
  })

  router.read("GET /studies/:id/candidates", list)
  router.read("GET /studies/:id/candidates/:number", show)
  router.read("GET /studies/:id/candidates/:number/states/:level", show_state)
}

type Settings = RawJson where it.text().size <= 65_536, "must be at most 64 KiB of JSON"
type Batch = List<Settings> where 1 <= it.size <= 10_000, "must have 1 to 10,000 items"

data NewCandidates is Json { settings: Batch }
data Added is Json { first: Number, last: Number }

fn add(analyst: Analyst, request: Request, id: Str, new: NewCandidates) -> Response {
  database.write(request, analyst, (state, _) => {
    _ = error.found(state.studies.get(id))
    first = state.candidates.count_under(id) + 1
    for settings in new.settings { state.add_candidate(id, settings.text()) }
    Created(Added { first, last: state.candidates.count_under(id) }).respond()
  })
}

data Withdrawal is Json { first: Number, last: Number }
data Withdrawn is Json { withdrawn: Int }

fn withdraw(analyst: Analyst, request: Request, id: Str, range: Withdrawal) -> Response {
  error.check(1 <= range.first <= range.last, "first must be at least 1, and at most last")
  error.check(range.last - range.first < 10_000, "a range may have at most 10,000 candidates")
  database.write(request, analyst, (state, _) => {
    // Numbers have no gaps, so if the last exists, they all do.
    _ = error.found(state.candidates.get((id, range.last)))
    var withdrawn = 0
    for number in range.first..=range.last {
      if state.withdraw(id, number) { withdrawn += 1 }
    }

    http.json_of(200, Withdrawn { withdrawn })
  })
}

// `promotion` has the rank that it had then, which later results may have changed.
data ResultView { level: Level, error: F64, rank: Int, out_of: Int, promotion: PromotionView? }
data PromotionView { rank: Int, out_of: Int, at: Moment }
data ReasonView { code: Text, explanation: Text }

data CandidateView is Json {
  number: Number,
  settings: RawJson,
  level: Level,
  status: Text,
  reason: ReasonView?,
  withdrawn: Bool,
  results: List<ResultView>,
}

fn view_of(
  state: State,
  study_id: Str,
  study: Study,
  reserve: Reserve,
  number: Number,
  candidate: Candidate,
) -> CandidateView {
  status = progress.status(state, study_id, study, reserve, number, candidate)
  reason: ReasonView? = if status is :stopped(why) {
    ReasonView { code: why.code(), explanation: why.explain(study, reserve, candidate) }
  } else {
    none
  }

  results = state.results.all_by(it => it.candidate).under((study_id, number)).to_list()
  CandidateView {
    number,
    settings: state.settings_of(study_id, number),
    level: candidate.level,
    status: status.label(),
    reason,
    withdrawn: candidate.withdrawn,
    results: results.map(((key, result)) => result_view(key, result, state.place(key))),
  }
}

fn result_view(key: ResultKey, result: Result, place: Place) -> ResultView {
  ResultView {
    level: key.1,
    error: score.to_error(key.2),
    rank: place.rank,
    out_of: place.out_of,
    promotion: result.promotion.map(promotion => {
      PromotionView { rank: promotion.place.rank, out_of: promotion.place.out_of, at: promotion.at }
    }),
  }
}

fn list(_: Analyst, request: Request, id: Str, wanted: Wanted) -> Listing<CandidateView> {
  database.read(request, state => {
    study = error.found(state.studies.get(id))
    reserve = reserve_of(state, id, study)
    rows = state.candidates.all().under(id)
    paging.listing(rows.page(wanted.from, wanted.limit, ((_, number), candidate) => {
      view_of(state, id, study, reserve, number, candidate)
    }))
  })
}

fn show(_: Analyst, request: Request, id: Str, number: Number) -> CandidateView {
  database.read(request, state => {
    candidate = error.found(state.candidates.get((id, number)))
    study = state.study(id)
    view_of(state, id, study, reserve_of(state, id, study), number, candidate)
  })
}

data StateView is Json { state: Text }

fn show_state(_: Analyst, request: Request, id: Str, number: Number, level: Level) -> StateView {
  database.read(request, state => {
    StateView { state: error.found(state.saved_states.get((id, number, level))) }
  })
}
