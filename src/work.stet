// The routes by which machines claim runs and report on them.
import error
import json { Json, RawJson }
import server/http { Created, Reply, Request, Response, SignedIn }
import server/rules
import server/verbs { Verbs }
import ./access
import ./budget { Effort }
import ./outcomes
import ./progress { StudyStatus }
import ./schedule
import ./score
import ./state {
  CrashMessage, database, Level, max_crash_message, Number, reaches_level, Run, SavedState, State,
}

pub fn add_routes(edit router: http.Router<Text>) {
  router.with(access.for_machines, group => {
    group.write("POST /runs", claim_run)
    group.read("GET /runs/:id/state", fetch_state)
    group.write("POST /runs/:id/heartbeat", heartbeat)
    group.with(http.Options { max_body: 16 << 20, cpu: 2s }, large => {
      large.write("POST /runs/:id/result", report_result)
      large.write("POST /runs/:id/crash", report_crash)
    })
  })
}

data Assignment is Json {
  id: Text,
  candidate: Number,
  settings: RawJson,
  level: Level,
  effort: Effort,
  total_effort: Effort,
  deadline: Moment,
}

// While the study is active, it's worth asking again.
data NoWork is Json { study_status: StudyStatus }

// All that's kept under a claim's idempotency key. The reply is made afresh each time, since the
// run may have ended meanwhile, and a store that's short of room keeps only small replies.
data Claimed is Json { id: Text }

fn claim_run(machine: SignedIn<Text>, request: Request) -> Response {
  kept = database.write(request, machine, (state, tx) => {
    id = tx.new_id()
    if assign(edit state, id, tx.user_id, tx.now) { return Created(Claimed { id }).respond() }

    tx.rollback()  // so that an idle machine's polls write nothing and use up no idempotency keys
    study_id = access.study_of_machine(state, tx.user_id)
    study_status = progress.study_status(state, study_id, state.study(study_id))
    http.json_of(200, NoWork { study_status })
  })

  if kept.status != 201 { return kept }
  body = kept.bytes() else panic("a claim's 201 has a body")
  claimed = json.decode<Claimed>(body) catch _ { panic("a claim's 201 has its run's id") }
  Created(assignment(database.state(), machine.id, claimed.id, Clock.now())).respond()
}

// Starts the machine's next run, or returns false if there's none. Fails if it's paused.
fn assign(edit state: State, id: Str, machine: Str, now: Moment) -> Bool {
  claim (old state).machines.row(machine) is some(own)
    and (old state).studies.row(own.study) is some(study)
    and fails == (own.crashes_in_a_row >= study.max_crashes_in_a_row)
  claim if fails { identical(state, old state) }

  // Otherwise it's turned away only if every run that may start is a retry that it must pass
  // over, or a promotion into a level where one of those has an open place.
  claim if succeeds and (old state).withdrawals_agree() {
    (old state).machines.row(machine) is some(own)
      and result == schedule.has_work(old state, own.study, machine)
  }

  claim if succeeds and result {
    state.runs.row(id) is some(run) and run.machine == machine and run.outcome is :running
  }

  // The run's effort is what its level costs, and is held against the budget.
  claim if succeeds and result {
    state.runs.row(id) is some(run)
      and state.machines.row(machine)?.study == run.study
      and (old state).studies.row(run.study) is some(earlier)
      and state.studies.row(run.study) is some(later)
      and later.budget.claimed == earlier.budget.claimed + run.effort
      and reaches_level(earlier.levels, run.level, run.effort)
  }

  study_id = access.study_of_machine(state, machine)
  if state.machine(machine).is_paused(state.study(study_id)) {
    fail error.conflict("This machine has crashed too often in a row.", code: "machine_paused")
  }

  schedule.start_run(edit state, id, study_id, machine, now) is not none
}

fn assignment(state: State, machine: Str, id: Str, now: Moment) -> Assignment {
  // A machine is told to spend effort only while that effort is held for it.
  claim succeeds == is_open(state, machine, id, now)

  // It's told just what was recorded.
  claim if succeeds and state.runs.row(id) is some(run) {
    result.id == id
      and (result.candidate, result.level, result.effort) == (run.number, run.level, run.effort)
      and result.deadline == run.deadline
      and state.studies.row(run.study) is some(study)
      and study.levels.get(run.level) == result.total_effort
      and state.settings.row((run.study, run.number)) is some(settings)
      and identical(RawJson.read_json(settings), some(result.settings))
  }

  run = open_run(state, machine, id, now)
  Assignment {
    id,
    candidate: run.number,
    settings: state.settings_of(run.study, run.number),
    level: run.level,
    effort: run.effort,
    total_effort: state.study(run.study).levels[run.level],
    deadline: run.deadline,
  }
}

// Fails unless the run is this machine's, and is still under way.
fn open_run(state: State, machine: Str, id: Str, now: Moment) -> Run {
  claim succeeds == is_open(state, machine, id, now)

  run = access.own_run(state, machine, id)
  match run.outcome {
    :running if now < run.deadline => run
    :running | :lapsed => fail error.conflict("This run is past its deadline.", code: "lapsed")
    :scored | :crashed(_) =>
      fail error.conflict("This run has already been reported.", code: "already_reported")
  }
}

spec fn is_open(state: State, machine: Str, id: Str, now: Moment) -> Bool {
  run = state.runs.row(id) else return false
  run.machine == machine and run.outcome is :running and now < run.deadline
}

data Resumption { state: Text? }
Resumption is Json { writes_null = true }

fn fetch_state(machine: SignedIn<Text>, request: Request, id: Str) -> Resumption {
  now = Clock.now()
  database.read(request, state => resumption(state, machine.id, id, now))
}

fn resumption(state: State, machine: Str, id: Str, now: Moment) -> Resumption {
  claim succeeds == is_open(state, machine, id, now)

  // It resumes from what the same candidate, in the same study, saved at the level below.
  claim if succeeds and state.runs.row(id) is some(run) {
    if run.level == 0 {
      result.state is none
    } else {
      result.state == state.saved_states.row((run.study, run.number, run.level - 1))
    }
  }

  run = open_run(state, machine, id, now)
  if run.level == 0 { return Resumption { state: none } }
  saved = state.saved_states.get((run.study, run.number, run.level - 1))
  Resumption { state: saved else panic("a promoted result has a saved state") }
}

data Renewal is Json { deadline: Moment }

// It has to run each time. A stored reply would say 200 and leave the run to lapse.
fn heartbeat(machine: SignedIn<Text>, request: Request, id: Str) -> Response {
  database.write(request, rules.caller(machine).ignore_idempotency_key(), (state, tx) => {
    var run = open_run(state, tx.user_id, id, tx.now)
    run.deadline = state.study(run.study).deadline_from(tx.now)
    state.runs.put(id, run)
    http.json_of(200, Renewal { deadline: run.deadline })
  })
}

data ResultReport is Json { error: F64, state: SavedState }

fn report_result(
  machine: SignedIn<Text>,
  request: Request,
  id: Str,
  report: ResultReport,
) -> Response {
  database.write(request, machine, (state, tx) => {
    accept_result(edit state, tx.user_id, id, tx.now, report)
    http.empty(204)
  })
}

fn accept_result(edit state: State, machine: Str, id: Str, now: Moment, report: ResultReport) {
  claim succeeds
    == (is_open(old state, machine, id, now) and score.of_error(report.error) is not none)

  // What's saved is what was reported.
  claim if succeeds and (old state).runs.row(id) is some(run) {
    score.of_error(report.error) is some(reported)
      and state.results.row((run.study, run.level, reported, run.number))?.run == id
      and state.saved_states.row((run.study, run.number, run.level)) == report.state
  }

  reported = error.check_field("error", score.of_error(report.error), "must be finite")
  _ = open_run(state, machine, id, now)
  outcomes.record_result(edit state, id, reported, report.state)
}

// A machine that doesn't say how much effort it used is charged for all of it.
data CrashReport is Json { effort_used: Effort? = none, message: Text = "" }

fn report_crash(
  machine: SignedIn<Text>,
  request: Request,
  id: Str,
  report: CrashReport,
) -> Response {
  database.write(request, machine, (state, tx) => {
    accept_crash(edit state, tx.user_id, id, tx.now, report)
    http.empty(204)
  })
}

fn accept_crash(edit state: State, machine: Str, id: Str, now: Moment, report: CrashReport) {
  claim succeeds
    == (is_open(old state, machine, id, now)
      and (old state).runs.row(id) is some(run)
      and (report.effort_used else 0) <= run.effort)

  claim if succeeds {
    state.runs.row(id) is some(run)
      and run.outcome is :crashed(crash)
      and crash.used == (report.effort_used else run.effort)
  }

  run = open_run(state, machine, id, now)
  used = report.effort_used else run.effort
  error.check(used <= run.effort, "effort_used can't be more than the run's {run.effort}")
  outcomes.record_crash(edit state, id, used, cut_to_fit(report.message))
}

// A log's last lines usually say what went wrong, so it's the start that goes.
fn cut_to_fit(message: Str) -> CrashMessage {
  if message.size <= max_crash_message { return message }
  mark = "[cut] "
  mark + message.last_bytes(max_crash_message - mark.size)
}
