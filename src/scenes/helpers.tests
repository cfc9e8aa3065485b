// What the scenes share. A scene runs the real server on a simulated network, disk and clock. A
// helper that only one file needs stays in that file.
import json
import server/scenarios { Reply, TestClient, as_user }
import ../main

// ## The server and its callers

const analyst_token = "a-long-token-for-the-tests"

pub fn with_server(scene: fn()) { with_files([], scene) }

pub fn with_files(files: [(Str, [u8])], scene: fn()) {
  scenarios.run(main.main, settings: ["ANALYST_TOKENS=thandi:{analyst_token}"], files: files, scene)
}

pub fn with_token(name: Str, token: Str) -> TestClient {
  as_user(name).with_header("authorization", "Bearer {token}")
}

pub fn analyst() -> TestClient { with_token("thandi", analyst_token) }

// ## What analysts do

// Returns a new study's path. A field that's none is left out, and gets the service's own default.
pub fn new_study(
  levels: [Int] = [1, 3],
  budget: Int = 50,
  candidates: Int = 0,
  promote_one_in: Int? = none,
  max_crashes: Int? = none,
  max_crashes_in_a_row: Int? = none,
  lease_seconds: Int? = none,
  finalists: Int? = none,
  crash_allowance: Int? = none,
  name: Str = "visits",
) -> Text {
  var body = json.object().put("name", name).put("levels", levels).put("budget", budget)
  for (field, value) in [
    ("promote_one_in", promote_one_in),
    ("max_crashes", max_crashes),
    ("max_crashes_in_a_row", max_crashes_in_a_row),
    ("lease_seconds", lease_seconds),
    ("finalists", finalists),
    ("crash_allowance", crash_allowance),
  ] {
    if value is some(given) { body = body.put(field, given) }
  }

  study = "/studies/{analyst().post("/studies", body.finish()).text_at("id")}"
  if candidates > 0 { add_candidates(study, candidates) }
  study
}

// Adds candidates whose settings are {"window":1}, {"window":2} and so on, counting from `first`.
pub fn add_candidates(study: Str, count: Int, first: Int = 1) {
  settings = List.filled_by(count, i => "\{\"window\":{first + i}}").join(",")
  expect analyst().post("{study}/candidates", "\{\"settings\":[{settings}]}").status() == 201
}

// Returns a client that has the new machine's key, and the machine's path.
pub fn enroll_with_path(study: Str, name: Str) -> (TestClient, Text) {
  reply = analyst().post("{study}/machines", json.object().put("name", name).finish())
  (with_token(name, reply.text_at("key")), "{study}/machines/{reply.text_at("id")}")
}

pub fn enroll(study: Str, name: Str) -> TestClient { enroll_with_path(study, name).0 }

pub fn ask_to_withdraw(study: Str, first: Int, last: Int, caller: TestClient = analyst()) -> Reply {
  caller.post("{study}/withdrawals", json.object().put("first", first).put("last", last).finish())
}

// Returns how many weren't already withdrawn.
pub fn withdraw(study: Str, first: Int, last: Int) -> Int {
  reply = ask_to_withdraw(study, first, last)
  expect reply.status() == 200
  reply.int_at("withdrawn")
}

// ## What machines do

pub fn claim_run(machine: TestClient) -> Reply { machine.post("/runs", "") }

// Returns the run's candidate and level.
pub fn job_of(run: Reply) -> (Int, Int) { (run.int_at("candidate"), run.int_at("level")) }

// Claims a run, which has to be of this candidate at this level.
pub fn claim_one(machine: TestClient, number: Int, level: Int = 0) -> Reply {
  run = claim_run(machine)
  expect job_of(run) == (number, level)
  run
}

// Claims a run of each of these candidates in turn, and holds them all.
pub fn claim_each(machine: TestClient, numbers: [Int], level: Int = 0) -> List<Reply> {
  numbers.map(number => claim_one(machine, number, level))
}

pub fn expect_no_work(machine: TestClient) {
  reply = claim_run(machine)
  expect reply.status() == 200 and reply.text_at("study_status") == "active"
}

// The saved state says which candidate and level it's from.
pub fn report(machine: TestClient, run: Reply, error: F64) -> Reply {
  saved = "weights of {run.int_at("candidate")} at {run.int_at("level")}"
  body = json.object().put("error", error).put("state", saved).finish()
  machine.post("/runs/{run.text_at("id")}/result", body)
}

pub fn crash(machine: TestClient, run: Reply, body: Str = `{}`) -> Reply {
  machine.post("/runs/{run.text_at("id")}/crash", body)
}

// Which of two candidates has the lower error.
pub type Better = earlier | later

// Each result's error is its candidate's number, or 10 less that if later ones are better.
pub fn report_each(machine: TestClient, runs: [Reply], better: Better = :earlier) {
  for run in runs {
    number = run.int_at("candidate")
    error = if better is :earlier { number } else { 10 - number }
    expect report(machine, run, F64(error)).status() == 204
  }
}

// Claims a run of each of these candidates in turn, and reports on it before the next.
pub fn score_each(machine: TestClient, numbers: [Int], level: Int = 0, better: Better = :earlier) {
  for number in numbers {
    report_each(machine, [claim_one(machine, number, level)], better)
  }
}

// Works alone until the study is finished. A run crashes if `error_of` its candidate is none.
pub fn work_to_the_end(machine: TestClient, error_of: fn(Int) -> F64?) {
  loop {
    run = claim_run(machine)
    if run.status() == 200 {
      expect run.text_at("study_status") == "finished"
      return
    }

    reply = match error_of(run.int_at("candidate")) {
      some(error) => report(machine, run, error)
      none => crash(machine, run, `{"message":"out of memory"}`)
    }

    expect reply.status() == 204
  }
}

pub fn refusal(reply: Reply) -> (Int, Text) { (reply.status(), reply.text_at("error")) }

// ## What analysts see

// Returns the effort that's spent, and the effort that's claimed.
pub fn spending(study: Str) -> (Int, Int) {
  reply = analyst().get(study)
  (reply.int_at("spending.spent"), reply.int_at("spending.claimed"))
}

// Returns the candidates' numbers, best first.
pub fn ranking(study: Str, level: Int) -> List<Int> {
  reply = analyst().get("{study}/standings/{level}")
  List.filled_by(reply.int_at("items.size"), i => {
    expect reply.int_at("items.{i}.rank") == i + 1
    reply.int_at("items.{i}.candidate")
  })
}

// Returns a candidate's status, or its reason if it has stopped, and whether it's withdrawn.
pub fn fate_of(study: Str, number: Int) -> (Text, Bool) {
  reply = analyst().get("{study}/candidates/{number}")
  status = reply.text_at("status")
  word = if status == "stopped" { reply.text_at("reason.code") } else { status }
  (word, reply.json_at("withdrawn") == "true")
}

pub fn reason_for(study: Str, number: Int) -> Text {
  reply = analyst().get("{study}/candidates/{number}")
  expect reply.text_at("status") == "stopped"
  "{reply.text_at("reason.code")}: {reply.text_at("reason.explanation")}"
}

// Returns the candidates that a list of candidates, or of standings, shows as withdrawn.
pub fn withdrawn_in(path: Str, field: Str = "number") -> List<Int> {
  reply = analyst().get(path)
  var numbers = List<Int>()
  for i in 0..reply.int_at("items.size") {
    shown = reply.json_at("items.{i}.withdrawn")
    expect shown is "true" | "false"
    if shown == "true" { numbers.push(reply.int_at("items.{i}.{field}")) }
  }

  numbers
}

pub fn outcome_of(study: Str, index: Int) -> Text {
  analyst().get("{study}/runs").text_at("items.{index}.outcome")
}

// Returns the `crashes_in_a_row` and `paused` of the machine whose fields begin with `prefix`.
pub fn streak_in(reply: Reply, prefix: Str = "") -> (Int, Bool) {
  (reply.int_at("{prefix}crashes_in_a_row"), reply.json_at("{prefix}paused") == "true")
}

// The same for each of a study's machines, in the order that they were enrolled.
pub fn streaks(study: Str) -> List<(Int, Bool)> {
  reply = analyst().get("{study}/machines")
  List.filled_by(reply.int_at("items.size"), i => streak_in(reply, "items.{i}."))
}

// Returns a study's `finalists` and `crash_allowance`.
pub fn asked_in(reply: Reply) -> (Int, Int) {
  (reply.int_at("finalists"), reply.int_at("crash_allowance"))
}

// Returns `finalists_covered`, `reserved` and each level's open places, for the study whose fields
// begin with `prefix`.
pub fn plan_in(reply: Reply, prefix: Str = "") -> (Int, Int, List<Int>) {
  open_places = List.filled_by(
    reply.int_at("{prefix}levels.size"),
    level => reply.int_at("{prefix}levels.{level}.open_places"),
  )
  (
    reply.int_at("{prefix}finalists_covered"),
    reply.int_at("{prefix}spending.reserved"),
    open_places,
  )
}

pub fn plan_of(study: Str) -> (Int, Int, List<Int>) { plan_in(analyst().get(study)) }
