// Keeping budget for a study's finalists.
import tasks
import server/scenarios { Reply, TestClient, start }
import ./helpers {
  add_candidates, analyst, asked_in, claim_each, claim_one, claim_run, crash, enroll,
  expect_no_work, fate_of, new_study, plan_in, plan_of, ranking, reason_for, report, report_each,
  score_each, spending, with_server,
}

with scenarios

fn available(study: Str) -> Int { analyst().get(study).int_at("spending.available") }

// ## The plan

test "finalists and the crash allowance default to 0, and are set and changed in range" {
  with_server(() => {
    expect asked_in(analyst().get(new_study(candidates: 5))) == (0, 0)
    study = new_study(candidates: 5, finalists: 2, crash_allowance: 3)
    for field in [
      `"finalists":-1`,
      `"finalists":1000001`,
      `"finalists":1.5`,
      `"finalists":null`,
      `"crash_allowance":-1`,
      `"crash_allowance":1000000000000001`,
      `"crash_allowance":null`,
    ] {
      plan = `{"name":"a","levels":[1],"budget":9,` + field + "}"
      expect analyst().post("/studies", plan).status() == 400
      expect analyst().patch(study, `{` + field + "}").status() == 400
    }

    expect asked_in(analyst().patch(study, `{"finalists":1000000}`)) == (1_000_000, 3)
    expect asked_in(analyst().patch(study, `{"crash_allowance":7}`)) == (1_000_000, 7)
    start([])
    expect asked_in(analyst().get(study)) == (1_000_000, 7)
  })
}

test "a study shows the largest plan that its budget and its candidates allow" {
  with_server(() => {
    study = new_study(levels: [1, 3, 9, 27, 81], budget: 600, finalists: 5)
    expect plan_of(study) == (0, 0, [0, 0, 0, 0, 0])
    add_candidates(study, 100)
    expect plan_of(study) == (1, 297, [81, 27, 9, 3, 1]) and available(study) == 600
    add_candidates(study, 100)
    expect plan_in(analyst().get("/studies"), "items.0.") == (2, 594, [162, 54, 18, 6, 2])
    expect plan_in(analyst().patch(study, `{"budget":593}`)) == (1, 297, [81, 27, 9, 3, 1])
  })
}

test "a plan that's far out of reach is no error" {
  with_server(() => {
    most = 1_000_000_000_000_000
    study = new_study(
      levels: List.filled_by(32, i => i + 1),
      budget: most,
      candidates: 10,
      promote_one_in: 1_000_000,
      finalists: 1_000_000,
      crash_allowance: most,
    )

    expect plan_of(study) == (0, 0, List.filled(32, 0))
    _ = claim_one(enroll(study, "A"), 1)
  })
}

// ## What's kept for it

test "short runs leave enough for the finalist" {
  with_server(() => {
    study = new_study(budget: 6, candidates: 10, finalists: 1)
    a = enroll(study, "A")
    runs = claim_each(a, [1, 2, 3, 4])
    for _ in 0..2 {
      expect_no_work(a)
      expect available(study) == 2 and plan_of(study) == (1, 2, [0, 1])
      expect reason_for(study, 5)
        == "budget_reserved: Its next run needs an effort of 1, and 2 is available, but 2 is being "
          + "kept: 2 for finalists and 0 for crashes."
      start([])
    }

    report_each(a, runs)
    score_each(a, [1], level: 1)
    expect analyst().get(study).text_at("status") == "finished"
    expect spending(study) == (6, 0) and plan_of(study) == (1, 0, [0, 0])
    expect reason_for(study, 5).starts_with("out_of_budget")
  })
}

test "machines that claim at once leave enough for the finalist" {
  with_server(() => {
    study = new_study(budget: 6, candidates: 10, finalists: 1)
    a = enroll(study, "A")
    _ = claim_each(a, [1, 2])
    machines = List.filled_by(4, i => enroll(study, "rig{i}"))
    replies = simulate(only: [], () => tasks.map_index(4, i => claim_run(machines[i])))
    runs = replies.filter(reply => reply.status() == 201)
    expect runs.map(run => run.int_at("candidate")).sorted() == [3, 4]
    expect plan_of(study) == (1, 2, [0, 1])
  })
}

test "a leader isn't promoted with what's kept for the finalist" {
  with_server(() => {
    study = new_study(levels: [1, 3, 9], budget: 21, candidates: 10, finalists: 1)
    a = enroll(study, "A")
    runs = claim_each(a, [1, 2, 3, 4, 5, 6, 7, 8, 9])
    report_each(a, runs[..6])
    _ = claim_each(a, [1, 2], level: 1)
    _ = report(a, runs[6], 0.7)
    _ = claim_one(a, 7, level: 1)
    _ = report(a, runs[7], 0.5)
    expect_no_work(a)
    expect ranking(study, 0)[0] == 8 and reason_for(study, 8).starts_with("budget_reserved")
    expect analyst().get("{study}/standings/0").json_at("items.0.promoted") == "false"
    expect plan_of(study) == (1, 6, [0, 0, 1])
    _ = analyst().patch(study, `{"finalists":0}`)
    _ = claim_one(a, 10)
    _ = claim_one(a, 8, level: 1)
  })
}

// ## The allowance for crashes

// Returns a study with an allowance of 2, its machine A, and A's run of the finalist.
fn finalist_under_way() -> (Text, TestClient, Reply) {
  study = new_study(budget: 7, candidates: 10, finalists: 1, crash_allowance: 2)
  a = enroll(study, "A")
  runs = claim_each(a, [1, 2, 3])
  expect_no_work(a)
  expect reason_for(study, 4).ends_with("4 is being kept: 2 for finalists and 2 for crashes.")
  report_each(a, runs)
  (study, a, claim_one(a, 1, level: 1))
}

test "the allowance pays for a finalist's crash" {
  with_server(() => {
    (study, a, run) = finalist_under_way()
    b = enroll(study, "B")
    expect_no_work(b)
    _ = crash(a, run)
    expect plan_of(study) == (1, 2, [0, 1])
    score_each(b, [1], level: 1)
    expect analyst().get(study).text_at("status") == "finished" and spending(study) == (7, 0)
  })
}

test "the allowance is kept until the finalist has its result" {
  with_server(() => {
    (study, a, run) = finalist_under_way()
    expect plan_of(study) == (1, 0, [0, 0])
    expect reason_for(study, 4)
      == "budget_reserved: Its next run needs an effort of 1, and 2 is available, but 2 is being "
        + "kept: 0 for finalists and 2 for crashes."
    report_each(a, [run])
    expect analyst().get("{study}/candidates/4").text_at("status") == "waiting"
    _ = claim_each(a, [4, 5])
  })
}

test "an allowance that's more than the budget holds back only the other runs" {
  with_server(() => {
    study =
      new_study(budget: 7, candidates: 10, finalists: 1, crash_allowance: 1_000_000_000_000_000)
    a = enroll(study, "A")
    runs = claim_each(a, [1, 2, 3])
    expect_no_work(a)
    expect reason_for(study, 4).contains("4 is available, but 1000000000000002 is being kept")
    report_each(a, runs)
    score_each(a, [1], level: 1)
    _ = claim_each(a, [4, 5])
  })
}

// ## What a crash does to the plan

test "a crash can put the plan out of reach, and more budget brings it back" {
  with_server(() => {
    study = new_study(budget: 5, candidates: 10, finalists: 1)
    a = enroll(study, "A")
    expect plan_of(study) == (1, 5, [3, 1])
    _ = crash(a, claim_one(a, 1))
    expect plan_of(study) == (0, 0, [0, 0])
    _ = claim_each(a, [1, 2, 3, 4])
    expect plan_in(analyst().patch(study, `{"budget":7}`)) == (1, 2, [0, 1])
    expect_no_work(a)
  })
}

test "a finalist that's set aside opens places for its successor" {
  with_server(() => {
    study = new_study(budget: 8, candidates: 10, max_crashes: 1, finalists: 1)
    a = enroll(study, "A")
    report_each(a, claim_each(a, [1, 2, 3]))
    _ = crash(a, claim_one(a, 1, level: 1), `{"effort_used":0}`)
    expect plan_of(study) == (1, 5, [3, 1])
    runs = claim_each(a, [4, 5, 6])
    expect_no_work(a)
    report_each(a, runs)
    _ = claim_one(a, 2, level: 1)
  })
}

test "with two finalists, a crash can reopen places below, and its retry then waits" {
  with_server(() => {
    study = new_study(
      levels: [1, 3, 9],
      budget: 34,
      candidates: 20,
      promote_one_in: 2,
      finalists: 2,
      crash_allowance: 6,
    )
    a = enroll(study, "A")
    report_each(a, claim_each(a, [1, 2, 3, 4, 5, 6]))
    longer = claim_each(a, [1, 2, 3], level: 1)
    report_each(a, longer[1..])
    first = claim_one(a, 2, level: 2)

    // A late leader fills the last level, though the one below has only three of its four results.
    report_each(a, longer[..1])
    _ = claim_each(a, [7, 8])  // It waits for the first runs that may start.
    second = claim_one(a, 1, level: 2)
    _ = claim_each(a, [9, 10])
    _ = crash(a, second)
    expect plan_of(study) == (1, 0, [0, 0, 0])
      and reason_for(study, 1).starts_with("budget_reserved")

    report_each(a, [first])
    _ = claim_one(a, 1, level: 2)
    expect plan_of(study) == (2, 0, [0, 0, 0])
  })
}

// B holds candidate 1. A has scored 2 to 4, and then crashed on 2 at level 1, at no cost. Returns
// the study's path, A, B and B's run.
fn leader_has_crashed(finalists: Int) -> (Text, TestClient, TestClient, Reply) {
  study = new_study(levels: [1, 10], budget: 22, candidates: 30, finalists: finalists)
  (a, b) = (enroll(study, "A"), enroll(study, "B"))
  held = claim_one(b, 1)
  score_each(a, [2, 3, 4])
  expect crash(a, claim_one(a, 2, level: 1), `{"effort_used":0}`).status() == 204
  (study, a, b, held)
}

test "a retry that's passed over keeps its open place" {
  with_server(() => {
    (study, a, b, held) = leader_has_crashed(finalists: 1)
    score_each(a, [5, 6, 7, 8, 9, 10, 11, 12, 13])
    expect_no_work(a)
    expect available(study) == 9 and plan_of(study) == (1, 9, [0, 1])
    for number in [2, 3] { expect fate_of(study, number) == ("waiting", false) }

    report_each(b, [held])
    score_each(b, [2], level: 1)
    expect analyst().get(study).text_at("status") == "finished" and ranking(study, 1) == [2]
  })
}

test "with no open place, a retry that's passed over holds up no promotion" {
  with_server(() => {
    (_, a, _, _) = leader_has_crashed(finalists: 0)
    score_each(a, [5, 6, 7])
    _ = claim_one(a, 3, level: 1)
  })
}
