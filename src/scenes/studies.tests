// Setting a study up and changing it, and what analysts are shown of it.
import server/scenarios { Reply, anonymous, kill, start }
import ./helpers {
  analyst, claim_one, claim_run, enroll, job_of, new_study, ranking, reason_for, refusal, report,
  score_each, spending, with_server, work_to_the_end,
}

with scenarios

// ## Setting up

test "a study is saved, and only analysts see it" {
  with_server(() => {
    study = new_study(budget: 100)
    kill()
    start([])
    expect analyst().get(study).int_at("spending.available") == 100
    expect anonymous().get(study).status() == 401
    expect analyst().get("/studies/unknown").status() == 404
  })
}

test "a study needs rising levels, a real share and a budget in range" {
  with_server(() => {
    for fields in [
      `"levels":[],"budget":9`,
      `"levels":[0,1],"budget":9`,
      `"levels":[3,3],"budget":9`,
      `"levels":[3,1],"budget":9`,
      `"levels":[1,3],"budget":-1`,
      `"levels":[1,3],"budget":9223372036854775807`,
      `"levels":[1,3],"budget":9,"promote_one_in":1`,
    ] {
      expect analyst().post("/studies", `{"name":"a",` + fields + "}").status() == 400
    }
  })
}

test "candidates are numbered in order, and keep their settings exactly" {
  with_server(() => {
    study = new_study(candidates: 2)
    added = analyst().post("{study}/candidates", `{"settings":[{"rate":0.10000000000000000001}]}`)
    expect added.int_at("first") == 3 and added.int_at("last") == 3
    expect analyst().get("{study}/candidates/3").body.contains(`{"rate":0.10000000000000000001}`)
    expect analyst().get("{study}/candidates/4").status() == 404

    page = analyst().get("{study}/candidates?limit=2")
    expect page.int_at("items.size") == 2 and page.int_at("items.1.settings.window") == 2
    rest = analyst().get("{study}/candidates?from={page.text_at("next")}")
    expect rest.int_at("items.0.number") == 3 and rest.json_at("next") == "null"

    expect analyst().post("{study}/candidates", `{"settings":[]}`).status() == 400
    expect analyst().post("/studies/unknown/candidates", `{"settings":[1]}`).status() == 404
  })
}

test "a budget can be raised, or cut as far as what's spent and claimed" {
  with_server(() => {
    study = new_study(levels: [1, 3, 9], candidates: 3, promote_one_in: 2)
    machine = enroll(study, "A")
    _ = report(machine, claim_run(machine), 0.5)
    run = claim_run(machine)
    expect analyst().patch(study, `{"budget":1}`).status() == 409
    expect analyst().patch(study, `{"budget":2}`).int_at("spending.available") == 0
    expect report(machine, run, 0.6).status() == 204
    expect claim_run(machine).text_at("study_status") == "finished"
    expect reason_for(study, 1).starts_with("out_of_budget")

    expect analyst().patch(study, `{"budget":4}`).text_at("status") == "active"
    expect job_of(claim_run(machine)) == (1, 1)
  })
}

test "a change that's refused changes nothing, and some fields can never change" {
  with_server(() => {
    study = new_study(candidates: 3)
    a = enroll(study, "A")
    score_each(a, [1])
    _ = claim_one(a, 2)
    refused = analyst().patch(study, `{"budget":1,"max_crashes":5}`)
    expect refusal(refused) == (409, "budget_committed")
    expect refused.text_at("message") == "2 is already spent or claimed."
    expect analyst().get(study).int_at("max_crashes") == 3

    for body in [`{"levels":[1,4]}`, `{"promote_one_in":2}`, `{"lease_seconds":60}`] {
      expect analyst().patch(study, body).status() == 400
    }
  })
}

// ## Following a study

test "results are ranked by error, and a tie goes to the earlier candidate" {
  with_server(() => {
    study = new_study(levels: [1, 3, 9], candidates: 4, promote_one_in: 2)
    machine = enroll(study, "A")
    runs = List.filled_by(4, _ => claim_run(machine))
    for i, error in reverse [10.0, 2.5, -1.0, 2.5] {
      expect report(machine, runs[i], error).status() == 204
    }

    expect ranking(study, 0) == [3, 2, 4, 1]
    expect analyst().get("{study}/standings/0").json_at("items.1.error") == "2.5"
    expect ranking(study, 2).is_empty()
    expect analyst().get("{study}/standings/3").status() == 404
    expect spending(study) == (4, 0)
  })
}

test "a study shows each level's leader and spending, and every run" {
  with_server(() => {
    study = new_study(levels: [1, 3, 9], candidates: 3, promote_one_in: 2)
    machine = enroll(study, "A")
    expect analyst().get(study).text_at("status") == "active"
    work_to_the_end(machine, number => if number == 3 { none } else { 1.0 / F64(number) })
    overview = analyst().get(study)
    expect overview.text_at("status") == "finished" and overview.int_at("candidates") == 3
    expect List.filled_by(3, level => overview.json_at("levels.{level}")) == [
      `{"total_effort":1,"results":2,"promoted":1,"spent":5,"open_places":0,"leader":{"candidate":2,"error":0.5,"withdrawn":false}}`,
      `{"total_effort":3,"results":1,"promoted":0,"spent":2,"open_places":0,"leader":{"candidate":2,"error":0.5,"withdrawn":false}}`,
      `{"total_effort":9,"results":0,"promoted":0,"spent":0,"open_places":0}`,
    ]

    runs = analyst().get("{study}/runs")
    expect runs.int_at("items.size") == 6 and runs.int_at("items.2.spent") == 2
    expect runs.text_at("items.5.outcome") == "crashed"
    expect runs.text_at("items.5.message") == "out of memory"

    _ = new_study(budget: 1, name: "newer")
    studies = analyst().get("/studies")
    expect studies.int_at("items.size") == 2 and studies.text_at("items.0.name") == "newer"
  })
}

test "a finished study says why each candidate stopped" {
  with_server(() => {
    study = new_study(levels: [1, 3, 9], budget: 17, candidates: 6, promote_one_in: 2)
    machine = enroll(study, "A")
    expect analyst().get("{study}/candidates/6").text_at("status") == "waiting"
    work_to_the_end(machine, number => if number == 3 { none } else { F64(number) })
    expect List.filled_by(6, i => reason_for(study, i + 1)) == [
      "completed: It completed the last level.",
      "outranked: It ranks 2 of 2 at level 1, and needs to be in the top 1.",
      "crashed: It crashed 3 times at level 0, and has no score there.",
      "outranked: It ranks 3 of 4 at level 0, and needs to be in the top 2.",
      "outranked: It ranks 4 of 4 at level 0, and needs to be in the top 2.",
      "out_of_budget: Its next run needs an effort of 1, and 0 is available.",
    ]

    first = analyst().get("{study}/candidates/1")
    expect first.int_at("results.size") == 3 and first.int_at("results.0.out_of") == 4
    expect first.int_at("results.0.promotion.out_of") == 2
  })
}

test "a candidate with no rivals is told so, and isn't called outranked" {
  with_server(() => {
    study = new_study(levels: [1, 3, 9], candidates: 1, promote_one_in: 2)
    machine = enroll(study, "A")
    work_to_the_end(machine, _ => 0.5)
    expect reason_for(study, 1)
      == "too_few_results: Level 0 has 1 result, and promotes nobody until it has 2."
  })
}

// Returns this field of each item on a page.
fn column(page: Reply, field: Str) -> List<Int> {
  List.filled_by(page.int_at("items.size"), i => page.int_at("items.{i}.{field}"))
}

test "a list comes in pages of 1 to 1,000, and a number isn't a cursor" {
  with_server(() => {
    study = new_study(levels: [1], candidates: 5)
    score_each(enroll(study, "A"), [1, 2, 3, 4, 5])
    first = analyst().get("{study}/standings/0?limit=2")
    second = analyst().get("{study}/standings/0?limit=2&from={first.text_at("next")}")
    expect column(first, "rank") == [1, 2] and column(second, "rank") == [3, 4]

    for (limit, status) in [(0, 400), (1_000, 200), (1_001, 400)] {
      expect analyst().get("{study}/candidates?limit={limit}").status() == status
    }

    expect column(analyst().get("{study}/candidates?from=5"), "number") == [1, 2, 3, 4, 5]
  })
}

test "the health check needs no token" {
  with_server(() => { expect anonymous().get("/healthz").status() == 200 })
}
