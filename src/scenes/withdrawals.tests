// Withdrawing candidates.
import tasks
import server/scenarios { anonymous, start }
import ./helpers {
  add_candidates, analyst, ask_to_withdraw, claim_each, claim_one, claim_run, crash, enroll,
  fate_of, job_of, new_study, plan_in, plan_of, ranking, reason_for, report, report_each,
  score_each, spending, streaks, with_server, withdraw, withdrawn_in, work_to_the_end,
}

with scenarios

test "withdrawn candidates get no first run, and are counted once" {
  with_server(() => {
    study = new_study(candidates: 10)
    a = enroll(study, "A")
    expect withdraw(study, 2, 4) == 3
    expect withdraw(study, 4, 5) == 1
    expect withdraw(study, 4, 5) == 0
    _ = claim_each(a, [1, 6, 7])
    for _ in 0..2 {
      expect reason_for(study, 3) == "withdrawn: An analyst withdrew it, so it gets no more runs."
      expect fate_of(study, 8) == ("waiting", false)
      expect withdrawn_in("{study}/candidates") == [2, 3, 4, 5]
      expect analyst().get(study).int_at("candidates") == 10
      start([])
    }
  })
}

test "a withdrawal that's refused withdraws nobody" {
  with_server(() => {
    study = new_study(candidates: 10)
    a = enroll(study, "A")
    (least, most) = (Int.min_value(), Int.max_value())
    for (first, last) in [(0, 2), (3, 2), (1, 10_001), (1, most), (least, most), (1, least)] {
      expect ask_to_withdraw(study, first, last).status() == 400
      expect ask_to_withdraw("/studies/unknown", first, last).status() == 400
    }

    expect analyst().post("{study}/withdrawals", `{"first":1}`).status() == 400
    for (first, last) in [(9, 11), (1, 10_000), (most, most)] {
      expect ask_to_withdraw(study, first, last).status() == 404
    }

    expect ask_to_withdraw("/studies/unknown", 1, 2).status() == 404
    for caller in [a, anonymous()] { expect ask_to_withdraw(study, 1, 2, caller).status() == 401 }
    expect withdrawn_in("{study}/candidates").is_empty()
  })
}

test "a withdrawn candidate gets no retry, even if more crashes are allowed" {
  with_server(() => {
    study = new_study(candidates: 10)
    a = enroll(study, "A")
    _ = crash(a, claim_one(a, 1))
    _ = withdraw(study, 1, 1)
    _ = claim_one(a, 2)
    expect analyst().patch(study, `{"max_crashes":5}`).status() == 200
    expect fate_of(study, 1) == ("withdrawn", true)
    _ = claim_one(a, 3)
    expect spending(study) == (1, 2)
  })
}

test "a withdrawn candidate's run goes on, and ends as usual" {
  with_server(() => {
    study = new_study(candidates: 10)
    a = enroll(study, "A")
    runs = claim_each(a, [1, 2])
    _ = withdraw(study, 1, 2)
    for number in 1..=2 { expect fate_of(study, number) == ("running", true) }
    expect spending(study) == (0, 2)
    expect a.post("/runs/{runs[0].text_at("id")}/heartbeat", "").status() == 200
    report_each(a, runs[..1])
    expect crash(a, runs[1]).status() == 204
    for number in 1..=2 { expect fate_of(study, number) == ("withdrawn", true) }
    expect spending(study) == (2, 0) and streaks(study) == [(1, false)]
    expect ranking(study, 0) == [1] and withdrawn_in("{study}/standings/0", "candidate") == [1]
    expect analyst().get("{study}/candidates/1/states/0").text_at("state") == "weights of 1 at 0"
    _ = claim_one(a, 3)
  })
}

test "a withdrawn leader keeps its rank and isn't promoted, and a finalist stays completed" {
  with_server(() => {
    study = new_study(candidates: 10)
    a = enroll(study, "A")
    runs = claim_each(a, [1, 2, 3, 4, 5, 6])
    is_withdrawn_first = each(false, true)
    if is_withdrawn_first { _ = withdraw(study, 1, 1) }
    report_each(a, runs)
    _ = withdraw(study, 1, 1)
    first = analyst().get("{study}/candidates/1")
    expect first.int_at("results.0.rank") == 1 and first.int_at("results.0.out_of") == 6
    score_each(a, [2], level: 1)
    _ = withdraw(study, 2, 2)
    expect fate_of(study, 2) == ("completed", true)
    expect withdrawn_in("{study}/standings/0", "candidate") == [1, 2]
    expect analyst().get(study).int_at("levels.0.promoted") == 1
    _ = claim_one(a, 7)  // Candidate 3 doesn't inherit the leader's place.
  })
}

test "withdrawn results that fill the top share stop all promotion, until it grows" {
  with_server(() => {
    study = new_study(candidates: 8)
    a = enroll(study, "A")
    runs = claim_each(a, [1, 2])
    _ = withdraw(study, 1, 2)
    report_each(a, runs)
    score_each(a, [3, 4, 5, 6, 7, 8])
    overview = analyst().get(study)
    expect overview.text_at("status") == "finished" and overview.int_at("levels.0.promoted") == 0
    expect spending(study) == (8, 0)
    expect reason_for(study, 3)
      == "outranked: It ranks 3 of 8 at level 0, and needs to be in the top 2."

    add_candidates(study, 1, first: 9)
    score_each(a, [9])
    _ = claim_one(a, 3, level: 1)
  })
}

test "a level's leader says whether it's withdrawn, wherever the study is shown" {
  with_server(() => {
    study = new_study(candidates: 3)
    score_each(enroll(study, "A"), [1, 2, 3])
    expect analyst().get(study).json_at("levels.0.leader")
      == `{"candidate":1,"error":1,"withdrawn":false}`

    _ = withdraw(study, 1, 1)
    leader = `{"candidate":1,"error":1,"withdrawn":true}`
    expect analyst().get(study).json_at("levels.0.leader") == leader
    expect analyst().get("/studies").json_at("items.0.levels.0.leader") == leader
    expect analyst().patch(study, `{"budget":60}`).json_at("levels.0.leader") == leader
  })
}

test "a claim that races two withdrawals starts its run before them, or not at all" {
  with_server(() => {
    study = new_study(candidates: 10)
    a = enroll(study, "A")
    report_each(a, claim_each(a, [1, 2, 3]))
    replies = simulate(only: [], () => tasks.map_index(3, i => {
      if i == 0 { claim_run(a) } else { ask_to_withdraw(study, 1, 4) }
    }))

    expect replies[1..].map(reply => reply.int_at("withdrawn")).sorted() == [0, 4]
    job = job_of(replies[0])
    expect job is (1, 1) | (5, 0)
    expect fate_of(study, 1) == (if job.0 == 1 { "running" } else { "withdrawn" }, true)
  })
}

test "whatever fails, a withdrawal is saved whole or not at all" {
  set_time_limit(120s)
  with_server(() => {
    study = new_study(candidates: 10)
    a = enroll(study, "A")
    report_each(a, claim_each(a, [1, 2, 3]))
    reply = simulate(() => analyst().post("{study}/withdrawals", `{"first":1,"last":4}`))
    saved = withdrawn_in("{study}/candidates")
    expect saved == [1, 2, 3, 4] or (saved.is_empty() and reply.end is not :status(200))
    expect job_of(claim_run(a)) == if saved.is_empty() { (1, 1) } else { (5, 0) }
  })
}

test "a study whose candidates are all withdrawn is finished, until one is added" {
  with_server(() => {
    study = new_study(candidates: 10)
    a = enroll(study, "A")
    expect withdraw(study, 1, 10) == 10
    expect analyst().get(study).text_at("status") == "finished" and spending(study) == (0, 0)
    expect claim_run(a).text_at("study_status") == "finished"
    add_candidates(study, 1, first: 11)
    expect analyst().get(study).text_at("status") == "active"
    _ = claim_one(a, 11)
  })
}

// ## What it does to the plan for finalists

test "a plan can't count on untried candidates that are withdrawn" {
  with_server(() => {
    study = new_study(candidates: 10, finalists: 1)
    a = enroll(study, "A")
    _ = withdraw(study, 1, 7)
    expect plan_of(study) == (1, 5, [3, 1])
    _ = withdraw(study, 8, 8)
    expect plan_of(study) == (0, 0, [0, 0])
    work_to_the_end(a, number => F64(number))
    expect plan_of(study) == (0, 0, [0, 0])
    add_candidates(study, 1, first: 11)
    expect plan_of(study) == (1, 3, [1, 1])
  })
}

test "a finalist that's withdrawn and has crashed is replaced, and counted once" {
  with_server(() => {
    study = new_study(budget: 8, candidates: 10, max_crashes: each(1, 3), finalists: 1)
    a = enroll(study, "A")
    report_each(a, claim_each(a, [1, 2, 3]))
    run = claim_one(a, 1, level: 1)
    _ = withdraw(study, 1, 1)
    expect plan_of(study) == (1, 0, [0, 0])
    _ = crash(a, run, `{"effort_used":0}`)
    expect plan_of(study) == (1, 5, [3, 1])
    work_to_the_end(a, number => F64(number))
    expect ranking(study, 1) == [2] and plan_of(study) == (1, 0, [0, 0])
  })
}

test "a withdrawn result counts as a finalist, and asking for one more replaces it" {
  with_server(() => {
    study = new_study(budget: 10, candidates: 10, finalists: 1)
    a = enroll(study, "A")
    score_each(a, [1, 2, 3])
    score_each(a, [1], level: 1)
    _ = withdraw(study, 1, 1)
    expect plan_of(study) == (1, 0, [0, 0])

    expect plan_in(analyst().patch(study, `{"finalists":2}`)) == (2, 5, [3, 1])
    score_each(a, [4, 5, 6])
    score_each(a, [2], level: 1)
    expect analyst().get(study).text_at("status") == "finished" and spending(study) == (10, 0)
  })
}

test "a withdrawn leader opens places for its successor, or puts the plan out of reach" {
  with_server(() => {
    study = new_study(budget: 7, candidates: 10, finalists: 1)
    a = enroll(study, "A")
    report_each(a, claim_each(a, [1, 2, 3]))
    _ = withdraw(study, 1, 1)
    expect plan_of(study) == (0, 0, [0, 0])
    expect plan_in(analyst().patch(study, `{"budget":8}`)) == (1, 5, [3, 1])
    work_to_the_end(a, number => F64(number))
    expect ranking(study, 1) == [2] and plan_of(study) == (1, 0, [0, 0])
  })
}

test "withdrawing results that are in nobody's way leaves the plan as it was" {
  with_server(() => {
    study = new_study(budget: 6, candidates: 10, finalists: 1)
    a = enroll(study, "A")
    report_each(a, claim_each(a, [1, 2, 3, 4]))
    _ = withdraw(study, 2, 10)
    expect plan_of(study) == (1, 2, [0, 1])
    score_each(a, [1], level: 1)
  })
}

test "a withdrawn candidate's run is taken to rank first, so its result uncovers nobody" {
  with_server(() => {
    study = new_study(budget: 8, candidates: 10, finalists: 1)
    a = enroll(study, "A")
    runs = claim_each(a, [1, 2, 3])
    report_each(a, runs[..2])
    _ = withdraw(study, 3, 3)
    expect plan_of(study) == (1, 5, [3, 1])
    is_best = each(false, true)
    expect report(a, runs[2], if is_best { 0.5 } else { 3.0 }).status() == 204
    expect plan_of(study) == if is_best { (1, 5, [3, 1]) } else { (1, 2, [0, 1]) }
  })
}
