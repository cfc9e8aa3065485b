// Pausing a machine that keeps crashing, and giving its retries to others.
import json
import tasks
import server/scenarios { anonymous, start }
import ./helpers {
  analyst, claim_each, claim_one, claim_run, crash, enroll, enroll_with_path, job_of, new_study,
  refusal, report, spending, streak_in, streaks, with_server,
}

with scenarios

// ## Pauses

test "a study allows 10 crashes in a row by default, and a new machine has none" {
  with_server(() => {
    study = new_study(candidates: 5)
    for value in ["0", "-1", "1.5", "null", `"2"`] {
      expect analyst().patch(study, `{"max_crashes_in_a_row":` + value + "}").status() == 400
    }

    expect analyst().patch(study, `{"max_crashes":4}`).int_at("max_crashes_in_a_row") == 10
    expect streak_in(analyst().post("{study}/machines", `{"name":"A"}`)) == (0, false)
  })
}

test "a machine that keeps crashing is paused, until an analyst resumes it" {
  with_server(() => {
    study = new_study(candidates: 5, max_crashes_in_a_row: 2)
    (a, path) = enroll_with_path(study, "A")
    for _ in 0..2 { _ = crash(a, claim_one(a, 1)) }
    with_key = a.with_header("idempotency-key", "claim")
    expect refusal(claim_run(with_key)) == (409, "machine_paused")
    expect streaks(study) == [(2, true)]
    start([])
    expect streaks(study) == [(2, true)]
    expect analyst().get(study).text_at("status") == "active" and spending(study) == (2, 0)
    expect analyst().get("{study}/candidates/1").text_at("status") == "waiting"

    resumed = analyst().post("{path}/resume", "")
    expect resumed.status() == 200 and streak_in(resumed) == (0, false)
    _ = claim_one(with_key, 1)
  })
}

test "only an analyst resumes a machine, in its own study, and it stays revoked" {
  with_server(() => {
    (study, other) = (new_study(candidates: 5, max_crashes_in_a_row: 1), new_study(candidates: 5))
    (a, path) = enroll_with_path(study, "A")
    for machine in [a, enroll(study, "B")] { _ = crash(machine, claim_run(machine)) }
    for caller in [a, anonymous()] { expect caller.post("{path}/resume", "").status() == 401 }
    for wrong in [path.replace(study, other), path.replace(study, "/studies/x"), "{path}x"] {
      expect analyst().post("{wrong}/resume", "").status() == 404
    }

    expect streaks(study) == [(1, true), (1, true)]
    _ = analyst().delete(path)
    expect analyst().post("{path}/resume", `{}`).json_at("revoked") == "true"
    expect streaks(study) == [(0, false), (1, true)]
    expect claim_run(a).status() == 401
  })
}

test "a pause follows the study's limit, and ends with a result" {
  with_server(() => {
    study = new_study(candidates: 5, max_crashes_in_a_row: 2)
    a = enroll(study, "A")
    runs = claim_each(a, [1, 2, 3])
    for i in 0..2 { _ = crash(a, runs[i]) }
    expect refusal(claim_run(a)) == (409, "machine_paused")
    expect analyst().patch(study, `{"max_crashes_in_a_row":0}`).status() == 400
    for (limit, is_paused) in [(3, false), (2, true)] {
      body = json.object().put("max_crashes_in_a_row", limit).finish()
      expect analyst().patch(study, body).int_at("max_crashes_in_a_row") == limit
      expect streaks(study) == [(2, is_paused)]
    }

    expect report(a, runs[2], 0.5).status() == 204
    expect streaks(study) == [(0, false)]
    _ = claim_one(a, 1)
  })
}

test "a paused machine's runs go on, and only accepted reports move its count" {
  with_server(() => {
    study = new_study(candidates: 2, max_crashes: 1, max_crashes_in_a_row: 1)
    a = enroll(study, "A")
    with_key = a.with_header("idempotency-key", "claim")
    (first, second) = (claim_one(a, 1), claim_one(with_key, 2))
    _ = crash(a, first)
    expect refusal(claim_run(a)) == (409, "machine_paused")  // though there's no work for anyone

    run = "/runs/{second.text_at("id")}"
    expect claim_run(with_key).text_at("id") == second.text_at("id")
    expect a.get("{run}/state").status() == 200 and a.post("{run}/heartbeat", "").status() == 200
    expect crash(a, first).status() == 409 and report(a, first, 0.5).status() == 409
    expect streaks(study) == [(1, true)]
    expect crash(a, second).status() == 204
    expect streaks(study) == [(2, true)]
  })
}

test "a claim that races the crash that pauses its machine never gets the retry" {
  with_server(() => {
    study = new_study(candidates: 5, max_crashes_in_a_row: 1)
    a = enroll(study, "A")
    run = claim_one(a, 1)
    replies = simulate(only: [], () => tasks.map_index(2, i => {
      if i == 0 { crash(a, run) } else { claim_run(a) }
    }))

    if replies[1].status() == 201 {
      expect job_of(replies[1]) == (2, 0) and spending(study) == (1, 1)
    } else {
      expect refusal(replies[1]) == (409, "machine_paused") and spending(study) == (1, 0)
    }

    expect streaks(study) == [(1, true)]
  })
}

// ## Passing over retries

test "a retry goes to another machine while one is at work" {
  with_server(() => {
    study = new_study(candidates: 5)
    (a, b) = (enroll(study, "A"), enroll(study, "B"))
    run = claim_one(a, 1)
    _ = claim_one(b, 2)
    _ = crash(a, run)
    _ = claim_one(a, 3)
    expect analyst().get("{study}/candidates/1").text_at("status") == "waiting"
    _ = claim_one(b, 1)
  })
}

test "a machine gets its own retry once no other in its study is at work" {
  with_server(() => {
    _ = claim_one(enroll(new_study(candidates: 5), "outsider"), 1)
    study = new_study(candidates: 2)
    (a, b) = (enroll(study, "A"), enroll(study, "B"))
    (first, second) = (claim_one(a, 1), claim_one(b, 2))
    _ = crash(a, first)
    idle = claim_run(a)
    expect idle.status() == 200 and idle.text_at("study_status") == "active"
    _ = report(b, second, 0.5)
    _ = claim_one(a, 1)
  })
}

test "two machines that crashed swap retries, whether or not they claim at once" {
  with_server(() => {
    study = new_study(candidates: 5)
    machines = ["A", "B", "C"].map(name => enroll(study, name))
    runs = List.filled_by(3, i => claim_one(machines[i], i + 1))
    for i in 0..2 { _ = crash(machines[i], runs[i]) }
    retries = if each(false, true) {
      simulate(only: [], () => tasks.map_index(2, i => claim_run(machines[i])))
    } else {
      List.filled_by(2, i => claim_run(machines[i]))
    }

    expect retries.map(run => job_of(run)) == [(2, 0), (1, 0)]
  })
}
