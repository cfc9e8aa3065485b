// How long a run lasts if its machine is silent, or the service is down.
import server/scenarios { becomes_true, kill, set_disk_fault, start, wait }
import ./helpers {
  analyst, claim_one, claim_run, enroll, job_of, new_study, outcome_of, ranking, refusal, report,
  spending, streaks, with_server,
}

with scenarios

// ## Heartbeats and lapses

test "heartbeats keep a long run alive" {
  with_server(() => {
    study = new_study(candidates: 1)
    machine = enroll(study, "A")
    run = claim_run(machine)
    heartbeat = "/runs/{run.text_at("id")}/heartbeat"
    for _ in 0..3 {
      wait(50m)
      expect machine.post(heartbeat, "").is_time_near("deadline", 1h)
    }

    expect report(machine, run, 0.1).status() == 204
    expect machine.post(heartbeat, "").status() == 409
    wait(2h)
    expect ranking(study, 0) == [1] and spending(study) == (1, 0)
  })
}

test "a heartbeat renews its run even if it repeats an idempotency key" {
  with_server(() => {
    machine = enroll(new_study(candidates: 1), "A")
    run = claim_run(machine)
    with_key = machine.with_header("idempotency-key", "heartbeat")
    for _ in 0..2 {
      wait(40m)
      expect with_key.post("/runs/{run.text_at("id")}/heartbeat", "").status() == 200
    }

    wait(40m)
    expect report(machine, run, 0.1).status() == 204
  })
}

test "a silent machine's run lapses like a crash, one whole lease after a restart" {
  with_server(() => {
    study = new_study(candidates: 2)
    machine = enroll(study, "A")
    run = claim_run(machine)
    expect run.is_time_near("deadline", 1h)
    kill()
    wait(61m)
    start([])
    wait(59m)
    expect spending(study) == (0, 1)
    wait(1m)
    expect report(machine, run, 0.1).status() == 409
    expect becomes_true(5s, () => spending(study) == (1, 0))
    expect ranking(study, 0).is_empty()
    expect job_of(claim_run(enroll(study, "other"))) == (1, 0)
  })
}

test "a claim that's sent again after its run has lapsed isn't given the run" {
  with_server(() => {
    study = new_study(budget: 2, candidates: 1)
    machine = enroll(study, "A")
    with_key = machine.with_header("idempotency-key", "claim")
    expect claim_run(with_key).status() == 201
    wait(61m)
    expect job_of(claim_run(enroll(study, "other"))) == (1, 0)

    late = claim_run(with_key)
    expect late.status() == 409 and late.text_at("error") == "lapsed"
    expect spending(study) == (1, 1)
  })
}

test "a result that races its deadline is either scored or retried, and charged once" {
  with_server(() => {
    study = new_study(candidates: 1)
    machine = enroll(study, "A")
    run = claim_run(machine)
    wait(1h - each(0ms, 2ms, 20ms))
    status = simulate(only: [], () => report(machine, run, 0.1).status())
    wait(1m)
    outcome = analyst().get("{study}/runs").text_at("items.0.outcome")
    expect (status, outcome, ranking(study, 0).size) is (204, "scored", 1) | (409, "lapsed", 0)
    expect spending(study) == (1, 0)
  })
}

// ## Outages

test "a run outlasts the service's outage" {
  with_server(() => {
    study = new_study(candidates: 5, lease_seconds: 2)
    a = enroll(study, "A")
    run = claim_one(a, 1)
    kill()
    wait(3s)
    start([])
    expect report(a, run, 0.5).status() == 204
    expect spending(study) == (1, 0)
  })
}

test "a restart doesn't reopen a run that has lapsed" {
  with_server(() => {
    study = new_study(candidates: 5, lease_seconds: 2)
    a = enroll(study, "A")
    run = claim_one(a, 1)
    expect becomes_true(5s, () => outcome_of(study, 0) == "lapsed")
    start([])
    expect refusal(report(a, run, 0.5)) == (409, "lapsed")
    expect streaks(study) == [(1, false)] and spending(study) == (1, 0)
  })
}

test "whatever fails during a start, no run is lost to the outage" {
  set_time_limit(120s)
  with_server(() => {
    study = new_study(candidates: 5)
    a = enroll(study, "A")
    runs = List.filled_by(2, _ => claim_run(a))
    kill()
    wait(2h)
    simulate(() => start([]))
    for run in runs { expect report(a, run, 0.5).status() == 204 }
  })
}

test "a start that can't save its renewals answers nothing, and takes no run" {
  with_server(() => {
    study = new_study(candidates: 5)
    a = enroll(study, "A")
    run = claim_one(a, 1)
    kill()
    set_disk_fault(:full)
    wait(2h)
    since = scenarios.checkpoint()
    start([])
    expect since.exit_codes() == [1]
    set_disk_fault(:ok)
    start([])
    expect report(a, run, 0.5).status() == 204
  })
}

test "a start that's short of disk space renews runs from the store's reserve" {
  with_server(() => {
    study = new_study(candidates: 5)
    a = enroll(study, "A")
    run = claim_one(a, 1)
    kill()
    scenarios.main_host().edit_disk(disk => { disk.free_bytes = 0 })
    wait(2h)
    start([])
    expect a.get("/runs/{run.text_at("id")}/state").status() == 200
  })
}

test "a disk that's full while the service runs renews nothing" {
  with_server(() => {
    study = new_study(candidates: 5, lease_seconds: 60)
    a = enroll(study, "A")
    run = claim_one(a, 1)
    set_disk_fault(:full)
    expect report(a, run, 0.5).status() == 507
    wait(61s)
    set_disk_fault(:ok)
    expect refusal(report(a, run, 0.5)) == (409, "lapsed")
    expect becomes_true(2m, () => outcome_of(study, 0) == "lapsed")
  })
}
