// What revoking a machine does to its key and to its runs.
import json
import tasks
import server/scenarios { TestClient, anonymous, becomes_true, kill, set_disk_fault, start, wait }
import ./helpers {
  analyst, claim_each, claim_one, claim_run, crash, enroll, enroll_with_path, expect_no_work,
  fate_of, new_study, outcome_of, ranking, report, report_each, score_each, spending, streaks,
  with_files, with_server,
}

with scenarios

// ## Its key

test "a machine is listed until and after it's revoked, and is never an analyst" {
  with_server(() => {
    (study, other) = (new_study(), new_study())
    (machine, path) = enroll_with_path(study, "A")
    expect machine.get(study).status() == 401
    expect analyst().get("{other}/machines").int_at("items.size") == 0
    expect analyst().delete(path.replace(study, other)).status() == 404
    expect analyst().get("{study}/machines").json_at("items.0.revoked") == "false"
    expect analyst().delete(path).status() == 204
    expect analyst().get("{study}/machines").json_at("items.0.revoked") == "true"
  })
}

test "only a machine whose key is current can claim" {
  with_server(() => {
    study = new_study(candidates: 2)
    (machine, path) = enroll_with_path(study, "A")
    expect analyst().delete(path).status() == 204
    for caller in [machine, analyst(), anonymous()] { expect claim_run(caller).status() == 401 }
  })
}

test "a report is refused if its key is revoked while it's being sent" {
  with_server(() => {
    study = new_study(candidates: 1)
    (machine, path) = enroll_with_path(study, "retired")
    run = claim_run(machine)
    statuses = tasks.map_index(2, i => {
      if i == 0 { return report(machine.with_slow_body(4s), run, 0.1).status() }
      wait(2s)
      analyst().delete(path).status()
    })

    expect statuses == [401, 204]
    expect ranking(study, 0).is_empty()
  })
}

// Signing in reads only what's synced, so it's `State.check_caller` that has to refuse this.
test "a report is refused while its key's revocation is being saved" {
  with_server(() => {
    study = new_study(candidates: 1)
    (machine, path) = enroll_with_path(study, "retired")
    run = claim_run(machine)
    set_disk_fault(:slow(1s))
    statuses = tasks.map_index(2, i => {
      if i == 0 { return analyst().delete(path).status() }
      wait(500ms)
      report(machine, run, 0.1).status()
    })

    expect statuses == [204, 401]
    expect ranking(study, 0).is_empty()
  })
}

// ## Its runs

test "a revoked machine loses the run that it had" {
  with_server(() => {
    study = new_study(candidates: 1)
    (machine, path) = enroll_with_path(study, "retired")
    run = claim_run(machine)
    expect analyst().delete(path).status() == 204
    expect machine.get("/runs/{run.text_at("id")}/state").status() == 401
    expect report(machine, run, 0.1).status() == 401 and crash(machine, run).status() == 401
    expect becomes_true(2s, () => outcome_of(study, 0) == "lapsed")
  })
}

test "revoking a machine lapses its run, and frees the retry that it held up" {
  with_server(() => {
    study = new_study(candidates: 2, lease_seconds: 30 * 86_400)
    a = enroll(study, "A")
    (b, path) = enroll_with_path(study, "B")
    _ = claim_one(b, 1)
    _ = crash(a, claim_one(a, 2))
    expect_no_work(a)

    expect analyst().delete(path).status() == 204
    expect becomes_true(2s, () => outcome_of(study, 0) == "lapsed")
    expect spending(study) == (2, 0) and streaks(study) == [(1, false), (1, false)]

    runs = claim_each(a, [1, 2])
    expect analyst().delete(path).status() == 204
    wait(1m)
    expect spending(study) == (2, 2) and streaks(study) == [(1, false), (1, false)]
    report_each(a, runs)
  })
}

test "revoking can set a promoted candidate aside, until more crashes are allowed" {
  with_server(() => {
    study = new_study(candidates: 3, max_crashes: 1)
    a = enroll(study, "A")
    (b, path) = enroll_with_path(study, "B")
    score_each(a, [1, 2, 3])
    _ = claim_one(b, 1, level: 1)
    expect analyst().delete(path).status() == 204
    expect becomes_true(2s, () => outcome_of(study, 3) == "lapsed")
    expect fate_of(study, 1) == ("crashed", false)
    expect analyst().get(study).text_at("status") == "finished" and spending(study) == (5, 0)

    expect analyst().patch(study, `{"max_crashes":2}`).text_at("status") == "active"
    again = claim_one(a, 1, level: 1)
    expect a.get("/runs/{again.text_at("id")}/state").text_at("state") == "weights of 1 at 0"
    expect analyst().get(study).int_at("levels.0.promoted") == 1
  })
}

test "a claim and a result that race two revocations leave no run under way" {
  with_server(() => {
    study = new_study(candidates: 5)
    (b, path) = enroll_with_path(study, "B")
    runs = claim_each(b, [1, 2])
    statuses = simulate(only: [], () => tasks.map_index(4, i => match i {
      0 => claim_run(b).status()
      1 => report(b, runs[0], 0.5).status()
      else => analyst().delete(path).status()
    }))

    expect statuses is [201 | 401, 204 | 401, 204, 204]
    wait(2s)
    (started, scored) = (statuses.count(it => it == 201) + 2, ranking(study, 0).size)
    expect (scored == 1) == (statuses[1] == 204)
    expect spending(study) == (started, 0) and streaks(study) == [(started - scored, false)]
  })
}

// Returns a study in which A has a run of candidate 1 and B has runs of 2 to 4, B, and B's path.
fn two_at_work() -> (Text, TestClient, Text) {
  study = new_study(candidates: 5)
  _ = claim_one(enroll(study, "A"), 1)
  (b, path) = enroll_with_path(study, "B")
  _ = claim_each(b, [2, 3, 4])
  (study, b, path)
}

test "whatever fails, a revoked machine's runs lapse, once each" {
  set_time_limit(120s)
  with_server(() => {
    (study, _, path) = two_at_work()
    reply = simulate(() => {
      sent = analyst().delete(path)
      wait(1s)
      sent
    })

    wait(2m)
    is_revoked = analyst().get("{study}/machines").json_at("items.1.revoked") == "true"
    expect is_revoked or reply.end is not :status(204)
    lapsed = if is_revoked { 3 } else { 0 }
    expect spending(study) == (lapsed, 4 - lapsed)
      and streaks(study) == [(0, false), (lapsed, false)]
    expect outcome_of(study, 0) == "running"
  })
}

test "keys are revoked on a full disk, and their runs lapse once there's room" {
  with_server(() => {
    (study, b, path) = two_at_work()
    (c, other_path) = enroll_with_path(study, "C")
    run = claim_one(c, 5)
    scenarios.main_host().edit_disk(disk => { disk.free_bytes = 0 })
    expect crash(c, run, json.object().put("message", "x".repeat(16_000)).finish()).status() == 507
    for revoked in [path, other_path] {
      expect analyst().delete(revoked).status() == 204
      wait(10s)
    }

    for machine in [b, c] { expect claim_run(machine).status() == 401 }
    if each(false, true) {
      kill()
      start([])
    }

    scenarios.main_host().edit_disk(disk => { disk.free_bytes = 1_000_000_000 })
    expect becomes_true(2m, () => spending(study) == (4, 1))
  })
}

// ## In data from before revoking lapsed runs

// As written by the last build in which a revoked machine's runs waited for their deadlines. The
// lease is 366 days. A and then B claimed a run in January 2027, and B was revoked.
const revoked_journal_0: [u8] = embed "../old_data/revoked/state.0"
const revoked_journal_1: [u8] = embed "../old_data/revoked/state.1"
const old_study = "/studies/0664927c2ea738ad21bc5a65f10279ec"
const old_path_of_b = "{old_study}/machines/0664927c2eb2f0da6647ae6859b1045d"

fn with_old_revocation(scene: fn()) {
  with_files([("data/state.0", revoked_journal_0), ("data/state.1", revoked_journal_1)], scene)
}

test "a machine that was revoked in old data loses its run when it's revoked again" {
  with_old_revocation(() => {
    wait(1m)
    expect spending(old_study) == (0, 2)
    expect analyst().delete(old_path_of_b).status() == 204
    expect becomes_true(2s, () => outcome_of(old_study, 1) == "lapsed")
    expect outcome_of(old_study, 0) == "running"
    expect spending(old_study) == (1, 1) and streaks(old_study) == [(0, false), (1, false)]
  })
}

// Only in such data does a revoked machine keep a run for long enough to show this.
test "a start renews a run that's past its deadline, unless its machine is revoked" {
  with_old_revocation(() => {
    lease = Duration.from_seconds(analyst().get(old_study).int_at("lease_seconds"))
    kill()
    wait(lease)
    start([])
    expect becomes_true(1s, () => outcome_of(old_study, 1) == "lapsed")
    expect spending(old_study) == (1, 1) and fate_of(old_study, 2) == ("waiting", false)

    wait(lease - 1m)
    expect outcome_of(old_study, 0) == "running"
    expect becomes_true(2m, () => outcome_of(old_study, 0) == "lapsed")
  })
}
