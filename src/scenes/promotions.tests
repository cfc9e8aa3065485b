// Who is promoted, and when.
import tasks
import server/scenarios
import ./helpers {
  analyst, claim_one, claim_run, enroll, fate_of, job_of, new_study, report, score_each, spending,
  with_server, withdraw,
}

with scenarios

test "a leader is promoted while other first runs go on, and resumes its state" {
  with_server(() => {
    study = new_study(levels: [1, 3, 9], candidates: 5, promote_one_in: 2)
    machine = enroll(study, "A")
    runs = List.filled_by(3, _ => claim_run(machine))
    expect machine.get("/runs/{runs[0].text_at("id")}/state").json_at("state") == "null"

    // One result has no top half.
    _ = report(machine, runs[0], 0.9)
    expect job_of(claim_run(machine)) == (4, 0)

    _ = report(machine, runs[1], 0.4)
    longer = claim_run(machine)
    expect job_of(longer) == (2, 1)
    expect longer.int_at("effort") == 2 and longer.int_at("total_effort") == 3
    expect machine.get("/runs/{longer.text_at("id")}/state").text_at("state") == "weights of 2 at 0"
    expect analyst().get("{study}/standings/0").json_at("items.0.promoted") == "true"
    expect job_of(claim_run(machine)) == (5, 0)

    // A late result that's better is promoted too, and the earlier promotion stands.
    _ = report(machine, runs[2], 0.1)
    expect job_of(claim_run(machine)) == (3, 1)
    expect claim_run(machine).text_at("study_status") == "active"
    expect report(machine, longer, 0.3).status() == 204
    expect spending(study) == (5, 4)
  })
}

test "machines that claim at once promote a leader only once" {
  with_server(() => {
    study = new_study(levels: [1, 3, 9], candidates: 2, promote_one_in: 2)
    machine = enroll(study, "A")
    for error in [0.9, 0.4] { _ = report(machine, claim_run(machine), error) }
    machines = List.filled_by(3, i => enroll(study, "rig{i}"))
    replies = simulate(only: [], () => tasks.map_index(3, i => claim_run(machines[i])))
    expect replies.filter(reply => reply.status() == 201).map(run => job_of(run)) == [(2, 1)]
  })
}

test "what's too little for a promotion goes to a shorter run" {
  with_server(() => {
    study = new_study(levels: [1, 3, 9], budget: 3, candidates: 4, promote_one_in: 2)
    machine = enroll(study, "A")
    for error in [0.9, 0.4] { _ = report(machine, claim_run(machine), error) }
    expect job_of(claim_run(machine)) == (3, 0)
    expect claim_run(machine).text_at("study_status") == "active"
    expect analyst().get("{study}/standings/0").json_at("items.0.promoted") == "false"
  })
}

// ## Settings that are added from worst to best

test "a level promotes no more than its top share until the first runs are over" {
  with_server(() => {
    study = new_study(candidates: 9)
    a = enroll(study, "A")
    score_each(a, [1, 2, 3], better: :later)
    score_each(a, [3], level: 1, better: :later)
    score_each(a, [4, 5, 6], better: :later)
    score_each(a, [6], level: 1, better: :later)
    score_each(a, [7, 8, 9], better: :later)
    score_each(a, [9, 8, 7], level: 1, better: :later)
    expect analyst().get(study).text_at("status") == "finished" and spending(study) == (19, 0)
  })
}

test "a skipped leader is waiting, and is promoted once no first run may start" {
  with_server(() => {
    study = new_study(candidates: 9)
    a = enroll(study, "A")
    score_each(a, [1, 2, 3], better: :later)
    score_each(a, [3], level: 1, better: :later)
    score_each(a, [4], better: :later)
    expect fate_of(study, 4) == ("waiting", false)
    _ = withdraw(study, 5, 9)
    _ = claim_one(a, 4, level: 1)
  })
}
