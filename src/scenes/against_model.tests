// Compares the whole server's replies with the slow model in src/model.tests.
import json
import random
import server/scenarios { Reply, TestClient, power_loss, start, wait }
import ../model {
  draw_allowance, draw_crashes_in_a_row, draw_ending, draw_finalists, Attempt, Model,
}
import ./helpers {
  add_candidates, analyst, claim_run, crash, enroll_with_path, job_of, new_study, plan_of, ranking,
  refusal, spending, streak_in, streaks, with_server, withdraw, withdrawn_in,
}

with scenarios

// A claim that gets no run doesn't use up its key, so there's one key for each attempt.
fn claim_attempt(machine: TestClient, index: Int) -> Reply {
  claim_run(machine.with_header("idempotency-key", "claim-{index}"))
}

fn claim_in_both(machines: [TestClient], edit model: Model, edit rng: random.Rng) {
  machine = rng.below(machines.size)
  run = claim_attempt(machines[machine], model.attempts.size)
  if model.revoked.has(machine) {
    expect run.status() == 401
    return
  }

  if model.is_paused(machine) {
    expect refusal(run) == (409, "machine_paused")
    return
  }

  (number, level) = model.next(machine) else {
    expect run.text_at("study_status") == if model.is_finished() { "finished" } else { "active" }
    return
  }

  attempt = Attempt { id: run.text_at("id"), number, level, machine }
  expect_told_of(run, attempt, model)
  expect run.is_time_near("deadline", 10m)
  saved = if level == 0 { "null" } else { json.quote("{number} at {level - 1}") }
  expect machines[machine].get("/runs/{attempt.id}/state").json_at("state") == saved
  model.attempts.push(attempt)
}

// However often a claim is sent, the machine is given its run just while the effort is held.
fn expect_told_of(run: Reply, attempt: Attempt, model: Model) {
  match attempt.ending {
    :lapse => expect (run.status(), run.text_at("error")) == (409, "lapsed")
    :error(_) | :crash(_) =>
      expect (run.status(), run.text_at("error")) == (409, "already_reported")
    :under_way => {
      expect (run.status(), run.text_at("id")) == (201, attempt.id)
      expect job_of(run) == (attempt.number, attempt.level)
      expect run.int_at("settings.window") == attempt.number
      expect run.int_at("effort") == model.costs[attempt.level]
      expect run.int_at("total_effort") == model.total_effort(attempt.level)
    }
  }
}

fn repeat_some_claims(machines: [TestClient], model: Model, edit rng: random.Rng) {
  for index, attempt in model.attempts {
    if rng.below(4) > 0 { continue }
    run = claim_attempt(machines[attempt.machine], index)
    if model.revoked.has(attempt.machine) {
      expect run.status() == 401
    } else {
      expect_told_of(run, attempt, model)
    }
  }
}

// The key may be new, or used before for this run or another, or there may be none.
fn with_drawn_key(machine: TestClient, edit rng: random.Rng) -> TestClient {
  if rng.below(2) == 0 { return machine }
  machine.with_header("idempotency-key", "key-{rng.below(8)}")
}

// Over one lease, each run that's under way is reported, kept alive or left to lapse.
fn pass_a_lease(machines: [TestClient], edit model: Model, edit rng: random.Rng) {
  var silent = List<Text>()
  for attempt in model.under_way() {
    if rng.below(4) == 0 { continue }
    ending = draw_ending(edit rng, model.costs[attempt.level])
    saved = "{attempt.number} at {attempt.level}"
    if ending is :lapse { silent.push(attempt.id) }
    (route, body) = match ending {
      :error(error) => ("result", json.object().put("error", F64(error) / 4.0).put("state", saved))
      :crash(used) => ("crash", json.object().put("effort_used", used))
      :lapse | :under_way => continue
    }

    reply = machines[attempt.machine].post("/runs/{attempt.id}/{route}", body.finish())
    expect reply.status() == 204
    model.end(attempt.id, ending)
  }

  for id in silent { model.end(id, :lapse) }
  for _ in 0..2 {
    wait(6m)
    for attempt in model.under_way() {
      machine = with_drawn_key(machines[attempt.machine], edit rng)
      renewal = machine.post("/runs/{attempt.id}/heartbeat", "")
      expect renewal.is_time_near("deadline", 10m)
    }
  }
}

// If the budget is refused, the other settings don't change either.
fn amend_in_both(study: Str, edit model: Model, edit rng: random.Rng) {
  (budget, max_crashes) = (model.draw_budget(edit rng), 1 + rng.below(4))
  is_allowed = model.set_budget(budget)
  in_a_row = draw_crashes_in_a_row(edit rng)
  (finalists, allowance) = (draw_finalists(edit rng), draw_allowance(edit rng))
  if is_allowed {
    model.finalists = finalists
    model.crash_allowance = allowance
    model.max_crashes = max_crashes
    model.max_crashes_in_a_row = in_a_row
  }

  body = json.object()
    .put("budget", budget)
    .put("max_crashes", max_crashes)
    .put("max_crashes_in_a_row", in_a_row)
    .put("finalists", finalists)
    .put("crash_allowance", allowance)
    .finish()
  expect analyst().patch(study, body).status() == if is_allowed { 200 } else { 409 }
}

fn withdraw_in_both(study: Str, edit model: Model, edit rng: random.Rng) {
  (first, last) = model.draw_range(edit rng)
  expect withdraw(study, first, last) == model.withdraw(first, last)
}

// It may be revoked already. A new machine takes its place, so that the study goes on.
fn revoke_in_both(
  study: Str,
  edit machines: List<TestClient>,
  edit paths: List<Text>,
  edit model: Model,
  edit rng: random.Rng,
) {
  revoked = rng.below(paths.size)
  expect analyst().delete(paths[revoked]).status() == 204
  model.revoke(revoked)

  (machine, path) = enroll_with_path(study, "rig{paths.size}")
  machines.push(machine)
  paths.push(path)
  model.enroll()

  wait(2s)
  expect_agreement(study, model)
}

fn resume_some(paths: [Text], edit model: Model, edit rng: random.Rng) {
  for machine, path in paths {
    if rng.below(4) > 0 { continue }
    model.resume(machine)
    expect streak_in(analyst().post("{path}/resume", "")) == (0, false)
  }
}

// The study's fields begin with `prefix`.
fn expect_leaders(reply: Reply, prefix: Str, model: Model) {
  for level in 0..model.costs.size {
    best = model.ranking(level).first() else continue
    leader = "{prefix}levels.{level}.leader"
    expect reply.int_at("{leader}.candidate") == best
    expect reply.json_at("{leader}.withdrawn") == "{model.withdrawn.has(best)}"
  }
}

fn expect_agreement(study: Str, model: Model) {
  expect streaks(study)
    == List.filled_by(model.machines(), i => (model.crashes_in_a_row[i], model.is_paused(i)))
  expect (analyst().get(study).text_at("status") == "finished") == model.is_finished()
  expect spending(study) == (model.spent(), model.claimed())
  for level in 0..model.costs.size {
    expect ranking(study, level) == model.ranking(level)
    expect withdrawn_in("{study}/standings/{level}", "candidate")
      == model.ranking(level).filter(number => model.withdrawn.has(number))
  }

  expect withdrawn_in("{study}/candidates") == model.withdrawn.keys().sorted()
  expect_leaders(analyst().get(study), "", model)
  expect_leaders(analyst().get("/studies"), "items.0.", model)
  plan = model.plan()
  expect plan_of(study) == (plan.finalists, plan.cost, plan.open_places)
  statuses = model.statuses()
  listed = analyst().get("{study}/candidates")
  expect listed.int_at("items.size") == model.candidates
  for i in 0..model.candidates {
    status = listed.text_at("items.{i}.status")
    word = if status == "stopped" { listed.text_at("items.{i}.reason.code") } else { status }
    expect word == statuses[i].0
  }
}

test "the replies agree with a plain model" (seed: u64) {
  set_time_limit(120s)
  with_server(() => {
    var rng = random.new(seed)
    var model = Model.draw(edit rng)
    study = new_study(
      levels: List.filled_by(model.costs.size, level => model.total_effort(level)),
      budget: model.budget,
      promote_one_in: model.one_in,
      max_crashes: model.max_crashes,
      max_crashes_in_a_row: model.max_crashes_in_a_row,
      lease_seconds: 600,
      finalists: model.finalists,
      crash_allowance: model.crash_allowance,
    )

    enrolled = List.filled_by(model.machines(), i => enroll_with_path(study, "rig{i}"))
    var machines = enrolled.map(it => it.0), paths = enrolled.map(it => it.1)
    for round in 0..12 {
      if round % 4 == 0 {
        add_candidates(study, 4, first: model.candidates + 1)
        model.candidates += 4
      }

      for _ in 0..rng.below(8) { claim_in_both(machines, edit model, edit rng) }
      if rng.below(4) == 0 { amend_in_both(study, edit model, edit rng) }
      if rng.below(6) == 0 { withdraw_in_both(study, edit model, edit rng) }
      if rng.below(8) == 0 {
        revoke_in_both(study, edit machines, edit paths, edit model, edit rng)
      }

      pass_a_lease(machines, edit model, edit rng)
      resume_some(paths, edit model, edit rng)
      if rng.below(8) == 0 {
        power_loss()
        wait(6m * rng.below(4))  // However long an outage is, it ends no run.
        start([])
      }

      repeat_some_claims(machines, model, edit rng)
      expect_agreement(study, model)
    }
  })
}
