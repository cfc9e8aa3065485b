// Compares the real scheduler with the slow one in model.tests.
import random
import ./budget { Budget }
import ./fixtures
import ./model { draw_allowance, draw_ending, draw_finalists, Attempt, Ending, Model }
import ./outcomes
import ./progress
import ./score
import ./state { Machine }

fn add_study(edit state: State, id: Str, model: Model) {
  state.studies.insert(id, Study {
    name: "visits",
    levels: List.filled_by(model.costs.size, level => model.total_effort(level)),
    promote_one_in: model.one_in,
    max_crashes: model.max_crashes,
    lease_seconds: 60,
    budget: Budget(model.budget),
    finalists: model.finalists,
    crash_allowance: model.crash_allowance,
  })

  for machine in 0..model.machines() {
    state.machines.insert(machine_id(id, machine), Machine {
      study: id,
      name: "rig",
      key_hash: none,
    })
  }
}

fn machine_id(study_id: Str, machine: Int) -> Text { "{study_id}-rig{machine}" }

fn finalists_covered(state: State, study_id: Str) -> Int {
  reserve_of(state, study_id, state.study(study_id)).plan.finalists
}

// The route refuses a paused machine before it asks the scheduler, so the scenes cover that.
fn claim_in_both(edit state: State, study_id: Str, edit model: Model, machine: Int) {
  id = "{study_id}-run{model.attempts.size}"
  covered = finalists_covered(state, study_id)
  run = start_run(edit state, id, study_id, machine_id(study_id, machine), Moment.epoch())
  expect finalists_covered(state, study_id) >= covered
  next = model.next(machine)
  expect run.map(started => (started.number, Int(started.level))) == next
  if next is some((number, level)) { model.attempts.push(Attempt { id, number, level, machine }) }
}

fn record_ending(edit state: State, attempt: Attempt, ending: Ending) {
  match ending {
    :under_way => {}
    :lapse => outcomes.record_lapse(edit state, attempt.id)
    :crash(used) => outcomes.record_crash(edit state, attempt.id, used, message: "")
    :error(error) => {
      reported = score.of_error(F64(error) / 4.0) else panic("it's finite")
      outcomes.record_result(edit state, attempt.id, reported, "")
    }
  }
}

fn step_in_both(edit state: State, study_id: Str, edit model: Model, edit rng: random.Rng) {
  match rng.below(18) {
    0 => {
      limit = model.draw_budget(edit rng)
      is_allowed = model.set_budget(limit)
      _ = state.studies.update(study_id, it => { expect it.budget.set_limit(limit) == is_allowed })
    }
    1 => {
      model.max_crashes = 1 + rng.below(4)
      _ = state.studies.update(study_id, it => { it.max_crashes = model.max_crashes })
    }
    2 => add_in_both(edit state, study_id, edit model, 1 + rng.below(3))
    3..=9 => for _ in 0..=rng.below(3) {
      machine = rng.below(model.machines())
      claim_in_both(edit state, study_id, edit model, machine)
    }
    10 => {
      model.finalists = draw_finalists(edit rng)
      model.crash_allowance = draw_allowance(edit rng)
      _ = state.studies.update(study_id, it => {
        it.finalists = model.finalists
        it.crash_allowance = model.crash_allowance
      })
    }
    11 => if model.candidates > 0 { withdraw_in_both(edit state, study_id, edit model, edit rng) }
    else => for attempt in model.under_way() {
      if rng.below(2) == 0 {
        ending = draw_ending(edit rng, model.costs[attempt.level])
        model.end(attempt.id, ending)
        covered = finalists_covered(state, study_id)
        record_ending(edit state, attempt, ending)
        if ending is :error(_) { expect finalists_covered(state, study_id) >= covered }
      }
    }
  }
}

fn add_in_both(edit state: State, study_id: Str, edit model: Model, count: Int) {
  model.candidates += count
  for _ in 0..count { state.add_candidate(study_id, `{}`) }
}

fn withdraw_in_both(edit state: State, study_id: Str, edit model: Model, edit rng: random.Rng) {
  (first, last) = model.draw_range(edit rng)
  for number in first..=last {
    expect state.withdraw(study_id, number) == (model.withdraw(number, number) == 1)
  }
}

fn expect_agreement(state: State, study_id: Str, model: Model) {
  study = state.study(study_id)
  expect study.budget.claimed == model.claimed()
  expect study.budget.available() == model.available()
  expect (progress.study_status(state, study_id, study) is :finished) == model.is_finished()
  for machine, count in model.crashes_in_a_row {
    expect state.machine(machine_id(study_id, machine)).crashes_in_a_row == count
  }

  reserve = reserve_of(state, study_id, study)
  (plan, expected) = (reserve.plan, model.plan())
  expect (Int(plan.finalists), Int(plan.cost)) == (expected.finalists, expected.cost)
  expect plan.open_places == expected.open_places
  if model.is_finished() {
    expect model.ranking(model.costs.size - 1).size >= plan.finalists and plan.cost == 0
  }

  statuses = model.statuses()
  for number in 1..=model.candidates {
    status =
      progress.status(state, study_id, study, reserve, number, state.candidate(study_id, number))
    word = if status is :stopped(reason) { reason.code() } else { status.label() }
    expect word == statuses[number - 1].0
  }
}

// Two studies share the tables, and one's id begins with the other's.
test "jobs, spending and reasons agree with a plain model" (seed: u64) {
  set_time_limit(120s)
  ids = ["s", "s1"]
  var rng = random.new(seed), state = State()
  var models = List.filled_by(ids.size, _ => Model.draw(edit rng))
  for i, id in ids {
    add_study(edit state, id, models[i])
    add_in_both(edit state, id, edit models[i], rng.below(20))
  }

  for _ in 0..100 {
    for i, id in ids {
      step_in_both(edit state, id, edit models[i], edit rng)
      expect_agreement(state, id, models[i])
    }
  }
}

// Random steps seldom take a study with several levels to its end, so this one does. Its budget is
// close to the plan's cost, and in half of the studies a few runs fail. In half, a few candidates
// are withdrawn, and there's some more of both budget and candidates to replace them.
test "a study finishes the finalists that were covered after its last crash or withdrawal" (
  seed: u64,
) {
  set_time_limit(120s)
  var rng = random.new(seed), state = State()
  var model = Model { ..Model.draw(edit rng), finalists: 1 + rng.below(2), budget: 10_000 }
  model.candidates = model.finalists * model.one_in.pow(model.costs.size - 1)
  var withdrawals_left = max(rng.below(8) - 3, 0)
  spare = if withdrawals_left > 0 { 1 + rng.below(3) } else { 1 }
  model.budget = spare * model.plan().cost + rng.below(20)
  count = spare * replace(edit model.candidates, 0) + rng.below(10)
  add_study(edit state, "s", model)
  add_in_both(edit state, "s", edit model, count)

  var promised = model.finalists, failures_left = max(rng.below(8) - 3, 0)
  while progress.study_status(state, "s", state.study("s")) is :active {
    for _ in 0..=rng.below(20) {
      machine = rng.below(model.machines())
      id = "run{model.attempts.size}"
      run = start_run(edit state, id, "s", machine_id("s", machine), Moment.epoch()) else continue
      expect not model.withdrawn.has(run.number)
      model.attempts.push(Attempt { id, number: run.number, level: run.level, machine })
    }

    if withdrawals_left > 0 and rng.below(3) == 0 {
      withdraw_in_both(edit state, "s", edit model, edit rng)
      withdrawals_left -= 1
      promised = finalists_covered(state, "s")
    }

    for attempt in model.under_way() {
      if rng.below(2) == 0 { continue }
      fails_now = failures_left > 0 and rng.below(model.costs.size + 2) <= attempt.level
      ending: Ending = if fails_now { :crash(rng.below(2)) } else { :error(rng.below(50)) }
      model.end(attempt.id, ending)
      record_ending(edit state, attempt, ending)
      if fails_now {
        failures_left -= 1
        promised = finalists_covered(state, "s")
      }
    }

    expect finalists_covered(state, "s") >= promised
  }

  expect_agreement(state, "s", model)
  expect model.ranking(model.costs.size - 1).size >= promised
}

// Returns the run's candidate.
fn claim_as(edit state: State, run_id: Str) -> Number? {
  start_run(edit state, run_id, "s", "rig", Moment.epoch())?.number
}

test "the candidate with the fewest crashes is retried first" {
  var state = fixtures.state_with(budget: 20, promote_one_in: 2, candidates: 3)
  _ = state.studies.update("s", it => { it.max_crashes = 3 })
  expect claim_as(edit state, "a") == 1
  outcomes.record_lapse(edit state, "a")
  expect claim_as(edit state, "b") == 1
  expect claim_as(edit state, "c") == 2
  for run_id in ["b", "c"] { outcomes.record_lapse(edit state, run_id) }

  expect claim_as(edit state, "d") == 2
  expect claim_as(edit state, "e") == 1
  expect claim_as(edit state, "f") == 3
}

test "a thousand candidates, each better than the last, all get their first run" {
  var state = fixtures.state_with(budget: 5_000, promote_one_in: 3, candidates: 1_000)
  _ = state.studies.update("s", it => { it.levels = [1, 3, 9, 27, 81] })
  loop {
    id = "run{state.runs.size()}"
    number = claim_as(edit state, id) else break
    outcomes.record_result(edit state, id, 1_001 - number, "")
  }

  expect progress.study_status(state, "s", state.study("s")) is :finished
  expect List.filled_by(5, level => state.results.count_under(("s", level)))
    == [1_000, 335, 111, 55, 31]
  expect state.place(state.result_key("s", 999, 4)).rank == 1
}
