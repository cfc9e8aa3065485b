// Compares the real scheduler with a slow model, which keeps only a list of attempts and works
// everything else out from that. The model calls none of the real code.
import random
import ./fixtures
import ./outcomes
import ./progress
import ./score
import ./state { Crash }

type Ending = under_way | error(Int) | crash
data Attempt { id: Text, number: Int, level: Int, charge: Int, ending: Ending = :under_way }
data Model { budget: Int, one_in: Int, candidates: Int, attempts: List<Attempt> = [] }

const costs = [1, 2, 6]

fn Model.available(self) -> Int { @budget - @attempts.sum(attempt => attempt.charge) }

// The candidates that have a result at this level, best first.
fn Model.ranking(self, level: Int) -> List<Int> {
  var results = List<(Int, Int)>()
  for attempt in @attempts {
    if attempt.level == level and attempt.ending is :error(error) {
      results.push((error, attempt.number))
    }
  }

  results.sorted().map(result => result.1)
}

// What a candidate is doing, or why it has stopped, and the level of its next run.
fn Model.standing(self, number: Int) -> (Text, Int) {
  own = @attempts.filter(attempt => attempt.number == number)
  var level = 0
  if own.last() is some(latest) {
    level = latest.level
    match latest.ending {
      :under_way => return ("running", level)
      :crash => if own.count(attempt => attempt.level == level) >= 2 { return ("crashed", level) }
      :error(_) => {
        if level == 2 { return ("completed", level) }
        ranking = @ranking(level)
        if ranking.size < @one_in { return ("too_few_results", level) }
        if not ranking[..ranking.size / @one_in].has(number) { return ("outranked", level) }
        level += 1
      }
    }
  }

  (if costs[level] <= @available() { "waiting" } else { "out_of_budget" }, level)
}

// The highest level comes first. Within it, retries do, and then the best from the level below.
fn Model.next(self) -> (Int, Int)? {
  var waiting = List<(Int, Int, Int, Int)>()
  for number in 1..=@candidates {
    (status, level) = @standing(number)
    if status != "waiting" { continue }
    is_retry = @attempts.any(attempt => attempt.number == number and attempt.level == level)
    rank = if is_retry or level == 0 {
      0
    } else {
      @ranking(level - 1).find(number) else panic("ranked")
    }

    waiting.push((-level, if is_retry { 0 } else { 1 }, rank, number))
  }

  first = try waiting.min()
  (first.3, -first.0)
}

fn claim_in_both(edit state: State, edit model: Model) {
  id = "run{model.attempts.size}"
  run = start_run(edit state, id, "s", "rig", Moment.epoch())
  expect run.map(started => (started.number, Int(started.level))) == model.next()
  if model.next() is some((number, level)) {
    model.attempts.push(Attempt { id, number, level, charge: costs[level] })
  }
}

// There are few different errors, so ties are common.
fn end_in_both(edit state: State, edit attempt: Attempt, edit rng: random.Rng) {
  match rng.below(6) {
    0 => {
      attempt.ending = :crash
      outcomes.record_lapse(edit state, attempt.id)
    }
    1 => {
      attempt.ending = :crash
      attempt.charge = rng.below(attempt.charge + 1)
      outcomes.record_crash(edit state, attempt.id, Crash { used: attempt.charge, message: "" })
    }
    else => {
      error = rng.below(7) - 3
      attempt.ending = :error(error)
      reported = score.of_error(F64(error) / 4.0) else panic("it's finite")
      outcomes.record_result(edit state, attempt.id, reported, "")
    }
  }
}

fn expect_agreement(state: State, model: Model) {
  study = state.study("s")
  under_way = model.attempts.filter(attempt => attempt.ending is :under_way)
  expect study.budget.claimed == under_way.sum(attempt => attempt.charge)
  expect study.budget.available() == model.available()
  is_finished = progress.study_status(state, "s", study) is :finished
  expect is_finished == (under_way.is_empty() and model.next() is none)
  for number in 1..=model.candidates {
    status = progress.status(state, "s", study, number, state.candidate("s", number))
    word = if status is :stopped(reason) { reason.code() } else { status.label() }
    expect word == model.standing(number).0
  }
}

test "jobs, spending and reasons agree with a plain model" (seed: u64) {
  set_time_limit(120s)
  var rng = random.new(seed)
  var model = Model { budget: rng.below(90), one_in: 2 + rng.below(2), candidates: rng.below(20) }
  var state = fixtures.state_with(model.budget, model.one_in, model.candidates)
  for _ in 0..100 {
    if rng.below(2) == 0 {
      claim_in_both(edit state, edit model)
    } else {
      for edit attempt in model.attempts {
        if attempt.ending is :under_way and rng.below(2) == 0 {
          end_in_both(edit state, edit attempt, edit rng)
        }
      }
    }

    expect_agreement(state, model)
  }
}
