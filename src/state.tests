// These tests break each rule in `State.rules` on purpose. The routes never do, so nothing else
// would notice if a rule were weakened or removed.
import ./fixtures
import ./outcomes
import ./schedule

// Candidates 1 and 2 have results at level 0, of which 1's is better. Run "r3" is under way.
fn midway() -> State {
  var state = fixtures.state_with(budget: 20, promote_one_in: 2, candidates: 4)
  for number in 1..=3 {
    _ = schedule.start_run(edit state, "r{number}", "s", "rig", Moment.epoch())
  }

  for number in 1..=2 {
    outcomes.record_result(edit state, "r{number}", number, "weights")
  }

  state
}

// Returns the name of the first rule that the edit breaks, or "" if it breaks none.
fn broken_by(
  before: State,
  make_edit: fn(edit State),
  user: Str = "rig",
  now: Moment = Moment.epoch(),
) -> Text {
  var after = copy before, tx = saved_state.fake_tx(user, now)
  make_edit(edit after)
  saved_state.run_rules(before, after, edit tx)
  if tx.broken_rule is some(e) { "{e.text()}" } else { "" }
}

fn mark_promoted(edit state: State, number: Number, rank: Int, out_of: Int) {
  expect state.results.update(state.result_key("s", number, 0), result => {
    result.promotion = Promotion { place: Place { rank, out_of }, at: Moment.epoch() }
  })
}

// Starts a run at level 1, without asking the scheduler.
fn force_longer_run(edit state: State, number: Number, id: Str = "r4") {
  run = state.runs.get("r3") else panic("it has started")
  state.runs.insert(id, Run { ..run, number, level: 1, effort: 2, outcome: :running })
  state.candidates.put(("s", number), Candidate { level: 1, stage: :running })
  _ = state.studies.update("s", study => study.budget.hold(2))
}

fn promote(edit state: State, number: Number, rank: Int, out_of: Int) {
  mark_promoted(edit state, number, rank, out_of)
  force_longer_run(edit state, number)
}

test "only the top share is promoted, by its true place" {
  rule = "only a result in its level's top share is promoted"
  expect broken_by(midway(), state => promote(edit state, 1, rank: 1, out_of: 2)) == ""
  expect broken_by(midway(), state => promote(edit state, 2, rank: 2, out_of: 2)) == rule
  expect broken_by(midway(), state => promote(edit state, 2, rank: 1, out_of: 2)) == rule
  expect broken_by(midway(), state => promote(edit state, 2, rank: 2, out_of: 4)) == rule
}

test "a late leader can't overfill its level's top share while a first run may start" {
  rule = "while a first run may start, a level promotes no more than its top share"
  var before = midway()
  start_next(edit before)
  outcomes.record_result(edit before, "r3", 0, "")
  has_untried = each(true, false)
  if not has_untried { expect before.withdraw("s", 4) }  // the only one that's untried
  expect broken_by(before, state => {
    mark_promoted(edit state, 3, rank: 1, out_of: 3)
    force_longer_run(edit state, 3, id: "r5")
  }) == if has_untried { rule } else { "" }
}

test "nobody can be promoted into an open place that a retry is waiting for" {
  rule = "nobody is promoted into an open place while a retry there may start"
  for (finalists, max_crashes, broken) in [(1, 2, rule), (0, 2, ""), (1, 1, "")] {
    var before = midway()
    promote(edit before, 1, rank: 1, out_of: 2)
    _ = schedule.start_run(edit before, "r5", "s", "rig", Moment.epoch())
    outcomes.record_crash(edit before, "r4", used: 0, message: "")
    outcomes.record_result(edit before, "r3", 0, "")
    outcomes.record_result(edit before, "r5", 9, "")
    _ = before.studies.update("s", study => {
      study.finalists = finalists
      study.max_crashes = max_crashes
    })

    expect broken_by(before, state => {
      mark_promoted(edit state, 3, rank: 1, out_of: 4)
      force_longer_run(edit state, 3, id: "r6")
    }) == broken
  }
}

test "a promotion is final" {
  var before = midway()
  promote(edit before, 1, rank: 1, out_of: 2)
  expect broken_by(before, state => {
    _ = state.results.update(("s", 0, 1, 1), it => { it.promotion = none })
  }) == "a promotion is never repeated or taken away"
}

test "a longer run needs a promotion" {
  expect broken_by(midway(), state => force_longer_run(edit state, 2))
    == "only a promoted candidate gets a longer run"
}

test "a promotion needs a longer run, for the same candidate" {
  rule = "a promotion comes with its longer run"
  expect broken_by(midway(), state => mark_promoted(edit state, 1, rank: 1, out_of: 2)) == rule
  expect broken_by(midway(), state => {
    mark_promoted(edit state, 1, rank: 1, out_of: 2)
    force_longer_run(edit state, 2)
  }) == rule
}

test "the budget follows the runs" {
  expect broken_by(midway(), state => {
    _ = state.studies.update("s", study => study.budget.hold(1))
  }) == "the effort claimed is that of the runs under way"

  expect broken_by(midway(), state => {
    _ = state.runs.update("r3", run => { run.outcome = :lapsed })
    _ = state.studies.update("s", study => study.budget.settle(held: 1, used: 0))
  }) == "the effort spent is that of the runs that have ended"
}

test "a run can't make room for itself by moving its study's limits" {
  (budget, max_crashes, in_a_row, lease_seconds) =
    each((21, 2, 10, 60), (19, 2, 10, 60), (20, 1, 10, 60), (20, 2, 11, 60), (20, 2, 10, 61))
  expect broken_by(midway(), state => {
    outcomes.record_crash(edit state, "r3", used: 1, message: "")
    _ = state.studies.update("s", study => {
      expect study.budget.set_limit(budget)
      study.max_crashes = max_crashes
      study.max_crashes_in_a_row = in_a_row
      study.lease_seconds = lease_seconds
    })
  }) == "work on a run never moves a study's limits"
}

test "work on a run can't change what's kept for finalists" {
  (finalists, crash_allowance) = each((1, 0), (0, 1))
  expect broken_by(midway(), state => {
    outcomes.record_crash(edit state, "r3", used: 1, message: "")
    _ = state.studies.update("s", study => {
      study.finalists = finalists
      study.crash_allowance = crash_allowance
    })
  }) == "work on a run never moves a study's limits"
}

test "a run can't take what's kept for a finalist" {
  // One finalist takes four runs at level 0, two at level 1 and one at level 2, which cost 14.
  for (budget, broken) in [
    (15, ""),
    (14, "starting a run or recording a result never uncovers a finalist"),
  ] {
    var before = midway()
    _ = before.studies.update("s", study => {
      study.finalists = 1
      expect study.budget.set_limit(budget)
    })

    start_next(edit before)
    _ = schedule.start_run(edit before, "r5", "s", "rig", Moment.epoch())
    before.add_candidate("s", `{}`)
    expect broken_by(before, state => {
      // The scheduler is told of no finalists, so it starts one more run at level 0.
      _ = state.studies.update("s", it => { it.finalists = 0 })
      expect schedule.start_run(edit state, "r6", "s", "rig", Moment.epoch())?.level == 0
      _ = state.studies.update("s", it => { it.finalists = 1 })
    }) == broken
  }
}

test "a crash can't be given a score" {
  expect broken_by(midway(), state => {
    outcomes.record_crash(edit state, "r3", used: 1, message: "")
    state.results.insert(("s", 0, 999, 3), Result { run: "r3" })
  }) == "a score comes only from a run that finished"
}

test "a crash or a lapse can't move anyone else's rank" {
  var before = midway()
  start_next(edit before)
  _ = before.runs.update("r4", run => { run.deadline += 1h })
  lapses = each(false, true)
  expect broken_by(
    before,
    state => {
      if lapses {
        outcomes.record_lapse(edit state, "r3")
      } else {
        outcomes.record_crash(edit state, "r3", used: 1, message: "")
      }

      outcomes.record_result(edit state, "r4", 0, "")
    },
    now: Moment.epoch() + (if lapses { 60s } else { 0s }),
  ) == "recording a crash or a lapse changes no result"
}

test "a candidate isn't blamed for a crash that it didn't have, or let off one" {
  rule = "a candidate counts just its crashes at its current level"
  for (number, forged) in [
    (4, Candidate { crashes: 1 }),
    (4, Candidate { stage: :crashed, crashes: 1 }),
    (5, Candidate { crashes: 1 }),
    (3, Candidate { stage: :crashed, crashes: 0 }),
    (3, Candidate { stage: :crashed, crashes: 2 }),
    (1, Candidate { level: 1, stage: :running, crashes: 1 }),
  ] {
    expect broken_by(midway(), state => state.candidates.put(("s", number), forged)) == rule
  }

  expect broken_by(midway(), state => state.candidates.remove(("s", 4))) == rule
}

test "a crash can't strand its candidate" {
  expect broken_by(midway(), state => {
    outcomes.record_crash(edit state, "r3", used: 1, message: "")
    state.candidates.put(("s", 3), Candidate { stage: :scored })
  }) == "a crash leaves its candidate to be retried at that level"
}

test "a crash can't be put down to another machine, or to none" {
  machines: List<Text?> = ["other", none]
  for machine in machines {
    expect broken_by(midway(), state => {
      outcomes.record_crash(edit state, "r3", used: 1, message: "")
      _ = state.candidates.update(("s", 3), it => { it.crashed_on = machine })
    }) == "a candidate records the machine that it crashed on"
  }
}

test "a run can't finish without its result and its saved state" {
  rule = "a run that finished has its result and its saved state"
  expect broken_by(midway(), state => outcomes.record_result(edit state, "r3", 5, "")) == ""
  expect broken_by(midway(), state => {
    outcomes.record_result(edit state, "r3", 5, "")
    state.results.remove(("s", 0, 5, 3))
  }) == rule

  expect broken_by(midway(), state => {
    outcomes.record_result(edit state, "r3", 5, "")
    state.saved_states.remove(("s", 3, 0))
  }) == rule
}

test "others can end a machine's run only by its lapsing" {
  rule = "until it lapses, only a run's own machine can change it"
  expect broken_by(
    midway(),
    state => outcomes.record_result(edit state, "r3", 0, ""),
    user: "other",
  ) == rule
  expect broken_by(midway(), state => outcomes.record_lapse(edit state, "r3"), user: "") == rule
  late = Moment.epoch() + 60s
  expect broken_by(midway(), state => outcomes.record_lapse(edit state, "r3"), user: "", now: late)
    == ""
}

test "a revoked machine's runs can lapse early, and nothing else ends a run for it" {
  rule = "until it lapses, only a run's own machine can change it"
  var before = midway()
  before.machines.insert("gone", Machine { study: "s", name: "gone", key_hash: none })
  for id in ["r4", "r5"] {
    _ = schedule.start_run(edit before, id, "s", "gone", Moment.epoch())
  }

  expect broken_by(before, state => {
    for id in ["r4", "r5"] { outcomes.record_lapse(edit state, id) }
  }, user: "") == ""

  expect broken_by(before, state => {
    for id in ["r3", "r4"] { outcomes.record_lapse(edit state, id) }
  }, user: "") == rule

  expect broken_by(before, state => outcomes.record_crash(edit state, "r4", 0, ""), user: "")
    == rule
  expect broken_by(before, state => outcomes.record_result(edit state, "r4", 0, ""), user: "")
    == rule
  expect broken_by(before, state => {
    for id in ["r4", "r5"] { outcomes.record_lapse(edit state, id) }
    _ = state.machines.update("gone", it => { it.crashes_in_a_row = 1 })
  }, user: "") == "a crash adds to its machine's count, and a result clears it"
}

test "the record can't be rewritten" {
  result_rule = "a result is never changed or removed"
  expect broken_by(midway(), state => state.results.remove(("s", 0, 1, 1))) == result_rule
  expect broken_by(midway(), state => {
    _ = state.results.update(("s", 0, 2, 2), it => { it.run = "r1" })
  }) == result_rule

  expect broken_by(midway(), state => {
    _ = state.runs.update("r1", run => { run.outcome = :lapsed })
  }) == "a run that has ended never changes"

  expect broken_by(midway(), state => state.saved_states.put(("s", 1, 0), "other"))
    == "a saved state is never changed or removed"
  expect broken_by(midway(), state => state.settings.put(("s", 1), "1"))
    == "a candidate keeps its settings"
  expect broken_by(midway(), state => {
    _ = state.studies.update("s", it => { it.promote_one_in = 3 })
  }) == "a study keeps its levels and its top share"
}

test "a crash's message can't be rewritten" {
  rule = "a crash's message is never changed or removed"
  var before = midway()
  outcomes.record_crash(edit before, "r3", used: 1, message: "out of memory")
  expect broken_by(before, state => state.crash_messages.put("r3", "other")) == rule
  expect broken_by(before, state => state.crash_messages.remove("r3")) == rule
}

fn broken_by_editing_run(make_edit: fn(edit Run)) -> Text {
  broken_by(midway(), state => { expect state.runs.update("r3", run => make_edit(edit run)) })
}

// Both times count from when run "r3" started.
fn broken_by_renewing(at: Duration, until: Duration) -> Text {
  broken_by(midway(), state => {
    expect state.runs.update("r3", run => { run.deadline = Moment.epoch() + until })
  }, now: Moment.epoch() + at)
}

test "a run that's under way keeps its terms" {
  rule = "only a run's deadline and outcome can change"
  expect broken_by_renewing(at: 10s, until: 70s) == ""
  expect broken_by_editing_run(run => { run.number = 4 }) == rule
  expect broken_by_editing_run(run => { run.level = 1 }) == rule
  expect broken_by_editing_run(run => { run.machine = "other" }) == rule
  expect broken_by_editing_run(run => { run.started += 1s }) == rule

  // These two move the budgets as well, so that the totals still add up.
  expect broken_by(midway(), state => {
    _ = state.runs.update("r3", run => { run.effort += 1 })
    _ = state.studies.update("s", study => study.budget.hold(1))
  }) == rule

  expect broken_by(midway(), state => {
    state.studies.insert("t", Study { ..state.study("s"), budget: Budget(1) })
    _ = state.runs.update("r3", run => { run.study = "t" })
    _ = state.studies.update("s", study => study.budget.settle(held: 1, used: 0))
    _ = state.studies.update("t", study => study.budget.hold(1))
  }) == rule
}

test "a run lapses at the deadline that it had, and can't be reported or renewed then" {
  rule = "until it lapses, only a run's own machine can change it"
  expect broken_by(midway(), state => {
    _ = state.runs.update("r3", run => { run.deadline = Moment.epoch() })
    outcomes.record_lapse(edit state, "r3")
  }, user: each("rig", "other", "")) == rule

  late = Moment.epoch() + 60s
  expect broken_by(midway(), state => outcomes.record_result(edit state, "r3", 0, ""), now: late)
    == rule
  expect broken_by(midway(), state => {
    _ = state.runs.update("r3", run => { run.deadline += 1h })
  }, now: late) == rule
}

// Renews a run as a start an hour in would, whose whole lease ends after 61 minutes.
fn broken_by_recovery(before: State, run_id: Str, until: Duration = 61m, user: Str = "") -> Text {
  broken_by(before, state => {
    state.mark_recovery()
    expect state.runs.update(run_id, run => { run.deadline = Moment.epoch() + until })
  }, user, now: Moment.epoch() + 1h)
}

test "only a start renews a late run, for one lease, and not a revoked machine's" {
  expect broken_by_recovery(midway(), "r3") == ""
  expect broken_by(midway(), state => {
    _ = state.runs.update("r3", run => { run.deadline = Moment.epoch() + 61m })
  }, user: "", now: Moment.epoch() + 1h)
    == "until it lapses, only a run's own machine can change it"

  expect broken_by_recovery(midway(), "r3", until: 62m)
    == "a run is started or renewed for one whole lease"
  expect broken_by_recovery(midway(), "r1") == "a run that has ended never changes"

  rule = "a start only renews the runs of machines that have keys"
  expect broken_by_recovery(midway(), "r3", user: "rig") == rule
  var revoked = midway()
  _ = revoked.machines.update("rig", it => { it.key_hash = none })
  expect broken_by_recovery(revoked, "r3") == rule
}

test "a start can't end a run, or begin one" {
  ends = each(false, true)
  expect broken_by(midway(), state => {
    state.mark_recovery()
    if ends { outcomes.record_lapse(edit state, "r3") } else { start_next(edit state) }
  }, user: "") == "a start only renews the runs of machines that have keys"
}

fn start_next(edit state: State, machine: Str = "rig") {
  expect schedule.start_run(edit state, "r4", "s", machine, Moment.epoch()) is not none
}

test "a run can't be given more or less than a lease" {
  rule = "a run is started or renewed for one whole lease"
  expect broken_by_renewing(at: 10s, until: each(69s, 71s)) == rule
  expect broken_by(midway(), state => start_next(edit state), now: Moment.epoch() + 1s) == rule
}

test "a machine is kept to its own study" {
  var before = midway()
  before.machines.insert("stranger", Machine { study: "t", name: "stranger", key_hash: "other" })
  expect broken_by(before, state => start_next(edit state)) == ""
  machine = each("stranger", "unknown")
  expect broken_by(before, state => start_next(edit state, machine), user: machine)
    == "a machine gets runs only from its own study"
}

fn set_crashes_in_a_row(edit state: State, count: Int) {
  expect state.machines.update("rig", it => { it.crashes_in_a_row = count })
}

test "a paused machine can't start a run" {
  rule = "a paused machine never starts a run"
  for (count, broken) in [(9, ""), (10, rule), (11, rule)] {
    var before = midway()
    set_crashes_in_a_row(edit before, count)
    expect broken_by(before, state => start_next(edit state)) == broken
  }
}

test "a machine's crashes in a row can't be miscounted" {
  rule = "a crash adds to its machine's count, and a result clears it"
  var before = midway()
  set_crashes_in_a_row(edit before, 4)
  for count in [0, 4, 6] {
    expect broken_by(before, state => {
      outcomes.record_crash(edit state, "r3", used: 1, message: "")
      set_crashes_in_a_row(edit state, count)
    }) == rule
  }

  expect broken_by(before, state => {
    outcomes.record_result(edit state, "r3", 5, "")
    set_crashes_in_a_row(edit state, 4)
  }) == rule
}

test "a machine isn't moved, removed or given its key back" {
  rule = "a machine keeps its study, and stays revoked"
  var before = midway()
  _ = before.machines.update("rig", it => { it.key_hash = none })
  expect broken_by(before, state => state.machines.remove("rig")) == rule
  expect broken_by(before, state => {
    _ = state.machines.update("rig", it => { it.study = "t" })
  }) == rule

  expect broken_by(before, state => {
    _ = state.machines.update("rig", it => { it.key_hash = "hash" })
  }) == rule
}

test "a withdrawn candidate can't start a first run, a retry or a longer run" {
  rule = "a withdrawn candidate never starts a run"
  var before = midway()
  outcomes.record_crash(edit before, "r3", used: 1, message: "")
  for number in 1..=4 { expect before.withdraw("s", number) }
  number = each(1, 3, 4)
  expect broken_by(before, state => {
    // The scheduler isn't told of this one's withdrawal.
    _ = state.candidates.update(("s", number), it => { it.withdrawn = false })
    _ = state.results.update(("s", 0, number, number), it => { it.barred = false })
    start_next(edit state)
    _ = state.candidates.update(("s", number), it => { it.withdrawn = true })
  }) == rule
}

test "a withdrawal is final" {
  var before = midway()
  expect before.withdraw("s", 4)
  expect broken_by(before, state => state.candidates.put(("s", 4), Candidate {}))
    == "a withdrawn candidate stays withdrawn"
}

test "a withdrawal can't end a run, or move a rank or the budget" {
  rule = "withdrawing changes no result, rank or charge"
  expect broken_by(midway(), state => {
    for number in 1..=4 { expect state.withdraw("s", number) }
  }) == ""

  expect broken_by(midway(), state => {
    expect state.withdraw("s", 3)
    outcomes.record_crash(edit state, "r3", used: 0, message: "")
  }) == rule

  expect broken_by(midway(), state => {
    expect state.withdraw("s", 1)
    _ = state.studies.update("s", study => { expect study.budget.set_limit(21) })
  }) == rule

  var before = midway()
  before.results.remove(("s", 0, 1, 1))
  expect broken_by(before, state => {
    expect state.withdraw("s", 2)
    state.results.insert(("s", 0, 1, 1), Result { run: "r1" })
  }) == rule
}

test reaches_level {
  [1, 3, 9], 0, 1 => true
  [1, 3, 9], 2, 6 => true
  [1, 3, 9], 2, 9 => false
  [1, 3, 9], 1, 1 => false
  [1, 3, 9], 3, 0 => false
}

test "a run can't hold more or less than its level costs" {
  effort = each(1, 3)  // The next run is at level 1, which costs 2.
  expect broken_by(midway(), state => {
    start_next(edit state)
    run = state.runs.get("r4") else panic("it has just started")
    state.runs.put("r4", Run { ..run, effort })
    _ = state.studies.update("s", study => {
      study.budget.settle(held: 2, used: 0)
      study.budget.hold(effort)
    })
  }) == "a run's effort is what its level costs"
}

test "a crash can't be charged more than its run held" {
  expect broken_by(midway(), state => {
    _ = state.runs.update("r3", run => { run.outcome = :crashed(Crash { used: 2 }) })
    _ = state.studies.update("s", study => {
      study.budget.hold(1)
      study.budget.settle(held: 2, used: 2)
    })
  }) == "a crash costs no more than its run held"
}
