// The rules that every change to the stored data has to pass. All are checked as the service runs,
// and each is proved in one of three ways:
//
// - A `keeps_rule` is proved for every route and job, whatever was stored before.
// - A `guard_rule` that's followed by a `proved require` is too, but only if the tables agreed
//   before the change, as consistency.stet describes.
// - Any other `guard_rule` is proved on that condition too, and just of the functions that its
//   comment names.
part of state

pub State is saved_state.Stored {
  // A key may be revoked while a request that used it is under way.
  fn check_caller(self, user: saved_state.AppUser, _now: Moment) {
    hash = user.key_hash else return
    if @machines.get(user.id)?.key_hash != hash { fail error.new(401, code: "key_revoked") }
  }

  fn rules(before: State, after: State, edit tx: Tx) {
    // A new table won't compile until it's listed here, as a reminder to give it rules.
    State {
      studies: _,
      candidates: _,
      settings: _,
      machines: _,
      runs,
      results: _,
      barred: _,  // It needs none. It repeats `Result.barred`, and `is_consistent` says so.
      saved_states: _,
      crash_messages: _,
      recovery_changes: _,
    } = after

    // The tables agree in a new store, and every change keeps it so.
    if not tx.skips_proof {
      proved require if before.is_consistent() { after.is_consistent() }
    }

    // Several rules depend on these two, so they're worked out once.
    no_run_changed = runs.all_changes(before.runs, (_, _, _) => false)
    nothing_crashed = runs.all_changes(before.runs, (_, _, now) => {
      now?.outcome is not some(:crashed(_) | :lapsed)
    })

    // A change that breaks several rules is logged under the first.
    study_rules(before, after, edit tx, no_run_changed)
    budget_rules(before, after, edit tx, no_run_changed, nothing_crashed)
    run_rules(before, after, edit tx)
    result_rules(before, after, edit tx)
    crash_rules(before, after, edit tx, nothing_crashed)
    machine_rules(before, after, edit tx, nothing_crashed)
    promotion_rules(before, after, edit tx)
    withdrawal_rules(before, after, edit tx, no_run_changed)
  }
}

// ## Studies

fn study_rules(before: State, after: State, edit tx: Tx, no_run_changed: Bool) {
  State { studies, settings, .. } = after

  plans_are_fixed = studies.all_changes(before.studies, (_, was, now) => keeps_plan(was, now))
  kept_plans_are_fixed =
    tx.keeps_rule("a study keeps its levels and its top share", plans_are_fixed)
  proved require kept_plans_are_fixed

  // Otherwise a route could keep within the budget by raising it.
  limits_are_fixed =
    no_run_changed or studies.all_changes(before.studies, (_, was, now) => keeps_limits(was, now))
  kept_limits_are_fixed =
    tx.keeps_rule("work on a run never moves a study's limits", limits_are_fixed)
  proved require kept_limits_are_fixed

  settings_are_fixed = settings.all_old_rows(before.settings, _ => false)
  kept_settings_are_fixed = tx.keeps_rule("a candidate keeps its settings", settings_are_fixed)
  proved require kept_settings_are_fixed
}

fn keeps_plan(was: Study?, now: Study?) -> Bool {
  earlier = was else return true
  later = now else return false
  later.levels == earlier.levels and later.promote_one_in == earlier.promote_one_in
}

fn keeps_limits(was: Study?, now: Study?) -> Bool {
  earlier = was else return true
  later = now else return false
  later.budget.limit == earlier.budget.limit
    and later.max_crashes == earlier.max_crashes
    and later.max_crashes_in_a_row == earlier.max_crashes_in_a_row
    and later.lease_seconds == earlier.lease_seconds
    and later.finalists == earlier.finalists
    and later.crash_allowance == earlier.crash_allowance
}

// ## The budget

fn budget_rules(
  before: State,
  after: State,
  edit tx: Tx,
  no_run_changed: Bool,
  nothing_crashed: Bool,
) {
  State { studies, runs, .. } = after

  claims_add_up = runs.totals_match(
    before.runs,
    key: run => run.study,
    amount: run => run.claimed(),
    totals: studies,
    totals_before: before.studies,
    total: study => study.budget.claimed,
  )
  kept_claims_add_up =
    tx.keeps_rule("the effort claimed is that of the runs under way", claims_add_up)
  proved require kept_claims_add_up

  spending_adds_up = runs.totals_match(
    before.runs,
    key: run => run.study,
    amount: run => run.spent(),
    totals: studies,
    totals_before: before.studies,
    total: study => study.budget.spent,
  )
  kept_spending_adds_up =
    tx.keeps_rule("the effort spent is that of the runs that have ended", spending_adds_up)
  proved require kept_spending_adds_up

  runs_cost_their_level = runs.all_changes(before.runs, (_, was, now) => {
    run = added(was, now) else return true
    study = studies.get(run.study) else return false
    reaches_level(study.levels, run.level, run.effort)
  })

  kept_runs_cost_their_level =
    tx.keeps_rule("a run's effort is what its level costs", runs_cost_their_level)
  proved require kept_runs_cost_their_level

  crashes_fit_their_runs = runs.all_changes(before.runs, (_, _, now) => {
    run = now else return true
    if run.outcome is :crashed(crash) { crash.used <= run.effort } else { true }
  })

  kept_crashes_fit_their_runs =
    tx.keeps_rule("a crash costs no more than its run held", crashes_fit_their_runs)
  proved require kept_crashes_fit_their_runs

  // Starting or ending a run moves its study's budget, so that study is among those that changed.
  finalists_stay_covered = no_run_changed
    or not nothing_crashed
    or studies.all_changes(before.studies, (id, was, now) => {
      earlier = was else return true
      later = now else return false
      reserve_of(after, id, later).plan.finalists >= reserve_of(before, id, earlier).plan.finalists
    })

  // This is proved of `schedule.start_run` and `outcomes.record_result`, by `stays_covered`.
  tx.guard_rule(
    "starting a run or recording a result never uncovers a finalist",
    finalists_stay_covered,
  )
}

// Whether `effort` takes a candidate from the end of the level below to the end of `level`. It
// doesn't call `Study.cost`, since it's there to catch a slip in that.
pub fn reaches_level(levels: [Effort], level: Level, effort: Effort) -> Bool {
  total = levels.get(level) else return false
  already_had = if level == 0 { 0 } else { levels[level - 1] }
  already_had + effort == total
}

// ## Runs and their leases

fn run_rules(before: State, after: State, edit tx: Tx) {
  State { studies, runs, recovery_changes, .. } = after

  endings_are_final = runs.all_old_rows(before.runs, run => run.outcome is :running)
  kept_endings_are_final = tx.keeps_rule("a run that has ended never changes", endings_are_final)
  proved require kept_endings_are_final

  terms_are_fixed = runs.all_changes(before.runs, (_, was, now) => keeps_terms(was, now))
  kept_terms_are_fixed =
    tx.keeps_rule("only a run's deadline and outcome can change", terms_are_fixed)
  proved require kept_terms_are_fixed

  is_recovery = recovery_changes != before.recovery_changes
  recovery_only_renews = not is_recovery or runs.all_changes(before.runs, (_, was, now) => {
    run = now else return false
    machine = before.machines.get(run.machine) else return false
    tx.user_id == ""
      and was is not none
      and run.outcome is :running
      and machine.key_hash is not none
  })

  kept_recovery_only_renews =
    tx.keeps_rule("a start only renews the runs of machines that have keys", recovery_only_renews)
  proved require kept_recovery_only_renews

  // This goes by the deadline that the run had, or a change could move it and then lapse the run.
  only_own_runs = is_recovery or runs.all_changes(before.runs, (_, was, now) => {
    run = now else return false
    earlier = was else return run.machine == tx.user_id and run.outcome is :running
    is_revoked = before.machines.get(earlier.machine) is some(own) and own.key_hash is none
    if run.outcome is :lapsed {
      earlier.deadline <= tx.now or is_revoked
    } else {
      tx.now < earlier.deadline and earlier.machine == tx.user_id
    }
  })

  kept_only_own_runs =
    tx.keeps_rule("until it lapses, only a run's own machine can change it", only_own_runs)
  proved require kept_only_own_runs

  leases_are_whole = runs.all_changes(before.runs, (_, _, now) => {
    run = now else return true
    if run.outcome is not :running { return true }
    study = studies.get(run.study) else return false
    run.deadline == tx.now + Duration.from_seconds(study.lease_seconds)
  })

  kept_leases_are_whole =
    tx.keeps_rule("a run is started or renewed for one whole lease", leases_are_whole)
  proved require kept_leases_are_whole
}

fn keeps_terms(was: Run?, now: Run?) -> Bool {
  earlier = was else return true
  later = now else return false
  later == Run { ..earlier, deadline: later.deadline, outcome: later.outcome }
}

// Returns the row only if this change added it.
fn added<T: Copy + Owned>(was: T?, now: T?) -> T? {
  if was is none { now } else { none }
}

// ## Results

fn result_rules(before: State, after: State, edit tx: Tx) {
  State { runs, results, saved_states, .. } = after

  results_are_fixed =
    results.all_changes(before.results, (_, was, now) => { was is none or now?.run == was?.run })

  kept_results_are_fixed = tx.keeps_rule("a result is never changed or removed", results_are_fixed)
  proved require kept_results_are_fixed

  states_are_fixed = saved_states.all_old_rows(before.saved_states, _ => false)
  kept_states_are_fixed =
    tx.keeps_rule("a saved state is never changed or removed", states_are_fixed)
  proved require kept_states_are_fixed

  no_crash_is_scored = results.all_changes(before.results, (key, was, now) => {
    result = now else return true
    if was is not none { return true }
    run = runs.get(result.run) else return false
    (study_id, level, _, number) = key
    run.outcome is :scored and (run.study, run.level, run.number) == (study_id, level, number)
  })

  kept_no_crash_is_scored =
    tx.keeps_rule("a score comes only from a run that finished", no_crash_is_scored)
  proved require kept_no_crash_is_scored

  scores_are_saved = runs.all_changes(before.runs, (id, _, now) => {
    run = now else return true
    if run.outcome is not :scored { return true }
    slot = (run.study, run.number, run.level)
    (_, result) = results.find(it => it.candidate, slot) else return false
    result.run == id and saved_states.has(slot)
  })

  kept_scores_are_saved =
    tx.keeps_rule("a run that finished has its result and its saved state", scores_are_saved)
  proved require kept_scores_are_saved
}

// ## Crashes and lapses

fn crash_rules(before: State, after: State, edit tx: Tx, nothing_crashed: Bool) {
  State { candidates, runs, results, crash_messages, .. } = after

  crashes_leave_results = nothing_crashed or results.all_changes(before.results, (_, _, _) => false)
  kept_crashes_leave_results =
    tx.keeps_rule("recording a crash or a lapse changes no result", crashes_leave_results)
  proved require kept_crashes_leave_results

  crashes_are_counted =
    candidates.all_changes(before.candidates, (_, was, now) => counts_crashes(was, now))
  tx.guard_rule("a candidate counts just its crashes at its current level", crashes_are_counted)
  if not tx.skips_proof {
    proved require if before.is_consistent() { crashes_are_counted }
  }

  crashes_await_retries = runs.all_changes(before.runs, (_, _, now) => {
    run = now else return true
    if run.outcome is :running | :scored { return true }
    candidate = candidates.get((run.study, run.number)) else return false
    candidate.stage is :crashed and candidate.level == run.level
  })

  tx.guard_rule("a crash leaves its candidate to be retried at that level", crashes_await_retries)
  if not tx.skips_proof {
    proved require if before.is_consistent() { crashes_await_retries }
  }

  crashes_name_their_machine = runs.all_changes(before.runs, (_, _, now) => {
    run = now else return true
    if run.outcome is :running | :scored { return true }
    candidate = candidates.get((run.study, run.number)) else return false
    candidate.crashed_on == run.machine
  })

  kept_crashes_name_their_machine =
    tx.keeps_rule("a candidate records the machine that it crashed on", crashes_name_their_machine)
  proved require kept_crashes_name_their_machine

  messages_are_fixed = crash_messages.all_old_rows(before.crash_messages, _ => false)
  kept_messages_are_fixed =
    tx.keeps_rule("a crash's message is never changed or removed", messages_are_fixed)
  proved require kept_messages_are_fixed
}

fn counts_crashes(was: Candidate?, now: Candidate?) -> Bool {
  later = now else return false
  earlier = was else return later.crashes == 0
  if later.level != earlier.level { return later.crashes == 0 }
  if later.stage is :crashed and earlier.stage is not :crashed {
    earlier.stage is :running and later.crashes == earlier.crashes + 1
  } else {
    later.crashes == earlier.crashes
  }
}

// ## Machines

fn machine_rules(before: State, after: State, edit tx: Tx, nothing_crashed: Bool) {
  State { machines, runs, .. } = after

  runs_stay_in_study = runs.all_changes(before.runs, (_, was, now) => {
    run = added(was, now) else return true
    machine = before.machines.get(run.machine) else return false
    machine.study == run.study
  })

  kept_runs_stay_in_study =
    tx.keeps_rule("a machine gets runs only from its own study", runs_stay_in_study)
  proved require kept_runs_stay_in_study

  none_start_paused = runs.all_changes(before.runs, (_, was, now) => {
    run = added(was, now) else return true
    machine = before.machines.get(run.machine) else return false
    study = before.studies.get(machine.study) else return false
    machine.crashes_in_a_row < study.max_crashes_in_a_row
  })

  kept_none_start_paused = tx.keeps_rule("a paused machine never starts a run", none_start_paused)
  proved require kept_none_start_paused

  machines_are_fixed = machines.all_changes(before.machines, (_, was, now) => {
    earlier = was else return true
    later = now else return false
    later.study == earlier.study and (earlier.key_hash is not none or later.key_hash is none)
  })

  kept_machines_are_fixed =
    tx.keeps_rule("a machine keeps its study, and stays revoked", machines_are_fixed)
  proved require kept_machines_are_fixed

  results_clear_counts = runs.all_changes(before.runs, (_, _, now) => {
    run = now else return true
    run.outcome is not :scored or machines.get(run.machine)?.crashes_in_a_row == 0
  })

  // One change may lapse many of a revoked machine's runs.
  crashes_add_to_counts = nothing_crashed
    or runs.totals_match(
      before.runs,
      key: run => run.machine,
      amount: run => if run.outcome is :crashed(_) | :lapsed { 1 } else { 0 },
      totals: machines,
      totals_before: before.machines,
      total: machine => machine.crashes_in_a_row,
    )

  endings_are_counted = results_clear_counts and crashes_add_to_counts
  kept_endings_are_counted = tx.keeps_rule(
    "a crash adds to its machine's count, and a result clears it",
    endings_are_counted,
  )
  proved require kept_endings_are_counted
}

// ## Promotions

fn promotion_rules(before: State, after: State, edit tx: Tx) {
  State { runs, results, .. } = after

  promoted_once = results.all_old_rows(before.results, result => result.promotion is none)
  kept_promoted_once = tx.keeps_rule("a promotion is never repeated or taken away", promoted_once)
  proved require kept_promoted_once

  only_leaders = results.all_changes(before.results, (key, _, now) => {
    result = now else return true
    promotion = result.promotion else return true
    promotion.place == before.place(key)
      and before.studies.get(key.0) is some(study)
      and promotion.place.rank <= promotion.place.out_of / study.promote_one_in
  })

  kept_only_leaders =
    tx.keeps_rule("only a result in its level's top share is promoted", only_leaders)
  proved require kept_only_leaders

  first_runs_come_first = results.all_changes(before.results, (key, _, now) => {
    if now?.promotion is none { return true }
    (study_id, level, _, _) = key
    study = before.studies.get(study_id) else return false
    top_share = results.count_under((study_id, level)) / study.promote_one_in
    results.count_by(it => it.promoted, (study_id, level)) <= top_share
      or before.candidates.count_by(it => it.untried, study_id) == 0
      or not reserve_of(before, study_id, study).lets_start(study, 0)
  })

  // This is proved of `schedule.next_job`, by `yields_to_first_run`.
  tx.guard_rule(
    "while a first run may start, a level promotes no more than its top share",
    first_runs_come_first,
  )

  retries_keep_their_places = results.all_changes(before.results, (key, _, now) => {
    if now?.promotion is none { return true }
    (study_id, level, _, _) = key
    study = before.studies.get(study_id) else return false
    next = Level.of(level + 1) else return false
    crashed = before.candidates.all_by(it => it.crashed).under((study_id, next))
    crashed.before((study_id, next, study.max_crashes)).count() == 0
      or reserve_of(before, study_id, study).plan.open_places.get(next) == 0
  })

  // This is proved of `schedule.next_job`, by `yields_to_retry`.
  tx.guard_rule(
    "nobody is promoted into an open place while a retry there may start",
    retries_keep_their_places,
  )

  promotions_have_runs = results.all_changes(before.results, (key, _, now) => {
    result = now else return true
    if result.promotion is none { return true }
    (study_id, level, _, number) = key
    next = Level.of(level + 1) else return false
    (id, _) = runs.find(it => it.holder, (study_id, number, next)) else return false
    not before.runs.has(id)
  })

  kept_promotions_have_runs =
    tx.keeps_rule("a promotion comes with its longer run", promotions_have_runs)
  proved require kept_promotions_have_runs

  longer_runs_are_earned = runs.all_changes(before.runs, (_, _, now) => {
    run = now else return true
    after.is_earned(run)
  })

  tx.guard_rule("only a promoted candidate gets a longer run", longer_runs_are_earned)
  if not tx.skips_proof {
    proved require if before.is_consistent() { longer_runs_are_earned }
  }
}

// Whether the run is at level 0, or its candidate was promoted from the level below.
fn State.is_earned(self, run: Run) -> Bool {
  claim every id: Text {
    if @is_consistent() and @runs.row(id) is some(stored) and identical(stored, run) { result }
  }

  if run.level == 0 { return true }
  prove every id: Text {
    if @is_consistent() and @runs.row(id) is some(stored) and identical(stored, run) {
      has_result(@results, run.study, run.number, run.level - 1)
    }
  }

  found = @results.find(it => it.candidate, (run.study, run.number, run.level - 1))
  found is some((_, below)) and below.promotion is not none
}

// ## Withdrawals

fn withdrawal_rules(before: State, after: State, edit tx: Tx, no_run_changed: Bool) {
  State { studies, candidates, runs, results, .. } = after

  none_start_withdrawn = runs.all_changes(before.runs, (_, was, now) => {
    run = added(was, now) else return true
    candidate = candidates.get((run.study, run.number)) else return false
    not candidate.withdrawn
  })

  tx.guard_rule("a withdrawn candidate never starts a run", none_start_withdrawn)
  if not tx.skips_proof {
    proved require if before.is_consistent() { none_start_withdrawn }
  }

  withdrawals_are_final = candidates.all_changes(before.candidates, (_, was, now) => {
    was?.withdrawn != true or now?.withdrawn == true
  })

  kept_withdrawals_are_final =
    tx.keeps_rule("a withdrawn candidate stays withdrawn", withdrawals_are_final)
  proved require kept_withdrawals_are_final

  nobody_is_withdrawn = candidates.all_changes(before.candidates, (_, was, now) => {
    was?.withdrawn == true or now?.withdrawn != true
  })

  // A result's key has its error, and the keys alone decide the ranks.
  withdrawals_leave_the_record = nobody_is_withdrawn
    or (no_run_changed
      and studies.all_changes(before.studies, (_, _, _) => false)
      and results.all_changes(before.results, (_, was, now) => is_only_barred(was, now)))
  kept_withdrawals_leave_the_record =
    tx.keeps_rule("withdrawing changes no result, rank or charge", withdrawals_leave_the_record)
  proved require kept_withdrawals_leave_the_record
}

fn is_only_barred(was: Result?, now: Result?) -> Bool {
  earlier = was else return false
  now == Result { ..earlier, barred: true }
}
