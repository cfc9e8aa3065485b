// The rules that every change to the stored data has to pass.
part of state

pub State is saved_state.Stored {
  // A key may be revoked while a request that used it is under way.
  fn check_caller(self, user: saved_state.AppUser, _now: Moment) {
    hash = user.key_hash else return
    if @machines.get(user.id)?.key_hash != hash { fail error.new(401, code: "key_revoked") }
  }

  fn rules(before: State, after: State, edit tx: Tx) {
    // A new table won't compile until it's listed here.
    State { studies, candidates: _, settings, machines: _, runs, results, saved_states } = after

    plans_are_fixed = studies.all_changes(before.studies, (_, was, now) => keeps_plan(was, now))
    kept_plans_are_fixed =
      tx.keeps_rule("a study keeps its levels and its top share", plans_are_fixed)
    proved require kept_plans_are_fixed

    settings_are_fixed = settings.all_old_rows(before.settings, _ => false)
    kept_settings_are_fixed = tx.keeps_rule("a candidate keeps its settings", settings_are_fixed)
    proved require kept_settings_are_fixed

    claims_add_up = runs.totals_match(
      before.runs,
      key: run => run.study,
      amount: run => run.claimed(),
      totals: studies,
      totals_before: before.studies,
      total: study => study.budget.claimed,
    )
    kept_claims_add_up =
      tx.keeps_rule("the effort claimed is that of the runs under way", claims_add_up)
    proved require kept_claims_add_up

    spending_adds_up = runs.totals_match(
      before.runs,
      key: run => run.study,
      amount: run => run.spent(),
      totals: studies,
      totals_before: before.studies,
      total: study => study.budget.spent,
    )
    kept_spending_adds_up =
      tx.keeps_rule("the effort spent is that of the runs that have ended", spending_adds_up)
    proved require kept_spending_adds_up

    results_are_fixed =
      results.all_changes(before.results, (_, was, now) => { was is none or now?.run == was?.run })

    kept_results_are_fixed =
      tx.keeps_rule("a result is never changed or removed", results_are_fixed)
    proved require kept_results_are_fixed

    endings_are_final = runs.all_old_rows(before.runs, run => run.outcome is :running)
    kept_endings_are_final = tx.keeps_rule("a run that has ended never changes", endings_are_final)
    proved require kept_endings_are_final

    only_own_runs = runs.all_changes(before.runs, (_, was, now) => {
      run = now else return false
      if was is some(earlier) and earlier.machine != run.machine { return false }
      run.machine == tx.user_id or (run.outcome is :lapsed and run.deadline <= tx.now)
    })

    kept_only_own_runs =
      tx.keeps_rule("until it lapses, only a run's own machine can change it", only_own_runs)
    proved require kept_only_own_runs

    no_crash_is_scored = results.all_changes(before.results, (key, was, now) => {
      result = now else return true
      if was is not none { return true }
      run = runs.get(result.run) else return false
      (study_id, level, _, number) = key
      run.outcome is :scored and (run.study, run.level, run.number) == (study_id, level, number)
    })

    kept_no_crash_is_scored =
      tx.keeps_rule("a score comes only from a run that finished", no_crash_is_scored)
    proved require kept_no_crash_is_scored

    promoted_once = results.all_old_rows(before.results, result => result.promotion is none)
    kept_promoted_once = tx.keeps_rule("a promotion is never repeated or taken away", promoted_once)
    proved require kept_promoted_once

    only_leaders = results.all_changes(before.results, (key, _, now) => {
      result = now else return true
      promotion = result.promotion else return true
      promotion.place == before.place(key)
        and before.studies.get(key.0) is some(study)
        and promotion.place.rank <= promotion.place.out_of / study.promote_one_in
    })

    kept_only_leaders =
      tx.keeps_rule("only a result in its level's top share is promoted", only_leaders)
    proved require kept_only_leaders

    longer_runs_are_earned = runs.all_changes(before.runs, (_, was, now) => {
      run = now else return true
      if was is not none or run.level == 0 { return true }
      below = results.find(it => it.candidate, (run.study, run.number, run.level - 1))
      below is some((_, result)) and result.promotion is not none
    })

    tx.guard_rule("only a promoted candidate gets a longer run", longer_runs_are_earned)

    states_are_fixed = saved_states.all_old_rows(before.saved_states, _ => false)
    kept_states_are_fixed =
      tx.keeps_rule("a saved state is never changed or removed", states_are_fixed)
    proved require kept_states_are_fixed
  }
}

fn keeps_plan(was: Study?, now: Study?) -> Bool {
  earlier = was else return true
  later = now else return false
  later.levels == earlier.levels and later.promote_one_in == earlier.promote_one_in
}
