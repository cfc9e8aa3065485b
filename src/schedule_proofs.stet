// Lemmas about the scheduler, in the terms of schedule_spec.stet. None of this runs.
part of schedule

// ## Leaders

proof fn no_worse_is_a_leader(state: State, study: Study, key: ResultKey, leader: ResultKey) {
  require key.0 == leader.0 and key.1 == leader.1 and not beats(leader, key)
  require is_promotable(state, key) and is_leader(state, study, leader)
  claim is_leader(state, study, key)

  // Whatever beats this result beats the leader too, so its rank is no worse.
  prove every other: ResultKey {
    if state.betters(key).has(other) { state.betters(leader).has(other) }
  }

  prove state.betters(key).size() <= state.betters(leader).size()
}

// Whatever the study's share, a level's worst result, or its only one, is never a leader.
pub proof fn leader_beats_someone(state: State, study: Study, key: ResultKey) {
  require is_leader(state, study, key)
  claim any other: ResultKey { state.rivals(key).has(other) and beats(key, other) }

  spec others = state.rivals(key).without(key)

  // There are too many others for them all to be better.
  prove others.size() > state.betters(key).size()
  if every other: ResultKey {
    if others.has(other) { state.betters(key).has(other) }
  } {
    prove others.size() <= state.betters(key).size()
  }
}

// ## A study can't finish short of its covered finalists
//
// While any place is open and no run is under way, the lowest level that has one also has a
// candidate to fill it.

// No run is under way, and none may start.
spec fn is_over(state: State, study_id: Str, study: Study) -> Bool {
  is_idle(state, study_id)
    and every level in 0..study.levels.size { not has_work_at(state, study_id, study, level, none) }
}

pub proof fn finished_study_has_its_finalists(state: State, study_id: Str, study: Study) {
  require state.is_consistent(), is_countable(state), is_over(state, study_id, study)
  claim has_its_finalists(state, study_id, study)

  no_place_is_open(state, study_id, study, study.levels.size - 1)
  full_last_level_has_its_finalists(state, study_id, study)
}

proof fn no_place_is_open(state: State, study_id: Str, study: Study, level: Int) {
  require state.is_consistent(), is_countable(state), is_over(state, study_id, study)
  require 0 <= level < study.levels.size
  decreases level
  claim not has_open_place(state, study_id, study, level)

  if level > 0 { no_place_is_open(state, study_id, study, level - 1) }
  if has_open_place(state, study_id, study, level) {
    lowest_open_level_has_entrants(state, study_id, study, level)
    if level == 0 {
      first_level_has_work(state, study_id, study)
    } else {
      later_level_has_work(state, study_id, study, level)
    }
  }
}

proof fn first_level_has_work(state: State, study_id: Str, study: Study) {
  require state.is_consistent(), is_idle(state, study_id)
  require candidates_in(state, study_id).size() > settled_at(state, study_id, study, 0)
  claim has_untried(state, study_id) or has_retry(state, study_id, study, 0, none)

  if not has_untried(state, study_id) and not has_retry(state, study_id, study, 0, none) {
    spec keys = candidates_in(state, study_id).keys()
    spec settled = settled_numbers(state, study_id, study, 0)
    prove every key in keys { settled.has(key.1) } by {
      entrant_is_settled(state, study_id, study, 0, key.1)
    }

    pigeonhole(keys, key => key.1, settled)
  }
}

proof fn later_level_has_work(state: State, study_id: Str, study: Study, level: Int) {
  require state.is_consistent(), is_countable(state), is_idle(state, study_id), level > 0
  require has_share_for(
    state,
    study_id,
    study,
    level - 1,
    settled_at(state, study_id, study, level) + 1,
  )
  claim has_leader(state, study_id, study, level - 1)
    or has_retry(state, study_id, study, level, none)

  if not has_retry(state, study_id, study, level, none) {
    spec promoted = promoted_at(state, study_id, level - 1)
    spec keys = promoted.keys()
    spec settled = settled_numbers(state, study_id, study, level)
    prove every key in keys { settled.has(key.3) } by {
      promoted_has_moved_up(state, key)  // so each promotion has put a candidate at this level
      entrant_is_settled(state, study_id, study, level, key.3)
    }

    prove every i in 0..keys.size {
      every j in 0..keys.size {
        if keys[i].3 == keys[j].3 { keys[i] == keys[j] }
      }
    } by {
      candidate_has_one_result(state, keys[i], keys[j])  // so no two are of the same candidate
    }

    pigeonhole(keys, key => key.3, settled)
    too_few_promoted_leaves_a_leader(state, study_id, study, level - 1, settled.size + 1)
  }
}

// The candidates that have a result at this level, or are set aside there.
spec fn settled_numbers(state: State, study_id: Str, study: Study, level: Int) -> [Number] {
  claim result.size == settled_at(state, study_id, study, level)

  results_at(state, study_id, level).keys().map(key => key.3)
    + set_aside_at(state, study_id, study.max_crashes, level).keys().map(key => key.1)
}

proof fn entrant_is_settled(state: State, study_id: Str, study: Study, level: Int, number: Number) {
  require state.is_consistent(), is_idle(state, study_id), level >= 0
  require not has_retry(state, study_id, study, level, none)
  require state.candidates.row((study_id, number)) is some(it)
    and it.level >= level
    and (it.stage is not :untried or it.withdrawn)
  claim settled_numbers(state, study_id, study, level).has(number)

  entrant_is_accounted_for(state, study_id, number, level)
}

spec fn promotable_at(state: State, study_id: Str, level: Int) -> SpecMap<ResultKey, Result> {
  results_at(state, study_id, level)
    .filter((_, result) => result.promotion is none and not result.barred)
}

// Only promoted results and obstacles beat the best promotable one, so it's in the top share.
proof fn too_few_promoted_leaves_a_leader(
  state: State,
  study_id: Str,
  study: Study,
  level: Int,
  entrants: Int,
) {
  require is_countable(state), promoted_at(state, study_id, level).size() < entrants
  require has_share_for(state, study_id, study, level, entrants)
  claim has_leader(state, study_id, study, level)

  spec results = results_at(state, study_id, level)
  spec promoted = promoted_at(state, study_id, level)
  spec others = promotable_at(state, study_id, level)
  spec passed = promoted.union(in_the_way(state, study_id, level, entrants))
  spec share = entrants + obstacles_at(state, study_id, level, entrants)
  prove passed.size() < share
  if others.size() == 0 {
    prove every key: ResultKey {
      if results.has(key) { passed.has(key) }
    } by {
      if results.has(key) { unbeaten_is_served_next(state, key) }
    }

    prove results.size() <= passed.size()
  }

  if best_of(others.keys()) is some(best) {
    prove others.has(best)
    prove every key: ResultKey {
      if state.betters(best).has(key) { passed.has(key) }
    } by {
      if state.betters(best).has(key) { unbeaten_is_served_next(state, key) }
    }

    prove state.betters(best).size() <= passed.size()
    prove every key: ResultKey { state.rivals(best).has(key) == results.has(key) }
    prove state.rivals(best).size() == results.size()
    prove (state.betters(best).size() + 1) * study.promote_one_in <= share * study.promote_one_in
  }
}

proof fn unbeaten_is_served_next(state: State, key: ResultKey) {
  require every other: ResultKey {
    if promotable_at(state, key.0, key.1).has(other) { not beats(other, key) }
  }

  claim served_before(state, key).size() <= promoted_at(state, key.0, key.1).size()
}

spec fn best_of(keys: [ResultKey]) -> ResultKey? {
  claim (result is none) == (keys.size == 0)
  claim if result is some(best) {
    keys.has(best) and every key in keys { not beats(key, best) }
  }

  last = try keys.last()
  earlier = best_of(keys[..keys.size - 1]) else return last
  if beats(last, earlier) { last } else { earlier }
}
