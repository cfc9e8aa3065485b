// Lemmas about obstacles, in the terms of obstacles_spec.stet. None of this runs.
part of obstacles

pub proof fn clear_study_has_none(state: State, study_id: Str, level: Int, entrants: Int) {
  require state.withdrawals_agree(), withdrawn_in(state, study_id).size() == 0
  claim obstacles_at(state, study_id, level, entrants) == 0

  spec barred = in_the_way(state, study_id, level, entrants)
  if barred.size() > 0 {
    prove withdrawn_in(state, study_id).has((study_id, barred.keys()[0].3))
  }
}

// ## The search

proof fn as_many_keys(listed: SpecMap<ResultKey, ()>, results: SpecMap<ResultKey, Result>) {
  require every key: ResultKey { listed.has(key) == results.has(key) }
  claim listed.size() == results.size()

  pigeonhole(listed.keys(), key => key, results.keys())
  pigeonhole(results.keys(), key => key, listed.keys())
}

proof fn better_is_served_sooner(state: State, key: ResultKey, other: ResultKey) {
  require key.0 == other.0 and key.1 == other.1 and not beats(other, key)
  claim served_before(state, key).size() <= served_before(state, other).size()
}

proof fn betters_are_served_or_barred(state: State, cut: ResultKey) {
  claim state.betters(cut).size()
    == served_before(state, cut).size() + barred_before(state, cut).size()

  spec served = served_before(state, cut)
  spec barred = barred_before(state, cut)
  prove served.union(barred).size() == state.betters(cut).size()
}

// Wherever the ranks are cut, either all before the cut are in the way, or none after it is.
proof fn cut_bounds_the_count(state: State, cut: ResultKey, entrants: Int) {
  claim if served_before(state, cut).size() < entrants {
    barred_before(state, cut).size() <= in_the_way(state, cut.0, cut.1, entrants).size()
  } else {
    barred_before(state, cut).size() >= in_the_way(state, cut.0, cut.1, entrants).size()
  }

  spec before = barred_before(state, cut)
  spec counted = in_the_way(state, cut.0, cut.1, entrants)
  if served_before(state, cut).size() < entrants {
    prove every key: ResultKey {
      if before.has(key) { counted.has(key) }
    } by {
      if before.has(key) { better_is_served_sooner(state, key, cut) }
    }

    prove before.size() <= counted.size()
  } else {
    prove every key: ResultKey {
      if counted.has(key) { before.has(key) }
    } by {
      if counted.has(key) and not beats(key, cut) { better_is_served_sooner(state, cut, key) }
    }

    prove counted.size() <= before.size()
  }
}

// ## How the count can change

pub proof fn fewer_meet_fewer(state: State, study_id: Str, level: Int, fewer: Int, more: Int) {
  require fewer <= more
  claim obstacles_at(state, study_id, level, fewer) <= obstacles_at(state, study_id, level, more)

  prove in_the_way(state, study_id, level, fewer).size()
    <= in_the_way(state, study_id, level, more).size()
}

proof fn no_fewer_are_served(before: State, after: State, key: ResultKey) {
  require keeps_results(before, after)
  claim served_before(before, key).size() <= served_before(after, key).size()
}

// A barred result takes over from its run, which was already counted.
pub proof fn work_adds_no_obstacle(
  before: State,
  after: State,
  key: ResultKey,
  level: Int,
  entrants: Int,
) {
  require bars_only_its_own(before, after, key)
  claim obstacles_at(after, key.0, level, entrants) <= obstacles_at(before, key.0, level, entrants)

  spec others = withdrawn_running_at(before, key.0, level).without((key.0, key.3))
  prove withdrawn_running_at(after, key.0, level).size() <= others.size()
  spec was = in_the_way(before, key.0, level, entrants)
  spec now = in_the_way(after, key.0, level, entrants)
  spec rest = if before.results.row(key) is none { now.without(key) } else { now }
  prove every other: ResultKey {
    if rest.has(other) { was.has(other) }
  } by {
    no_fewer_are_served(before, after, other)
  }

  prove rest.size() <= was.size()
}
