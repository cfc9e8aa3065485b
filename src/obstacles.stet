// A withdrawn candidate's result keeps its rank, so it can take a place in the top share from which
// nobody is promoted. A plan for finalists has to widen the share by one for each such obstacle.
// withdrawals.stet explains the words that are used here.
part obstacles_proofs, obstacles_spec

import server/store
import ./score
import ./state { beats, Candidate, Count, Level, Number, Result, ResultKey, State }

// How many withdrawn candidates could be in the way, if `entrants` are to be promoted from this
// level. A run under way might come first, so it's counted, or its result could uncover a finalist.
pub fn count_obstacles(state: State, study_id: Str, level: Level, entrants: Int) -> Int {
  claim if state.withdrawals_agree() { result == obstacles_at(state, study_id, level, entrants) }

  count_withdrawn_running(state, study_id, level)
    + count_in_the_way(state, study_id, level, entrants)
}

fn count_withdrawn_running(state: State, study_id: Str, level: Level) -> Count {
  claim result == withdrawn_running_at(state, study_id, level).size()

  rows = state.candidates.all_with_key(it => it.withdrawn_running, (study_id, level))
  prove every key: (Text, Number) {
    rows.plan.rows.has(key) == withdrawn_running_at(state, study_id, level).has(key)
  }

  prove rows.plan.rows.size() == withdrawn_running_at(state, study_id, level).size()
  rows.count()
}

// A result's position is its score times this, plus its candidate's number, which is always less.
// So positions are in order of rank.
const span: i128 = 1 << 51

// Counts the barred results that fewer than `entrants` of the others beat. The store can count the
// rows before a key, but can't find the nth, so this halves the range of positions until no barred
// result is left in it. That takes at most 115 steps, however many there are.
fn count_in_the_way(state: State, study_id: Str, level: Level, entrants: Int) -> Int {
  require entrants > 0  // or the search would never end
  claim if state.withdrawals_agree() {
    result == in_the_way(state, study_id, level, entrants).size()
  }

  var low = (1 - i128(score.infinity)) * span, high = i128(score.infinity) * span
  var at_least: Count = 0, at_most = count_barred(state, study_id, level)
  while at_least < at_most {
    invariant if state.withdrawals_agree() {
      at_least <= in_the_way(state, study_id, level, entrants).size() <= at_most
    }

    middle = low + (high - low) / 2
    cut: ResultKey = (study_id, level, Int(middle.floor_div(span)), Int(middle.floor_mod(span)))
    barred = count_barred_before(state, cut)
    betters: Count = state.count_betters(cut)
    proof betters_are_served_or_barred(state, cut)
    proof cut_bounds_the_count(state, cut, entrants)
    if betters - barred < entrants {
      low = middle
      at_least = barred
    } else {
      high = middle
      at_most = barred
    }
  }

  at_least
}

fn count_barred(state: State, study_id: Str, level: Level) -> Count {
  claim if state.withdrawals_agree() { result == barred_at(state, study_id, level).size() }

  at_level = state.barred.all().under((study_id, level))
  spec rows = at_level.plan.rows
  prove every key: ResultKey {
    rows.has(key) == (key.0 == study_id and key.1 == level and state.barred.row(key) is not none)
  }

  prove if state.withdrawals_agree() {
    rows.size() == barred_at(state, study_id, level).size()
  } by {
    as_many_keys(rows, barred_at(state, study_id, level))
  }

  at_level.count()
}

fn count_barred_before(state: State, cut: ResultKey) -> Count {
  claim if state.withdrawals_agree() { result == barred_before(state, cut).size() }

  end: store.Prefix<ResultKey> = cut

  // Within a level, the store's order of keys is the order of rank.
  prove every key: ResultKey {
    if key.0 == cut.0 and key.1 == cut.1 { end.follows(key) == beats(key, cut) }
  } by {
    prove end.follows(key) == beats(key, cut)
  }

  at_level = state.barred.all().under((cut.0, cut.1))
  spec rows = at_level.plan.rows
  prove every key: ResultKey {
    rows.has(key) == (key.0 == cut.0 and key.1 == cut.1 and state.barred.row(key) is not none)
  }

  spec bound = end
  ahead = at_level.before(end)
  spec counted = ahead.plan.rows
  prove every key: ResultKey { counted.has(key) == (rows.has(key) and bound.follows(key)) }
  prove every key: ResultKey { counted.has(key) == (rows.has(key) and beats(key, cut)) }
  prove if state.withdrawals_agree() { counted.size() == barred_before(state, cut).size() } by {
    as_many_keys(counted, barred_before(state, cut))
  }

  ahead.count()
}
