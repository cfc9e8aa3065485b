// A withdrawn candidate's result keeps its rank, so it can take a place in the top share from which
// nobody is promoted. A plan for finalists has to widen the share by one for each such obstacle.
import server/store
import ./score
import ./state { Level, ResultKey, State }

// Most studies have none at any level, and needn't count them for each plan that's tried.
pub fn may_have_obstacles(state: State, study_id: Str) -> Bool {
  state.candidates.all_by(it => it.withdrawn_running).under(study_id).count() > 0
    or state.results.all_by(it => it.barred).under(study_id).count() > 0
}

// How many withdrawn candidates could be in the way, if this level is to promote `entrants` in all.
// A run under way might come first, so it's counted, or its result could uncover a finalist.
pub fn count_obstacles(state: State, study_id: Str, level: Level, entrants: Int) -> Int {
  to_promote = entrants - state.results.count_by(it => it.promoted, (study_id, level))
  if to_promote <= 0 { return 0 }
  state.candidates.count_by(it => it.withdrawn_running, (study_id, level))
    + count_barred_in_the_way(state, study_id, level, to_promote)
}

// A result's position is its score times this, plus its candidate's number, which is always less.
// So positions are in order of rank.
const span: i128 = 1 << 51

// Counts the barred results that fewer than `to_promote` promotable ones beat. The store can count
// the rows before a key, but can't find the nth, so this halves the range of positions until no
// barred result is left in it. That takes at most 115 steps, however many there are.
fn count_barred_in_the_way(state: State, study_id: Str, level: Level, to_promote: Int) -> Size {
  var low = (1 - i128(score.infinity)) * span, high = i128(score.infinity) * span
  var at_least: Size = 0, at_most: Size = state.results.count_by(it => it.barred, (study_id, level))
  while at_least < at_most {
    middle = low + (high - low) / 2
    cut: ResultKey = (study_id, level, Int(middle.floor_div(span)), Int(middle.floor_mod(span)))
    if count_promotable_before(state, cut) < to_promote {
      low = middle
      at_least = count_barred_before(state, cut)
    } else {
      high = middle
      at_most = count_barred_before(state, cut)
    }
  }

  at_least
}

fn count_promotable_before(state: State, cut: ResultKey) -> Size {
  end: store.Prefix<ResultKey> = cut
  state.results.all_with_key(it => it.promotable, (cut.0, cut.1)).before(end).count()
}

fn count_barred_before(state: State, cut: ResultKey) -> Size {
  end: store.Prefix<ResultKey> = cut
  state.results.all_with_key(it => it.barred, (cut.0, cut.1)).before(end).count()
}
