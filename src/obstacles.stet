// A withdrawn candidate's result keeps its rank, so it can take a place in the top share from which
// nobody is promoted. A plan for finalists has to widen the share by one for each such obstacle.
import server/store
import ./score
import ./state { Level, ResultKey, State }

// How many withdrawn candidates could be in the way, if `entrants` are to be promoted from this
// level. A run under way might come first, so it's counted, or its result could uncover a finalist.
pub fn count_obstacles(state: State, study_id: Str, level: Level, entrants: Int) -> Int {
  state.candidates.count_by(it => it.withdrawn_running, (study_id, level))
    + count_in_the_way(state, study_id, level, entrants)
}

// A result's position is its score times this, plus its candidate's number, which is always less.
// So positions are in order of rank.
const span: i128 = 1 << 51

// Counts the barred results that fewer than `entrants` of the others beat. The store can count the
// rows before a key, but can't find the nth, so this halves the range of positions until no barred
// result is left in it. That takes at most 115 steps, however many there are.
fn count_in_the_way(state: State, study_id: Str, level: Level, entrants: Int) -> Int {
  require entrants > 0  // or the search would never end

  var low = (1 - i128(score.infinity)) * span, high = i128(score.infinity) * span
  var at_least = 0, at_most = state.barred.count_under((study_id, level))
  while at_least < at_most {
    middle = low + (high - low) / 2
    cut: ResultKey = (study_id, level, Int(middle.floor_div(span)), Int(middle.floor_mod(span)))
    barred = count_barred_before(state, cut)
    if state.count_betters(cut) - barred < entrants {
      low = middle
      at_least = barred
    } else {
      high = middle
      at_most = barred
    }
  }

  at_least
}

fn count_barred_before(state: State, cut: ResultKey) -> Size {
  end: store.Prefix<ResultKey> = cut
  state.barred.all().under((cut.0, cut.1)).before(end).count()
}
