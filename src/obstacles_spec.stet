// The terms of the claims about obstacles. They read the rows themselves, and use none of the
// code's indexes or helpers, so that a slip can't change both.
part of obstacles

spec fn barred_at(state: State, study_id: Str, level: Int) -> SpecMap<ResultKey, Result> {
  state.results.contents()
    .filter((key, result) => key.0 == study_id and key.1 == level and result.barred)
}

spec fn barred_before(state: State, cut: ResultKey) -> SpecMap<ResultKey, Result> {
  barred_at(state, cut.0, cut.1).filter((key, _) => beats(key, cut))
}

pub spec fn withdrawn_in(state: State, study_id: Str) -> SpecMap<(Text, Number), Candidate> {
  state.candidates.contents().filter((key, candidate) => key.0 == study_id and candidate.withdrawn)
}

spec fn withdrawn_running_at(
  state: State,
  study_id: Str,
  level: Int,
) -> SpecMap<(Text, Number), Candidate> {
  state.candidates.contents().filter((key, candidate) => {
    key.0 == study_id
      and candidate.level == level
      and candidate.withdrawn
      and candidate.stage is :running
  })
}

// The results that beat this one, and have been promoted or can be.
pub spec fn served_before(state: State, key: ResultKey) -> SpecMap<ResultKey, Result> {
  state.results.contents().filter((other, result) => {
    other.0 == key.0 and other.1 == key.1 and not result.barred and beats(other, key)
  })
}

// The barred results that rank ahead of the last of `entrants` others.
pub spec fn in_the_way(
  state: State,
  study_id: Str,
  level: Int,
  entrants: Int,
) -> SpecMap<ResultKey, Result> {
  barred_at(state, study_id, level).filter((key, _) => served_before(state, key).size() < entrants)
}

pub spec fn obstacles_at(state: State, study_id: Str, level: Int, entrants: Int) -> Int {
  opaque

  claim result >= 0

  withdrawn_running_at(state, study_id, level).size()
    + in_the_way(state, study_id, level, entrants).size()
}

// ## What a change may do to them

// No result has gone, or become barred.
pub spec fn keeps_results(before: State, after: State) -> Bool {
  every key: ResultKey {
    if before.results.row(key) is some(was) { after.results.row(key)?.barred == was.barred }
  }
}

// Only this candidate has changed, and it isn't left running and withdrawn. If there's a new barred
// result, it's at `key`, and is that of a withdrawn candidate that was running there.
pub spec fn bars_only_its_own(before: State, after: State, key: ResultKey) -> Bool {
  keeps_results(before, after)
    and after.candidates.differs_only_at(before.candidates, (key.0, key.3))
    and after.candidates.row((key.0, key.3)) is some(now)
    and not (now.withdrawn and now.stage is :running)
    and every other: ResultKey {
      if before.results.row(other) is none and after.results.row(other)?.barred == true {
        other == key and withdrawn_running_at(before, key.0, key.1).has((key.0, key.3))
      }
    }
}
