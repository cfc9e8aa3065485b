// Withdrawing a candidate, and the words that the code uses for what follows from it.
//
// A withdrawn candidate gets no more runs, but keeps its results and their ranks. Unless it has a
// run under way, it's in one of two positions at its current level:
//
// - It's *dropped* if it has no result there, and so never will.
// - Its result there is *barred*, which means that it will never be promoted.
//
// The plan for finalists (reserve.stet) has to make up for both:
//
// - A candidate is *set aside* at a level if it's dropped, or has crashed there too often. It used
//   up a way into that level and gave no result, so the plan needs one more *entrant* there.
// - A result is *served* if it isn't barred, so it has been promoted or can be. A level's entrants
//   are the best served results of the level below.
// - A barred result is *in the way* if it ranks ahead of the last entrant that the plan needs. It
//   takes a place in the top share, from which nobody is promoted.
// - An *obstacle* is a result that's in the way, or a withdrawn candidate's run under way, whose
//   result might be. The plan widens the top share by one for each (obstacles.stet).
part of state

// Returns false if it was already withdrawn.
pub fn State.withdraw(edit self, study_id: Str, number: Number) -> Bool {
  claim if (old self).is_consistent() { @is_consistent() }
  claim (old self).candidates.row((study_id, number)) is some(was)
    and result == not was.withdrawn
    and @candidates.row((study_id, number)) == Candidate { ..was, withdrawn: true }
  claim @candidates.differs_only_at((old self).candidates, (study_id, number))

  var candidate = @candidate(study_id, number)
  if candidate.withdrawn { return false }
  candidate.withdrawn = true
  @candidates.put((study_id, number), candidate)

  latest = @results.find(it => it.candidate, (study_id, number, candidate.level))
  if latest is some((key, result)) and result.promotion is none { @bar(key) }
  true
}

// Nothing else bars a result, so this alone keeps `Result.barred` and `State.barred` in step.
pub fn State.bar(edit self, key: ResultKey) {
  _ = @results.update(key, result => { result.barred = true })
  @barred.insert(key, ())
}
