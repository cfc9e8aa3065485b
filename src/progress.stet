// Where a candidate stands, and why it has stopped. None of this is stored, because a candidate
// that has stopped can go on again if more results come in, or its study's limits are raised.
import ./budget { Effort }
import ./reserve { has_its_finalists, is_countable, Reserve }
import ./schedule
import ./state { Candidate, Level, Number, Place, State, Study }

// One that's `waiting` has a run that a machine could claim.
pub type Status = waiting | running | stopped(Reason)

pub type Reason =
  | completed
  | outranked(Place)
  | too_few_results(Place)
  | crashed
  | withdrawn
  | out_of_budget(Effort)    // what its next run would cost
  | budget_reserved(Effort)  // the same

pub fn status(
  state: State,
  study_id: Str,
  study: Study,
  reserve: Reserve,
  number: Number,
  candidate: Candidate,
) -> Status {
  level = candidate.level
  match candidate.stage {
    :running => :running
    :scored if level == study.levels.size - 1 => :stopped(:completed)
    _ if candidate.withdrawn => :stopped(:withdrawn)
    :untried => ready_for(study, reserve, level)
    :crashed => if study.may_retry(candidate) {
      ready_for(study, reserve, level)
    } else {
      :stopped(:crashed)
    }
    :scored => {
      place = state.place(state.result_key(study_id, number, level))
      if study.top_share(place.out_of) == 0 { return :stopped(:too_few_results(place)) }
      if not study.is_in_top_share(place) { return :stopped(:outranked(place)) }
      ready_for(study, reserve, level + 1)
    }
  }
}

fn ready_for(study: Study, reserve: Reserve, level: Level) -> Status {
  cost = study.cost(level)
  if not study.budget.covers(cost) { return :stopped(:out_of_budget(cost)) }
  if reserve.lets_start(study, level) { :waiting } else { :stopped(:budget_reserved(cost)) }
}

pub fn Status.label(self) -> Text {
  match self {
    :waiting => "waiting"
    :running => "running"
    :stopped(_) => "stopped"
  }
}

pub fn Reason.code(self) -> Text {
  match self {
    :completed => "completed"
    :outranked(_) => "outranked"
    :too_few_results(_) => "too_few_results"
    :crashed => "crashed"
    :withdrawn => "withdrawn"
    :out_of_budget(_) => "out_of_budget"
    :budget_reserved(_) => "budget_reserved"
  }
}

pub fn Reason.explain(self, study: Study, reserve: Reserve, candidate: Candidate) -> Text {
  level = candidate.level
  match self {
    :completed => "It completed the last level."
    :outranked(place) =>
      "It ranks {place.rank} of {place.out_of} at level {level}, and needs to be in the top "
        + "{study.top_share(place.out_of)}."
    :too_few_results(place) =>
      "Level {level} has {place.out_of.with_noun("result", "results")}, and promotes nobody until "
        + "it has {study.promote_one_in}."
    :crashed =>
      "It crashed {candidate.crashes.with_noun("time", "times")} at level {level}, and has no "
        + "score there."
    :withdrawn => "An analyst withdrew it, so it gets no more runs."
    :out_of_budget(cost) =>
      "Its next run needs an effort of {cost}, and {study.budget.available()} is available."
    :budget_reserved(cost) =>
      "Its next run needs an effort of {cost}, and {study.budget.available()} is available, but "
        + "{reserve.kept()} is being kept: {reserve.plan.cost} for finalists and "
        + "{reserve.allowance} for crashes."
  }
}

// A finished study has no run under way and none that may start, until an analyst changes it.
pub type StudyStatus = active | finished

pub fn study_status(state: State, study_id: Str, study: Study) -> StudyStatus {
  // That no run is under way once nothing is claimed rests on the rules, and isn't proved here.
  claim if result is :finished
      and schedule.is_idle(state, study_id)
      and state.is_consistent()
      and is_countable(state) {
    has_its_finalists(state, study_id, study)
  } by {
    schedule.finished_study_has_its_finalists(state, study_id, study)
  }

  is_idle =
    study.budget.claimed == 0 and schedule.next_job(state, study_id, study, avoided: none) is none
  if is_idle { :finished } else { :active }
}
