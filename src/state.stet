// The stored data.
part consistency, state_rules, withdrawals

import error
import json { RawJson }
import server/saved_state { Tx }
import server/store
import ./budget { Budget, Effort }
import ./reserve { reserve_of }
import ./score { Score }

pub type Name = Text where 1 <= it.char_count() <= 200

// The total effort that a candidate has had by the end of each level.
pub type Levels = List<Effort> where is_ladder(it), "must be 1 to 32 rising efforts above 0"

fn is_ladder(efforts: [Effort]) -> Bool {
  1 <= efforts.size <= 32
    and efforts[0] > 0
    and every i in 1..efforts.size { efforts[i - 1] < efforts[i] }
}

// The top share of a level is the best one in this many of its results.
pub type OneIn = Int where 2 <= it <= 1_000_000

// A candidate is set aside, with no score, once it has crashed this often at one level.
pub type MaxCrashes = Int where it >= 1

// A machine is paused once this many of its runs in a row have crashed or lapsed.
pub type MaxCrashesInARow = Int where it >= 1

// How many results a study keeps budget for at its last level.
pub type Finalists = Int where 0 <= it <= 1_000_000

// How long a machine may be silent before its run counts as a crash. It's at most a year.
pub type LeaseSeconds = Int where 1 <= it <= 366 * 86_400

pub data Study {
  name: Name,
  levels: Levels,
  promote_one_in: OneIn,
  max_crashes: MaxCrashes,
  max_crashes_in_a_row: MaxCrashesInARow = 10,
  lease_seconds: LeaseSeconds,
  budget: Budget,
  finalists: Finalists = 0,
  crash_allowance: Effort = 0,
}

pub fn Study.deadline_from(self, now: Moment) -> Moment {
  now + Duration.from_seconds(@lease_seconds)
}

// A position in a study's `levels`.
pub type Level = Int where 0 <= it < 32

// A promoted candidate resumes from its saved state, so it needs only the effort that's missing.
pub fn Study.cost(self, level: Level) -> Effort {
  if level == 0 { @levels[0] } else { @levels[level] - @levels[level - 1] }
}

// How many of a level's results are in its top share. It's rounded down.
pub fn Study.top_share(self, results: Int) -> Int { results / @promote_one_in }

pub fn Study.is_in_top_share(self, place: Place) -> Bool { place.rank <= @top_share(place.out_of) }

pub fn Study.may_retry(self, candidate: Candidate) -> Bool { candidate.crashes < @max_crashes }

// A study's candidates are numbered from 1, in the order that they were added.
pub type Number = Int

// How far a candidate has got at its current level.
pub type Stage = untried | running | scored | crashed

// `crashes` counts only those at its current level. `crashed_on` is the machine on which its latest
// run crashed or lapsed, unless that was before this field was saved. One that's `withdrawn` gets
// no more runs, whatever its stage.
pub data Candidate {
  level: Level = 0,
  stage: Stage = :untried,
  crashes: Int = 0,
  crashed_on: Text? = none,
  withdrawn: Bool = false,
}

// `dropped` has those that were withdrawn, and will never have a result at their level. That word
// and the others for withdrawn candidates are explained together in withdrawals.stet.
pub data CandidateIndexes {
  untried: store.Index<Text>,
  crashed: store.Index<(Text, Level, Int)>,
  dropped: store.Index<(Text, Level)>,
  withdrawn: store.Index<Text>,
  withdrawn_running: store.Index<(Text, Level)>,
}

pub CandidateIndexes is store.Indexes<(Text, Number), Candidate> {
  fn add_keys(edit self, key: (Text, Number), candidate: Candidate) {
    if candidate.withdrawn {
      @withdrawn.add(key.0)
      if candidate.stage is :untried | :crashed { @dropped.add((key.0, candidate.level)) }
      if candidate.stage is :running { @withdrawn_running.add((key.0, candidate.level)) }
    } else {
      if candidate.stage is :untried { @untried.add(key.0) }
      if candidate.stage is :crashed { @crashed.add((key.0, candidate.level, candidate.crashes)) }
    }
  }
}

pub const max_crash_message = 16_384

pub type CrashMessage = Text where it.size <= max_crash_message

// Only a crash that was saved before there was a `State.crash_messages` has an `old_message`.
pub data Crash { used: Effort, old_message: CrashMessage = "" }
pub Crash is store.Row { old_message as "message" }

// A run has lapsed if its machine was silent until the deadline, or was revoked.
pub type Outcome = running | scored | crashed(Crash) | lapsed

// One machine's attempt to take one candidate through one level.
pub data Run {
  study: Text,
  number: Number,
  level: Level,
  machine: Text,
  effort: Effort,
  started: Moment,
  deadline: Moment,
  outcome: Outcome,
}

// The budget and the rules on it both call these two, so only their claims would notice a slip.
pub fn Run.claimed(self) -> Effort {
  claim if @outcome is :running { result == @effort } else { result == 0 }

  if @outcome is :running { @effort } else { 0 }
}

pub fn Run.spent(self) -> Effort {
  claim if @outcome is :running { result == 0 }
  claim if @outcome is :scored | :lapsed { result == @effort }
  claim if @outcome is :crashed(crash) { result == crash.used }

  match @outcome {
    :running => 0
    :scored => @effort
    :lapsed => @effort  // For all we know, its machine has used all of it.
    :crashed(crash) => crash.used
  }
}

pub data RunIndexes {
  study: store.Index<Text>,
  holder: store.Index<(Text, Number, Level)>,
  under_way: store.Index<(Text, Text)>,
  under_way_at: store.Index<(Text, Level)>,
  deadline: store.Due,
  spent: store.Index<(Text, Level)>,
}

pub RunIndexes is store.Indexes<Text, Run> {
  fn add_keys(edit self, _id: Text, run: Run) {
    @study.add(run.study)
    @spent.add_amount((run.study, run.level), run.spent())
    if run.outcome is :running {
      @under_way.add((run.study, run.machine))
      @under_way_at.add((run.study, run.level))
      @deadline.add(run.deadline)
    }

    // A candidate runs at a level again only if its earlier runs there crashed.
    if run.outcome is :running | :scored { @holder.add_unique((run.study, run.number, run.level)) }
  }
}

// A result's study, level, score and candidate, which puts each level's results in order of rank.
// A tie goes to the candidate that was added first, so it doesn't matter whose machine was faster.
pub type ResultKey = (Text, Level, Score, Number)

// It's `barred` if its candidate was withdrawn before it could be promoted. That repeats what the
// candidate's row says, because an index sees only its own table.
pub data Result { run: Text, promotion: Promotion? = none, barred: Bool = false }

// When a result took its candidate to the next level, and where it stood then.
pub data Promotion { place: Place, at: Moment }

pub data ResultIndexes {
  candidate: store.Index<(Text, Number, Level)>,
  promoted: store.Index<(Text, Level)>,
  promotable: store.Index<(Text, Level)>,
}

pub ResultIndexes is store.Indexes<ResultKey, Result> {
  fn add_keys(edit self, key: ResultKey, result: Result) {
    (study_id, level, _, number) = key
    @candidate.add_unique((study_id, number, level))
    if result.promotion is not none {
      @promoted.add((study_id, level))
    } else if not result.barred {
      @promotable.add((study_id, level))
    }
  }
}

// What a machine needs to resume a model. It's any text, such as base64 or a file's address.
pub type SavedState = Text where it.size <= 4 << 20, "must be at most 4 MiB"

// Where a result stands among all those at its level. The best has rank 1.
pub data Place { rank: Int, out_of: Int }

// An outside machine, which works on one study. It has no key once it's been revoked, and then
// `next_lapses` is when more of its runs are due to lapse, until it has none under way.
pub data Machine {
  study: Text,
  name: Name,
  key_hash: Text?,
  crashes_in_a_row: Int = 0,
  next_lapses: Moment? = none,
}

pub fn Machine.is_revoked(self) -> Bool { @key_hash is none }

// This isn't stored, since it changes with the study's limit too.
pub fn Machine.is_paused(self, study: Study) -> Bool {
  @crashes_in_a_row >= study.max_crashes_in_a_row
}

pub data MachineIndexes {
  study: store.Index<Text>,
  key_hash: store.Index<Text>,
  next_lapses: store.Due,
}

pub MachineIndexes is store.Indexes<Text, Machine> {
  fn add_keys(edit self, _id: Text, machine: Machine) {
    @study.add(machine.study)
    if machine.key_hash is some(hash) { @key_hash.add_unique(hash) }
    @next_lapses.add(machine.next_lapses)
  }
}

// A number of rows. The store counts no further than 1 << 50.
pub type Count = Int where 0 <= it < 1 << 50

// Every key that has parts begins with the study's id.
pub type State {
  pub studies: store.Table<Text, Study> = store.Table(),
  pub candidates: store.Table<(Text, Number), Candidate, store.InMemory, CandidateIndexes> =
    store.Table(),
  pub settings: store.Table<(Text, Number), Text> = store.Table(),  // JSON, exactly as it was sent
  pub machines: store.Table<Text, Machine, store.InMemory, MachineIndexes> = store.Table(),
  pub runs: store.Table<Text, Run, store.InMemory, RunIndexes> = store.Table(),
  pub results: store.Table<ResultKey, Result, store.InMemory, ResultIndexes> = store.Table(),
  // The keys of the results that are `barred`. It's not an index, because a proof can't follow the
  // count of an index's rows before a key.
  pub readonly barred: store.Table<ResultKey, ()> = store.Table(),
  // There's one for each result. They're large and seldom read, so they stay out of memory.
  pub saved_states: store.Table<(Text, Number, Level), SavedState, store.OnDisk> = store.Table(),
  // By run, for a crash whose message isn't empty. In memory, one broken machine could fill it.
  pub crash_messages: store.Table<Text, CrashMessage, store.OnDisk> = store.Table(),
  pub readonly recovery_changes: Int = 0,
}

pub State is store.Tables

pub fn State.new() -> State { State {} }

// Tells the rules that this change is part of the service's start, and so may renew others' runs.
// package.stet limits who may call it.
pub fn State.mark_recovery(edit self) { @recovery_changes += 1 }

// This and the next three are for an id that was read from another row, and not from a request.
pub fn State.study(self, id: Str) -> Study { @studies.get(id) else panic("studies aren't removed") }

pub fn State.candidate(self, study_id: Str, number: Number) -> Candidate {
  @candidates.get((study_id, number)) else panic("candidates aren't removed")
}

pub fn State.machine(self, id: Str) -> Machine {
  @machines.get(id) else panic("machines aren't removed")
}

pub fn State.result_key(self, study_id: Str, number: Number, level: Level) -> ResultKey {
  found = @results.find(it => it.candidate, (study_id, number, level))
  (key, _) = found else panic("results aren't removed")
  key
}

pub fn State.add_candidate(edit self, study_id: Str, settings: Str) {
  claim if (old self).is_consistent() { @is_consistent() }

  number = @candidates.count_under(study_id) + 1
  @candidates.insert((study_id, number), Candidate {})
  @settings.insert((study_id, number), settings)
}

pub fn State.settings_of(self, study_id: Str, number: Number) -> RawJson {
  text = @settings.get((study_id, number)) else panic("every candidate has settings")
  RawJson.read_json(text) else panic("settings are saved as JSON")
}

pub fn State.count_results(self, study_id: Str, level: Level) -> Size {
  claim result == min(results_at(self, study_id, level).size(), 1 << 50)

  rows = @results.all().under((study_id, level))
  prove every key: ResultKey {
    rows.plan.rows.has(key) == results_at(self, study_id, level).has(key)
  }

  prove rows.plan.rows.size() == results_at(self, study_id, level).size()
  rows.count()
}

pub spec fn results_at(state: State, study_id: Str, level: Int) -> SpecMap<ResultKey, Result> {
  state.results.contents().filter((key, _) => key.0 == study_id and key.1 == level)
}

// The scheduler and the rule on the top share both call this, so only its claims would notice a
// slip in it. The store counts no further than 1 << 50.
pub fn State.place(self, key: ResultKey) -> Place {
  claim result.out_of == min(@rivals(key).size(), 1 << 50)
  claim result.rank == min(@betters(key).size(), 1 << 50) + 1

  (study_id, level, _, _) = key
  at_level = @results.all().under((study_id, level))
  prove every other: ResultKey { at_level.plan.rows.has(other) == @rivals(key).has(other) }
  prove at_level.plan.rows.size() == @rivals(key).size()
  Place { rank: @count_betters(key) + 1, out_of: at_level.count() }
}

pub fn State.count_betters(self, key: ResultKey) -> Size {
  claim result == min(@betters(key).size(), 1 << 50)

  end: store.Prefix<ResultKey> = key

  // Within a level, the store's order of keys is the order of rank.
  prove every other: ResultKey {
    if other.0 == key.0 and other.1 == key.1 { end.follows(other) == beats(other, key) }
  } by {
    prove end.follows(other) == beats(other, key)
  }

  at_level = @results.all().under((key.0, key.1))
  spec rows = at_level.plan.rows
  prove every other: ResultKey { rows.has(other) == @rivals(key).has(other) }
  spec bound = end
  ahead = at_level.before(end)
  prove every other: ResultKey {
    ahead.plan.rows.has(other) == (rows.has(other) and bound.follows(other))
  }

  prove every other: ResultKey { ahead.plan.rows.has(other) == @betters(key).has(other) }
  prove ahead.plan.rows.size() == @betters(key).size()
  ahead.count()
}

// All the results at the same level of the same study.
pub spec fn State.rivals(self, key: ResultKey) -> SpecMap<ResultKey, Result> {
  @results.contents().filter((other, _) => other.0 == key.0 and other.1 == key.1)
}

// The rivals that have a lower error, or the same error and an earlier candidate.
pub spec fn State.betters(self, key: ResultKey) -> SpecMap<ResultKey, Result> {
  @rivals(key).filter((other, _) => beats(other, key))
}

pub spec fn beats(one: ResultKey, other: ResultKey) -> Bool {
  one.2 < other.2 or (one.2 == other.2 and one.3 < other.3)
}

pub const database = saved_state.Database<State>.new()
