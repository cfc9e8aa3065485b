// A slow model of one study, which keeps only its plan, a list of attempts, who's withdrawn or
// revoked and a count for each machine, and works everything else out from those. It calls none of
// the real code.
import random

pub type Ending = under_way | error(Int) | crash(Int) | lapse
pub data Attempt { id: Text, number: Int, level: Int, machine: Int, ending: Ending = :under_way }

pub data Model {
  costs: List<Int>,  // of a run at each level
  budget: Int,
  one_in: Int,
  max_crashes: Int,
  max_crashes_in_a_row: Int,
  crashes_in_a_row: List<Int>,  // of each machine
  finalists: Int,
  crash_allowance: Int,
  candidates: Int = 0,
  attempts: List<Attempt> = [],
  withdrawn: Set<Int> = Set(),
  revoked: Set<Int> = Set(),
}

// A longer run may cost less than a shorter one, as it does with the levels [4, 5].
pub fn Model.draw(edit rng: random.Rng) -> Model {
  Model {
    costs: List.filled_by(1 + rng.below(4), _ => 1 + rng.below(5)),
    budget: rng.below(150),
    one_in: 2 + rng.below(3),
    max_crashes: 1 + rng.below(4),
    max_crashes_in_a_row: draw_crashes_in_a_row(edit rng),
    crashes_in_a_row: List.filled(1 + rng.below(3), 0),
    finalists: draw_finalists(edit rng),
    crash_allowance: draw_allowance(edit rng),
  }
}

// A third of studies ask for none.
pub fn draw_finalists(edit rng: random.Rng) -> Int { max(rng.below(6) - 1, 0) }

// Some of these are more than the whole budget.
pub fn draw_allowance(edit rng: random.Rng) -> Int {
  spread = if rng.below(4) == 0 { 200 } else { 6 }
  rng.below(spread)
}

// Half of these limits are too high to reach.
pub fn draw_crashes_in_a_row(edit rng: random.Rng) -> Int {
  if rng.below(2) == 0 { 1 + rng.below(4) } else { 1_000 }
}

pub fn Model.machines(self) -> Int { @crashes_in_a_row.size }

pub fn Model.is_paused(self, machine: Int) -> Bool {
  @crashes_in_a_row[machine] >= @max_crashes_in_a_row
}

pub fn Model.resume(edit self, machine: Int) { @crashes_in_a_row[machine] = 0 }

pub fn Model.end(edit self, id: Str, ending: Ending) {
  index = @attempts.find_where(it => it.id == id) else panic("it was claimed")
  @attempts[index].ending = ending
  machine = @attempts[index].machine
  if ending is :error(_) { @crashes_in_a_row[machine] = 0 } else { @crashes_in_a_row[machine] += 1 }
}

pub fn Model.enroll(edit self) { @crashes_in_a_row.push(0) }

pub fn Model.revoke(edit self, machine: Int) {
  @revoked.add(machine)
  for attempt in @under_way() {
    if attempt.machine == machine { @end(attempt.id, :lapse) }
  }
}

// Returns the first and last of up to three candidates. Most begin at one that has had a run.
pub fn Model.draw_range(self, edit rng: random.Rng) -> (Int, Int) {
  require @candidates > 0

  first = if @attempts.is_empty() or rng.below(4) == 0 {
    1 + rng.below(@candidates)
  } else {
    @attempts[rng.below(@attempts.size)].number
  }

  (first, min(first + rng.below(3), @candidates))
}

// Returns how many weren't already withdrawn.
pub fn Model.withdraw(edit self, first: Int, last: Int) -> Int {
  already = @withdrawn.size
  for number in first..=last { @withdrawn.add(number) }
  @withdrawn.size - already
}

// Half of all runs fail. There are few different errors, so ties are common.
pub fn draw_ending(edit rng: random.Rng, cost: Int) -> Ending {
  match rng.below(4) {
    0 => :lapse
    1 => :crash(rng.below(cost + 1))
    else => :error(rng.below(7) - 3)
  }
}

pub fn Model.total_effort(self, level: Int) -> Int { @costs[..level + 1].sum() }

pub fn Model.under_way(self) -> List<Attempt> { @attempts.filter(it => it.ending is :under_way) }

pub fn Model.claimed(self) -> Int { @under_way().sum(attempt => @costs[attempt.level]) }

pub fn Model.spent(self) -> Int {
  @attempts.sum(attempt => match attempt.ending {
    :under_way => 0
    :crash(used) => used
    :error(_) | :lapse => @costs[attempt.level]
  })
}

pub fn Model.available(self) -> Int { @budget - @spent() - @claimed() }

// Half of these are within one of what's spent and claimed.
pub fn Model.draw_budget(self, edit rng: random.Rng) -> Int {
  spread = if rng.below(2) == 0 { 3 } else { 80 }
  max(@spent() + @claimed() - 1 + rng.below(spread), 0)
}

// Returns false if it's refused.
pub fn Model.set_budget(edit self, budget: Int) -> Bool {
  if budget < @spent() + @claimed() { return false }
  @budget = budget
  true
}

// The candidates that have a result at this level, best first.
pub fn Model.ranking(self, level: Int) -> List<Int> {
  var results = List<(Int, Int)>()
  for attempt in @attempts {
    if attempt.level == level and attempt.ending is :error(error) {
      results.push((error, attempt.number))
    }
  }

  results.sorted().map(result => result.1)
}

// What a candidate would be doing if nothing were kept for finalists, or why it would have stopped,
// and the level of its next run.
fn Model.status_before_reserve(self, number: Int) -> (Text, Int) {
  own = @attempts.filter(attempt => attempt.number == number)
  var level = 0
  if @withdrawn.has(number) and not own.any(attempt => attempt.ending is :under_way) {
    has_completed = @ranking(@costs.size - 1).has(number)
    return (if has_completed { "completed" } else { "withdrawn" }, own.last()?.level else 0)
  }

  if own.last() is some(latest) {
    level = latest.level
    match latest.ending {
      :under_way => return ("running", level)
      :crash(_) | :lapse => if own.count(attempt => attempt.level == level) >= @max_crashes {
        return ("crashed", level)
      }
      :error(_) => {
        if level == @costs.size - 1 { return ("completed", level) }
        ranking = @ranking(level)
        if ranking.size < @one_in { return ("too_few_results", level) }
        if not ranking[..ranking.size / @one_in].has(number) { return ("outranked", level) }
        level += 1
      }
    }
  }

  (if @costs[level] <= @available() { "waiting" } else { "out_of_budget" }, level)
}

pub data Plan { finalists: Int, open_places: List<Int>, cost: Int }

// Returns none unless it's within reach.
fn Model.plan_for(self, finalists: Int) -> Plan? {
  statuses = List.filled_by(@candidates, i => @status_before_reserve(i + 1))
  var needs = List.filled(@costs.size, 0), open_places = List.filled(@costs.size, 0)
  needs[@costs.size - 1] = finalists
  for level in reverse 0..@costs.size {
    under_way = @under_way().count(attempt => attempt.level == level)
    open_places[level] = max(needs[level] - @ranking(level).size - under_way, 0)
    if level > 0 and open_places[level] > 0 {
      entrants = needs[level] + @set_aside_at(statuses, level)
      needs[level - 1] = @one_in * (entrants + @in_the_way(level - 1, entrants))
    }
  }

  cost = List.filled_by(@costs.size, level => open_places[level] * @costs[level]).sum()
  has_candidates = open_places[0] == 0 or @candidates >= needs[0] + @set_aside_at(statuses, 0)
  if cost <= @available() and has_candidates { Plan { finalists, open_places, cost } } else { none }
}

// Those that have stopped at this level with no result there.
fn Model.set_aside_at(self, statuses: [(Text, Int)], level: Int) -> Int {
  ranking = @ranking(level)
  var count = 0
  for i, (status, at) in statuses {
    if status is "crashed" | "withdrawn" and at == level and not ranking.has(i + 1) { count += 1 }
  }

  count
}

// Goes down this level's ranks until it has found `entrants` that have been promoted or can be, and
// counts the withdrawn candidates that it passes. Their runs under way come first.
fn Model.in_the_way(self, level: Int, entrants: Int) -> Int {
  running = @under_way().filter(it => it.level == level and @withdrawn.has(it.number))
  var found = 0, passed = 0
  for number in running.map(it => it.number) + @ranking(level) {
    if found == entrants { break }
    was_promoted = @attempts.any(it => it.number == number and it.level > level)
    if was_promoted or not @withdrawn.has(number) { found += 1 } else { passed += 1 }
  }

  passed
}

// The plan for `finalists_covered`.
pub fn Model.plan(self) -> Plan {
  for finalists in reverse 0..=@finalists {
    if @plan_for(finalists) is some(plan) { return plan }
  }

  panic("a plan for none is always within reach")
}

// What each candidate is doing, or why it has stopped, and the level of its next run.
pub fn Model.statuses(self) -> List<(Text, Int)> {
  plan = @plan()
  var to_leave = plan.cost
  if @ranking(@costs.size - 1).size < plan.finalists { to_leave += @crash_allowance }
  List.filled_by(@candidates, i => {
    (status, level) = @status_before_reserve(i + 1)
    may_start = plan.open_places[level] > 0 or @available() - @costs[level] >= to_leave
    (if status == "waiting" and not may_start { "budget_reserved" } else { status }, level)
  })
}

fn Model.must_pass_over(self, machine: Int, number: Int) -> Bool {
  latest = @attempts.last_where(attempt => attempt.number == number) else return false
  latest.machine == machine
    and latest.ending is :crash(_) | :lapse
    and @under_way().any(attempt => attempt.machine != machine)
}

// How many candidates have been promoted out of this level.
fn Model.promoted(self, level: Int) -> Int {
  @ranking(level).count(number => @attempts.any(it => it.number == number and it.level > level))
}

fn Model.first_run_may_start(self) -> Bool {
  for i, (status, _) in @statuses() {
    if status == "waiting" and not @attempts.any(it => it.number == i + 1) { return true }
  }

  false
}

fn Model.passes_over_at(self, machine: Int, level: Int) -> Bool {
  for i, status in @statuses() {
    if status == ("waiting", level) and @must_pass_over(machine, i + 1) { return true }
  }

  false
}

// Whether this machine's claim has to leave out every promotion into this level.
fn Model.skips_promotions(self, machine: Int, level: Int) -> Bool {
  (@promoted(level - 1) >= @ranking(level - 1).size / @one_in and @first_run_may_start())
    or (@plan().open_places[level] > 0 and @passes_over_at(machine, level))
}

// The next run's candidate and level. The highest level comes first. Within it, retries do, fewest
// crashes first, and then the best from the level below.
pub fn Model.next(self, machine: Int) -> (Int, Int)? {
  var waiting = List<(Int, Int, Int, Int)>()
  for i, (status, level) in @statuses() {
    number = i + 1
    if status != "waiting" or @must_pass_over(machine, number) { continue }
    crashes = @attempts.count(attempt => attempt.number == number and attempt.level == level)
    if crashes > 0 {
      waiting.push((-level, 0, crashes, number))
    } else if level == 0 or not @skips_promotions(machine, level) {
      rank = if level == 0 { 0 } else { @ranking(level - 1).find(number) else panic("ranked") }
      waiting.push((-level, 1, rank, number))
    }
  }

  first = try waiting.min()
  (first.3, -first.0)
}

pub fn Model.is_finished(self) -> Bool {
  not @statuses().any(((status, _)) => status is "waiting" | "running")
}
