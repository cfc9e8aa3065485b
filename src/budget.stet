// A study's budget of effort, in whatever unit the study counts, such as iterations or minutes.

import server/store

const max_effort = 1_000_000_000_000_000  // Any JSON reader holds this exactly.

pub type Effort = Int where 0 <= it <= max_effort

// `claimed` is held for the runs that are under way.
pub type Budget {
  pub readonly limit: Effort,
  pub readonly spent: Effort = 0,
  pub readonly claimed: Effort = 0,
}
  claim @spent + @claimed <= @limit

pub Budget is store.Row
pub Budget is Equal

pub fn Budget.new(limit: Effort) -> Budget { Budget { limit } }

pub fn Budget.available(self) -> Effort { @limit - @spent - @claimed }

pub fn Budget.covers(self, effort: Effort) -> Bool { effort <= @available() }

// Holds `effort` for a run that's starting.
pub fn Budget.hold(edit self, effort: Effort) {
  require @covers(effort)

  @claimed += effort
}

// Ends a hold, of which the run has `used` some or all. The rest is available again.
pub fn Budget.settle(edit self, held: Effort, used: Effort) {
  require used <= held <= @claimed

  @claimed -= held
  @spent += used
}

// Returns false, and changes nothing, if more than `limit` is already spent or claimed.
pub fn Budget.set_limit(edit self, limit: Effort) -> Bool {
  if limit < @spent + @claimed { return false }
  @limit = limit
  true
}
