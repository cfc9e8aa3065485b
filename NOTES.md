# Notes

README.md explains the words that are used here.

## Rules that must always hold

1. A candidate is promoted only if it ranks in the top share of its level's results at that moment,
   even to fill an open place. While a first run may start, no promotion takes a level's `promoted`
   above the size of its top share.
2. A candidate is promoted only once per level, and has at most one result there. A promotion comes
   with its longer run, and only a promoted candidate has one.
3. Effort spent plus effort claimed never exceeds the study's budget, and both add up to its runs.
   A run holds what its level costs, which is what its machine is told to spend. A machine is never
   given a run that has ended, and work on a run never moves the budget.
4. A crash never counts as a poor score: it changes nobody's rank, and takes no promotion away.
5. No machine waits for a round to end. If there's a run that the budget covers, a claim gets one,
   with four exceptions:
   - A paused machine never starts a run.
   - While another machine is at work, a machine passes over the retries of its own crashes.
   - Nobody is promoted into a level with an open place while a retry there may start.
   - A run with no open place doesn't start if it would use what's kept for the finalists.
6. Once it's acknowledged, a result, its saved state or what's kept of a crash's message is never lost
   or changed. A message of up to 16 KiB is kept whole. Those texts are kept on disk, so that machines
   can't fill the memory that all studies share.
7. A machine can't see or work on another study, and can report only on its own runs. Nobody else can
   end a run early, except by revoking its machine. That ends no other machine's run and changes no
   result, and a full disk doesn't prevent revoking a key.
8. A run keeps the study, candidate, level, machine and effort that it started with.
9. A claim that starts a run, and every heartbeat that's accepted, gives it one whole lease. Only the
   service's start may renew a run for its machine, or after its deadline.
10. A restart never takes a run from a machine that still has its key, and never reopens a run that
    has ended. The new leases are saved before any run lapses or any request is answered, or else the
    service doesn't start.
11. Only a crash, a lapse or an analyst's change ever lowers `finalists_covered`. A finished study has
    at least that many results at its last level, and nothing reserved.
12. A withdrawn candidate never starts another run, and stays withdrawn. Withdrawing changes no
    result, rank or charge.

## Other rules

- Two candidates with the same settings are two candidates.
- A report at or after its run's deadline is refused.
- A run is under way until it's recorded as ended, even if its machine is paused or revoked.
- A place that a waiting retry would fill is open, and reopens the levels below.
- A candidate whose run `available` doesn't cover is `out_of_budget`. It's `budget_reserved` only if
  `available` does cover the run. The amount that its explanation says is kept includes the whole
  allowance while that applies, so it can be more than what's available.
- The statuses of studies and candidates ignore pauses, passing over and skipped promotions. So a
  candidate whose promotion is skipped is `waiting`.
- Each crash or lapse adds one to its machine's `crashes_in_a_row`, even if the machine is paused or
  revoked, or the candidate is withdrawn.
- A paused machine's new claim is refused even if there's no work.
- In data from before machines could be paused, studies get the default limit and machines' counts
  start at 0. No machine passes over a retry for a crash from back then.
- A revoked machine's runs lapse just after the reply, even if the service restarts in between. After
  a full disk, they lapse within a minute of there being room.
