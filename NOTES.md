# Notes

## Open questions

None.

## Rules that must always hold

1. A candidate is promoted only if it ranks in the top share of its level's results at that moment,
   even to fill an open place.
2. A candidate is promoted only once per level, and has at most one result there. A promotion comes
   with its longer run, and only a promoted candidate has one.
3. Effort spent plus effort claimed never exceeds the study's budget, and both add up to its runs.
   A run holds what its level costs, which is what its machine is told to spend.
   A machine is never given a run that has ended, and work on a run never moves the budget.
4. A crash never counts as a poor score: it changes nobody's rank, and takes no promotion away.
5. No machine waits for a round to end. If there's a run that the budget covers, a claim gets it,
   with three exceptions. A paused machine never starts a run. A machine passes over some of its own
   retries, and while it does so at a level that has an open place, promotes nobody into that level.
   A run with no open place doesn't start if it would use what's kept for the finalists.
6. A result that was acknowledged is never lost or changed, and nor is its saved state.
7. A machine can report only on its own runs, and can't see or work on another study.
8. A run keeps the study, candidate, level, machine and effort that it started with.
9. A claim that starts a run, and every heartbeat that's accepted, gives it one whole lease.
10. The texts that machines send are kept on disk, so that they can't fill the memory that all
    studies share.
11. A restart never takes a run from a machine that still has its key, and never reopens a run that
    has ended. Only the service's start may renew a run for its machine, or after its deadline.
12. What's kept of a crash message, which is all of one of up to 16 KiB, is never lost.
13. A service that can't save its renewed leases doesn't start.
14. Only a crash, a lapse or an analyst's change ever lowers `finalists_covered`.
15. A finished study has at least `finalists_covered` results at its last level, and nothing reserved.
16. A withdrawn candidate never starts another run, and stays withdrawn.
17. Withdrawing changes no result, rank or charge.
18. While a first run may start, no promotion takes a level's `promoted` above the size of its top
    share.
19. Nobody is promoted into a level with an open place while a retry there may start.
20. Revoking a machine ends nobody else's run, and changes no result. Nothing else lets anyone but a
    run's own machine end it early.
21. A full disk doesn't prevent revoking a key.

## Other rules

- Crashes use budget. A machine that reports one is charged what it says that it used, and one that
  goes silent is charged for the whole run.
- The top share is rounded down, so with a share of one in three, nobody leaves a level that has
  only two results. A small study can finish with no candidate at its last level.
- Every analyst sees and manages every study.
- Machines are trusted within their study. One can claim the whole budget, and its results stay in
  the standings after its key is revoked.
- Budget is kept back only for the plan of `finalists_covered`, which is the largest number, up to
  `finalists`, whose plan is within reach now. When the leader's next run may not start, what's left
  goes to shorter runs that may.
- A run at a level with an open place may start. Any other must leave `reserved` available, and
  `crash_allowance` on top while the last level has fewer results than `finalists_covered`.
- A place that a waiting retry would fill is open, and reopens the levels below.
- The plan counts a withdrawn candidate as set aside if it has no result and no run under way at its
  level. A withdrawn result that wasn't promoted widens the top share that the plan needs by one, if
  it ranks within that share. A withdrawn candidate's run under way is taken to rank first until its
  result is in.
- A withdrawn result keeps its place in the top share, and the next best doesn't inherit it.
- A withdrawn candidate's run under way goes on. If it crashes, that counts against its machine.
- A withdrawn candidate is `running` while it has a run under way. Otherwise its reason is
  `completed` if it has a result at the last level, or else `withdrawn`.
- A withdrawal's range is checked before its study, so a bad range gets 400 even if there's no such
  study. A refused request withdraws nobody.
- A candidate whose run `available` doesn't cover is `out_of_budget`. It's `budget_reserved` only if
  `available` does cover the run. The amount that its explanation says is kept includes the whole
  allowance while that applies, so it can be more than what's available.
- A lower error is better, and may be negative. A tie goes to the candidate that was added first.
- A claim gets the highest level's run that may start. Within a level, retries come first,
  fewest crashes first. Then comes the best unpromoted result, or at level 0 the next untried candidate.
  It skips a promotion that would break rule 18 or 19, and takes the next run in that order.
- A promotion is made when its run is claimed, and stands even if better results come in later. So
  once no first run may start, more than the top share of a level may be promoted.
- A retry isn't a second promotion. It resumes from the same saved state.
- While another machine of the study has a run under way, a claim passes over any retry whose latest
  run crashed or lapsed on the claiming machine. A run is under way until it's recorded as ended,
  even if its machine is paused or revoked.
- Each crash or lapse adds one to its machine's `crashes_in_a_row`, even while it's paused or revoked.
  An accepted result or an analyst's resume sets that to 0. The machine is paused exactly while the
  count is at least its study's `max_crashes_in_a_row`.
- A paused machine's new claim is refused even if there's no work. Its runs under way go on as usual.
- The statuses of studies and candidates ignore pauses, passing over and skipped promotions.
- When the service starts, each run under way gets one whole lease from then, unless its machine is
  revoked. That comes before any run lapses or any request is answered. A full disk renews nothing.
- In data from before machines could be paused, studies have the default limit and machines' counts
  start at 0. No machine passes over a retry for a crash from back then.
- In data from before there were finalists, `finalists` and `crash_allowance` are 0.
- In data from before there were withdrawals, nobody is withdrawn.
- In data from before revoking lapsed runs, a revoked machine's runs wait for their deadlines, unless
  it's revoked again.
- A reason for stopping is as of now. More results, more candidates, a larger budget, a higher
  `max_crashes` or less kept for finalists can set a stopped candidate, or a finished study, going again.
  Nothing brings back a withdrawn candidate.
- A report at or after its run's deadline is refused.
- An idempotency key lasts a day, and a caller who has 100,000 gets 429 for a new one.
- A revoked machine's runs lapse within seconds, just after the reply, even if the service restarts
  in between. On a full disk they stay under way until there's room, and then lapse within a minute.
- A budget can be cut, but not below what's spent and claimed. Levels and the top share can't change.
- Candidates are numbered from 1, and two with the same settings are two candidates.
- Nothing is ever deleted.
- Sizes: 32 levels, an effort of 10^15, a share of one in 2 to 1,000,000, a lease of 366 days,
  10,000 candidates added or withdrawn a request, 64 KiB of settings each, and a 4 MiB saved state.
  A request with candidates, a result or a crash may have 16 MiB, and any other 64 KiB.
