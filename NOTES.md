# Notes

## Open questions

- **Does a crash use up budget?** The spec doesn't say. The computing time is gone, so it does: a
  machine that reports a crash is charged what it says that it used, and one that goes silent is
  charged for the whole run. A broken machine can therefore waste budget until its key is revoked.
- **Should one machine's crashes be enough to set a candidate aside?** They are. A retry goes to
  whoever asks next, so a broken machine can stop the leader, and then every other candidate, in
  seconds. They get no score, and revoking it and raising `max_crashes` brings them back. The
  alternative is to send a retry to another machine, or to pause one that keeps crashing.
- **Should the service's own outage count as a crash?** It does. If it's down, or its disk is full,
  past a run's deadline, the run is charged, its candidate has a crash, and its result is refused.
  The alternative is to renew every lease on recovery.
- **How far are outside machines trusted?** Fully, within their study. One can claim the whole
  budget, and a false result stays in the standings after its key is revoked. The alternative is to
  limit its runs, and let an analyst strike out a result.
- **Is the top share rounded down?** It is, so with a share of one in three, nobody leaves a level
  that has only two results. A small study can finish with no candidate at its last level.
- **Should some budget be kept back for the long runs?** None is. When the leader's next run no
  longer fits, what's left goes to shorter runs that do. With many machines, short runs can use it
  all up before any candidate reaches the last levels.
- **Who may see a study?** The service is for one unit, so every analyst sees and manages every study.

## Rules that must always hold

1. A candidate is promoted only if it ranks in the top share of its level's results at that moment.
2. A candidate is promoted only once per level, and has at most one result there. A promotion comes
   with its longer run, and only a promoted candidate has one.
3. Effort spent plus effort claimed never exceeds the study's budget, and both add up to its runs.
   A run holds what its level costs, which is what its machine is told to spend.
   A machine is never given a run that has ended, and work on a run never moves the budget.
4. A crash never counts as a poor score: it changes nobody's rank, and takes no promotion away.
5. No machine waits for a round to end. If there's a run that the budget covers, a claim gets it.
6. A result that was acknowledged is never lost or changed, and nor is its saved state.
7. A machine can report only on its own runs, and can't see or work on another study.
8. A run keeps the study, candidate, level, machine and effort that it started with.
9. A claim that starts a run, and every heartbeat that's accepted, gives it one whole lease.
10. The texts that machines send are kept on disk, so that they can't fill the memory that all
    studies share.

## Other rules

- A lower error is better, and may be negative. A tie goes to the candidate that was added first.
- A claim gets the highest level's run that the budget covers. Within a level, retries come first,
  fewest crashes first. Then comes the best unpromoted result, or at level 0 the next untried candidate.
- A promotion is made when its run is claimed, and stands even if better results come in later. So
  over time, more than the top share of a level may have been promoted.
- A retry isn't a second promotion. It resumes from the same saved state, on any machine.
- A reason for stopping is as of now. More results, more candidates, a larger budget or a higher
  `max_crashes` can set a stopped candidate, or a finished study, going again.
- A report at or after its run's deadline is refused.
- An idempotency key lasts a day, and a caller who has 100,000 gets 429 for a new one.
- A revoked machine's runs hold their effort until their deadlines, and then lapse.
- A budget can be cut, but not below what's spent and claimed. Levels and the top share can't change.
- Candidates are numbered from 1, and two with the same settings are two candidates.
- Nothing is ever deleted.
- Sizes: 32 levels, an effort of 10^15, a share of one in 2 to 1,000,000, a lease of 366 days,
  10,000 candidates a request, 64 KiB of settings each, a 4 MiB saved state and a 16 KiB crash
  message. A request with candidates or a result may have 16 MiB, and any other 64 KiB.
