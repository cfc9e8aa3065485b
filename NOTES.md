# Notes

## Open questions

- **Does a crash use up budget?** The spec doesn't say. The computing time is gone, so it does: a
  machine that reports a crash is charged what it says that it used, and one that goes silent is
  charged for the whole run. A broken machine can therefore waste budget until its key is revoked.
- **Is the top share rounded down?** It is, so with a share of one in three, nobody leaves a level
  that has only two results. A small study can finish with no candidate at its last level.
- **Should some budget be kept back for the long runs?** None is. When the leader's next run no
  longer fits, what's left goes to shorter runs that do.
- **Who may see a study?** The service is for one unit, so every analyst sees and manages every study.

## Rules that must always hold

1. A candidate is promoted only if it ranks in the top share of its level's results at that moment.
2. A candidate is promoted only once per level, and has at most one result there.
3. Effort spent plus effort claimed never exceeds the study's budget, and both add up to its runs.
4. A crash never counts as a poor score: it changes nobody's rank, and takes no promotion away.
5. No machine waits for a round to end. If there's a run that the budget covers, a claim gets it.
6. A result that was acknowledged is never lost or changed, and nor is its saved state.
7. A machine can report only on its own runs, and can't see another study.
