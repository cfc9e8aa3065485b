# Reviews

## 2027-01-08, of 626d2ad (after withdrawals)

**No bug was found.** These were tried on the built program:

- 600 random studies, against a separate model that was written for this review: claims, crashes,
  withdrawals, amendments, ties and extreme errors. Every run, plan, reason and standing agreed.
- 20 machines and an analyst who kept withdrawing, through six kills, on data from the build before
  withdrawals. None of 6,164 acknowledged results was lost, no withdrawn candidate started a run,
  and the runs added up to the budget.
- Strangers, the wrong kind of key, repeated and reused idempotency keys, eight copies of a claim at
  once, 5,000 lapses at once, and a second server on the same data, which is refused.
- The edges of a withdrawal's range, odd JSON in settings, others' cursors, and the largest
  settings, states, messages and pages.
- 100,000 withdrawn results and a million finalists: a claim takes 4 ms. A page of 1,000 studies
  with withdrawals and a million finalists each takes 0.6 s.

A full disk wasn't tried, only full memory.

### For the owner to decide

None of these breaks a written rule, but each was seen, and could hurt a user. The worst is first.

1. **A withdrawn batch with falsely good errors can stop all promotion.** Of 299 candidates, 100
   reported an error of 0 and were withdrawn. With levels [1, 3, 9] and one finalist, the study
   finished with nobody promoted and 1,701 of 2,000 unspent. The best sound candidate "ranks 101 of
   299 at level 0, and needs to be in the top 99", and the level's `leader` is a withdrawn one. The
   only way on is to add candidates, or start again. Should withdrawn results fill the top share?
2. **A withdrawn candidate counts as a finalist.** Take levels [1, 10], a budget of 24, 30
   candidates and one finalist. Candidate 1 was withdrawn during its last run, with 12 available,
   which is just what a replacement costs. `reserved` stayed 0, and 12 first runs were claimed. The
   study finished with `finalists_covered` 1, and its only finalist withdrawn. Should it be replaced?
3. **When the plan goes out of reach, short runs can spend everything,** before an analyst can add
   budget. With levels [1, 10], a budget of 15, 100 candidates and one finalist, withdrawing two
   that were under way took `finalists_covered` to 0, as they might have come first. They came last,
   but by then first runs had claimed the other 13, and there was no finalist. One crash does the
   same to a budget of 12. Should such a study wait, or the withdrawal's reply warn of it?
4. **One study's settings can fill the memory that all share.** With `STET_MEMORY=256M`, about 2,900
   settings of 65 KB did. Another study's claims and results then got 507, and its runs lapsed and
   were charged. Withdrawing got 507 too, and nothing is ever deleted. README.md warns only of a
   full disk. Should settings be kept on disk?
5. **Withdrawn candidates still pause machines.** A machine had ten runs under way, which were
   withdrawn and then crashed. Its next claim got `machine_paused`. Should those crashes count?
6. **A crash report with a message over 16 KiB is refused whole.** A run of 40 reported an
   `effort_used` of 1 with a 20 KB message, and got 400. It wasn't sent again, so the run lapsed and
   was charged 40, with no message. Should a long message be cut short instead?
7. **One machine can use up a study.** One claimed a whole budget of 50 and was revoked. Its runs
   lapsed, all 50 were charged, and the study finished with no result. Should there be a cap?
8. **A key is good for 100,000 claims a day** that have idempotency keys, as README.md advises. The
   next got 429 `too_many`. Only NOTES.md says so, and workers that share a key could reach it.
9. **A journal that's cut short opens without its last changes.** Cut to half its size, it lost
   10,200 acknowledged candidates, and only the store's log said so. README.md doesn't mention
   backups. Should it?

## 2027-01-08, of 217bba3 (where the review above didn't look)

**No bug was found.** These were tried on the built program:

- Busy data from four older builds, back to the first. Each kept its runs and standings, answered a
  repeat of an old claim, and ran to the end. The older builds then refused the data, and left it whole.
- A stop while a slow upload was arriving and another run's deadline passed. Both results were saved.
  A start with 60,000 runs under way took 1.2 s.
- 20 machines that sent 4 GB of the largest states, with `STET_MEMORY=256M`, through two kills and
  two stops. All 949 came back exactly. The service also starts again when its memory is full.
- Writes and syncs that failed, by injected errors and a limit on file size, in place of a full disk.
  Nothing acknowledged was lost, and retries worked. A file of saved states that's cut, missing or
  out of date stops the start, and a changed one gives 500 for just the damaged state.
- 5,000 errors from the whole range of floats, odd characters in states, malformed reports and paths,
  and 3,000 wrong keys in a row. They held up no other caller.
- 32 levels with ties and withdrawals throughout: a claim takes 3 ms. One that has to pass over
  about 20,000 retries takes 11 ms.

A change of the machine's clock wasn't tried, and nor were the toolchain's backups.

### For the owner to decide

These are in addition to the nine above. None breaks a written rule, but each was seen, and could
hurt a user. The worst is first.

1. **Settings that are added from worst to best are nearly all promoted,** as a sorted grid might be.
   Each new result leads its level at that moment. With levels [1, 3, 9, 27, 81], a budget of 5,000
   and 1,000 such candidates, 70 of the first 72 were promoted and 60 reached the last level. That
   spent everything, and the best 928 never ran. Shuffled, all 1,000 ran and the best won, for 4,296.
   Should a level's promotions be capped, or README.md tell analysts to shuffle?
2. **One crash that costs nothing can hand the leader's last run to a worse candidate.** Take levels
   [1, 10], a budget of 22, 30 candidates and one finalist, with each error its candidate's number.
   B holds candidate 1. A scores 2 to 4, gets 2 at level 1, and crashes with an `effort_used` of 0.
   As B is at work, A passes over that retry, promotes 3 into the open place, and spends the rest on
   first runs. Candidate 2 ended `out_of_budget`, and 3 was the only finalist. Should a retry that's
   passed over keep its place and its budget?
3. **The finalist can be chosen before most candidates have run.** With levels [1, 10], a budget of
   18, one finalist and nine candidates, each better than the last, the last run went to candidate 3
   after three results. It ended seventh of nine at level 0, and the best was `out_of_budget`. The
   same budget covers all nine and then the best. Should the kept run wait for the first runs?
4. **An outage with no restart is charged as crashes.** The service was suspended for 3 s, with a
   lease of 2 s, as a host that sleeps might be for longer. A machine's ten runs lapsed, its result
   was refused, 40 of 80 was charged, and it was paused. Killing the service instead renews its runs.
   README.md warns only of a full disk. Should a gap in the service's own time renew leases too?
5. **A dead machine can hold up a study for a whole lease, and an analyst can't end its run.** With a
   lease of 30 days, B claimed a run and was revoked. A, the only other machine, crashed once, and
   then got no work while its retry was `waiting`. Withdrawing B's candidate didn't help, and the
   lease can't be changed. The only way on is a second key. Should revoking end a machine's runs?
6. **A `from` that isn't a cursor can give the first page, with no warning.** `candidates?from=5`
   gave 200 and candidates 1 to 10, where an analyst might expect 5 onwards. Should it get 400?
