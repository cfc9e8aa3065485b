# Promote the Promising Runs

This is an HTTP service for a team that has thousands of possible settings for a model, and computing
time for very few. It gives many settings a short run, and lets only the best go on to longer ones.
It decides from the results so far, whenever a machine asks for work, so no machine waits for a round
to end. The method is known as asynchronous successive halving.

The service fits no models itself. Your machines do that, and report to it. Analysts use it to set
the work up, and to see the standings, the spending and why each setting stopped.

## How a study works

A **study** is one search for good settings. Each of its **candidates** is one choice of settings,
and they're numbered from 1 in the order that they were added. Its **budget** is the most **effort**
that it may use, in whole units of your choice, such as iterations or minutes.

A **level** is a total of effort at which candidates are compared. With the levels `[1, 3, 9]`, a
candidate has had 1 unit by the end of level 0, 3 by the end of level 1, and 9 by the end of level 2.
A **run** is one machine's attempt to take one candidate through one level. It resumes from the state
that was saved at the level below, so these three levels' runs cost 1, 2 and 6. A machine **claims** a
run, and the run's cost is held against the budget until it ends.

A run that finishes has a **result**, which is an error and a saved state. A level's results are
ranked with the lowest error first, and a tie goes to the earlier candidate. The level's **top
share** is the best third of its results, unless you choose another fraction. It's rounded down, so
nobody leaves a level that has only two results. A candidate in the top share can be **promoted**,
which gives it a run at the next level.

A machine can report a **crash** in place of a result. That costs the effort that it says it used,
but never counts as a poor score. The candidate gets a **retry** at the same level, from the same
saved state. After too many crashes there it's **set aside**, with no score at that level.

A **lease** is how long a machine may be silent about a run, which is an hour by default. A machine
that needs longer sends a heartbeat, which starts a new lease. If the lease runs out, the run
**lapses**. A lapse counts as a crash, and costs the run's whole effort.

## Running a study

This example needs Stet, bash, curl and Python 3. Run all of it in one shell, at the project's top.
First build the service, and start it with a token for one analyst. Its log goes to server.log.

    stet build
    TOKEN=$(python3 -c 'import secrets; print(secrets.token_hex(24))')
    ANALYST_TOKENS=thandi:$TOKEN tmp/main > server.log 2>&1 &
    until curl -sf -o /dev/null 127.0.0.1:8080/healthz; do sleep 0.1; done

    api() { curl -s -w '\n' -H "Authorization: Bearer $1" "127.0.0.1:8080$2" ${3:+--json "$3"}; }
    field() { python3 -c "import json, sys; print(json.load(sys.stdin)['$1'])"; }

The analyst creates a study, adds three candidates, and gets a key for a machine. A key is shown
only once.

    STUDY=/studies/$(api $TOKEN /studies '{"name": "Clinic visits", "levels": [1, 3], "budget": 50}' | field id)
    api $TOKEN $STUDY/candidates '{"settings": [{"window": 7}, {"window": 14}, {"window": 28}]}'
    KEY=$(api $TOKEN $STUDY/machines '{"name": "rig-1"}' | field key)

The machine claims four runs, and reports an error for each. The first three are the candidates'
first runs. Candidate 2 does best, so the fourth is its promotion to level 1.

    for error in 0.31 0.12 0.25 0.09; do
      RUN=$(api $KEY /runs '{}' | field id)
      api $KEY /runs/$RUN/result '{"error": '$error', "state": "weights"}'
    done

The analyst looks at the outcome, and stops the service:

    api $TOKEN $STUDY | field status    # finished
    api $TOKEN $STUDY/standings/1       # Candidate 2 has the only result, with an error of 0.09.
    api $TOKEN $STUDY/candidates/1      # "It ranks 3 of 3 at level 0, and needs to be in the top 1."
    kill $!

`ANALYST_TOKENS` lists the analysts, as `name:token` pairs with commas between them. `HOST`, `PORT`
and `DATA` default to 127.0.0.1, 8080 and data/. To serve outside machines, put the service behind a
proxy that has TLS, and set `HOSTS` to its public name. Read [Limits](#limits) before you rely on it.

## A study's fields

| Field | Default | Meaning |
|-|-|-|
| `name` | | What analysts call it |
| `levels` | | The total effort by the end of each level, in rising order |
| `budget` | | The most effort that may be spent and claimed together |
| `promote_one_in` | 3 | The top share is the best one in this many of a level's results |
| `max_crashes` | 3 | A candidate is set aside after this many crashes or lapses at one level |
| `max_crashes_in_a_row` | 10 | A machine is [paused](#broken-machines) after this many crashes or lapses with no result between them |
| `lease_seconds` | 3600 | The length of a lease |
| `finalists` | 0 | How many results to [keep budget for](#finalists) at the last level |
| `crash_allowance` | 0 | Effort that's kept on top of that, for crashes on the way |

An analyst can later change any of these but `name`, `levels`, `promote_one_in` and `lease_seconds`.
A budget can be cut, but not below what's spent and claimed.

## Routes for analysts

| Route | What it does |
|-|-|
| `POST /studies` | Creates a study |
| `GET /studies`, `GET /studies/:id` | Shows a study's status, its spending and `finalists_covered`, and each level's results, spending, open places and `leader` |
| `PATCH /studies/:id` | Changes a study's fields |
| `POST /studies/:id/candidates` | Adds a candidate for each JSON value in `settings` |
| `POST /studies/:id/withdrawals` | [Withdraws](#withdrawals) the candidates from `first` to `last` |
| `GET /studies/:id/candidates`, `…/:number` | Shows each one's status, results and promotions, why it stopped, and whether it's `withdrawn` |
| `GET /studies/:id/candidates/:number/states/:level` | Returns a result's saved state |
| `GET /studies/:id/standings/:level` | Lists the level's results by rank, each with whether its candidate is `withdrawn` |
| `GET /studies/:id/runs` | Lists every run, with its machine, its charge and how it ended |
| `POST /studies/:id/machines` | Makes a key for a machine with this `name` |
| `GET /studies/:id/machines` | Lists the machines, each with `revoked`, `crashes_in_a_row` and `paused` |
| `DELETE /studies/:id/machines/:machine_id` | Revokes a key, and lapses the machine's runs under way |
| `POST /studies/:id/machines/:machine_id/resume` | Sets its `crashes_in_a_row` to 0, which ends a pause. A revoked machine stays revoked |

A list has `items` and `next`. Pass `next` as `?from=` to get the following page, and `?limit=` to
choose a page's size, which is 100 by default. `GET /healthz` needs no token.

A candidate is `waiting`, `running` or `stopped`, and the reason for stopping is `completed`,
`outranked`, `too_few_results`, `crashed`, `withdrawn`, `out_of_budget` or `budget_reserved`. A study
is `finished` when no run is under way and none may start, and otherwise it's `active`. All of these
are as of now. More results, more candidates, a larger budget, a higher `max_crashes` or less kept
for finalists can set a stopped candidate, or a finished study, going again.

## Routes for machines

| Route | What it does |
|-|-|
| `POST /runs` | Claims a run, and gets 201 with its `id`, `candidate`, `settings`, `level`, `effort`, `total_effort` and `deadline`. With no work it gets 200 with `study_status`, so ask again later if that's `active` |
| `GET /runs/:id/state` | Returns the `state` to resume from, which is null at level 0 |
| `POST /runs/:id/heartbeat` | Moves the deadline to a whole lease from now. It ignores any `idempotency-key` |
| `POST /runs/:id/result` | Reports `error`, which is any finite number, and `state`, which is any text, such as base64 or a file's address |
| `POST /runs/:id/crash` | Reports a crash, with an optional `effort_used` and `message`, or `{}` for neither. Without `effort_used` it costs the whole run. Use it too for a fit whose error is NaN or infinite |

Send a new `idempotency-key` header with each claim, and the same one if you send the claim again.
Otherwise a claim whose reply is lost holds its effort until the deadline, and is then charged. A
request about a run that has ended gets 409, with the code `already_reported` or `lapsed`, and so
does a repeat of its claim.

Send a request again if it gets a 5xx, as some may when many large states arrive at once. If a report
then gets `already_reported`, the first was saved.

## Finalists

Short runs can use a whole budget before anyone reaches the last level. To prevent that, set
`finalists`, and the study keeps budget for a **plan** that gets that many results there. The plan
for N finalists works down from the last level, which needs N results:

- A level's **open places** are its need, less its results and its runs under way, but at least 0.
- If a level has no open place, no level below it has any.
- Otherwise, the level below needs `promote_one_in` times the sum of this level's need, the
  candidates that are set aside here, and the [withdrawn](#withdrawals) ones that are in their way there.

The plan costs a run for each open place. With the levels `[1, 3, 9, 27, 81]` and a share of one in
three, one finalist takes 297:

| Level | 0 | 1 | 2 | 3 | 4 | In all |
|-|-|-|-|-|-|-|
| Open places | 81 | 27 | 9 | 3 | 1 | |
| Cost of a run | 1 | 2 | 6 | 18 | 54 | |
| Cost of them all | 81 | 54 | 54 | 54 | 54 | 297 |

The budget that's neither spent nor claimed is `available`. A plan is **within reach** if that covers
its cost and, where level 0 has open places, the study has as many candidates as level 0's need plus
those set aside there. `finalists_covered` is the largest N, up to `finalists`, whose plan is within
reach now. A study shows that plan's `open_places` on each level, and its cost as
`spending.reserved`, which is a part of `available`. While `finalists_covered` is 0 nothing is kept,
so add the candidates before machines start to claim.

A crash uses budget and opens its place again, which can put the plan out of reach. `crash_allowance`
is kept for that. The last level's cost pays for one crash there, so above, choose an allowance of 54
and a budget of at least 351. The allowance doesn't limit `finalists_covered`: a budget of 600 covers
two finalists, with just 6 left for crashes. So ask for few enough to leave room for it.

## How a claim picks its run

A claim goes from the last level down to level 0, and takes the first run that it finds.

1. It leaves out any level where no run **may start**. A run may start if its level has an open
   place. Any other run has to leave `reserved` available, and `crash_allowance` on top while the last
   level has fewer results than `finalists_covered`. Without finalists, the budget just has to cover it.
2. Within a level, **retries** come first. The candidate with the fewest crashes there goes first,
   and a tie goes to the earlier one. While another machine of the study has a run under way, the claim
   **passes over** any retry whose latest run crashed or lapsed on the claiming machine.
3. At level 0, the earliest untried candidate then gets its **first run**.
4. At any other level, the best result below that's yet to be promoted then gets its **promotion**,
   if it's in the top share. The claim **skips** the promotion in two cases:
   - The level has an open place, and the claim passed over a retry there. The retry keeps its place.
   - A first run may start, and the level below has already promoted as many as its top share holds.
     So settings that are added from worst to best, and each lead on arrival, aren't all promoted.

A withdrawn candidate is left out at every step, and a paused machine's claim is refused.

A promotion is made when its run is claimed, and stands even if better results come in later. So once
no first run may start, more than the top share of a level may be promoted.

## Withdrawals

An analyst can withdraw candidates for good, such as a batch whose settings were wrong. A request
with `{"first": 2, "last": 3}` gets `{"withdrawn":2}`, which counts those that weren't already. It gets
400 if `first` is below 1 or above `last`, or the range is too large. Otherwise it gets 404 if the
study or any of the candidates doesn't exist. A request that's refused withdraws nobody.

A withdrawn candidate gets no more runs. A run that it has under way goes on, and is charged as
usual. It's `running` until that ends, and otherwise its reason is `withdrawn`, or `completed` if it
has a result at the last level. It keeps its number, its saved states and its results, with their
ranks. A level's `leader` is still whoever ranks first, so look at the leader's `withdrawn` before you
take it as the winner.

Withdrawing can raise `reserved`, or lower `finalists_covered`, because the plan has to replace the
candidates that it was counting on:

- A withdrawn candidate with no result and no run under way at its level is set aside there, as one
  that crashed too often is.
- A withdrawn result that wasn't promoted is in the way if it ranks within the top share that the
  plan needs, which it widens by one. One that ranks lower changes nothing.
- A withdrawn candidate's run under way might come first, so it's in the way until its result is in.

## Broken machines

A machine is **paused** while its `crashes_in_a_row` is at least the study's limit. Its new claims get
409 `machine_paused`, and its runs under way go on. The pause ends if one of those has a result, or
an analyst resumes the machine or raises the limit above its count.

Revoking a machine lapses its runs under way within seconds, whatever their deadlines. Each is
charged in full, and counts against its candidate and its machine, as any lapse does. If an earlier
version of the service revoked the machine, its runs wait for their deadlines, so revoke it again.

The service's own outage doesn't count against its machines. When it starts, each run under way gets
a whole new lease, even if its deadline has passed, unless its machine is revoked.

## Limits

### Of a study

- First runs go in the order that the candidates were added, so shuffle them if the budget can't try
  them all. A small study can finish with no candidate at its last level.
- Withdrawn results keep their places in the top share, and the next best don't inherit them. So a
  batch that scored falsely well can stop all promotion, until more results widen the share.
- A withdrawn result at the last level counts as a finalist. Raise `finalists` to ask for a replacement.
- Once the plan is out of reach, nothing is kept for it, and short runs can spend the rest of the
  budget. One crash or withdrawal can be enough.
- The run that's kept for a finalist can go to an early leader, before most candidates have run.
- A crash can raise the plan's cost by more than its own run. A candidate that's set aside has to be
  replaced from the levels below. And if late leaders filled a level early, a crash there reopens the
  places below it too, which can lower `finalists_covered` and make the retry wait.
- The service can't tell whose fault a crash is, so bad settings count against healthy machines. A
  block of 100 paused all 20 machines of one study. If you expect that, raise `max_crashes_in_a_row`.
  If it happens, withdraw the block and resume the machines.
- With `max_crashes` of 1, revoking a machine sets aside the candidates that it held. Raising
  `max_crashes` brings them back.

### Of the service

- Every analyst sees and manages every study. Machines are trusted within their study, so one can
  claim the whole budget, and its results stay in the standings after it's revoked.
- Candidates' settings are kept in memory that all studies share, and nothing is ever deleted. If one
  study fills it, the others' claims and reports get 507 too. `STET_MEMORY` sets its size.
- A machine's key is good for 100,000 claims a day with idempotency keys, and fewer if its reports
  have them too. Each lasts a day, and one too many gets 429. So give each worker its own key.
- A service that's suspended, and not restarted, renews no lease. If its host sleeps past a run's
  deadline, that run lapses.
- A full disk renews no lease either. If it keeps a machine from reporting or sending heartbeats until
  its deadline, the run lapses. A key can still be revoked, but its runs lapse only once there's room.
- A start can save its new leases in the space that the store keeps in reserve. If even that fails,
  the service exits with 1 and no run lapses, so make room and start it again.
- A data file that's cut short opens without its last changes, and an older build refuses newer data.
  So keep backups, and take one before you upgrade. To take one, stop the service and copy `DATA`.
- A `from` that isn't a cursor, such as a candidate's number, can give the first page with no warning.

### Of sizes

| What | At most |
|-|-|
| A name | 200 characters |
| Levels | 32 |
| An effort, a budget or an allowance | 10^15 |
| `promote_one_in` | 1,000,000, and at least 2 |
| `finalists` | 1,000,000 |
| A lease | 366 days |
| Candidates that one request adds or withdraws | 10,000 |
| A candidate's settings | 64 KiB |
| A saved state | 4 MiB |
| A request with candidates, a result or a crash | 16 MiB |
| Any other request | 64 KiB |
| A page | 1,000 items |

A crash's `message` of up to 16 KiB is kept whole. A longer one is kept as `[cut] ` and then as many
whole characters from its end as fit in 16 KiB in all.

## What's proved, and what's only tested

A point that's proved holds for every input, and one that's only tested holds for those that were
tried. `stet prove --thorough` checks the proofs, and `stet test --thorough --scripts` runs the tests.

The proofs trust the store's library. They cover the calls that return or are refused, and don't
rule out a panic, which fails its request and saves nothing.

Points marked † assume that the stored candidates, runs and results agree with each other
(src/consistency.stet). They do in a new store, and every change is proved to keep it so, but
nothing checks that of data that an earlier version saved.

### Proved of every change

These hold for every route and background job, and for the service's start. Most are rules in
src/state_rules.stet, which are checked on every change too.

- Effort spent plus effort claimed never exceeds the budget, and each moves exactly with the study's runs.
  Starting, renewing or ending a run never changes the budget, a limit on crashes, the lease,
  `finalists` or `crash_allowance`.
- A run holds what its level costs. It's charged all of that if it finishes or lapses, and no more if it crashes.
- A result is promoted only if its rank at that moment is in the top share of all its level's
  results. Its rank counts exactly those with a lower error, or the same error and an earlier candidate.
- A promotion comes with its longer run, and is never repeated or taken away.
- A score comes only from a run that finished, and a run that finishes has its result and its saved state.
- Recording a crash or a lapse changes no result.
- Results, saved states, crash messages, candidates' settings and ended runs are never rewritten or
  removed. While a run is under way, only its deadline and its outcome can change.
- A run that's started or renewed gets a deadline exactly one lease later.
- Before its deadline, only a run's own machine can change it. From then on it can only lapse. There
  are two exceptions. A revoked machine's run can lapse early. The service's start can only renew runs
  under way, and not a revoked machine's.
- A paused machine never starts a run.
- A withdrawn candidate stays withdrawn. Withdrawing changes no run, budget, error, rank or promotion.
- A crash or a lapse adds one to its own machine's count, and is recorded on its candidate as that
  machine's. A result sets its machine's count to 0.
- A machine gets runs only from its own study. It never moves to another, or regains a key once it's revoked.
- A withdrawn candidate never starts a run. †
- Only a promoted candidate has a longer run. †
- At each level a candidate has at most one result, and at most one run that hasn't crashed or lapsed. †
- A crash or a lapse leaves its candidate at that level, and a candidate's count of crashes is of
  just its own there. †
- A candidate that's recorded as running has exactly one run under way. †

### Proved of claims and reports

These hold for the functions behind the machines' routes (src/work.stet and src/schedule.stet). That
each route passes its function the right caller, time and body, and sends its answer, is only tested.
Whatever these points say, a request is refused if it's too large, its key is revoked, or there's no
room to save it.

- A new claim is refused exactly when its machine is paused, and then changes nothing.
- Otherwise it gets a run exactly when [the order above](#how-a-claim-picks-its-run) finds one. †
- The scheduler picks the run that comes first in that order, and never promotes a level's worst
  result. † That the claim then starts the run that was picked is only tested, and so is the tie
  between two retries.
- The scheduler picks no promotion that has to be skipped. That's checked on every change too. †
- A machine isn't given a retry that's recorded as its own crash while another machine of the study
  has a run under way. †
- The machine is told the candidate, settings, level, effort and deadline that were recorded, and
  that effort is what's held against the budget. It's told of a run exactly while that's its own,
  under way and before its deadline.
- A report is accepted exactly when it's on the machine's own run, which is under way and before its
  deadline, and it has a finite error or an `effort_used` that the run covers. The error and the
  state are saved as they were sent. A crash is charged its `effort_used`, or else the whole run.
- A run resumes from its own candidate's state at the level below.
- Looking up another machine's run fails just as it does for a run that doesn't exist.

### Proved of finalists

These hold for tables of under 2^50 rows (src/reserve.stet, src/obstacles.stet and
src/schedule_proofs.stet).

- `finalists_covered`, the open places and `reserved` are worked out from the stored rows as
  Finalists and Withdrawals describe, and `reserved` is never more than `available`. †
- Starting a run or recording its result never lowers `finalists_covered`. That's checked on every
  change too. †
- A study that's called `finished` and has no run under way has at least `finalists_covered` results
  at its last level, and nothing reserved. †

That doesn't promise the `finalists` that you asked for. A crash, a lapse or a withdrawal can lower
`finalists_covered`, even to 0.

### Only tested

Tests compare these with a plain model of a study (src/model.tests): why each candidate stopped,
whether a study is finished, and the standings, leaders, spending and plan that analysts are sent.
The other replies are only tested too, and so are these points:

- A study's fields and its candidates' settings are saved as they were sent, and a crash's message is
  kept as described.
- A withdrawal is refused as described, or else withdraws all of its range and nobody else.
- Only the right callers may use each route, and no reply to a machine depends on another study's runs.
- A silent run does lapse, a repeated claim finds the same run, and a repeated heartbeat renews its run.
- A revoked machine's runs do lapse, within seconds even if there are 60,000. A key can be revoked on
  a full disk.
- Resuming a machine clears its count of crashes, and only that and its own runs move the count.
- Machines can act at once, and the service recovers from kills, power failures and full disks.
- A start renews every run that it should, before anything else happens.
- Older data opens, with its crash messages (src/old_data).
- The limits on sizes hold, saved states and crash messages stay out of memory, and claims stay quick
  with 100,000 candidates, withdrawn or not.
