# Promote the Promising Runs

An HTTP service that coordinates model fitting. It gives many candidate settings a short run, and
promotes the leaders to longer ones. Promotions are decided whenever a machine asks for work, from
the results so far, so nobody waits for a round to end (the method is known as asynchronous
successive halving). Analysts see the standings, the spending and why each candidate stopped.

## Running it

    stet build
    TOKEN=$(python3 -c 'import secrets; print(secrets.token_hex(24))')
    ANALYST_TOKENS=thandi:$TOKEN tmp/main &

`ANALYST_TOKENS` lists the analysts, as `name:token` pairs with commas between them. `HOST`, `PORT`
and `DATA` default to 127.0.0.1, 8080 and data/. For outside machines, put it behind a proxy that
has TLS, and set `HOSTS` to its public name.

An analyst sets up a study, and gives each machine a key, which is shown only once:

    api() { curl -s -w '\n' -H "Authorization: Bearer $1" "127.0.0.1:8080$2" ${3:+--json "$3"}; }
    field() { python3 -c "import json, sys; print(json.load(sys.stdin)['$1'])"; }

    STUDY=/studies/$(api $TOKEN /studies '{"name": "Clinic visits", "levels": [1, 3, 9], "budget": 50}' | field id)
    api $TOKEN $STUDY/candidates '{"settings": [{"window": 7}, {"window": 14}, {"window": 28}]}'
    KEY=$(api $TOKEN $STUDY/machines '{"name": "rig-1"}' | field key)

A machine claims runs and reports on them. After three results, the best is promoted:

    for error in 0.31 0.12 0.25 0.09; do
      RUN=$(api $KEY /runs '{}' | field id)
      api $KEY /runs/$RUN/result '{"error": '$error', "state": "weights"}'
    done
    api $TOKEN $STUDY/standings/0
    api $TOKEN $STUDY/candidates/1    # "It ranks 3 of 3 at level 0, and needs to be in the top 1."

## Studies

| Field | Default | Meaning |
|-|-|-|
| `name` | | Up to 200 characters |
| `levels` | | The total effort that a candidate has had by the end of each level, in whole units of your choice. A promoted run resumes from the saved state, so with `[1, 3, 9]` the runs at levels 0, 1 and 2 cost 1, 2 and 6 |
| `budget` | | The most effort that may be spent and claimed together |
| `promote_one_in` | 3 | The top share of a level is the best one in this many of its results |
| `max_crashes` | 3 | A candidate is set aside, with no score, after this many crashes at one level |
| `max_crashes_in_a_row` | 10 | A machine is paused after this many crashes or lapses with no result between them |
| `lease_seconds` | 3600 | How long a machine may be silent before its run counts as a crash |
| `finalists` | 0 | How many results to keep budget for at the last level, up to 1,000,000 |
| `crash_allowance` | 0 | Effort that's kept on top of that, for crashes on the way |

While an untried candidate's first run may start, a claim skips any promotion out of a level whose
`promoted` is already at least the size of its top share. So settings that are added from worst to
best, each leading when it arrives, aren't all promoted. A skipped candidate is still `waiting`, and
nothing is skipped for this reason once no first run may start. First runs go in the order that the
candidates were added, so **shuffling still helps when the budget can't try everything.**

## Routes for analysts

| Route | What it does |
|-|-|
| `POST /studies` | Creates a study |
| `GET /studies`, `GET /studies/:id` | Whether it's `active` or `finished`, its spending, `finalists_covered`, and each level's results, spending, open places and `leader`, with whether that's `withdrawn` |
| `PATCH /studies/:id` | Changes `budget`, `max_crashes`, `max_crashes_in_a_row`, `finalists` or `crash_allowance` |
| `POST /studies/:id/candidates` | Adds a candidate for each JSON value in `settings` |
| `POST /studies/:id/withdrawals` | Withdraws the candidates from `first` to `last`, for good. The reply's `withdrawn` counts those that weren't already |
| `GET /studies/:id/candidates`, `…/:number` | Each one's status, results and promotions, why it stopped, and whether it's `withdrawn` |
| `GET /studies/:id/candidates/:number/states/:level` | A result's saved state |
| `GET /studies/:id/standings/:level` | The level's results, lowest error first, each with whether its candidate is `withdrawn` |
| `GET /studies/:id/runs` | Every run, with its machine, its charge and how it ended |
| `POST /studies/:id/machines`, `GET` the same | Makes a key for a machine with this `name`, or lists the machines. Each has `revoked`, `crashes_in_a_row` and `paused` |
| `DELETE /studies/:id/machines/:machine_id` | Revokes a key, and lapses the machine's runs under way |
| `POST /studies/:id/machines/:machine_id/resume` | Sets its `crashes_in_a_row` to 0, which ends a pause. A revoked machine stays revoked |

A list has `items` and `next`. Pass `next` as `?from=` for the following page, and `?limit=` for up
to 1,000 items. A candidate is `waiting`, `running` or `stopped`, and the reason for stopping is
`completed`, `outranked`, `too_few_results`, `crashed`, `withdrawn`, `out_of_budget` or
`budget_reserved`.

## Routes for machines

| Route | What it does |
|-|-|
| `POST /runs` | 201 with a run's `id`, `candidate`, `settings`, `level`, `effort`, `total_effort` and `deadline`. With no work it's 200 with `study_status`: ask again later if that's `active` |
| `GET /runs/:id/state` | The `state` to resume from, which is null at level 0 |
| `POST /runs/:id/heartbeat` | Moves the deadline to a whole lease from now. It ignores any `idempotency-key` |
| `POST /runs/:id/result` | Reports `error`, a finite number, and `state`, which is any text, such as base64 or a file's address |
| `POST /runs/:id/crash` | Reports a crash, with an optional `effort_used` and `message`, or `{}` for neither. Use it for a fit whose error is NaN or infinite too |

Send a new `idempotency-key` header with each claim, and the same one if you retry it. Otherwise a
claim whose reply is lost holds its effort until the deadline, and is then charged. A run that has
ended gets 409, with the code `already_reported` or `lapsed`, and so does a repeat of its claim.

A crash report may have up to 16 MiB, as a result may. A `message` of up to 16 KiB is kept whole. A
longer one is kept as `[cut] ` and then as many whole characters from its end as fit in 16 KiB in all.

Retry any request that gets a 5xx, as some may when many large states arrive at once. If a retried
report gets `already_reported`, the first was saved.

## Finalists

Short runs can use a whole budget before anyone reaches the last level. To prevent that, set
`finalists`. The plan for N finalists works down from the last level, which needs N results:

- A level's open places are its need, less its results and its runs under way, but at least 0.
- If a level has no open place, no level below it has any.
- Otherwise, the level below needs `promote_one_in` times the sum of this level's need, the
  candidates that are set aside here, and the withdrawn ones that are in their way there (see
  Withdrawals).

The plan costs a run for each open place. With the levels `[1, 3, 9, 27, 81]` and a share of one in
three, one finalist takes 297:

| Level | 0 | 1 | 2 | 3 | 4 | In all |
|-|-|-|-|-|-|-|
| Open places | 81 | 27 | 9 | 3 | 1 | |
| Cost of a run | 1 | 2 | 6 | 18 | 54 | |
| Cost of them all | 81 | 54 | 54 | 54 | 54 | 297 |

A plan is within reach if `available` covers its cost and, where level 0 has open places, the study
has as many candidates as level 0's need plus those set aside there. `finalists_covered` is the
largest N, up to `finalists`, whose plan is within reach now. A study shows that plan's
`open_places` on each level, and its cost as `spending.reserved`, which is a part of `available`.
While `finalists_covered` is 0 nothing is kept, so add the candidates before machines start to claim.

A run at a level with an open place may start. Any other, even a promotion or a retry, has to leave
`reserved` available. While the last level has fewer results than `finalists_covered`, it has to
leave `crash_allowance` on top. A candidate that's held back by this is `budget_reserved`, and a
study is `finished` when no run is under way and none may start.

**Choosing an allowance.** A crash uses budget and opens its place again, which can put the plan out
of reach. The last level's cost pays for one crash there, so above, choose an allowance of 54 and a
budget of at least 351. The allowance doesn't limit `finalists_covered`: a budget of 600 covers two
finalists, with just 6 left for crashes. So ask for few enough to leave room for it.

The plan's cost can rise by more than the run that crashed. A candidate that's set aside has to be
replaced from the levels below. And if late leaders filled a level early, a crash there reopens the
places below it too, which can lower `finalists_covered` and make the retry wait.

## Withdrawals

    api $TOKEN $STUDY/withdrawals '{"first": 2, "last": 3}'    # {"withdrawn":2}

A range gets 400 if `first` is below 1 or above `last`, or it has more than 10,000 candidates.
Otherwise it gets 404 if the study or any of them doesn't exist. Either way, nobody is withdrawn.

A withdrawn candidate gets no first run, retry or promotion. A run that it has under way goes on,
and is charged as usual. It's `running` until that ends, and otherwise its reason is `withdrawn`, or
`completed` if it has a result at the last level. It keeps its number, its saved states and its
results, with their ranks, so the next best doesn't inherit its place in a top share. A level's
`leader` is still whoever ranks first, so look at its `withdrawn` before you take it as the winner.

**Withdrawing can raise `reserved`, or lower `finalists_covered`,** because the plan has to replace
the candidates that it was counting on:

- A withdrawn candidate with no result and no run under way at its level is set aside there, as one
  that crashed too often is.
- A withdrawn result that wasn't promoted is in the way if it ranks within the top share that the
  plan needs, which it widens by one. One that ranks lower changes nothing.
- A withdrawn candidate's run under way might come first, so it's in the way until its result is in.

## Broken machines and outages

While another machine of the study has a run under way, a claim passes over any retry whose latest
run crashed or lapsed on the claiming machine. With no other at work, it gets its own retries.
While it passes over a retry at a level that has an open place, it promotes nobody into that level,
so the retry keeps its place. It gets another run that may start, or no work.

A machine is paused while its `crashes_in_a_row` is at least the study's limit. Its new claims get
409 `machine_paused`, and its runs under way go on. The pause ends if one of those has a result, or
an analyst resumes the machine or raises the limit above its count.

**Bad settings count against healthy machines.** The service can't tell whose fault a crash is, so
if many candidates in a row may have bad settings, raise `max_crashes_in_a_row`. A block of 100
paused all 20 machines of one study. If that happens, withdraw the block and resume the machines.

**Revoking a machine lapses its runs under way** within seconds, whatever their deadlines. Each is
charged in full, and counts against its candidate and its machine, as any lapse does. If an earlier
version revoked the machine, revoke it again. A key can be revoked on a full disk, but its runs then
lapse only once there's room.

When the service starts, each run under way gets a whole new lease, even if its deadline has passed,
unless its machine is revoked.

**A full disk renews nothing.** If it keeps a machine from reporting or sending heartbeats until its
deadline, the run lapses, is charged, and counts against its candidate and its machine. At a start,
the new leases can use the space that the store keeps in reserve. If they still can't be saved, the
service exits with 1 and no run lapses, so make room and start it again.

## What's proved, and what isn't

The proofs trust the store's library. They cover the calls that return or are refused, and don't
rule out a panic, which fails its request and saves nothing.

Points marked † assume that the stored candidates, runs and results agree with each other
(src/consistency.stet). They do in a new store, and every change is proved to keep it so, but
nothing checks that of data that an earlier version saved.

**Proved for every route and background job, and for the start.** Most of these are rules in
src/state_rules.stet, which are checked on every change too:

- Effort spent plus effort claimed never exceeds the budget, and each moves exactly with the study's runs.
  Starting, renewing or ending a run never changes the budget, a limit on crashes, the lease,
  `finalists` or `crash_allowance`.
- A run holds what its level costs. It's charged all of that if it finishes or lapses, and no more if it crashes.
- A result is promoted only if its rank at that moment is in the top share of all its level's
  results. Its rank counts exactly those with a lower error, or the same error and an earlier candidate.
- A promotion comes with its longer run, and is never repeated or taken away.
- A score comes only from a run that finished, and a run that finishes has its result and its saved state.
- Recording a crash or a lapse changes no result.
- Results, saved states, crash messages, candidates' settings and ended runs are never rewritten or
  removed. While a run is under way, only its deadline and its outcome can change.
- A run that's started or renewed gets a deadline exactly one lease later.
- Before its deadline, only a run's own machine can change it. From then on it can only lapse. There
  are two exceptions. A revoked machine's run can lapse early. The service's start can only renew runs
  under way, and not a revoked machine's.
- A paused machine never starts a run.
- A withdrawn candidate stays withdrawn. Withdrawing changes no run, budget, error, rank or promotion.
- A crash or a lapse adds one to its own machine's count, and is recorded on its candidate as that
  machine's. A result sets its machine's count to 0.
- A machine gets runs only from its own study. It never moves to another, or regains a key once it's revoked.
- A withdrawn candidate never starts a run. †
- Only a promoted candidate has a longer run. †
- At each level a candidate has at most one result, and at most one run that hasn't crashed or lapsed. †
- A crash or a lapse leaves its candidate at that level, and a candidate's count of crashes is of
  just its own there. †
- A candidate that's recorded as running has exactly one run under way. †

**Proved of the functions behind the machines' routes** (src/work.stet and src/schedule.stet). That
each route passes its function the right caller, time and body, and sends its answer, is only tested.
Whatever these points say, a request is refused if it's too large, its key is revoked, or there's no
room to save it.

- A new claim is refused exactly when its machine is paused, and then changes nothing.
- Otherwise it gets a run exactly when there's one that may start, as Finalists describes: a first
  run, a retry that it needn't pass over, or a promotion, unless that's into a level with an open
  place where it passes over a retry. †
- A machine isn't given a retry that's recorded as its own crash while another machine of the study
  has a run under way. †
- The scheduler picks the highest level with a run that may start. There it picks the retry with the
  fewest crashes, or else the best unpromoted result, or at level 0 the earliest untried candidate.
  It leaves out withdrawn candidates, retries that are passed over and promotions that are skipped,
  and never promotes a level's worst result. † That the claim then starts the run that was picked is
  only tested, and so is which of two retries with as many crashes goes first.
- While a first run may start, the scheduler picks no promotion out of a level that has already
  promoted as many as its top share holds. Nor does it pick one into a level with an open place
  while a retry there may start. Both are checked on every change too. †
- The machine is told the candidate, settings, level, effort and deadline that were recorded, and
  that effort is what's held against the budget. It's told of a run exactly while that's its own,
  under way and before its deadline.
- A report is accepted exactly when it's on the machine's own run, which is under way and before its
  deadline, and it has a finite error or an `effort_used` that the run covers. The error and the
  state are saved as they were sent. A crash is charged its `effort_used`, or else the whole run.
- A run resumes from its own candidate's state at the level below.
- Looking up another machine's run fails just as it does for a run that doesn't exist.

**Proved of finalists** (src/reserve.stet, src/obstacles.stet and src/schedule_proofs.stet), for tables of
under 2^50 rows:

- `finalists_covered`, the open places and `reserved` are worked out from the stored rows as
  Finalists and Withdrawals describe, and `reserved` is never more than `available`. †
- Starting a run or recording its result never lowers `finalists_covered`. That's checked on every
  change too. †
- A study that's called `finished` and has no run under way has at least `finalists_covered` results
  at its last level, and nothing reserved. †

That doesn't promise the `finalists` that you asked for. A crash, a lapse or a withdrawal can lower
`finalists_covered`, even to 0, and a withdrawn candidate's result at the last level counts as one.

**Only tested:**

- Why each candidate stopped, whether a study is finished, and the standings, leaders, spending and
  plan that analysts are sent (against a plain model, src/model.tests), and the other replies.
- That a study's fields and candidates' settings are saved as they were sent, and what's kept of a
  crash message.
- Which withdrawals are refused, and that one withdraws all of its range and nobody else.
- Who may call each route, and that no reply to a machine depends on another study's runs.
- That a silent run does lapse, a repeated claim finds the same run, and a repeated heartbeat renews
  its run.
- That a revoked machine's runs do lapse, within seconds even if there are 60,000, and that a key can
  be revoked on a full disk.
- Resuming a machine, and that only that and its own runs move its count of crashes.
- Machines that act at once, and recovery from kills, power failures and full disks.
- That a start renews every run that it should, before anything else happens.
- That older data opens, with its crash messages (src/old_data).
- The limits on sizes, that saved states and crash messages stay out of memory, and that claims stay
  quick with 100,000 candidates, withdrawn or not.
