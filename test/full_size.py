#!/usr/bin/env python3
"""Runs the built server on the largest requests, on a whole study with eight machines at once, through
an outage with thousands of runs under way, and with little memory."""
import base64, os, random
from concurrent.futures import ThreadPoolExecutor
from datetime import datetime
from client import Server, add_candidates, all_items, call, enroll, new_study, status_for_length, work

BUDGET = 5_000


def largest_values():
    study = new_study(levels=list(range(1, 33)), budget=10**15, promote_one_in=2)
    settings = "s" * 65_534
    for _ in range(4):
        call("POST", study + "/candidates", {"settings": [settings] * 250})
    assert [each["settings"] for each in all_items(study + "/candidates")] == [settings] * 1000

    key = enroll(study)
    state = base64.b64encode(os.urandom(3 << 20)).decode()
    for error in [1.5, 2.5]:
        run = call("POST", "/runs", token=key)
        call("POST", f"/runs/{run['id']}/result", {"error": error, "state": state}, key)
    run = call("POST", "/runs", token=key)
    assert call("GET", f"/runs/{run['id']}/state", token=key)["state"] == state
    return study, state


def size_limits():
    """A value at each limit in NOTES.md is accepted, and one just past it is refused."""
    plan = dict(name="n" * 200, levels=[10**15], budget=10**15, promote_one_in=10**6, lease_seconds=366 * 86_400)
    plan.update(finalists=10**6, crash_allowance=10**15)
    for field, value in [
        ("name", "n" * 201),
        ("levels", list(range(1, 34))),
        ("levels", [10**15 + 1]),
        ("budget", 10**15 + 1),
        ("promote_one_in", 10**6 + 1),
        ("lease_seconds", 366 * 86_400 + 1),
        ("lease_seconds", 0),
        ("max_crashes", 0),
        ("max_crashes_in_a_row", 0),
        ("finalists", 10**6 + 1),
        ("crash_allowance", 10**15 + 1),
    ]:
        call("POST", "/studies", {**plan, field: value}, refused_with=400)
    study = "/studies/" + call("POST", "/studies", plan)["id"]

    for settings in [["s" * 65_535], [0] * 10_001]:
        call("POST", study + "/candidates", {"settings": settings}, refused_with=400)
    assert call("POST", study + "/candidates", {"settings": [0]}) == {"first": 1, "last": 1}

    key = enroll(study)
    run = "/runs/" + call("POST", "/runs", token=key)["id"]
    call("POST", run + "/result", {"error": 1, "state": "s" * ((4 << 20) + 1)}, key, refused_with=400)
    call("POST", run + "/crash", {"message": "m" * 16_384}, key)
    assert call("GET", study)["spending"]["spent"] == 10**15


def largest_crash_reports():
    """A report of 16 MiB is accepted, even if it's all escapes, and one byte more is refused."""
    study = new_study(levels=[1], budget=10)
    add_candidates(study, 1)
    key = enroll(study)
    room = (16 << 20) - len('{"message": ""}')
    run = "/runs/" + call("POST", "/runs", token=key)["id"]
    assert status_for_length(run + "/crash", key, (16 << 20) + 1) == 413
    call("POST", run + "/crash", {"message": "m" * room}, key, idempotency_key="report")
    run = "/runs/" + call("POST", "/runs", token=key)["id"]
    call("POST", run + "/crash", {"message": "€" * (room // len(r"\u20ac"))}, key)
    assert [run["message"] for run in all_items(study + "/runs")] == ["[cut] " + "m" * 16_378, "[cut] " + "€" * 5_459]


def whole_study():
    study = new_study(levels=[1, 3, 9, 27, 81], budget=BUDGET)
    rng = random.Random(1)
    settings = [{"quality": rng.random(), "notes": "n" * 1_600} for _ in range(10_000)]
    call("POST", study + "/candidates", {"settings": settings})
    with ThreadPoolExecutor(8) as pool:
        list(pool.map(lambda seed: work(study, seed), range(8)))
    return study


def check(study):
    overview = call("GET", study)
    assert overview["spending"] == {"budget": BUDGET, "spent": BUDGET, "claimed": 0, "available": 0, "reserved": 0}
    assert sum(run["spent"] for run in all_items(study + "/runs")) == BUDGET
    assert overview["levels"][4]["results"] > 0

    candidates = all_items(study + "/candidates")
    assert len(candidates) == 10_000 and all("reason" in each for each in candidates)
    for candidate in candidates:
        for result in candidate["results"]:
            if "promotion" in result:
                assert result["promotion"]["rank"] * 3 <= result["promotion"]["out_of"]

    standings = all_items(study + "/standings/0")
    assert standings == sorted(standings, key=lambda each: each["error"])
    assert [each["rank"] for each in standings] == list(range(1, overview["levels"][0]["results"] + 1))


def claim_thousands():
    """Leaves more runs under way than a start renews in one change."""
    count = 2_500
    study = new_study(levels=[1], budget=10 * count, max_crashes_in_a_row=2**63 - 1)
    add_candidates(study, count + 2)
    broken, healthy = enroll(study), enroll(study)
    runs = [call("POST", "/runs", token=broken, idempotency_key=f"claim-{step}") for step in range(count)]
    return broken, healthy, runs


def check_renewed_and_passed_over(broken, healthy, runs):
    extra, _ = [call("POST", "/runs", token=healthy) for _ in range(2)]
    for step, run in enumerate(runs):
        again = call("POST", "/runs", token=broken, idempotency_key=f"claim-{step}")
        assert again["id"] == run["id"] and deadline(again) > deadline(run)
        call("POST", f"/runs/{run['id']}/crash", {}, broken)
    assert call("POST", "/runs", token=broken) == {"study_status": "active"}

    call("POST", f"/runs/{extra['id']}/crash", {}, healthy)
    assert call("POST", "/runs", token=broken)["candidate"] == extra["candidate"]
    assert call("POST", "/runs", token=healthy)["candidate"] == 1


def deadline(run):
    return datetime.fromisoformat(run["deadline"].replace("Z", "+00:00"))


def claims_can_be_repeated():
    """Settings come to fill over half of memory, when the store stops keeping large replies."""
    study = new_study(levels=[1], budget=100)
    key = enroll(study)
    for step in range(52):
        call("POST", study + "/candidates", {"settings": ["s" * 65_534] * 10})
        run = call("POST", "/runs", token=key, idempotency_key=f"claim-{step}")
        assert call("POST", "/runs", token=key, idempotency_key=f"claim-{step}") == run


def machines_cannot_fill_memory():
    """Each text that a machine can report comes to more than the 48 MiB that rows may take."""
    count, text = 3_200, "t" * 16_384
    for route, report in [("result", {"error": 1, "state": text}), ("crash", {"effort_used": 0, "message": text})]:
        study = new_study(levels=[1], budget=count, max_crashes=1, max_crashes_in_a_row=count)
        add_candidates(study, count)
        key = enroll(study)
        for step in range(count):
            run = call("POST", "/runs", token=key, idempotency_key=f"claim-{step}")
            call("POST", f"/runs/{run['id']}/{route}", report, key, idempotency_key=f"report-{step}")
        assert [run.get("message") for run in all_items(study + "/runs")] == [report.get("message")] * count


for test in [claims_can_be_repeated, machines_cannot_fill_memory]:
    with Server(STET_MEMORY="64M", DATA=test.__name__):
        test()

with Server() as server:
    large, state = largest_values()
    size_limits()
    largest_crash_reports()
    study = whole_study()
    claimed = claim_thousands()
    server.kill_and_restart()
    check(study)
    check_renewed_and_passed_over(*claimed)
    assert call("GET", large + "/candidates/1/states/0")["state"] == state
    server.expect_clean_stop()
