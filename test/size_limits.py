#!/usr/bin/env python3
"""Sends the built server the largest requests that it allows, and ones just past them."""
import base64, os
from client import Server, add_candidates, all_items, call, enroll, new_study, status_for_length


def both_sides_of_each_limit():
    """A value at each limit in README.md is accepted, and one just past it is refused."""
    plan = dict(name="n" * 200, levels=[10**15], budget=10**15, promote_one_in=10**6, lease_seconds=366 * 86_400)
    plan.update(finalists=10**6, crash_allowance=10**15)
    for field, value in [
        ("name", "n" * 201),
        ("levels", list(range(1, 34))),
        ("levels", [10**15 + 1]),
        ("budget", 10**15 + 1),
        ("promote_one_in", 10**6 + 1),
        ("lease_seconds", 366 * 86_400 + 1),
        ("lease_seconds", 0),
        ("max_crashes", 0),
        ("max_crashes_in_a_row", 0),
        ("finalists", 10**6 + 1),
        ("crash_allowance", 10**15 + 1),
    ]:
        call("POST", "/studies", {**plan, field: value}, refused_with=400)
    study = "/studies/" + call("POST", "/studies", plan)["id"]

    for settings in [["s" * 65_535], [0] * 10_001]:
        call("POST", study + "/candidates", {"settings": settings}, refused_with=400)
    assert call("POST", study + "/candidates", {"settings": [0]}) == {"first": 1, "last": 1}

    key = enroll(study)
    run = "/runs/" + call("POST", "/runs", token=key)["id"]
    call("POST", run + "/result", {"error": 1, "state": "s" * ((4 << 20) + 1)}, key, refused_with=400)
    call("POST", run + "/crash", {"message": "m" * 16_384}, key)
    assert call("GET", study)["spending"]["spent"] == 10**15


def largest_crash_reports():
    """A report of 16 MiB is accepted, even if it's all escapes, and one byte more is refused."""
    study = new_study(levels=[1], budget=10)
    add_candidates(study, 1)
    key = enroll(study)
    room = (16 << 20) - len('{"message": ""}')
    run = "/runs/" + call("POST", "/runs", token=key)["id"]
    assert status_for_length(run + "/crash", key, (16 << 20) + 1) == 413
    call("POST", run + "/crash", {"message": "m" * room}, key, idempotency_key="report")
    run = "/runs/" + call("POST", "/runs", token=key)["id"]
    call("POST", run + "/crash", {"message": "€" * (room // len(r"\u20ac"))}, key)
    assert [run["message"] for run in all_items(study + "/runs")] == ["[cut] " + "m" * 16_378, "[cut] " + "€" * 5_459]


def largest_values(server):
    """The largest settings and saved states come back whole, even after a kill."""
    study = new_study(levels=list(range(1, 33)), budget=10**15, promote_one_in=2)
    settings = "s" * 65_534
    for _ in range(4):
        call("POST", study + "/candidates", {"settings": [settings] * 250})
    assert [each["settings"] for each in all_items(study + "/candidates")] == [settings] * 1000

    key = enroll(study)
    state = base64.b64encode(os.urandom(3 << 20)).decode()
    for error in [1.5, 2.5]:
        run = call("POST", "/runs", token=key)
        call("POST", f"/runs/{run['id']}/result", {"error": error, "state": state}, key)
    run = call("POST", "/runs", token=key)
    assert call("GET", f"/runs/{run['id']}/state", token=key)["state"] == state
    server.kill_and_restart()
    assert call("GET", study + "/candidates/1/states/0")["state"] == state


with Server() as server:
    both_sides_of_each_limit()
    largest_crash_reports()
    largest_values(server)
    server.expect_clean_stop()
