#!/usr/bin/env python3
"""Revokes machines that have many runs under way, on the built server."""
import time
from concurrent.futures import ThreadPoolExecutor
from client import Server, add_candidates, call, connect, enroll, expect_quick_claims, median_claim_seconds, new_study


def claim_runs(key, count):
    """Makes all these claims on one connection, which is quicker than one for each."""
    connection = connect()
    for _ in range(count):
        connection.request("POST", "/runs", headers={"authorization": "Bearer " + key})
        response = connection.getresponse()
        text = response.read()
        assert response.status == 201, (response.status, text)
    connection.close()


def study_held_by_one(count):
    """Returns a study, the key of a machine with one run, and the path of one with `count`."""
    study = new_study(levels=[2, 6], budget=10**15, lease_seconds=30 * 86_400)
    add_candidates(study, 100_000)
    other = enroll(study)
    call("POST", "/runs", token=other)
    machine = call("POST", study + "/machines", {"name": "dead"})
    with ThreadPoolExecutor(8) as pool:
        list(pool.map(lambda worker: claim_runs(machine["key"], len(range(worker, count, 8))), range(8)))
    call("PATCH", study, {"finalists": 10})  # Asking for them sooner would only slow the setting up.
    return study, other, f"{study}/machines/{machine['id']}"


def expect_lapsed(study, count):
    give_up = time.monotonic() + 15
    while (spending := call("GET", study)["spending"])["claimed"] > 2:
        assert time.monotonic() < give_up, spending
        time.sleep(0.05)
    assert (spending["spent"], spending["claimed"]) == (2 * count, 2)
    assert [each["crashes_in_a_row"] for each in call("GET", study + "/machines")["items"]] == [0, count]


def lapses_are_quick():
    study, other, machine = study_held_by_one(60_000)
    before = median_claim_seconds(enroll(study_held_by_one(0)[0]))
    call("DELETE", machine)
    expect_lapsed(study, 60_000)
    expect_quick_claims(other, before)


def lapses_go_on_after_a_kill(server):
    study, _, machine = study_held_by_one(5_001)
    call("DELETE", machine)
    server.kill_and_restart()
    expect_lapsed(study, 5_001)


with Server() as server:
    lapses_are_quick()
    lapses_go_on_after_a_kill(server)
