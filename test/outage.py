#!/usr/bin/env python3
"""Kills the built server with thousands of runs under way, and then has them all crash on one machine."""
from datetime import datetime
from client import Server, add_candidates, call, enroll, new_study


def claim_thousands():
    """Leaves more runs under way than a start renews in one change."""
    count = 2_500
    study = new_study(levels=[1], budget=10 * count, max_crashes_in_a_row=2**63 - 1)
    add_candidates(study, count + 2)
    broken, healthy = enroll(study), enroll(study)
    runs = [call("POST", "/runs", token=broken, idempotency_key=f"claim-{step}") for step in range(count)]
    return broken, healthy, runs


def deadline(run):
    return datetime.fromisoformat(run["deadline"].replace("Z", "+00:00"))


def expect_renewed_and_passed_over(broken, healthy, runs):
    extra, _ = [call("POST", "/runs", token=healthy) for _ in range(2)]
    for step, run in enumerate(runs):
        again = call("POST", "/runs", token=broken, idempotency_key=f"claim-{step}")
        assert again["id"] == run["id"] and deadline(again) > deadline(run)
        call("POST", f"/runs/{run['id']}/crash", {}, broken)
    assert call("POST", "/runs", token=broken) == {"study_status": "active"}

    call("POST", f"/runs/{extra['id']}/crash", {}, healthy)
    assert call("POST", "/runs", token=broken)["candidate"] == extra["candidate"]
    assert call("POST", "/runs", token=healthy)["candidate"] == 1


with Server() as server:
    broken, healthy, runs = claim_thousands()
    server.kill_and_restart()
    expect_renewed_and_passed_over(broken, healthy, runs)
    server.expect_clean_stop()
