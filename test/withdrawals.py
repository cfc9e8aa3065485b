#!/usr/bin/env python3
"""Runs the built server on the largest withdrawals, and times claims past 100,000 withdrawn
candidates and past thousands of withdrawn results."""
import random
from concurrent.futures import ThreadPoolExecutor
from client import Server, add_candidates, call, enroll, expect_quick_claims, median_claim_seconds, new_study


def withdraw(study, first, last, **options):
    return call("POST", study + "/withdrawals", {"first": first, "last": last}, **options)


def untried_are_skipped():
    study = new_study(levels=[1, 3, 9], budget=10**15, promote_one_in=2)
    add_candidates(study, 110_000)
    key = enroll(study)
    before = median_claim_seconds(key)
    withdraw(study, 1_001, 11_001, refused_with=400)
    for first in range(102, 100_102, 10_000):
        assert withdraw(study, first, first + 9_999) == {"withdrawn": 10_000}
    assert call("POST", "/runs", token=key)["candidate"] == 100_102
    expect_quick_claims(key, before)
    assert call("PATCH", study, {"finalists": 10**6})["finalists_covered"] == 2_500
    expect_quick_claims(key, before)


def results_are_skipped(count, error_of):
    """The first half of `count` candidates with results are withdrawn."""
    study = new_study(levels=[1, 10**9], budget=count, promote_one_in=2)  # so nobody is promoted yet
    add_candidates(study, 2 * count)
    key = enroll(study)

    def score(_):
        run = call("POST", "/runs", token=key)
        call("POST", f"/runs/{run['id']}/result", {"error": error_of(run["candidate"]), "state": ""}, key)

    with ThreadPoolExecutor(8) as pool:
        list(pool.map(score, range(count)))
    call("PATCH", study, {"budget": 10**15})
    before = median_claim_seconds(key)
    for first in range(1, count // 2, 10_000):
        withdraw(study, first, min(first + 9_999, count // 2))
    slack = 0.02  # With finalists, each plan that a claim tries has to search the withdrawn results.
    expect_quick_claims(key, before, slack)
    assert call("PATCH", study, {"finalists": 10**6})["finalists_covered"] > 0
    expect_quick_claims(key, before, slack)


with Server():
    untried_are_skipped()
    results_are_skipped(4_000, lambda _: 0.5)
    results_are_skipped(4_000, lambda number: random.Random(number).random())
