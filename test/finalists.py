#!/usr/bin/env python3
"""Runs the built server on studies that have finalists, with 20 machines at once and with 100,000
candidates."""
import random
from concurrent.futures import ThreadPoolExecutor
from client import Server, add_candidates, call, enroll, expect_quick_claims, median_claim_seconds, new_study, work


def finalists_finish():
    """Without finalists, 20 machines spend these budgets before anyone reaches the last level."""
    rng = random.Random(2)
    for budget, covered in [(297, 1), (300, 1), (450, 1), (600, 2)]:
        study = new_study(levels=[1, 3, 9, 27, 81], budget=budget, finalists=5)
        call("POST", study + "/candidates", {"settings": [{"quality": rng.random()} for _ in range(1_000)]})
        with ThreadPoolExecutor(20) as pool:
            list(pool.map(lambda seed: work(study, seed, crash_rate=0), range(20)))
        overview = call("GET", study)
        assert overview["levels"][4]["results"] >= overview["finalists_covered"] >= covered
        assert overview["spending"]["reserved"] == 0


def claims_stay_quick():
    """With 100,000 candidates, asking for a million finalists takes about as long as for none."""
    for levels, covered in [([1], 100_000), ([1, 3, 9], 25_000), (list(range(1, 33)), 0)]:
        study = new_study(levels=levels, budget=10**15, promote_one_in=2)
        add_candidates(study, 100_000)
        key = enroll(study)
        without = median_claim_seconds(key)
        assert call("PATCH", study, {"finalists": 10**6})["finalists_covered"] == covered
        expect_quick_claims(key, without)
        assert len(call("GET", study + "/candidates?limit=1000")["items"]) == 1000


with Server():
    finalists_finish()
    claims_stay_quick()
