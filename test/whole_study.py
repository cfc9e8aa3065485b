#!/usr/bin/env python3
"""Has eight machines at once take 10,000 candidates to the end of a study, on the built server, and reads
the study back after a kill."""
import random
from concurrent.futures import ThreadPoolExecutor
from client import Server, all_items, call, new_study, work

BUDGET = 5_000


def finished_study():
    study = new_study(levels=[1, 3, 9, 27, 81], budget=BUDGET)
    rng = random.Random(1)
    settings = [{"quality": rng.random(), "notes": "n" * 1_600} for _ in range(10_000)]
    call("POST", study + "/candidates", {"settings": settings})
    with ThreadPoolExecutor(8) as pool:
        list(pool.map(lambda seed: work(study, seed), range(8)))
    return study


def expect_budget_spent_exactly(study):
    overview = call("GET", study)
    assert overview["spending"] == {"budget": BUDGET, "spent": BUDGET, "claimed": 0, "available": 0, "reserved": 0}
    assert sum(run["spent"] for run in all_items(study + "/runs")) == BUDGET
    assert overview["levels"][4]["results"] > 0


def expect_all_stopped_and_only_leaders_promoted(study):
    candidates = all_items(study + "/candidates")
    assert len(candidates) == 10_000 and all("reason" in each for each in candidates)
    for candidate in candidates:
        for result in candidate["results"]:
            if "promotion" in result:
                assert result["promotion"]["rank"] * 3 <= result["promotion"]["out_of"]


def expect_standings_in_order(study):
    standings = all_items(study + "/standings/0")
    assert standings == sorted(standings, key=lambda each: each["error"])
    assert [each["rank"] for each in standings] == list(range(1, call("GET", study)["levels"][0]["results"] + 1))


with Server() as server:
    study = finished_study()
    server.kill_and_restart()
    expect_budget_spent_exactly(study)
    expect_all_stopped_and_only_leaders_promoted(study)
    expect_standings_in_order(study)
    server.expect_clean_stop()
