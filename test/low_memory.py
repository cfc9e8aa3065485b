#!/usr/bin/env python3
"""Runs the built server with 64 MiB of memory."""
from client import Server, add_candidates, all_items, call, enroll, new_study


def claims_can_be_repeated():
    """Settings come to fill over half of memory, when the store stops keeping large replies."""
    study = new_study(levels=[1], budget=100)
    key = enroll(study)
    for step in range(52):
        call("POST", study + "/candidates", {"settings": ["s" * 65_534] * 10})
        run = call("POST", "/runs", token=key, idempotency_key=f"claim-{step}")
        assert call("POST", "/runs", token=key, idempotency_key=f"claim-{step}") == run


def machines_cannot_fill_memory():
    """Each text that a machine can report comes to more than the 48 MiB that rows may take."""
    count, text = 3_200, "t" * 16_384
    for route, report in [("result", {"error": 1, "state": text}), ("crash", {"effort_used": 0, "message": text})]:
        study = new_study(levels=[1], budget=count, max_crashes=1, max_crashes_in_a_row=count)
        add_candidates(study, count)
        key = enroll(study)
        for step in range(count):
            run = call("POST", "/runs", token=key, idempotency_key=f"claim-{step}")
            call("POST", f"/runs/{run['id']}/{route}", report, key, idempotency_key=f"report-{step}")
        assert [run.get("message") for run in all_items(study + "/runs")] == [report.get("message")] * count


for test in [claims_can_be_repeated, machines_cannot_fill_memory]:
    with Server(STET_MEMORY="64M", DATA=test.__name__):
        test()
