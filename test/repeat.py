#!/usr/bin/env python3
"""Repeats a handover under its idempotency key, when its reply is over the 1 MiB that's kept."""
import json

from court import Practice, all_items, call, caseload, hearing, in_parallel, serving

with serving(copies=1):
    # The hearings are all at one time. Without that clash, the reply would be just under 1 MiB.
    practice = Practice("ann", 1000)
    in_parallel(hearing, practice.cases * 5)
    status, report = call("POST", "/substitutions", practice.handover(), key="once")
    assert status == 201 and len(json.dumps(report, separators=(",", ":"))) > 1 << 20

    status, reply = call("POST", "/substitutions", practice.handover(), key="once")
    assert (status, reply["code"]) == (409, "already_done")
    assert caseload(practice.noor) == practice.cases
    history = all_items(f"/cases/{practice.cases[0]}/substitutions")
    assert [entry["incoming_id"] for entry in history] == [practice.lee, practice.noor]
