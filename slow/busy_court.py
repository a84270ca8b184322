#!/usr/bin/env python3
"""Times a handover of 1,000 cases, alone and beside another clerk, as each case gains hearings.

It takes minutes, so the gate leaves it out. After `stet build`, run it on an empty database:

    PROGRAM=$PWD/tmp/main PORT=8080 DATA=$(mktemp -d) kit/bin/with-database slow/busy_court.py 20 50
"""
import pathlib
import sys
import time

sys.path.insert(0, str(pathlib.Path(__file__).resolve().parent.parent / "test"))
from court import Practice, call, caseload, serving

with serving(copies=1):
    practice, others, so_far = Practice("ann", 1000), Practice("other", 20), 0
    for count in map(int, sys.argv[1:] or [20, 50]):
        practice.schedule_in_each(count - so_far)
        so_far = count
        began = time.monotonic()
        status, _ = call("POST", "/substitutions", practice.handover())
        alone = time.monotonic() - began
        if status == 503 and count > 50:
            practice.schedule(practice.cases[0])  # This waits for whatever the handover left running.
            assert caseload(practice.lee) == practice.cases
            print(f"{count} hearings each: 503 after {alone:.1f} s, and nothing was recorded")
            break

        assert status == 201
        practice.start_again()
        print(f"{count} hearings each: {alone:.1f} s alone", flush=True)
        beside = practice.time_handover_beside(others)
        practice.start_again()
        print(f"{count} hearings each: {beside:.1f} s beside another clerk", flush=True)
        assert beside < 2 * alone
