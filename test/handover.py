#!/usr/bin/env python3
"""Hands over 1,000 cases of five hearings each on the built server, while the court goes on working."""
from court import Practice, all_items, caseload, serving


def beside_another_clerk(practice):
    print(f"a handover beside another clerk: {practice.time_handover_beside(Practice('other', 20)):.2f} s")
    assert caseload(practice.noor) == practice.cases and caseload(practice.lee) == []
    assert len(all_items(f"/accounts/{practice.noor}/appearances")) == 5000
    assert all_items(f"/accounts/{practice.lee}/appearances") == []
    practice.start_again()


with serving(copies=1):
    practice = Practice("ann", 1000)
    practice.schedule_in_each(5)
    beside_another_clerk(practice)
