#!/usr/bin/env python3
"""Hands over 1,000 cases of five hearings each on the built server, while the court goes on working."""
import time
from concurrent.futures import ThreadPoolExecutor

from court import Practice, add, all_items, call, caseload, from_now, ok, serving, timestamp

# A read that's sent this long after a hearing's end has to be final. It allows for a commit that was
# made in time, and is still being written to a busy disk.
SETTLED = 0.2


def beside_another_clerk(practice):
    print(f"a handover beside another clerk: {practice.time_handover_beside(Practice('other', 20)):.2f} s")
    assert caseload(practice.noor) == practice.cases and caseload(practice.lee) == []
    assert len(all_items(f"/accounts/{practice.noor}/appearances")) == 5000
    assert all_items(f"/accounts/{practice.lee}/appearances") == []
    practice.start_again()


def under_way(case, ends_at):
    return add(f"/cases/{case}/hearings", starts_at=from_now(-3600), ends_at=timestamp(ends_at))


def sleep_until(moment):
    time.sleep(max(moment - time.time(), 0))


def invited(hearing):
    return [invitation["person_id"] for invitation in ok("GET", f"/hearings/{hearing}")["invitations"]]


def rebuilt(report):
    return {repair["hearing_id"] for case in report["cases"] for repair in case["invitations"]}


def hand_over_among_endings(practice, ends, sent_at=0):
    """The first cases each have a hearing with one of these ends, and each is watched from then on."""
    hearings = {under_way(case, end): end for case, end in zip(practice.cases, ends)}
    seen = {hearing: set() for hearing in hearings}
    sleep_until(sent_at)
    with ThreadPoolExecutor(1) as pool:
        handover = pool.submit(ok, "POST", "/substitutions", practice.handover())
        while not handover.done():
            for hearing, end in hearings.items():
                if time.time() > end + SETTLED:
                    seen[hearing].add(tuple(invited(hearing)))
            time.sleep(0.02)
    replied_at, reported = time.time(), rebuilt(handover.result())

    for hearing in hearings:
        wanted = (practice.ann, practice.noor if hearing in reported else practice.lee)
        assert seen[hearing] | {tuple(invited(hearing))} == {wanted}, (hearing, seen[hearing], wanted)
        assert hearing in reported or hearings[hearing] < replied_at
    assert len(reported - set(hearings)) == 5000

    # Any that are left would be in the next handover's way.
    for hearing in reported & set(hearings):
        call("POST", f"/hearings/{hearing}/cancellation")
    practice.start_again()


def one_ending(practice, usual):
    """It ends early in the handover, midway, or as the database is checking its rules."""
    for share in [0.3, 0.6, 0.9]:
        hand_over_among_endings(practice, [time.time() + usual * share])


def ten_endings(practice, usual):
    first = time.time() + usual / 2
    hand_over_among_endings(practice, [first + n / 4 for n in range(10)])


def constant_endings(practice, usual):
    """There's no lull for the handover to wait for, and running it again wouldn't help."""
    first = time.time() + 2
    hand_over_among_endings(practice, [first + n / 10 for n in range(320)], sent_at=first)


def back_to_back(practice, usual):
    """One hearing starts as another ends. If the handover waits for that, Lee has sat in the second."""
    changeover, case = time.time() + usual * 1.1, practice.cases[-2]
    ending = under_way(practice.cases[0], changeover)
    starting = add(f"/cases/{case}/hearings", starts_at=timestamp(changeover), ends_at=from_now(3600))

    is_in_time = ending in rebuilt(ok("POST", "/substitutions", practice.handover()))
    assert call("DELETE", f"/cases/{case}/people/{practice.lee}")[0] == (204 if is_in_time else 409)
    for hearing in [ending, starting]:
        call("POST", f"/hearings/{hearing}/cancellation")
    practice.start_again()


def stale_confirmation(practice, usual):
    ends_at = time.time() + 3 * usual
    hearing = under_way(practice.cases[0], ends_at)
    shown = ok("POST", "/substitutions/preview", practice.handover())
    assert hearing in rebuilt(shown)

    sleep_until(ends_at - usual / 10)
    status, reply = call("POST", "/substitutions", {**practice.handover(), "fingerprint": shown["fingerprint"]})
    assert (status, reply.get("code")) == (409, "preview_is_stale"), status
    shown = ok("POST", "/substitutions/preview", practice.handover())
    assert hearing not in rebuilt(shown) and caseload(practice.lee) == practice.cases

    ok("POST", "/substitutions", {**practice.handover(), "fingerprint": shown["fingerprint"]})
    assert invited(hearing) == [practice.ann, practice.lee]
    practice.start_again()


def late_cancellation(practice, usual):
    """The cancellation waits for a handover, which is refused at its last case."""
    add(f"/cases/{practice.cases[-1]}/parties", person_id=practice.noor, side="defendant")
    ends_at = time.time() + usual / 3
    hearing = under_way(practice.cases[0], ends_at)
    with ThreadPoolExecutor(2) as pool:
        handover = pool.submit(call, "POST", "/substitutions", practice.handover())
        sleep_until(ends_at - usual / 6)
        cancellation = pool.submit(call, "POST", f"/hearings/{hearing}/cancellation")
        sleep_until(ends_at + SETTLED)
        shown = ok("GET", f"/hearings/{hearing}")

    assert handover.result()[1]["code"] == "opposing_sides"
    assert ok("GET", f"/hearings/{hearing}") == shown
    status, reply = cancellation.result()
    if shown["hearing"]["is_canceled"]:
        assert status == 200
    else:
        assert (status, reply["code"]) == (409, "hearing_ended")
        assert invited(hearing) == [practice.ann, practice.lee]


with serving(copies=1):
    practice = Practice("ann", 1000)
    practice.schedule_in_each(5)
    beside_another_clerk(practice)
    for scene in [one_ending, ten_endings, constant_endings, back_to_back, stale_confirmation, late_cancellation]:
        usual = practice.time_handover()
        practice.start_again()
        scene(practice, usual)
