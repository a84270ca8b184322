#!/usr/bin/env python3
"""Runs three copies of the built server on one database, with racing clerks and the largest inputs."""
import collections
import contextlib
import itertools
import threading
import time
from concurrent.futures import ThreadPoolExecutor

from court import DISTANT, account, add, call, caseload, hearing, hour, ok, serving, timed


def small_case(number, litigant):
    """Opens a case with one party, one hearing and one waiting notice."""
    case = add("/cases", number=number, title="A small case")
    party = add(f"/cases/{case}/parties", person_id=litigant, side="plaintiff")
    hearing(case)
    add(f"/cases/{case}/notices", party_id=party, subject="Notice of hearing")
    return {"case_id": case, "party_ids": [party]}


def give_away_a_case(litigant, number):
    add("/substitutions", incoming_id=account("lawyer"), cases=[small_case(f"other-{number}", litigant)])


def issue_a_notice(cases, number):
    case = cases[number % len(cases)]
    add(f"/cases/{case['case_id']}/notices", party_id=case["party_ids"][0], subject="Order")


def move_hearings(cases):
    for case in cases:
        first = ok("GET", f"/cases/{case['case_id']}/hearings")["items"][0]
        ok("PUT", f"/hearings/{first['id']}/time", hour(14), copy=1)


@contextlib.contextmanager
def other_clerks_at_work(job):
    """Meanwhile, three clerks keep doing a job, with a new number each time. None may be refused."""
    is_done = threading.Event()

    def work(clerk):
        for number in itertools.count(clerk, 3):
            job(number)
            if is_done.wait(0.02):
                return

    with ThreadPoolExecutor(3) as pool:
        clerks = [pool.submit(work, clerk) for clerk in range(3)]
        try:
            yield
        finally:
            is_done.set()
        for clerk in clerks:
            clerk.result()


def most_cases():
    litigant, lee, noor = account("litigant"), account("lawyer"), account("lawyer")
    cases = [small_case(f"many-{n}", litigant) for n in range(1000)]
    add("/substitutions", incoming_id=lee, cases=cases)

    body = {"outgoing_id": lee, "incoming_id": noor, "cases": cases}
    with other_clerks_at_work(lambda number: give_away_a_case(litigant, number)):
        report = timed("a substitution in 1,000 cases", "POST", "/substitutions", body)
    assert [len(case["redirected_notices"]) for case in report["cases"]] == [1] * 1000
    assert [len(clash["hearings"]) for clash in report["clashes"]] == [1000]
    assert ok("GET", f"/accounts/{lee}/appearances")["items"] == []
    assert len(timed("a page of appearances", "GET", f"/accounts/{noor}/appearances")["items"]) == 100

    body = {"outgoing_id": noor, "incoming_id": lee, "cases": cases}
    with other_clerks_at_work(lambda number: issue_a_notice(cases, number)):
        report = timed("and back, far from the database", "POST", "/substitutions", body, DISTANT)
    assert [case["case_id"] for case in report["cases"]] == [case["case_id"] for case in cases]
    assert ok("GET", f"/accounts/{noor}/appearances")["items"] == []

    body["cases"] = cases + [{"case_id": 0}]
    assert call("POST", "/substitutions", body)[0] == 400
    whole_caseload(litigant, lee, noor, cases)


def whole_caseload(litigant, lee, noor, cases):
    """Lee has these 1,000 cases and takes one more. They're previewed on one copy, and confirmed on another."""
    extra = small_case("one too many", litigant)
    add("/substitutions", incoming_id=lee, cases=[extra])
    assert caseload(lee) == [case["case_id"] for case in cases + [extra]]
    body = {"outgoing_id": lee, "incoming_id": noor, "all_cases": True}
    for path in ["/substitutions/preview", "/substitutions"]:
        status, reply = call("POST", path, body)
        assert (status, reply["code"]) == (409, "too_many_cases")

    backward = {"outgoing_id": noor, "incoming_id": lee, "cases": cases}
    shown = timed("a preview that refuses 1,000 cases", "POST", "/substitutions/preview", backward)
    assert [case["code"] for case in shown["refused"]] == ["not_counsel"] * 1000

    body["except_case_ids"] = [extra["case_id"]]
    shown = timed("a preview of 1,000 cases", "POST", "/substitutions/preview", body)
    assert timed("and far from the database", "POST", "/substitutions/preview", body, DISTANT) == shown
    body["fingerprint"] = shown["fingerprint"]
    with other_clerks_at_work(lambda number: give_away_a_case(litigant, f"again-{number}")):
        report = timed("and its confirmation", "POST", "/substitutions", body, copy=1)
    assert (report["cases"], report["clashes"]) == (shown["cases"], shown["clashes"])
    assert caseload(lee) == [extra["case_id"]] and len(caseload(noor)) == 1000

    body = {"outgoing_id": noor, "incoming_id": lee, "all_cases": True}
    with ThreadPoolExecutor(1) as pool:
        moves = pool.submit(move_hearings, cases[::5])
        report = timed("and back, while 200 of their hearings are moved", "POST", "/substitutions", body)
        moves.result()
    assert [len(clash["hearings"]) for clash in ok("GET", f"/accounts/{lee}/clashes")["clashes"]] == [801, 200]
    assert [len(case["invitations"]) for case in report["cases"]] == [1] * 1000
    assert ok("GET", f"/accounts/{noor}/appearances")["items"] == []


def most_parties():
    case, lee, noor = add("/cases", number="large", title="A large case"), account("lawyer"), account("lawyer")
    path = f"/cases/{case}/parties"
    parties = [add(path, person_id=account("litigant"), side="defendant") for _ in range(1000)]
    status, reply = call("POST", path, {"person_id": account("litigant"), "side": "defendant"})
    assert (status, reply["code"]) == (409, "too_many_parties")

    hearings = [hearing(case) for _ in range(10)]
    body = {"incoming_id": lee, "cases": [{"case_id": case, "party_ids": parties}]}
    timed("a lawyer joins for 1,000 parties in 10 hearings", "POST", "/substitutions", body)
    body = {"outgoing_id": lee, "incoming_id": noor, "cases": [{"case_id": case}]}
    body["fingerprint"] = timed("a replacement is previewed", "POST", "/substitutions/preview", body)["fingerprint"]
    timed("and confirmed", "POST", "/substitutions", body)
    members = ok("GET", f"/hearings/{hearings[-1]}")["rooms"][1]["member_ids"]
    assert len(members) == 1001 and noor in members and lee not in members

    # One dismissed party comes back to the full case, and another is struck to make room.
    people = [party["person_id"] for party in ok("GET", f"/cases/{case}")["parties"]]
    for party in parties[1:3]:
        ok("POST", f"{path}/{party}/dismissal")
    back = timed("a party is restored", "POST", path, {"person_id": people[1], "side": "defendant"})
    assert back["id"] == parties[1]
    timed("and another is struck", "DELETE", f"/cases/{case}/people/{people[2]}")
    add(path, person_id=people[2], side="plaintiff")
    rooms = ok("GET", f"/hearings/{hearings[-1]}")["rooms"]
    assert [len(room["member_ids"]) for room in rooms] == [1, 1000]

    # Putting off a hearing that has begun puts everyone in it on the record.
    moving = f"/hearings/{hearings[-1]}"
    before = ok("GET", moving)
    timed("a hearing for them all begins early", "PUT", f"{moving}/time", {**hour(9), "starts_at": "2000-01-01T00:00:00Z"})
    timed("and is put off", "PUT", f"{moving}/time", hour(14))
    assert ok("GET", moving) == {**before, "hearing": {**before["hearing"], **hour(14)}}
    ok("POST", f"{path}/{parties[3]}/dismissal")
    assert call("DELETE", f"/cases/{case}/people/{people[3]}")[1]["code"] == "on_the_record"

    # JSON's escapes make these 12 bytes for each character.
    add(f"/cases/{case}/notices", party_id=parties[0], subject="\U0001d11e" * 500, body="\U0001d11e" * 10_000)


def racing_clerks():
    """Eight clerks, on two copies, each replace the same lawyer in the same cases."""
    litigant, lee = account("litigant"), account("lawyer")
    cases = [small_case(f"race-{n}", litigant) for n in range(10)]
    add("/substitutions", incoming_id=lee, cases=cases)
    lawyers = [account("lawyer") for _ in range(8)]

    def replace(n):
        body = {"outgoing_id": lee, "incoming_id": lawyers[n], "cases": cases[n:] + cases[:n]}
        return call("POST", "/substitutions", body, copy=n % 2)[0]

    began = time.monotonic()
    with ThreadPoolExecutor(8) as pool:
        statuses = list(pool.map(replace, range(8)))
    print(f"eight racing substitutions: {time.monotonic() - began:.2f} s")
    assert collections.Counter(statuses) == {201: 1, 409: 7}, statuses

    winner = lawyers[statuses.index(201)]
    for lawyer in lawyers + [lee]:
        assert len(ok("GET", f"/accounts/{lawyer}/appearances")["items"]) == (10 if lawyer == winner else 0)
    for case in cases:
        assert ok("GET", f"/notices?case_id={case['case_id']}")["items"][0]["recipient_id"] == winner


def racing_strikes():
    """On two copies, one clerk strikes a dismissed party while another issues a notice for it."""
    case = add("/cases", number="slips", title="A case with slips")
    hearing(case)
    with ThreadPoolExecutor(2) as pool:
        for _ in range(40):
            person = account("litigant")
            party = add(f"/cases/{case}/parties", person_id=person, side="plaintiff")
            ok("POST", f"/cases/{case}/parties/{party}/dismissal")
            strike = pool.submit(call, "DELETE", f"/cases/{case}/people/{person}")
            notice = pool.submit(call, "POST", f"/cases/{case}/notices", {"party_id": party, "subject": "Order"}, 1)
            outcome = strike.result()[0], notice.result()[0]
            is_listed = party in [listed["id"] for listed in ok("GET", f"/cases/{case}")["parties"]]
            assert outcome == ((409, 201) if is_listed else (204, 404)), (strike.result(), notice.result())


def racing_confirmations():
    """On two copies, one clerk confirms a preview while another issues a notice that would make it stale."""
    litigant, outgoing, incoming = account("litigant"), account("lawyer"), account("lawyer")
    case = small_case("confirmed", litigant)
    add("/substitutions", incoming_id=outgoing, cases=[case])
    notice = {"party_id": case["party_ids"][0], "subject": "Order"}

    def issue(delay):
        time.sleep(delay)
        return ok("POST", f"/cases/{case['case_id']}/notices", notice, copy=1)

    with ThreadPoolExecutor(1) as pool:
        for turn in range(40):
            body = {"outgoing_id": outgoing, "incoming_id": incoming, "all_cases": True}
            shown = ok("POST", "/substitutions/preview", body)
            issuing = pool.submit(issue, turn / 10_000)
            status, reply = call("POST", "/substitutions", {**body, "fingerprint": shown["fingerprint"]})
            if status == 201:
                assert reply["cases"] == shown["cases"]
                outgoing, incoming = incoming, outgoing
            else:
                assert (status, reply["code"]) == (409, "preview_is_stale")
            assert issuing.result()["recipient_id"] == outgoing
            assert caseload(outgoing) == [case["case_id"]] and caseload(incoming) == []


def racing_moves():
    """On two copies, one clerk moves a hearing while another cancels it."""
    case = add("/cases", number="moved", title="A case with moves")
    add(f"/cases/{case}/parties", person_id=account("litigant"), side="plaintiff")
    with ThreadPoolExecutor(2) as pool:
        for _ in range(40):
            path = f"/hearings/{hearing(case)}"
            move = pool.submit(call, "PUT", f"{path}/time", hour(14))
            canceled = pool.submit(ok, "POST", f"{path}/cancellation", copy=1).result()
            status, reply = move.result()
            assert status == 200 or (status, reply["code"]) == (409, "hearing_canceled"), reply
            assert ok("GET", path)["hearing"] == canceled == {**canceled, **hour(14 if status == 200 else 9)}


with serving(copies=3):
    racing_clerks()
    racing_strikes()
    racing_confirmations()
    racing_moves()
    most_cases()
    most_parties()
