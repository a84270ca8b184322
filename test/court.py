"""What the scripts share: copies of the built server on one database, and short ways to call them."""
import contextlib
import datetime
import http.client
import itertools
import json
import os
import socket
import subprocess
import threading
import time
import urllib.parse
from concurrent.futures import ThreadPoolExecutor, wait

TOKEN = "a token that's only for this script"
PORTS = [int(os.environ["PORT"]) + copy for copy in range(3)]
DISTANT = 2  # This copy's database is 2 ms away, as it would be across a network.
HEARING_DAY = datetime.date.today() + datetime.timedelta(days=2)


def call(method, path, body=None, copy=0, key=None):
    connection = http.client.HTTPConnection("127.0.0.1", PORTS[copy], timeout=60)
    headers = {"authorization": f"Bearer {TOKEN}", "content-type": "application/json"}
    if key is not None:
        headers["idempotency-key"] = key
    try:
        connection.request(method, path, None if body is None else json.dumps(body), headers)
        reply = connection.getresponse()
        text = reply.read()
        return reply.status, json.loads(text) if text.startswith(b"{") else text
    finally:
        connection.close()


def ok(method, path, body=None, copy=0):
    status, reply = call(method, path, body, copy)
    assert status in ((204,) if method == "DELETE" else (200, 201)), (method, path, status, reply)
    return reply


def add(path, **body):
    return ok("POST", path, body)["id"]


def timed(label, method, path, body=None, copy=0):
    began = time.monotonic()
    reply = ok(method, path, body, copy)
    print(f"{label}: {time.monotonic() - began:.2f} s")
    return reply


def account(role):
    return add("/accounts", name=role, role=role)


def hour(start):
    """The times of an hour on the day of the hearings."""
    return {"starts_at": f"{HEARING_DAY}T{start:02}:00:00.000Z", "ends_at": f"{HEARING_DAY}T{start + 1:02}:00:00.000Z"}


def hearing(case):
    return add(f"/cases/{case}/hearings", **hour(9))


def all_items(path):
    items, page = [], ok("GET", path)
    while True:
        items += page["items"]
        if not page.get("next"):
            return items
        page = ok("GET", f"{path}?after={page['next']}")


def caseload(lawyer):
    return [item["case_id"] for item in all_items(f"/accounts/{lawyer}/caseload")]


def relay(source, sink, delay):
    sink.setsockopt(socket.IPPROTO_TCP, socket.TCP_NODELAY, 1)
    with contextlib.suppress(OSError):
        while sent := source.recv(1 << 20):
            time.sleep(delay)
            sink.sendall(sent)
        sink.shutdown(socket.SHUT_WR)


def distant_database():
    """Returns another address for the database, through which each round trip takes 2 ms more."""
    url = urllib.parse.urlsplit(os.environ["DATABASE_URL"])
    listener = socket.create_server(("127.0.0.1", 0))

    def accept():
        while True:
            server, database = listener.accept()[0], socket.create_connection((url.hostname, url.port))
            for args in [(server, database, 0.002), (database, server, 0)]:
                threading.Thread(target=relay, args=args, daemon=True).start()

    threading.Thread(target=accept, daemon=True).start()
    user, at, _ = url.netloc.rpartition("@")
    return url._replace(netloc=f"{user}{at}127.0.0.1:{listener.getsockname()[1]}").geturl()


def start(copy, log):
    settings = {**os.environ, "PORT": str(PORTS[copy]), "ADMIN_TOKEN": TOKEN}
    if copy == DISTANT:
        settings["DATABASE_URL"] = distant_database()
    return subprocess.Popen([os.environ["PROGRAM"]], env=settings, stderr=log)


def wait_until_up(copy):
    for _ in range(300):
        try:
            if call("GET", "/healthz", copy=copy)[0] == 200:
                return
        except OSError:
            pass
        time.sleep(0.1)
    raise SystemExit("the server didn't start")


@contextlib.contextmanager
def serving(copies):
    with open("server.log", "w") as log:
        servers = [start(copy, log) for copy in range(copies)]
    try:
        for copy in range(copies):
            wait_until_up(copy)
        yield
    finally:
        for server in servers:
            server.terminate()
            server.wait()


def in_parallel(job, items):
    with ThreadPoolExecutor(4) as pool:
        return list(pool.map(job, items))


def from_now(seconds):
    return timestamp(time.time() + seconds)


def timestamp(moment):
    return datetime.datetime.fromtimestamp(moment, datetime.timezone.utc).isoformat(timespec="milliseconds")


class Practice:
    """Ann is the plaintiff in each of these cases, with Lee as her counsel. Noor is in none."""

    def __init__(self, name, case_count):
        self.ann, self.lee, self.noor = account("litigant"), account("lawyer"), account("lawyer")
        self.cases = [add("/cases", number=f"{name}-{n}", title="In re Ann") for n in range(case_count)]
        parties = in_parallel(lambda case: add(f"/cases/{case}/parties", person_id=self.ann, side="plaintiff"), self.cases)
        add("/substitutions", incoming_id=self.lee,
            cases=[{"case_id": case, "party_ids": [party]} for case, party in zip(self.cases, parties)])
        self.slots = itertools.count()

    def schedule(self, case):
        """Adds a hearing that overlaps no other."""
        start = 86_400 + 3_600 * next(self.slots)
        return add(f"/cases/{case}/hearings", starts_at=from_now(start), ends_at=from_now(start + 60))

    def schedule_in_each(self, count):
        in_parallel(self.schedule, self.cases * count)

    def handover(self):
        return {"outgoing_id": self.lee, "incoming_id": self.noor, "all_cases": True}

    def start_again(self):
        """After a handover, whoever has the cases plays Lee, and there's a new Noor."""
        self.lee, self.noor = self.noor, account("lawyer")

    def time_handover(self):
        began = time.monotonic()
        ok("POST", "/substitutions", self.handover())
        return time.monotonic() - began

    def time_handover_beside(self, others):
        """Meanwhile a hearing is scheduled every half second, in the other cases in turn. None may be refused."""
        with ThreadPoolExecutor(64) as pool:
            handover, scheduled = pool.submit(self.time_handover), []
            for case in itertools.cycle(others.cases):
                scheduled.append(pool.submit(others.schedule, case))
                if wait([handover], timeout=0.5).done:
                    break
        for each in scheduled:
            each.result()
        return handover.result()
