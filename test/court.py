"""What the scripts share: copies of the built server on one database, and short ways to call them."""
import contextlib
import datetime
import http.client
import json
import os
import socket
import subprocess
import threading
import time
import urllib.parse

TOKEN = "a token that's only for this script"
PORTS = [int(os.environ["PORT"]) + copy for copy in range(3)]
DISTANT = 2  # This copy's database is 2 ms away, as it would be across a network.
HEARING_DAY = datetime.date.today() + datetime.timedelta(days=2)


def call(method, path, body=None, copy=0):
    connection = http.client.HTTPConnection("127.0.0.1", PORTS[copy], timeout=60)
    headers = {"authorization": f"Bearer {TOKEN}", "content-type": "application/json"}
    try:
        connection.request(method, path, None if body is None else json.dumps(body), headers)
        reply = connection.getresponse()
        text = reply.read()
        return reply.status, json.loads(text) if text.startswith(b"{") else text
    finally:
        connection.close()


def ok(method, path, body=None, copy=0):
    status, reply = call(method, path, body, copy)
    assert status in ((204,) if method == "DELETE" else (200, 201)), (method, path, status, reply)
    return reply


def add(path, **body):
    return ok("POST", path, body)["id"]


def timed(label, method, path, body=None, copy=0):
    began = time.monotonic()
    reply = ok(method, path, body, copy)
    print(f"{label}: {time.monotonic() - began:.2f} s")
    return reply


def account(role):
    return add("/accounts", name=role, role=role)


def hour(start):
    """The times of an hour on the day of the hearings."""
    return {"starts_at": f"{HEARING_DAY}T{start:02}:00:00.000Z", "ends_at": f"{HEARING_DAY}T{start + 1:02}:00:00.000Z"}


def hearing(case):
    return add(f"/cases/{case}/hearings", **hour(9))


def caseload(lawyer):
    path, case_ids = f"/accounts/{lawyer}/caseload", []
    page = ok("GET", path)
    while True:
        case_ids += [item["case_id"] for item in page["items"]]
        if not page.get("next"):
            return case_ids
        page = ok("GET", f"{path}?after={page['next']}")


def relay(source, sink, delay):
    sink.setsockopt(socket.IPPROTO_TCP, socket.TCP_NODELAY, 1)
    with contextlib.suppress(OSError):
        while sent := source.recv(1 << 20):
            time.sleep(delay)
            sink.sendall(sent)
        sink.shutdown(socket.SHUT_WR)


def distant_database():
    """Returns another address for the database, through which each round trip takes 2 ms more."""
    url = urllib.parse.urlsplit(os.environ["DATABASE_URL"])
    listener = socket.create_server(("127.0.0.1", 0))

    def accept():
        while True:
            server, database = listener.accept()[0], socket.create_connection((url.hostname, url.port))
            for args in [(server, database, 0.002), (database, server, 0)]:
                threading.Thread(target=relay, args=args, daemon=True).start()

    threading.Thread(target=accept, daemon=True).start()
    user, at, _ = url.netloc.rpartition("@")
    return url._replace(netloc=f"{user}{at}127.0.0.1:{listener.getsockname()[1]}").geturl()


def start(copy, log):
    settings = {**os.environ, "PORT": str(PORTS[copy]), "ADMIN_TOKEN": TOKEN}
    if copy == DISTANT:
        settings["DATABASE_URL"] = distant_database()
    return subprocess.Popen([os.environ["PROGRAM"]], env=settings, stderr=log)


def wait_until_up(copy):
    for _ in range(300):
        try:
            if call("GET", "/healthz", copy=copy)[0] == 200:
                return
        except OSError:
            pass
        time.sleep(0.1)
    raise SystemExit("the server didn't start")


@contextlib.contextmanager
def serving(copies):
    with open("server.log", "w") as log:
        servers = [start(copy, log) for copy in range(copies)]
    try:
        for copy in range(copies):
            wait_until_up(copy)
        yield
    finally:
        for server in servers:
            server.terminate()
            server.wait()
