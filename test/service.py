"""Starts, calls and stops the built server, for the scripts here and in slow/. It has no #! line,
so `stet test --scripts` doesn't run it as one of them."""
import contextlib
import json
import os
import subprocess
import tempfile
import time
import urllib.error
import urllib.request
from decimal import Decimal

TOP = os.path.dirname(os.path.dirname(os.path.abspath(__file__)))
PROGRAM = os.environ.get("PROGRAM", f"{TOP}/tmp/main")
PORT = int(os.environ.get("PORT", 18441))  # The first copy's. Each other copy has the next.
ADMIN = "a token for these scripts alone"
slowest = {}  # The seconds that each route's slowest call took.


def call(method, path, body=None, token=ADMIN, copy=0, refusal=None):
    """Returns the reply's JSON, or a CSV's text. Any error but the status `refusal` fails."""
    request = urllib.request.Request(
        f"http://127.0.0.1:{PORT + copy}{path}",
        method=method,
        data=None if body is None else json.dumps(body, ensure_ascii=False).encode(),
        headers={"authorization": f"Bearer {token}", "content-type": "application/json"},
    )
    began = time.monotonic()
    try:
        # This outlasts the server's own limit of ten minutes.
        with urllib.request.urlopen(request, timeout=660) as reply:
            text = reply.read().decode()
            answer = text if path.endswith(".csv") else json.loads(text, parse_float=Decimal)
    except urllib.error.HTTPError as error:
        if error.code == refusal:
            return json.loads(error.read())
        raise AssertionError(f"{method} {path}: {error.code} {error.read()}") from None
    route = method + " " + "".join(c for c in path if not c.isdigit())
    slowest[route] = max(slowest.get(route, 0), time.monotonic() - began)
    return answer


def close_next(copy=0):
    return call("POST", f"/months/{call('GET', '/books')['first_open_month']}/close", copy=copy)


def sql(statement):
    command = ["psql", os.environ["DATABASE_URL"], "-Atc", statement]
    done = subprocess.run(command, capture_output=True, text=True)
    assert done.returncode == 0, done.stderr
    return done.stdout


def wait_until_up(port):
    for _ in range(600):
        try:
            urllib.request.urlopen(f"http://127.0.0.1:{port}/healthz", timeout=5).close()
            return
        except OSError:
            time.sleep(0.1)
    raise AssertionError("the server didn't start")


@contextlib.contextmanager
def running(copies=1, command=(PROGRAM,), folder=".", **settings):
    """Runs the server on $DATABASE_URL, with these variables added. Its logs go in `folder`."""
    ports, servers = range(PORT, PORT + copies), []
    try:
        for port in ports:
            variables = {**os.environ, "ADMIN_TOKEN": ADMIN, "PORT": str(port), **settings}
            with open(f"{folder}/server-{port}.log", "w") as log:
                servers.append(subprocess.Popen(command, cwd=folder, env=variables, stdout=log, stderr=log))
        for port in ports:
            wait_until_up(port)
        yield
    finally:
        for server in servers:
            server.terminate()
            server.wait()


@contextlib.contextmanager
def running_on_new_database():
    """Like `running`, on a development database of its own."""
    command = [f"{TOP}/kit/bin/with-database", PROGRAM]
    with tempfile.TemporaryDirectory() as work:
        with running(command=command, folder=work, DATA=f"{work}/data", DATABASE_URL=""):
            yield
