"""Starts the built server and calls it, for largest.py and the scripts in slow/.

PROGRAM names the server, and its copies listen on PORT and the next port.
"""
import contextlib
import datetime
import http.client
import json
import os
import pathlib
import subprocess
import time

TOKEN = "the admin's token for this script"
MOST_UNITS, MOST_CENTS = 100_000, 10_000_000


def port_of(copy):
    return int(os.environ["PORT"]) + copy


@contextlib.contextmanager
def running(copies, log_folder="."):
    """Runs this many copies of the server on one database, until the block ends."""
    logs = [pathlib.Path(log_folder, f"log{copy}") for copy in range(copies)]
    with contextlib.ExitStack() as started:
        for copy, log in enumerate(logs):
            settings = {**os.environ, "PORT": str(port_of(copy)), "ADMIN_TOKEN": TOKEN}
            server = subprocess.Popen([os.environ["PROGRAM"]], env=settings, stderr=started.enter_context(log.open("w")))
            started.callback(stop, server)
        for copy, log in enumerate(logs):
            wait_for(copy, log)
        yield


def wait_for(copy, log):
    for _ in range(600):
        try:
            return call("GET", "/products", copy=copy)
        except ConnectionRefusedError:
            time.sleep(0.1)
    raise SystemExit(log.read_text())


def stop(server):
    server.terminate()
    server.wait()


def exchange(method, path, body, copy, token=TOKEN):
    """Returns the reply's status and its body, whatever they are."""
    connection = http.client.HTTPConnection("127.0.0.1", port_of(copy), timeout=60)
    headers = {"authorization": f"Bearer {token}", "content-type": "application/json"}
    connection.request(method, path, None if body is None else json.dumps(body), headers)
    response = connection.getresponse()
    text = response.read()
    connection.close()
    return response.status, text


def call(method, path, body=None, status=200, copy=0):
    """Returns the reply's JSON, which has to come with this status."""
    got, text = exchange(method, path, body, copy)
    assert got == status, (method, path, got, text[:300])
    return json.loads(text)


def past_date(number):
    return str(datetime.date(2020, 1, 1) + datetime.timedelta(days=number))


def now():
    """Returns a time that's after all that has been answered, and before what's sent next."""
    time.sleep(0.01)
    moment = datetime.datetime.now(datetime.timezone.utc).isoformat(timespec="milliseconds")
    time.sleep(0.01)
    return moment


def add_product(sku, aisle):
    product = {"sku": sku, "name": "é" * 200, "aisle": aisle, "cost_cents": MOST_CENTS}
    call("POST", "/products", product, 201)


def deliver(sku, date=past_date(0), units=MOST_UNITS, status=201):
    return call("POST", f"/products/{sku}/deliveries", {"date": date, "units": units}, status)
