"""What the scripts share. It has no #! line, so it isn't run as one of them."""
import contextlib
import json
import os
import subprocess
import threading
import time
import urllib.error
import urllib.request
from concurrent.futures import ThreadPoolExecutor

TOKEN = "the admin's token for scripts"
DISKS, JOBS = 2_000, 25_000  # The size of a large shop.
MOST_MOVES = 18_000  # About as many as fit in a request.


def call(method, path, body=None, refusal_status=None, key=None):
    data = None if body is None else json.dumps(body).encode()
    headers = {"authorization": f"Bearer {TOKEN}", "content-type": "application/json"}
    if key:
        headers["idempotency-key"] = key
    request = urllib.request.Request(os.environ["URL"] + path, data, headers, method=method)
    try:
        with urllib.request.urlopen(request, timeout=60) as reply:
            return json.load(reply)
    except urllib.error.HTTPError as refusal:
        if refusal.code == refusal_status:
            return json.load(refusal)
        raise AssertionError(f"{method} {path}: {refusal.code} {refusal.read()}") from None


def sql(statement):
    command = ["psql", "-qAt", "-v", "ON_ERROR_STOP=1", os.environ["DATABASE_URL"], "-c", statement]
    return subprocess.check_output(command, text=True).strip()


def wait_for_server():
    for _ in range(300):
        try:
            return call("GET", "/disks")
        except OSError:
            time.sleep(0.1)
    raise AssertionError("the server didn't start")


def run_with_server(scene):
    server = subprocess.Popen([os.environ["PROGRAM"]], env={**os.environ, "ADMIN_TOKEN": TOKEN})
    try:
        wait_for_server()
        scene()
    finally:
        server.terminate()
        server.wait()


def add_job():
    job = {"customer_id": 2, "title": "Job", "retain_until": "9999-01-01T00:00:00Z"}
    return call("POST", "/jobs", job)["id"]


def add_disk(label):
    return call("POST", "/disks", {"label": label, "shelf": "A", "capacity_bytes": 10**15})["id"]


def new_benches():
    """Three benches, each with a new job and a new disk. The busiest never pauses."""
    return [(job := add_job(), add_disk(f"Bench {job}"), pause) for pause in [2, 0.1, 0]]


@contextlib.contextmanager
def technicians_at_work(benches):
    """A bench is (job, disk, pause). A technician at each records and verifies 1-byte copies."""
    stop = threading.Event()

    def work(job, disk, pause):
        while not stop.is_set():
            copy = call("POST", "/copies", {"job_id": job, "disk_id": disk, "bytes": 1})["id"]
            call("POST", f"/copies/{copy}/check", {"condition": "verified"})
            stop.wait(pause)

    with ThreadPoolExecutor(len(benches)) as pool:
        technicians = [pool.submit(work, *bench) for bench in benches]
        try:
            yield
        finally:
            stop.set()
    for technician in technicians:
        technician.result()  # This raises if any of their writes failed.
