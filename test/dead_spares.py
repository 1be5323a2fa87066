#!/usr/bin/env python3
"""Takes away a spare that hundreds of approved wipes rely on, while technicians work elsewhere."""
import sys

sys.dont_write_bytecode = True
from helpers import DISKS, JOBS, add_disk, add_job, call, new_benches, run_with_server, sql, technicians_at_work

WIPES = 850
COLUMNS = "job_copy (job_id, disk_id, bytes, condition, recorded_by)"


def fill_shop():
    """Each of JOBS jobs is on two neighbouring disks, and WIPES more have no copy yet."""
    sql(f"""
        insert into account (name, role) values ('ann', 'customer');
        insert into disk (label, shelf, capacity_bytes)
          select 'D-' || n, 'A', 1e15 from generate_series(1, {DISKS}) n;
        insert into job (customer_id, title, retain_until)
          select 2, 'Job', now() + interval '1 year' from generate_series(1, {JOBS + WIPES});
        analyze disk, job;
        insert into {COLUMNS} select n, 1 + (n + step) % {DISKS}, 100, 'verified', 1
          from generate_series(1, {JOBS}) n, generate_series(0, 1) step;
        analyze job_copy""")


def expect_to_withdraw_all(method, path, body):
    sql("update job_copy set condition = 'verified' where condition = 'unverified'")
    wipes = [{"action": "wipe", "disk_id": 2 * n} for n in range(1, WIPES + 1)]
    call("POST", "/confirmations", {"steps": wipes})
    with technicians_at_work(new_benches()):
        call(method, path, body)
    assert call("GET", "/wipes?state=approved")["items"] == []


def lose_one_jobs_spare(z):
    job = add_job()
    spare = call("POST", "/copies", {"job_id": job, "disk_id": z, "bytes": 100})["id"]
    call("POST", f"/copies/{spare}/check", {"condition": "verified"})
    sql(f"""
        insert into {COLUMNS}
          select {job}, 2 * n, 100, 'verified', 1 from generate_series(1, {WIPES}) n""")
    expect_to_withdraw_all("PUT", f"/jobs/{job}/keep_copies", {"keep_copies": 2})
    call("PUT", f"/jobs/{job}/keep_copies", {"keep_copies": 1})
    expect_to_withdraw_all("POST", f"/copies/{spare}/check", {"condition": "unusable"})
    call("POST", f"/jobs/{job}/erasure")


def lose_many_jobs_spares(z):
    sql(f"""
        insert into {COLUMNS} select {JOBS} + n, disk, 100, 'verified', 1
          from generate_series(1, {WIPES}) n, unnest(array[{z}, 2 * n]) disk""")
    expect_to_withdraw_all("PUT", f"/disks/{z}/retired", {"retired": True})


def main():
    fill_shop()
    z = add_disk("Z")
    lose_one_jobs_spare(z)
    lose_many_jobs_spares(z)


run_with_server(main)
