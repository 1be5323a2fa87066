#!/usr/bin/env python3
"""Retires, puts back and wipes disks that all hold the same jobs, while technicians work elsewhere."""
import sys

sys.dont_write_bytecode = True
from helpers import MOST_MOVES, call, new_benches, run_with_server, sql, technicians_at_work


def main():
    sql(f"""
        insert into account (name, role) values ('ann', 'customer');
        insert into disk (label, shelf, capacity_bytes)
          select 'D-' || n, 'A', 1e15 from generate_series(1, 4) n;
        insert into job (customer_id, title, retain_until, keep_copies)
          select 2, 'Job', now() + interval '1 year', 2 from generate_series(1, {MOST_MOVES});
        analyze disk, job;
        insert into job_copy (job_id, disk_id, bytes, condition, recorded_by)
          select job.id, disk.id, 1e9, 'verified', 1 from job, disk;
        analyze job_copy""")
    approval = {"steps": [{"action": "wipe", "disk_id": 1}]}
    call("POST", "/confirmations", approval)
    with technicians_at_work(new_benches()):
        for disk, state in [(2, "approved"), (3, "withdrawn")]:
            assert call("PUT", f"/disks/{disk}/retired", {"retired": True})["retired"]
            assert call("GET", "/wipes")["items"][0]["state"] == state
        assert not call("PUT", "/disks/3/retired", {"retired": False})["retired"]

    sql("update job_copy set condition = 'verified' where disk_id = 3 and condition = 'unverified'")
    [wipe] = call("POST", "/confirmations", approval)["wipe_ids"]
    with technicians_at_work(new_benches()):
        assert call("POST", f"/wipes/{wipe}/completion", {"disk_label": "D-1"})["state"] == "done"


run_with_server(main)
