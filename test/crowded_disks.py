#!/usr/bin/env python3
"""Retires one of a few disks that all hold the same jobs, where spares take the longest to count."""
import sys

sys.dont_write_bytecode = True
from large_shop import MOST_MOVES, call, run_with_server, sql


def main():
    sql(f"""
        insert into account (name, role) values ('ann', 'customer');
        insert into disk (label, shelf, capacity_bytes)
          select 'D-' || n, 'A', 1e15 from generate_series(1, 4) n;
        insert into job (customer_id, title, retain_until, keep_copies)
          select 2, 'Job', now() + interval '1 year', 2 from generate_series(1, {MOST_MOVES});
        analyze disk, job;
        insert into job_copy (job_id, disk_id, bytes, condition, recorded_by)
          select job.id, disk.id, 1e9, 'verified', 1 from job, disk;
        analyze job_copy""")
    call("POST", "/confirmations", {"steps": [{"action": "wipe", "disk_id": 1}]})
    for disk, state in [(2, "approved"), (3, "withdrawn")]:
        assert call("PUT", f"/disks/{disk}/retired", {"retired": True})["retired"]
        assert call("GET", "/wipes")["items"][0]["state"] == state


run_with_server(main)
