#!/usr/bin/env python3
"""Erases jobs from a large shop through the built program, while technicians keep working."""
import sys

sys.dont_write_bytecode = True
from helpers import DISKS, JOBS, MOST_MOVES, add_disk, add_job, call, run_with_server, sql, technicians_at_work

CROWDED_JOB, SCATTERED_JOB, WIDESPREAD_JOB = 1, 2, JOBS + 1
SHARING_JOB = 2250  # Both of its disks come through the other erasures.
SCATTERED_DISKS = 200
SPARE_DISKS = range(300, DISKS - 10, 2)  # These can all be wiped at once.


def fill_shop():
    """Disk 1 has the only copies of 1,000 jobs. Each other job is on two disks."""
    columns = "job_copy (job_id, disk_id, bytes, condition, recorded_by)"
    sql(f"""
        insert into account (name, role) values ('ann', 'customer');
        insert into disk (label, shelf, capacity_bytes)
          select 'D-' || n, 'A', case n when 1 then 1e15 else 4e12 end
          from generate_series(1, {DISKS}) n;
        insert into job (customer_id, title, retain_until)
          select 2, 'Job', now() + interval '1 year' from generate_series(1, {JOBS} + 1);
        insert into {columns} select n, 1, 1e9 * n, 'verified', 1 from generate_series(1, 1000) n;
        insert into {columns} select n, 2 + (n + step) % ({DISKS} - 1), 1e11, 'verified', 1
          from generate_series(1001, {JOBS}) n, generate_series(0, 1) step;
        insert into {columns} select {SCATTERED_JOB}, n, 2e9, 'verified', 1
          from generate_series(2, {SCATTERED_DISKS} + 1) n;
        insert into {columns} select {WIDESPREAD_JOB}, n, 3e9, 'verified', 1
          from unnest(array{list(SPARE_DISKS)}) n;
        analyze disk, job, job_copy""")


def erase(job):
    """Follows the job's plan to its end, and returns the statement."""
    call("POST", f"/jobs/{job}/erasure")
    while (plan := call("GET", f"/jobs/{job}/plan"))["steps"]:
        assert plan["ready"] and not plan["stuck_disk_ids"], plan
        confirmed = call("POST", "/confirmations", {"steps": plan["ready"]})
        for copy in confirmed["copy_ids"]:
            call("POST", f"/copies/{copy}/check", {"condition": "verified"})
        wiped = [step["disk_id"] for step in plan["ready"] if step["action"] == "wipe"]
        for wipe, disk in zip(confirmed["wipe_ids"], wiped):
            label = call("GET", f"/disks/{disk}")["label"]
            call("POST", f"/wipes/{wipe}/completion", {"disk_label": label})
    return call("GET", f"/jobs/{job}/statement")


def confirm_hundreds_of_wipes():
    call("POST", f"/jobs/{WIDESPREAD_JOB}/erasure")
    ready = call("GET", f"/jobs/{WIDESPREAD_JOB}/plan")["ready"]
    assert len(call("POST", "/confirmations", {"steps": ready})["wipe_ids"]) == len(SPARE_DISKS)


def try_largest_confirmations():
    """Each ends with a step that's refused, so all of it is checked and none is saved."""
    targets = [add_disk(f"Vast {n}") for n in range(2)]
    moves = [
        {"action": "move", "job_id": job, "from_disk_id": 2 + job % (DISKS - 1),
         "to_disk_id": targets[job % 2], "bytes": 10**11}
        for job in range(1001, 1001 + MOST_MOVES)
    ]
    wipes = [{"action": "wipe", "disk_id": id} for id in range(2, DISKS - 10, 2)]
    for steps in [wipes, moves, moves + wipes]:
        steps = steps + [{"action": "wipe", "disk_id": 1}]
        refusal = call("POST", "/confirmations", {"steps": steps}, refusal_status=409)
        assert refusal["code"] == "last_copy", refusal


def add_crowded_disk(job):
    """It has a verified copy of the job, and of as many others as one request could move there."""
    disk = add_disk("Crowded")
    sql(f"""
        insert into job_copy (job_id, disk_id, bytes, condition, recorded_by)
          select id, {disk}, 3e9, 'verified', 1 from job
          where id = {job} or id between 1001 and 1000 + {MOST_MOVES}""")
    return disk


def withdraw_hundreds_of_wipes():
    """They all rely on one spare, which comes after hundreds of copies that are too small.

    They're withdrawn by a raised number, then by a check, and then by retiring a crowded disk.
    """
    disks = list(SPARE_DISKS[1:])  # WIDESPREAD_JOB is still active, and needs the first.
    job = add_job()
    sql(f"""
        insert into job_copy (job_id, disk_id, bytes, condition, recorded_by)
          select {job}, n + step, case step when 0 then 3e9 else 1 end, 'verified', 1
          from unnest(array{disks}) n, generate_series(0, 1) step""")
    spare = call("POST", "/copies", {"job_id": job, "disk_id": DISKS, "bytes": 3 * 10**9})["id"]
    call("POST", f"/copies/{spare}/check", {"condition": "verified"})
    wipes = [{"action": "wipe", "disk_id": id} for id in disks]
    call("POST", "/confirmations", {"steps": wipes})
    call("PUT", f"/jobs/{job}/keep_copies", {"keep_copies": 5})
    assert call("GET", "/wipes?state=approved")["items"] == []
    repair = call("GET", f"/jobs/{job}/repair")
    assert [step["action"] for step in repair["steps"]] == ["check"] * 4 and not repair["missing"]
    call("PUT", f"/jobs/{job}/keep_copies", {"keep_copies": 1})

    call("POST", "/confirmations", {"steps": wipes})
    call("POST", f"/copies/{spare}/check", {"condition": "unusable"})
    assert call("GET", "/wipes?state=approved")["items"] == []

    dying = add_crowded_disk(job)
    call("POST", "/confirmations", {"steps": wipes})
    assert call("PUT", f"/disks/{dying}/retired", {"retired": True})["retired"]
    assert call("GET", "/wipes?state=approved")["items"] == []
    assert call("GET", f"/copies?disk_id={dying}&condition=verified")["items"] == []
    call("POST", f"/copies/{spare}/check", {"condition": "verified"})


def short_jobs():
    ids, path = [], "/shortfalls"
    while path:
        page = call("GET", path)
        ids += [item["job_id"] for item in page["items"]]
        path = "next" in page and f"/shortfalls?after={page['next']}"
    return ids


def erase_among_jobs_that_keep_two():
    """The erasure leaves no job short that wasn't, and the one that's repaired stays whole."""
    sql(f"""
        with done as (
          update wipe set state = 'done', closed_by = 1, closed_at = now() where state = 'approved'
          returning id, disk_id)
        update job_copy set wipe_id = done.id from done
          where job_copy.disk_id = done.disk_id and wipe_id is null;
        update job set keep_copies = 2 where state = 'active' and id <= {JOBS};
        analyze job, job_copy, wipe""")
    short = short_jobs()
    assert len(short) > 1000 and short == sorted(short)
    repair = call("GET", f"/jobs/{short[0]}/repair")
    for copy in call("POST", "/confirmations", {"steps": repair["ready"]})["copy_ids"]:
        call("POST", f"/copies/{copy}/check", {"condition": "verified"})

    erase(SHARING_JOB)
    assert set(short_jobs()) <= set(short[1:])


def main():
    fill_shop()
    try_largest_confirmations()
    withdraw_hundreds_of_wipes()
    with technicians_at_work([(JOBS, disk, 0.2) for disk in range(DISKS - 3, DISKS + 1)]):
        confirm_hundreds_of_wipes()
        call("POST", "/copies", {"job_id": CROWDED_JOB, "disk_id": 1, "bytes": 10**15, "found": True})
        assert len(erase(CROWDED_JOB)["wiped_copies"]) == 2
        call("POST", f"/jobs/{SCATTERED_JOB}/erasure")
        plan = call("GET", f"/jobs/{SCATTERED_JOB}/plan")
        assert sum(step["action"] == "wipe" for step in plan["steps"]) == SCATTERED_DISKS
        call("POST", "/confirmations", {"steps": plan["ready"]})

    erase_among_jobs_that_keep_two()

    # Each active job still has a safe copy. The technicians' 1-byte ones mustn't pass for that.
    assert sql("""
        select count(*) from job where state = 'active' and not exists (
          select 1 from job_copy where job_id = job.id and condition = 'verified' and wipe_id is null
            and bytes > 1 and disk_id not in (select disk_id from wipe where state = 'approved'))""") == "0"


run_with_server(main)
