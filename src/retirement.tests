// A disk that has died is retired, which touches its copies, other disks' wipes, plans and repairs.
import keys
import tasks
import server/scenarios { Reply, wait }
import server/test_db
import ./helpers {
  add_copy, add_disk, add_job, add_job_keeping, add_person, approve, check_step, complete, erase,
  finish_work, listed, manager, move_step, post_copy, post_found, put_retired, report, server_keys,
  wipe_step, with_server,
}

with scenarios
with Keys, keys.KeyChecks = server_keys()

fn retire(disk: Int) {
  expect put_retired(manager(), disk, true).json_at("retired") == "true"
}

fn is_refused_as_retired(reply: Reply) -> Bool {
  reply.status() == 409 and reply.text_at("code") == "disk_retired"
}

test "retiring a disk writes off its copy, and the job is repaired elsewhere if there's room" {
  with_server(() => {
    (b, meg) = (add_job_keeping(add_person("ann", "customer"), 2), add_person("meg", "manager"))
    (x, y) = (add_disk("X", 1000), add_disk("Y", 1000))
    _ = (add_copy(b, x, 300), add_copy(b, y, 300))
    reply = put_retired(meg.client, x, true)
    expect reply.json_at("retired") == "true" and reply.int_at("used_bytes") == 300
    expect listed("/copies", "condition") == ["unusable", "verified"]
    expect listed("/copies", "checked_by") == ["{meg.id}", "1"]
    expect manager().get("/shortfalls").json_at("items")
      == `[{"job_id":1,"keep_copies":2,"safe_copies":1}]`
    expect manager().get("/jobs/{b}/repair").body == `{"steps":[],"ready":[],"missing":1}`

    z = add_disk("Z", 1000)
    repair = manager().get("/jobs/{b}/repair")
    expect repair.json_at("steps") == "[{move_step(b, y, z, 300)}]"
      and repair.int_at("missing") == 0
  })
}

test "only a manager retires a disk, which stays listed and keeps its label" {
  with_server(() => {
    recorded = helpers.post_disk("X", 1000)
    x = recorded.int_at("id")
    expect recorded.json_at("retired") == "false"
    for role in ["technician", "customer"] {
      expect put_retired(add_person(role, role).client, x, true).status() == 403
    }

    for body in [
      `{"retired":"yes"}`,
      `{}`,
      `{"retired":null}`,
      `{"retired":1}`,
      `{"retired":"true"}`,
    ] {
      expect manager().put("/disks/{x}/retired", body).status() == 400
    }

    for value in [true, false] { expect put_retired(manager(), 99, value).status() == 404 }
    for _ in 0..2 { expect put_retired(manager(), x, true).status() == 200 }
    expect manager().get("/disks").json_at("items.0.retired") == "true"
    expect helpers.post_disk("X", 1000).text_at("code") == "label_taken"
  })
}

test "only usable copies are written off, and sending the same value again changes nothing" {
  with_server(() => {
    (b, meg) = (add_job(add_person("ann", "customer")), add_person("meg", "manager"))
    x = add_disk("X", 1000)
    _ = (add_copy(b, x, 100), post_copy(b, x, 100), report(add_copy(b, x, 100), "unusable"))
    expect put_retired(meg.client, x, false).status() == 200
    expect listed("/copies", "condition") == ["verified", "unverified", "unusable"]

    _ = put_retired(meg.client, x, true)
    expect listed("/copies", "condition") == ["unusable", "unusable", "unusable"]
    expect listed("/copies", "checked_by") == ["{meg.id}", "{meg.id}", "1"]
    written_off = manager().get("/copies").body
    retire(x)
    expect manager().get("/copies").body == written_off
  })
}

test "a retired disk takes no new copy and no move" {
  with_server(() => {
    b = add_job(add_person("ann", "customer"))
    (x, y, z) = (add_disk("X", 1000), add_disk("Y", 1000), add_disk("Z", 1000))
    _ = add_copy(b, y, 400)
    retire(x)
    expect is_refused_as_retired(post_copy(b, x, 400))
    refused = helpers.confirm(manager(), [move_step(b, y, z, 400), move_step(b, y, x, 400)])
    expect is_refused_as_retired(refused) and refused.contains("step 2.")
    expect listed("/copies", "disk_id") == ["{y}"]
  })
}

test "a plan goes round a retired disk, or is stuck" {
  with_server(() => {
    ann = add_person("ann", "customer")
    (a, b, x) = (add_job(ann), add_job(ann), add_disk("X", 1000))
    _ = (add_copy(a, x, 100), add_copy(b, x, 400))
    erase(a)
    retire(add_disk("Y", 500))
    expect manager().get("/jobs/{a}/plan").body == `{"steps":[],"ready":[],"stuck_disk_ids":[1]}`

    z = add_disk("Z", 1000)
    expect manager().get("/jobs/{a}/plan").json_at("steps")
      == "[{move_step(b, x, z, 400)},{wipe_step(x)}]"
  })
}

test "a move to a disk that's then retired is written off, and can't be verified" {
  with_server(() => {
    b = add_job(add_person("ann", "customer"))
    (x, y) = (add_disk("X", 1000), add_disk("Y", 1000))
    _ = add_copy(b, x, 400)
    moved = helpers.confirm(manager(), [move_step(b, x, y, 400)]).int_at("copy_ids.0")
    retire(y)
    expect is_refused_as_retired(report(moved, "verified"))
    expect listed("/copies?disk_id={y}", "condition") == ["unusable"]
    expect listed("/copies?condition=expected", "id") == []
      and listed("/shortfalls", "job_id") == []
    expect report(moved, "unusable").status() == 200
  })
}

test "a move from a disk that's then retired is still expected, and its job's repair checks it" {
  with_server(() => {
    b = add_job(add_person("ann", "customer"))
    (x, y) = (add_disk("X", 1000), add_disk("Y", 1000))
    _ = (add_copy(b, x, 400), helpers.confirm(manager(), [move_step(b, x, y, 400)]))
    retire(x)
    expect listed("/copies?disk_id={x}", "condition") == ["unusable"]
    expect listed("/copies?disk_id={y}", "condition") == ["expected"]
    expect manager().get("/shortfalls").json_at("items")
      == `[{"job_id":1,"keep_copies":1,"safe_copies":0}]`
    expect manager().get("/jobs/{b}/repair").body
      == "\{\"steps\":[{check_step(b, y)}],\"ready\":[],\"missing\":0}"
  })
}

test "a disk that's put back in service counts once its copy has been checked again" {
  with_server(() => {
    b = add_job_keeping(add_person("ann", "customer"), 2)
    (x, y) = (add_disk("X", 1000), add_disk("Y", 1000))
    (on_x, _) = (add_copy(b, x, 300), add_copy(b, y, 300))
    retire(x)
    expect put_retired(manager(), x, false).json_at("retired") == "false"
    expect listed("/copies?disk_id={x}", "condition") == ["unverified"]
    expect listed("/shortfalls", "job_id") == ["{b}"]
    expect report(on_x, "verified").status() == 200 and listed("/shortfalls", "job_id") == []
  })
}

test "neither a wipe nor a new shelf puts a disk back in service" {
  with_server(() => {
    (b, x) = (add_job(add_person("ann", "customer")), add_disk("X", 1000))
    retire(x)
    finish_work(approve(x))
    expect manager().put("/disks/{x}/shelf", `{"shelf":"bin"}`).status() == 200
    expect manager().get("/disks/{x}").json_at("retired") == "true"
    expect is_refused_as_retired(post_copy(b, x, 100))
  })
}

test "retiring a disk withdraws each approval that relied on it, whichever job's, and no other" {
  with_server(() => {
    (ann, meg) = (add_person("ann", "customer"), add_person("meg", "manager"))
    jobs = [add_job(ann), add_job_keeping(ann, 2), add_job(ann), add_job(ann)]
    (dead, other) = (add_disk("X", 1000), add_disk("Y", 1000))
    sealed = jobs.map(job => add_disk("D-{job}", 1000))
    for at, job in jobs {
      _ = (add_copy(job, dead, 100), add_copy(job, sealed[at], 100))
    }

    for job in jobs[1..3] { _ = add_copy(job, other, 100) }
    erase(jobs[3])
    expect helpers.confirm(manager(), sealed.map(wipe_step)).status() == 201

    expect put_retired(meg.client, dead, true).status() == 200
    expect listed("/wipes", "state") == ["withdrawn", "withdrawn", "approved", "approved"]
    expect listed("/wipes?state=withdrawn", "closed_by") == ["{meg.id}", "{meg.id}"]
    expect listed("/copies?disk_id={sealed[0]}", "condition") == ["unverified"]
  })
}

test "a job on a retired disk has no statement until that's wiped, by an approval that still stands" {
  with_server(() => {
    (a, x) = (add_job(add_person("ann", "customer")), add_disk("X", 1000))
    _ = add_copy(a, x, 100)
    erase(a)
    wipe = approve(x).int_at("wipe_ids.0")
    retire(x)
    expect manager().get("/jobs/{a}/statement").text_at("code") == "not_disposed"
    expect complete(wipe).status() == 200 and manager().get("/jobs/{a}/statement").status() == 200
  })
}

test "a copy that's found on a retired disk is unusable, and holds up its job's statement" {
  with_server(() => {
    (a, x) = (add_job(add_person("ann", "customer")), add_disk("X", 1000))
    erase(a)
    retire(x)
    wipe = approve(x).int_at("wipe_ids.0")
    found = post_found(a, x, 100)
    expect found.status() == 201 and found.text_at("condition") == "unusable"
    expect complete(wipe).text_at("code") == "wipe_withdrawn"
    expect manager().get("/jobs/{a}/statement").text_at("code") == "not_disposed"

    finish_work(helpers.confirm_ready(a))
    expect manager().get("/jobs/{a}/statement").text_at("wiped_copies.0.disk_label") == "X"
  })
}

test "an active job doesn't count on a copy that's found on a retired disk, however large" {
  with_server(() => {
    b = add_job(add_person("ann", "customer"))
    (x, y) = (add_disk("X", 1000), add_disk("Y", 1000))
    _ = add_copy(b, y, 400)
    retire(x)
    expect is_refused_as_retired(report(post_found(b, x, 900).int_at("id"), "verified"))
    expect manager().get("/jobs/{b}/repair").body == `{"steps":[],"ready":[],"missing":0}`
    expect approve(y).text_at("code") == "last_copy"
  })
}

// ## Putting a disk back in service

fn put_back(disk: Int) {
  expect put_retired(manager(), disk, false).json_at("retired") == "false"
}

test "a disk that's put back in service protects a job's only copy again" {
  with_server(() => {
    ann = add_person("ann", "customer")
    (a, b, x, y) = (add_job(ann), add_job(ann), add_disk("X", 1000), add_disk("Y", 1000))
    _ = (add_copy(a, x, 100), add_copy(b, x, 400))
    erase(a)
    retire(x)
    put_back(x)
    expect approve(x).text_at("code") == "last_copy" and approve(x).contains("job {b} ")
    expect listed("/copies", "condition") == ["unverified", "unverified"]
    expect not manager().get("/copies").contains("checked_")

    check = check_step(b, x)
    plan = manager().get("/jobs/{a}/plan")
    expect plan.json_at("steps") == "[{check},{move_step(b, x, y, 400)},{wipe_step(x)}]"
    expect plan.json_at("ready") == "[]" and listed("/shortfalls", "job_id") == ["{b}"]
    repair = manager().get("/jobs/{b}/repair")
    expect repair.json_at("steps") == "[{check}]" and repair.int_at("missing") == 0
  })
}

test "moves and found copies come back with their disk, but not those reported unusable" {
  with_server(() => {
    ann = add_person("ann", "customer")
    (b, c, d, e, f) = (add_job(ann), add_job(ann), add_job(ann), add_job(ann), add_job(ann))
    (x, y) = (add_disk("X", 1000), add_disk("Y", 1000))
    (on_b, on_c, on_d) = (add_copy(b, x, 100), add_copy(c, x, 100), add_copy(d, x, 100))
    _ = (add_copy(e, y, 100), helpers.confirm(manager(), [move_step(e, y, x, 100)]))
    _ = report(on_c, "unusable")
    retire(x)
    _ = (report(on_d, "unusable"), post_found(f, x, 100))
    retire(x)
    put_back(x)
    expect listed("/copies?disk_id={x}", "condition")
      == ["unverified", "unusable", "unusable", "unverified", "unverified"]

    _ = report(on_b, "verified")
    restored = manager().get("/copies").body
    put_back(x)
    expect manager().get("/copies").body == restored
  })
}

test "an approval outlasts its disk's return if it has its spares, and relies on them again" {
  with_server(() => {
    b = add_job(add_person("ann", "customer"))
    (x, y) = (add_disk("X", 1000), add_disk("Y", 1000))
    _ = (add_copy(b, x, 400), add_copy(b, y, 400), approve(x))
    retire(x)
    put_back(x)
    expect listed("/wipes", "state") == ["approved"]
    retire(y)
    expect listed("/wipes", "state") == ["withdrawn"]
  })
}

test "putting a disk back withdraws its approval if that has too few spares" {
  with_server(() => {
    (b, meg) = (add_job(add_person("ann", "customer")), add_person("meg", "manager"))
    x = add_disk("X", 1000)
    _ = add_copy(b, x, 400)
    retire(x)
    expect approve(x).status() == 201 and put_retired(meg.client, x, false).status() == 200
    expect listed("/wipes?state=withdrawn", "closed_by") == ["{meg.id}"]
  })
}

// ## Races and crashes

type Rival = record | verify | move | wipe_the_other

test "whatever is done just as a disk is retired, no job is left counting on that disk" {
  (rival, retirer, head_start) = (each(Rival.all), each(0, 1), each(0ms, 1ms))
  with_server(() => {
    ann = add_person("ann", "customer")
    (b, c) = (add_job(ann), add_job(ann))
    (x, y) = (add_disk("X", 1000), add_disk("Y", 1000))
    (on_x, _) = (add_copy(b, x, 100), add_copy(b, y, 100))
    z = add_disk("Z", 1000)
    _ = add_copy(c, z, 100)
    replies = tasks.map_index(2, i => {
      if i == 1 { wait(head_start) }
      if i == retirer { return put_retired(manager(), x, true) }
      match rival {
        :record => post_copy(c, x, 100)
        :verify => report(on_x, "verified")
        :move => helpers.confirm(manager(), [move_step(c, z, x, 100)])
        :wipe_the_other => approve(y)
      }
    })

    expect replies[retirer].status() == 200
    other = replies[1 - retirer]
    if other.status() is not 200 | 201 {
      expect other.text_at("code")
        == if rival == :wipe_the_other { "last_copy" } else { "disk_retired" }
    }

    expect listed("/copies?disk_id={x}", "condition").all(condition => condition == "unusable")
    expect listed("/wipes?state=approved", "id") == []
  })
}

test "a wipe that's approved just as its disk is put back doesn't stay approved" {
  (approver, head_start) = (each(0, 1), each(0ms, 1ms))
  with_server(() => {
    (b, x) = (add_job(add_person("ann", "customer")), add_disk("X", 1000))
    _ = add_copy(b, x, 100)
    retire(x)
    _ = tasks.map_index(2, i => {
      if i == 1 { wait(head_start) }
      if i == approver { _ = approve(x) } else { put_back(x) }
    })

    expect listed("/wipes?state=approved", "id") == []
  })
}

test "whatever fails, a retirement, its write-off and its withdrawals are saved together" {
  set_time_limit(5m)
  with_server(() => {
    b = add_job(add_person("ann", "customer"))
    (x, y) = (add_disk("X", 1000), add_disk("Y", 1000))
    _ = (add_copy(b, x, 100), add_copy(b, y, 100), approve(y))
    _ = simulate(() => put_retired(manager(), x, true))

    saved = test_db.rows("""
      select concat_ws(' ', retired::text, condition, state) from disk, job_copy, wipe
      where disk.id = {x} and job_copy.disk_id = {x}
      """)
    expect saved[0][0] is some("true unusable withdrawn" | "false verified approved")
    retire(x)
    expect listed("/wipes", "state") == ["withdrawn"]
  })
}
