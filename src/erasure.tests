import keys
import server/scenarios { becomes_true, day, kill, start, wait }
import ./helpers {
  add_copy, add_disk, add_job, add_person, confirm_ready, finish_work, erase, manager, move_step,
  post_job, server_keys, wipe_step, with_server,
}

with scenarios
with Keys, keys.KeyChecks = server_keys()

fn reason_of(job: Int) -> Text { manager().get("/jobs/{job}").text_at("erasure_reason") }

fn is_active(job: Int) -> Bool { manager().get("/jobs/{job}").text_at("state") == "active" }

test "a customer has their own job erased, and nobody else's" {
  with_server(() => {
    (ann, bo) = (add_person("ann", "customer"), add_person("bo", "customer"))
    (job, other) = (add_job(ann), add_job(ann))
    expect bo.client.post("/jobs/{job}/erasure", "").status() == 404 and is_active(job)

    first = ann.client.post("/jobs/{job}/erasure", "")
    expect first.text_at("erasure_reason") == "requested"
    expect not is_active(job) and is_active(other)
    expect manager().get("/jobs?state=active").int_at("items.0.id") == other

    wait(10s)
    expect ann.client.post("/jobs/{job}/erasure", "").body == first.body
  })
}

test "only its customer or a manager starts a job's erasure, and it names the first who asked" {
  with_server(() => {
    (ann, tom) = (add_person("ann", "customer"), add_person("tom", "technician"))
    (job, disk, meg) = (add_job(ann), add_disk("X", 1000), add_person("meg", "manager"))
    _ = add_copy(job, disk, 300)
    path = "/jobs/{job}/erasure"
    expect tom.client.post(path, "").status() == 403 and is_active(job)
    expect not manager().get("/jobs/{job}").contains("erasure_started_by")

    expect ann.client.post(path, "").int_at("erasure_started_by") == ann.id
    expect meg.client.post(path, "").int_at("erasure_started_by") == ann.id
    expect tom.client.post(path, "").status() == 403
    expect tom.client.post("/jobs/99/erasure", "").status() == 403
    expect meg.client.post("/jobs/{add_job(ann)}/erasure", "").int_at("erasure_started_by")
      == meg.id

    // An erasure that goes on after a copy is found is still the same one.
    finish_work(confirm_ready(job))
    expect helpers.post_found(job, disk, 1).text_at("job_state") == "erasing"
    expect meg.client.post(path, "").int_at("erasure_started_by") == ann.id
  })
}

test "an erasure starts when the retention period ends, and no sooner" {
  with_server(() => {
    ann = add_person("ann", "customer")
    job = post_job(ann.id, retain_until: "2027-03-01T09:10:00Z").int_at("id")
    wait(8m)
    expect is_active(job)
    expect becomes_true(4m, () => not is_active(job))
    expect reason_of(job) == "retention_ended"
    erase(job)
    expect not manager().get("/jobs/{job}").contains("erasure_started_by")
  })
}

test "a period that ends while the server is off is noticed, unless it was extended" {
  with_server(() => {
    ann = add_person("ann", "customer")
    ids = [0, 1, 2].map(_ => post_job(ann.id, retain_until: "2027-03-05T00:00:00Z").int_at("id"))
    (ended, extended, requested) = (ids[0], ids[1], ids[2])
    later = `{"retain_until":"2028-01-01T00:00:00Z"}`
    expect manager().put("/jobs/{extended}/retention", later).status() == 200
    erase(requested)

    kill()
    wait(day * 10)
    start([])
    expect becomes_true(2m, () => not is_active(ended))
    expect is_active(extended) and reason_of(requested) == "requested"
    expect manager().put("/jobs/{ended}/retention", later).text_at("code") == "job_not_active"
  })
}

test "a plan follows the work, even when a move fails" {
  with_server(() => {
    ann = add_person("ann", "customer")
    (gone, kept, from) = (add_job(ann), add_job(ann), add_disk("D-1", 100))
    _ = (add_copy(gone, from, 30), add_copy(kept, from, 60))
    path = "/jobs/{gone}/plan"
    expect manager().get(path).text_at("code") == "job_active"
    erase(gone)
    expect ann.client.get(path).status() == 403
    expect manager().get(path).body == `{"steps":[],"ready":[],"stuck_disk_ids":[1]}`

    (tight, roomy) = (add_disk("D-2", 60), add_disk("D-3", 500))
    move = move_step(kept, from, tight, 60)
    expect manager().get(path).json_at("steps") == "[{move},{wipe_step(from)}]"
    expect manager().get(path).json_at("ready") == "[{move}]"

    failed = confirm_ready(gone).int_at("copy_ids.0")
    expect manager().get(path).text_at("steps.0.action") == "check"
    expect manager().get(path).int_at("ready.size") == 0
    _ = helpers.report(failed, "unusable")
    expect manager().get(path).int_at("ready.0.to_disk_id") == roomy

    finish_work(confirm_ready(gone))
    approval = confirm_ready(gone)
    expect manager().get(path).text_at("steps.0.action") == "finish_wipe"
    finish_work(approval)
    expect manager().get(path).body == `{"steps":[],"ready":[],"stuck_disk_ids":[]}`
  })
}

test "an erasure leaves another job both of its copies" {
  with_server(() => {
    ann = add_person("ann", "customer")
    (a, b) = (add_job(ann), helpers.add_job_keeping(ann, 2))
    (x, y) = (add_disk("X", 1000), add_disk("Y", 1000))
    for disk in [x, y] { _ = (add_copy(a, disk, 100), add_copy(b, disk, 400)) }
    erase(a)
    expect manager().get("/jobs/{a}/plan").body == `{"steps":[],"ready":[],"stuck_disk_ids":[1,2]}`

    z = add_disk("Z", 1000)
    steps = [move_step(b, x, z, 400), wipe_step(x), move_step(b, y, x, 400), wipe_step(y)]
    plan = manager().get("/jobs/{a}/plan")
    expect plan.json_at("steps") == "[{steps.join(",")}]" and plan.json_at("stuck_disk_ids") == "[]"

    for _ in steps { finish_work(confirm_ready(a)) }
    expect ann.client.get("/jobs/{a}/statement").status() == 200
    expect manager().get("/copies?job_id={b}&condition=verified").int_at("items.size") == 2
    expect manager().get("/shortfalls").int_at("items.size") == 0
  })
}

test "a plan tops up a job that was already short before it wipes its disk" {
  with_server(() => {
    ann = add_person("ann", "customer")
    (a, b) = (add_job(ann), helpers.add_job_keeping(ann, 2))
    (x, y) = (add_disk("X", 1000), add_disk("Y", 1000))
    _ = (add_copy(a, x, 100), add_copy(b, x, 400))
    erase(a)
    expect manager().get("/jobs/{a}/plan").json_at("stuck_disk_ids") == "[{x}]"

    moves = [y, add_disk("Z", 1000)].map(to => move_step(b, x, to, 400)).join(",")
    plan = manager().get("/jobs/{a}/plan")
    expect plan.json_at("steps") == "[{moves},{wipe_step(x)}]"
    expect plan.json_at("ready") == "[{moves}]"
  })
}

test "a plan can need more empty disks than any job keeps, if several jobs are short" {
  with_server(() => {
    ann = add_person("ann", "customer")
    (a, b, c) = (add_job(ann), helpers.add_job_keeping(ann, 2), helpers.add_job_keeping(ann, 2))
    (x, y) = (add_disk("X", 1000), add_disk("Y", 1000))
    _ = (add_copy(a, x, 100), add_copy(b, x, 600), add_copy(a, y, 100), add_copy(c, y, 600))
    erase(a)
    for at, stuck in ["[{x},{y}]", "[{y}]", "[]"] {
      _ = add_disk("Empty {at}", 1000)
      expect manager().get("/jobs/{a}/plan").json_at("stuck_disk_ids") == stuck
    }
  })
}

test "lowering a job's number frees a plan that was stuck for want of a disk" {
  with_server(() => {
    ann = add_person("ann", "customer")
    (a, b) = (add_job(ann), helpers.add_job_keeping(ann, 2))
    (x, y) = (add_disk("X", 1000), add_disk("Y", 1000))
    for disk in [x, y] { _ = (add_copy(a, disk, 100), add_copy(b, disk, 400)) }
    erase(a)
    _ = helpers.put_keep_copies(manager(), b, 1)

    plan = manager().get("/jobs/{a}/plan")
    expect plan.json_at("steps") == "[{wipe_step(x)},{move_step(b, y, x, 400)},{wipe_step(y)}]"
    expect plan.json_at("stuck_disk_ids") == "[]"
  })
}

test "following a plan in a tight shop doesn't leave it stuck" {
  with_server(() => {
    ann = add_person("ann", "customer")
    (a, b) = (add_job(ann), add_job(ann))
    (c, d) = (helpers.add_job_keeping(ann, 2), helpers.add_job_keeping(ann, 2))
    (w, x, y, z) = (add_disk("W", 490), add_disk("X", 150), add_disk("Y", 210), add_disk("Z", 390))
    _ = (add_copy(a, w, 60), add_copy(b, w, 310), add_copy(a, x, 40))
    _ = (add_copy(a, y, 10), add_copy(c, y, 80))
    _ = (add_copy(a, z, 170), add_copy(c, z, 80), add_copy(d, z, 110))
    erase(a)
    expect manager().get("/jobs/{a}/plan").int_at("steps.size") == 11
    for _ in 0..11 {
      expect manager().get("/jobs/{a}/plan").json_at("stuck_disk_ids") == "[]"
      finish_work(confirm_ready(a))
    }

    expect ann.client.get("/jobs/{a}/statement").status() == 200
  })
}

type Since = nothing | erasure | failed_check | sealed_target | move_elsewhere

test "a plan goes on with the disk that a move was from, if that move still serves its erasure" {
  since = each(Since.all)
  with_server(() => {
    ann = add_person("ann", "customer")
    (a, b, c) = (add_job(ann), add_job(ann), add_job(ann))
    (x, y, z) = (add_disk("X", 1000), add_disk("Y", 1000), add_disk("Z", 1000))
    other = add_disk("W", 1000)
    _ = (add_copy(a, x, 100), add_copy(a, y, 100), add_copy(b, y, 400), add_copy(c, other, 100))
    if since != :erasure { erase(a) }
    moved = helpers.confirm(manager(), [move_step(b, y, z, 400)])
    finish_work(moved)
    wait(1s)
    match since {
      :nothing => {}
      :erasure => erase(a)
      :failed_check => expect helpers.report(moved.int_at("copy_ids.0"), "unusable").status() == 200
      :sealed_target => expect helpers.approve(z).status() == 201
      :move_elsewhere => finish_work(helpers.confirm(manager(), [move_step(c, other, z, 100)]))
    }

    expect manager().get("/jobs/{a}/plan").json_at("steps.0")
      == wipe_step(if since is :nothing | :move_elsewhere { y } else { x })
  })
}
