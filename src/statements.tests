import keys
import tasks
import server/scenarios { Reply, becomes_true, move_clock }
import ./helpers {
  add_copy, add_disk, add_job, add_person, approve, complete, confirm_ready, erase, finish_work,
  manager, post_copy, post_job, report, server_keys, with_server,
}

with scenarios
with Keys, keys.KeyChecks = server_keys()

fn statement(job: Int) -> Reply { manager().get("/jobs/{job}/statement") }

test "a statement waits for the last disk, and only its customer gets it" {
  with_server(() => {
    (ann, bo) = (add_person("ann", "customer"), add_person("bo", "customer"))
    (job, first, second) = (add_job(ann), add_disk("D-1", 100), add_disk("D-2", 100))
    _ = add_copy(job, first, 30)
    _ = report(add_copy(job, second, 20), "unusable")
    erase(job)
    finish_work(approve(first))
    last = approve(second)
    expect statement(job).text_at("code") == "not_disposed"

    finish_work(last)
    given = ann.client.get("/jobs/{job}/statement")
    expect given.text_at("job.state") == "disposed" and given.int_at("wiped_copies.size") == 2
    expect given.text_at("wiped_copies.1.disk_label") == "D-2"
    expect given.text_at("wiped_copies.1.wiped_at") == given.text_at("job.disposed_at")
    expect bo.client.get("/jobs/{job}/statement").status() == 404
  })
}

test "a disk that a job was moved off, or only began to be moved to, has to be wiped too" {
  with_server(() => {
    job = add_job(add_person("ann", "customer"))
    disks = [add_disk("D-1", 100), add_disk("D-2", 100), add_disk("D-3", 100)]
    _ = add_copy(job, disks[0], 30)
    finish_work(helpers.confirm(manager(), [helpers.move_step(job, disks[0], disks[1], 30)]))
    begun = helpers.confirm(manager(), [helpers.move_step(job, disks[1], disks[2], 30)])
    erase(job)
    finish_work(confirm_ready(job))
    expect statement(job).status() == 409

    _ = report(begun.int_at("copy_ids.0"), "unusable")
    finish_work(confirm_ready(job))
    expect statement(job).int_at("wiped_copies.size") == 3
  })
}

test "one wipe disposes of every job that it finishes, and of no active one" {
  with_server(() => {
    ann = add_person("ann", "customer")
    (jobs, disk) = ([add_job(ann), add_job(ann), add_job(ann)], add_disk("D-1", 100))
    for job in jobs { _ = report(add_copy(job, disk, 30), "unusable") }
    for job in jobs[..2] { erase(job) }
    finish_work(approve(disk))
    expect jobs.map(job => statement(job).status()) == [200, 200, 409]
  })
}

test "a job with no copies is disposed of as soon as its erasure starts" {
  with_server(() => {
    ann = add_person("ann", "customer")
    expect ann.client.post("/jobs/{add_job(ann)}/erasure", "").text_at("state") == "disposed"
    expiring = post_job(ann.id, retain_until: "2027-03-01T09:02:00Z").int_at("id")
    expect becomes_true(4m, () => statement(expiring).status() == 200)
  })
}

test "a copy that turns up late withdraws the statement until it's wiped" {
  with_server(() => {
    (job, disk) = (add_job(add_person("ann", "customer")), add_disk("D-1", 100))
    _ = add_copy(job, disk, 30)
    erase(job)
    finish_work(confirm_ready(job))
    expect statement(job).status() == 200

    _ = post_copy(job, disk, 5)
    expect statement(job).status() == 409
    finish_work(confirm_ready(job))
    expect statement(job).int_at("wiped_copies.size") == 2
  })
}

test "a wipe counts even if the clock has been set back since its copy was recorded" {
  with_server(() => {
    job = add_job(add_person("ann", "customer"))
    _ = add_copy(job, add_disk("D-1", 100), 30)
    erase(job)
    move_clock(-1h)
    finish_work(confirm_ready(job))
    given = statement(job)
    expect given.text_at("wiped_copies.0.wiped_at") < given.text_at("wiped_copies.0.recorded_at")
  })
}

test "when the last two wipes finish at once, the statement is still issued" {
  with_server(() => {
    job = add_job(add_person("ann", "customer"))
    for label in ["D-1", "D-2"] { _ = add_copy(job, add_disk(label, 100), 30) }
    erase(job)
    approved = confirm_ready(job)
    expect tasks.map_index(2, i => complete(approved.int_at("wipe_ids.{i}")).status()) == [200, 200]
    expect statement(job).status() == 200
  })
}

test "a copy that's recorded just as the last wipe finishes leaves no statement" {
  with_server(() => {
    (job, other_disk) = (add_job(add_person("ann", "customer")), add_disk("D-2", 100))
    _ = add_copy(job, add_disk("D-1", 100), 30)
    erase(job)
    wipe = confirm_ready(job).int_at("wipe_ids.0")
    statuses = tasks.map_index(2, i => {
      (if i == 0 { complete(wipe) } else { post_copy(job, other_disk, 5) }).status()
    })

    expect statuses == [200, 201]
    expect manager().get("/jobs/{job}").text_at("state") == "erasing"
  })
}
