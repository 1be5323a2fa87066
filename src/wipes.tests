import keys
import tasks
import server/scenarios
import ./helpers {
  add_copy, add_disk, add_job, add_job_keeping, add_person, approve, complete, erase, finish_work,
  manager, post_completion, post_copy, report, server_keys, put_keep_copies, wipe_step, with_server,
}

with scenarios
with Keys, keys.KeyChecks = server_keys()

test "a wipe waits until each active job has a verified copy elsewhere" {
  with_server(() => {
    ann = add_person("ann", "customer")
    (gone, kept) = (add_job(ann), add_job(ann))
    (first, second) = (add_disk("D-1", 100), add_disk("D-2", 100))
    _ = (add_copy(gone, first, 30), add_copy(kept, first, 30))
    erase(gone)
    expect approve(first).text_at("code") == "last_copy"

    spare = post_copy(kept, second, 30).int_at("id")
    expect approve(first).text_at("code") == "last_copy"
    _ = report(spare, "verified")
    expect approve(first).status() == 201
    expect approve(99).status() == 404
  })
}

test "only a manager approves a wipe, and its disk takes nothing until it's done" {
  with_server(() => {
    (job, disk) = (add_job(add_person("ann", "customer")), add_disk("D-1", 100))
    tom = add_person("tom", "technician")
    _ = add_copy(job, disk, 60)
    erase(job)
    expect helpers.confirm(tom.client, [wipe_step(disk)]).status() == 403

    id = approve(disk).int_at("wipe_ids.0")
    expect tom.client.get("/wipes?state=approved").int_at("items.0.id") == id
    expect post_copy(job, disk, 1).text_at("code") == "wipe_approved"
    expect post_completion(tom.client, id, "D-1").int_at("closed_by") == tom.id
    expect manager().get("/disks/{disk}").int_at("used_bytes") == 0

    // A second report mustn't strike out what has been put on the disk since.
    expect post_copy(job, disk, 100).status() == 201
    expect complete(id).text_at("code") == "wipe_done"
    expect manager().get("/copies").int_at("items.size") == 1
  })
}

test "of two wipes that rely on each other, only one is approved, together or at once" {
  with_server(() => {
    job = add_job(add_person("ann", "customer"))
    disks = [add_disk("D-1", 100), add_disk("D-2", 100)]
    for disk in disks { _ = add_copy(job, disk, 30) }
    expect helpers.confirm(manager(), disks.map(wipe_step)).text_at("code") == "last_copy"
    expect manager().get("/wipes").int_at("items.size") == 0

    expect tasks.map_index(2, i => approve(disks[i]).status()).sorted() == [201, 409]
  })
}

test "an approval is withdrawn when the last copy that it relied on turns out unusable" {
  with_server(() => {
    job = add_job(add_person("ann", "customer"))
    disks = [add_disk("D-1", 100), add_disk("D-2", 100), add_disk("D-3", 100)]
    copies = disks.map(disk => add_copy(job, disk, 30))
    id = approve(disks[0]).int_at("wipe_ids.0")

    expect report(copies[1], "unusable").status() == 200
    expect manager().get("/wipes").text_at("items.0.state") == "approved"
    expect report(copies[2], "unusable").status() == 200
    expect complete(id).text_at("code") == "wipe_withdrawn"
    expect approve(disks[0]).text_at("code") == "last_copy"
  })
}

test "a failed check withdraws every approval that relied on its copy, and no other" {
  with_server(() => {
    job = add_job(add_person("ann", "customer"))
    disks = [1, 2, 3, 4].map(n => add_disk("D-{n}", 100))
    copies = disks.map(disk => add_copy(job, disk, 30))
    _ = report(copies[2], "unusable")
    expect helpers.confirm(manager(), disks[..3].map(wipe_step)).status() == 201

    expect report(copies[3], "unusable").status() == 200
    listed = manager().get("/wipes")
    expect [0, 1, 2].map(at => listed.text_at("items.{at}.state"))
      == ["withdrawn", "withdrawn", "approved"]
  })
}

test "an approval is withdrawn when a copy that was given up turns out to be the last good one" {
  with_server(() => {
    (job, disk) = (add_job(add_person("ann", "customer")), add_disk("D-1", 100))
    only = add_copy(job, disk, 30)
    _ = report(only, "unusable")
    id = approve(disk).int_at("wipe_ids.0")
    expect report(only, "verified").status() == 200
    expect complete(id).text_at("code") == "wipe_withdrawn"
  })
}

test "after a withdrawal, the disk's copies don't count until they're verified again" {
  with_server(() => {
    job = add_job(add_person("ann", "customer"))
    disks = [add_disk("D-1", 100), add_disk("D-2", 100)]
    copies = disks.map(disk => add_copy(job, disk, 30))
    path = "/wipes/{approve(disks[0]).int_at("wipe_ids.0")}/withdrawal"
    expect add_person("tom", "technician").client.post(path, "").status() == 403
    expect manager().post(path, "").text_at("state") == "withdrawn"

    expect approve(disks[1]).text_at("code") == "last_copy"
    _ = report(copies[0], "verified")
    expect approve(disks[1]).status() == 201
  })
}

test "a wipe that's approved just as its spare copy fails doesn't stay approved" {
  with_server(() => {
    job = add_job(add_person("ann", "customer"))
    disks = [add_disk("D-1", 100), add_disk("D-2", 100)]
    copies = disks.map(disk => add_copy(job, disk, 30))
    statuses = tasks.map_index(2, i => {
      (if i == 0 { approve(disks[0]) } else { report(copies[1], "unusable") }).status()
    })

    expect statuses == [201, 200] or statuses == [409, 200]
    expect manager().get("/wipes?state=approved").int_at("items.size") == 0
  })
}

test "a copy that's recorded just as its disk's wipe is approved isn't lost" {
  with_server(() => {
    (job, disk) = (add_job(add_person("ann", "customer")), add_disk("D-1", 100))
    statuses = tasks.map_index(2, i => {
      (if i == 0 { approve(disk) } else { post_copy(job, disk, 30) }).status()
    })

    expect statuses.sorted() == [201, 409]
  })
}

// ## Naming the disk that was wiped

test "a report that doesn't name its wipe's disk is refused, and gives no statement" {
  with_server(() => {
    a = add_job(add_person("ann", "customer"))
    disks = [add_disk("D-1", 1000), add_disk("D-2", 1000)]
    _ = add_copy(a, disks[0], 100)
    erase(a)
    id = helpers.confirm(manager(), disks.map(wipe_step)).int_at("wipe_ids.0")
    for label in ["D-2", "D-9", ""] {
      refused = post_completion(manager(), id, label)
      expect refused.status() == 409 and refused.text_at("code") == "wrong_disk"
    }

    for body in ["", `{}`, `{"disk_label":null}`, `{"disk_label":1}`] {
      expect manager().post("/wipes/{id}/completion", body).status() == 400
    }

    expect manager().get("/wipes?state=approved").int_at("items.size") == 2
    expect manager().get("/jobs/{a}/statement").text_at("code") == "not_disposed"

    expect post_completion(manager(), id, "d-1").status() == 200
    expect manager().get("/jobs/{a}/statement").status() == 200
    expect post_completion(manager(), id, "d-1").text_at("code") == "wipe_done"
  })
}

test "a report's label is compared as a new disk's is" {
  with_server(() => {
    id = approve(add_disk("WD-7", 1000)).int_at("wipe_ids.0")
    expect post_completion(manager(), id, "WD 7").text_at("code") == "wrong_disk"
    expect post_completion(manager(), id, "WD\u{2013}7").status() == 200
  })
}

test "a wipe that's missing or closed is refused for that, whatever the report says" {
  with_server(() => {
    disk = add_disk("D-1", 1000)
    finish_work(approve(disk))
    _ = (approve(disk), manager().post("/wipes/2/withdrawal", ""))
    for body in ["", `{}`, `{"disk_label":"D-1"}`, `{"disk_label":"D-2"}`] {
      expect manager().post("/wipes/1/completion", body).text_at("code") == "wipe_done"
      expect manager().post("/wipes/2/completion", body).text_at("code") == "wipe_withdrawn"
      expect manager().post("/wipes/3/completion", body).status() == 404
    }
  })
}

// ## A spare's size

test "a copy that's even one byte smaller isn't a spare" {
  with_server(() => {
    job = add_job(add_person("ann", "customer"))
    (large, small) = (add_disk("X", 1000), add_disk("Y", 1000))
    _ = (add_copy(job, large, 900), add_copy(job, small, 899))
    expect approve(large).status() == 409 and approve(large).text_at("code") == "last_copy"
    finish_work(approve(small))

    _ = add_copy(job, small, 900)
    expect approve(large).status() == 201
  })
}

test "an approval is withdrawn when only a smaller copy is left to rely on" {
  with_server(() => {
    job = add_job(add_person("ann", "customer"))
    disks = ["X", "Y", "Z"].map(label => add_disk(label, 1000))
    (_, spare, _) =
      (add_copy(job, disks[0], 900), add_copy(job, disks[1], 900), add_copy(job, disks[2], 1))
    id = approve(disks[0]).int_at("wipe_ids.0")
    expect report(spare, "unusable").status() == 200
    expect manager().get("/wipes").text_at("items.0.state") == "withdrawn"
    expect complete(id).text_at("code") == "wipe_withdrawn"
  })
}

// ## Jobs that keep several copies

test "a wipe needs spares on as many disks as each job keeps, and its refusal names the job" {
  with_server(() => {
    ann = add_person("ann", "customer")
    (_, b, c) = (add_job(ann), add_job_keeping(ann, 2), add_job_keeping(ann, 2))
    (x, y) = (add_disk("X", 1000), add_disk("Y", 1000))
    (z, w) = (add_disk("Z", 1000), add_disk("W", 1000))
    _ = add_copy(b, x, 400)
    for (disk, bytes) in [(y, 400), (y, 400), (z, 399)] {
      _ = add_copy(b, disk, bytes)
      refused = approve(x)
      expect refused.status() == 409 and refused.text_at("code") == "too_few_copies"
      expect refused.text_at("error").starts_with("Refused at step 1. Active job {b} ")
    }

    _ = add_copy(b, z, 400)
    expect approve(x).status() == 201

    _ = add_copy(c, w, 400)
    expect approve(w).text_at("code") == "last_copy" and approve(w).contains("job {c} ")
  })
}

test "of two wipes that would leave too few copies, only one is approved, together or at once" {
  with_server(() => {
    job = add_job_keeping(add_person("ann", "customer"), 2)
    disks = ["X", "Y", "Z"].map(label => add_disk(label, 1000))
    for disk in disks { _ = add_copy(job, disk, 400) }
    refused = helpers.confirm(manager(), disks[..2].map(wipe_step))
    expect refused.text_at("code") == "too_few_copies" and refused.contains("step 2.")
    expect manager().get("/wipes").int_at("items.size") == 0

    expect tasks.map_index(2, i => approve(disks[i]).status()).sorted() == [201, 409]
  })
}

test "an approval is withdrawn when a check leaves it too few spares" {
  with_server(() => {
    (job, tom) =
      (add_job_keeping(add_person("ann", "customer"), 2), add_person("tom", "technician"))
    disks = ["X", "Y", "Z", "W"].map(label => add_disk(label, 1000))
    copies = disks.map(disk => add_copy(job, disk, 400))
    _ = (approve(disks[0]), report(copies[3], "unusable"))
    expect manager().get("/wipes").text_at("items.0.state") == "approved"

    _ = tom.client.post("/copies/{copies[1]}/check", `{"condition":"unusable"}`)
    listed = manager().get("/wipes")
    expect listed.text_at("items.0.state") == "withdrawn"
      and listed.int_at("items.0.closed_by") == tom.id
  })
}

test "raising a job's number withdraws each approval that it leaves too few spares, and no other" {
  with_server(() => {
    (job, meg) = (add_job(add_person("ann", "customer")), add_person("meg", "manager"))
    disks = ["X", "Y", "Z", "W"].map(label => add_disk(label, 1000))
    for at, bytes in [400, 400, 100, 100] { _ = add_copy(job, disks[at], bytes) }
    _ = (approve(disks[0]), approve(disks[2]))
    expect put_keep_copies(meg.client, job, 2).status() == 200

    listed = manager().get("/wipes")
    expect listed.text_at("items.0.state") == "withdrawn"
      and listed.int_at("items.0.closed_by") == meg.id
    expect listed.text_at("items.1.state") == "approved"
    expect manager().get("/copies?disk_id={disks[0]}").text_at("items.0.condition") == "unverified"
  })
}

test "a wipe that's approved just as its job's number is raised doesn't stay approved" {
  with_server(() => {
    job = add_job(add_person("ann", "customer"))
    disks = [add_disk("X", 1000), add_disk("Y", 1000)]
    for disk in disks { _ = add_copy(job, disk, 400) }
    statuses = tasks.map_index(2, i => {
      (if i == 0 { approve(disks[0]) } else { put_keep_copies(manager(), job, 2) }).status()
    })

    expect statuses == [201, 200] or statuses == [409, 200]
    expect manager().get("/wipes?state=approved").int_at("items.size") == 0
  })
}
