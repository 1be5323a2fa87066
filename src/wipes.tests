import keys
import tasks
import server/scenarios
import ./helpers {
  add_copy, add_disk, add_job, add_person, approve, complete, erase, manager, post_copy,
  server_keys, wipe_step, with_server,
}

with scenarios
with Keys, keys.KeyChecks = server_keys()

test "a wipe waits until each active job has a verified copy elsewhere" {
  with_server(() => {
    ann = add_person("ann", "customer")
    (gone, kept) = (add_job(ann), add_job(ann))
    (first, second) = (add_disk("D-1", 100), add_disk("D-2", 100))
    _ = (add_copy(gone, first, 30), add_copy(kept, first, 30))
    erase(gone)
    expect approve(first).text_at("code") == "last_copy"

    spare = post_copy(kept, second, 30).int_at("id")
    expect approve(first).text_at("code") == "last_copy"
    _ = helpers.report(spare, "verified")
    expect approve(first).status() == 201
    expect approve(99).status() == 404
  })
}

test "only a manager approves a wipe, and its disk takes nothing until it's done" {
  with_server(() => {
    (job, disk) = (add_job(add_person("ann", "customer")), add_disk("D-1", 100))
    tom = add_person("tom", "technician")
    _ = add_copy(job, disk, 60)
    erase(job)
    expect helpers.confirm(tom.client, [wipe_step(disk)]).status() == 403

    id = approve(disk).int_at("wipe_ids.0")
    expect tom.client.get("/wipes?state=approved").int_at("items.0.id") == id
    expect post_copy(job, disk, 1).text_at("code") == "wipe_approved"
    expect tom.client.post("/wipes/{id}/completion", "").int_at("closed_by") == tom.id
    expect manager().get("/disks/{disk}").int_at("used_bytes") == 0

    // A second report mustn't strike out what has been put on the disk since.
    expect post_copy(job, disk, 100).status() == 201
    expect complete(id).text_at("code") == "wipe_done"
    expect manager().get("/copies").int_at("items.size") == 1
  })
}

test "of two wipes that rely on each other, only one is approved, together or at once" {
  with_server(() => {
    job = add_job(add_person("ann", "customer"))
    disks = [add_disk("D-1", 100), add_disk("D-2", 100)]
    for disk in disks { _ = add_copy(job, disk, 30) }
    expect helpers.confirm(manager(), disks.map(wipe_step)).text_at("code") == "last_copy"
    expect manager().get("/wipes").int_at("items.size") == 0

    expect tasks.map_index(2, i => approve(disks[i]).status()).sorted() == [201, 409]
  })
}
