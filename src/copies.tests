import keys
import tasks
import server/scenarios { wait }
import ./helpers {
  add_copy, add_disk, add_job, add_person, approve, complete, confirm_ready, erase, finish_work,
  manager, move_step, post_copy, post_found, wipe_step, report, server_keys, with_server,
}

with scenarios
with Keys, keys.KeyChecks = server_keys()

test "the register says where a job's copies are, and which are verified" {
  with_server(() => {
    ann = add_person("ann", "customer")
    (job, other) = (add_job(ann), add_job(ann))
    (first, second) = (add_disk("D-1", 100), add_disk("D-2", 100))
    _ = add_copy(other, first, 10)
    _ = add_copy(job, first, 30)
    id = post_copy(job, second, 30).int_at("id")

    expect manager().get("/copies?job_id={job}").int_at("items.size") == 2
    expect manager().get("/copies?disk_id={second}").int_at("items.size") == 1
    expect manager().get("/copies?condition=unverified").text_at("items.0.disk_label") == "D-2"
    expect manager().get("/disks/{first}").int_at("used_bytes") == 40

    expect report(id, "verified").int_at("checked_by") == 1
    expect manager().get("/copies?condition=unverified").int_at("items.size") == 0
    expect report(id, "unverified").status() == 400 and report(99, "verified").status() == 404
  })
}

test "a disk can be filled exactly, and an unusable copy keeps its room" {
  with_server(() => {
    (job, disk) = (add_job(add_person("ann", "customer")), add_disk("D-1", 100))
    expect report(add_copy(job, disk, 60), "unusable").status() == 200
    expect post_copy(job, disk, 41).text_at("code") == "no_room"
    expect post_copy(job, disk, 40).status() == 201
    expect post_copy(job, disk, 0).status() == 400 and post_copy(job, disk, -5).status() == 400
    expect post_copy(99, disk, 1).status() == 404 and post_copy(job, 99, 1).status() == 404
  })
}

test "when three technicians fill a disk at once, only those that fit are recorded" {
  with_server(() => {
    (job, disk) = (add_job(add_person("ann", "customer")), add_disk("D-1", 100))
    statuses = tasks.map_index(3, _ => post_copy(job, disk, 40).status())
    expect statuses.sorted() == [201, 201, 409]
  })
}

test "a confirmed move stays listed once its job's erasure starts, and says so" {
  with_server(() => {
    job = add_job(add_person("ann", "customer"))
    (from, to) = (add_disk("X", 1000), add_disk("Y", 1000))
    _ = add_copy(job, from, 300)
    expect helpers.confirm(manager(), [move_step(job, from, to, 300)]).status() == 201
    expect manager().get("/copies?condition=expected").text_at("items.0.job_state") == "active"
    erase(job)
    expect manager().get("/copies?condition=expected").text_at("items.0.job_state") == "erasing"
  })
}

// ## Found copies

test "a copy that's found on a full disk is recorded, and its job's statement waits for it" {
  with_server(() => {
    ann = add_person("ann", "customer")
    (gone, kept) = (add_job(ann), add_job(ann))
    (full, empty) = (add_disk("Y", 1000), add_disk("Z", 1000))
    _ = (add_copy(gone, empty, 300), add_copy(kept, full, 900))
    erase(gone)
    finish_work(approve(empty))
    expect post_copy(gone, full, 300).text_at("code") == "no_room"

    found = post_found(gone, full, 300)
    expect found.status() == 201 and found.text_at("condition") == "unverified"
    expect manager().get("/disks/{full}").int_at("used_bytes") == 1200
    expect ann.client.get("/jobs/{gone}").text_at("state") == "erasing"
    expect ann.client.get("/jobs/{gone}/statement").text_at("code") == "not_disposed"
    expect post_copy(kept, full, 1).text_at("code") == "no_room"

    expect manager().get("/jobs/{gone}/plan").json_at("steps")
      == "[{move_step(kept, full, empty, 900)},{wipe_step(full)}]"
    for _ in 0..2 { finish_work(confirm_ready(gone)) }
    statement = ann.client.get("/jobs/{gone}/statement")
    expect statement.int_at("wiped_copies.size") == 2
    expect statement.text_at("wiped_copies.1.disk_label") == "Y"
    expect statement.int_at("wiped_copies.1.bytes") == 300
    expect post_copy(kept, full, 1000).status() == 201
  })
}

test "a copy that's found on a sealed disk withdraws its approval, unless it's larger than the disk" {
  with_server(() => {
    ann = add_person("ann", "customer")
    (gone, kept) = (add_job(ann), add_job(ann))
    (sealed, other) = (add_disk("X", 1000), add_disk("Y", 1000))
    _ = (add_copy(kept, sealed, 400), add_copy(kept, other, 400))
    erase(gone)
    wipe = approve(sealed).int_at("wipe_ids.0")
    expect post_copy(gone, sealed, 100).text_at("code") == "wipe_approved"
    expect post_found(gone, sealed, 1001).text_at("code") == "no_room"
    expect manager().get("/wipes").text_at("items.0.state") == "approved"
    expect manager().get("/copies?disk_id={sealed}").text_at("items.0.condition") == "verified"
    expect ann.client.get("/jobs/{gone}/statement").status() == 200

    expect post_found(gone, sealed, 100).status() == 201
    expect manager().get("/wipes").text_at("items.0.state") == "withdrawn"
    expect manager().get("/copies?disk_id={sealed}").text_at("items.0.condition") == "unverified"
    expect ann.client.get("/jobs/{gone}/statement").text_at("code") == "not_disposed"
    expect complete(wipe).text_at("code") == "wipe_withdrawn"
  })
}

test "a disk that's over its capacity keeps its confirmed move, and takes no other" {
  with_server(() => {
    ann = add_person("ann", "customer")
    (job, other) = (add_job(ann), add_job(ann))
    (from, to) = (add_disk("X", 1000), add_disk("Y", 1000))
    _ = (add_copy(job, from, 900), add_copy(other, from, 1))
    moved = helpers.confirm(manager(), [move_step(job, from, to, 900)])
    for _ in 0..2 { expect post_found(job, to, 1000).status() == 201 }
    expect helpers.confirm(manager(), [move_step(other, from, to, 1)]).text_at("code") == "no_room"
    finish_work(moved)
    expect manager().get("/disks/{to}").int_at("used_bytes") == 2900
  })
}

test "a copy that's found just as its disk's wipe is reported done leaves no statement" {
  finder = each(0, 1)
  with_server(() => {
    (job, disk) = (add_job(add_person("ann", "customer")), add_disk("X", 1000))
    _ = add_copy(job, disk, 900)
    erase(job)
    wipe = approve(disk).int_at("wipe_ids.0")
    statuses = tasks.map_index(2, i => {
      (if i == finder { post_found(job, disk, 300) } else { complete(wipe) }).status()
    })

    expect statuses[finder] == 201 and statuses[1 - finder] is 200 | 409
    expect manager().get("/jobs/{job}/statement").text_at("code") == "not_disposed"
    finish_work(approve(disk))
    expect manager().get("/jobs/{job}/statement").int_at("wiped_copies.size") == 2
  })
}

test "a move that's confirmed just as a copy is found on its target comes first, or is refused" {
  (finder, head_start) = (each(0, 1), each(0ms, 1ms, 50ms))
  with_server(() => {
    ann = add_person("ann", "customer")
    (job, other) = (add_job(ann), add_job(ann))
    (from, to) = (add_disk("X", 1000), add_disk("Y", 1000))
    _ = add_copy(job, from, 900)
    replies = tasks.map_index(2, i => {
      if i == 1 { wait(head_start) }
      if i == finder { return post_found(other, to, 300) }
      helpers.confirm(manager(), [move_step(job, from, to, 900)])
    })

    (found, moved) = (replies[finder], replies[1 - finder])
    expect found.status() == 201
    if moved.status() == 201 {
      expect moved.int_at("copy_ids.0") < found.int_at("id")
    } else {
      expect moved.text_at("code") == "no_room"
    }
  })
}
