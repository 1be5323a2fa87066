import keys
import tasks
import server/scenarios
import ./helpers {
  add_copy, add_disk, add_job, add_person, manager, post_copy, report, server_keys, with_server,
}

with scenarios
with Keys, keys.KeyChecks = server_keys()

test "the register says where a job's copies are, and which are verified" {
  with_server(() => {
    ann = add_person("ann", "customer")
    (job, other) = (add_job(ann), add_job(ann))
    (first, second) = (add_disk("D-1", 100), add_disk("D-2", 100))
    _ = add_copy(other, first, 10)
    _ = add_copy(job, first, 30)
    id = post_copy(job, second, 30).int_at("id")

    expect manager().get("/copies?job_id={job}").int_at("items.size") == 2
    expect manager().get("/copies?disk_id={second}").int_at("items.size") == 1
    expect manager().get("/copies?condition=unverified").text_at("items.0.disk_label") == "D-2"
    expect manager().get("/disks/{first}").int_at("used_bytes") == 40

    expect report(id, "verified").int_at("checked_by") == 1
    expect manager().get("/copies?condition=unverified").int_at("items.size") == 0
    expect report(id, "unverified").status() == 400 and report(99, "verified").status() == 404
  })
}

test "a disk can be filled exactly, and an unusable copy keeps its room" {
  with_server(() => {
    (job, disk) = (add_job(add_person("ann", "customer")), add_disk("D-1", 100))
    expect report(add_copy(job, disk, 60), "unusable").status() == 200
    expect post_copy(job, disk, 41).text_at("code") == "no_room"
    expect post_copy(job, disk, 40).status() == 201
    expect post_copy(job, disk, 0).status() == 400 and post_copy(job, disk, -5).status() == 400
    expect post_copy(99, disk, 1).status() == 404 and post_copy(job, 99, 1).status() == 404
  })
}

test "when three technicians fill a disk at once, only those that fit are recorded" {
  with_server(() => {
    (job, disk) = (add_job(add_person("ann", "customer")), add_disk("D-1", 100))
    statuses = tasks.map_index(3, _ => post_copy(job, disk, 40).status())
    expect statuses.sorted() == [201, 201, 409]
  })
}
