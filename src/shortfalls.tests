import keys
import tasks
import server/scenarios
import ./helpers {
  add_copy, add_disk, add_job, add_job_keeping, add_person, approve, check_step, erase, manager,
  move_step, post_copy, put_keep_copies, report, server_keys, with_server,
}

with scenarios
with Keys, keys.KeyChecks = server_keys()

// Each short job's id, how many copies it keeps, and how many are safe.
fn shortfalls() -> List<(Int, Int, Int)> {
  page = manager().get("/shortfalls")
  List.filled_by(page.int_at("items.size"), at => {
    item = "items.{at}"
    (
      page.int_at("{item}.job_id"),
      page.int_at("{item}.keep_copies"),
      page.int_at("{item}.safe_copies"),
    )
  })
}

fn expect_repair(job: Int, steps: [Text], ready: [Text], missing: Int) {
  expect manager().get("/jobs/{job}/repair").body
    == "\{\"steps\":[{steps.join(",")}],\"ready\":[{ready.join(",")}],\"missing\":{missing}}"
}

test "a job is short once a copy that it was counting on fails" {
  with_server(() => {
    b = add_job_keeping(add_person("ann", "customer"), 2)
    disks = ["X", "Y", "Z"].map(label => add_disk(label, 1000))
    copies = disks.map(disk => add_copy(b, disk, 400))
    expect approve(disks[0]).status() == 201 and shortfalls() == []

    _ = report(copies[1], "unusable")
    expect manager().get("/wipes").text_at("items.0.state") == "withdrawn"
    expect shortfalls() == [(b, 2, 1)]
    expect_repair(b, [check_step(b, disks[0])], ready: [], missing: 0)
  })
}

test "a job with no verified copy of its full size has none that's safe" {
  with_server(() => {
    ann = add_person("ann", "customer")
    (b, c, x, y) = (add_job(ann), add_job(ann), add_disk("X", 1000), add_disk("Y", 1000))
    (large, _) = (post_copy(c, x, 900).int_at("id"), add_copy(c, y, 1))
    expect shortfalls() == [(b, 1, 0), (c, 1, 0)]
    expect_repair(b, [], ready: [], missing: 1)
    expect_repair(c, [check_step(c, x)], ready: [], missing: 0)
    for job in [b, c] { expect ann.client.get("/jobs/{job}/repair").status() == 403 }

    _ = report(large, "unusable")
    expect shortfalls() == [(b, 1, 0)]
  })
}

test "a disk counts once, and a job that's being erased isn't short" {
  with_server(() => {
    (b, x) = (add_job(add_person("ann", "customer")), add_disk("X", 1000))
    _ = (add_copy(b, x, 400), add_copy(b, x, 400), put_keep_copies(manager(), b, 2))
    expect shortfalls() == [(b, 2, 1)]
    erase(b)
    expect shortfalls() == []
  })
}

test "staff page through the short jobs in order, and customers never see how many copies are safe" {
  with_server(() => {
    (ann, tom) = (add_person("ann", "customer"), add_person("tom", "technician").client)
    jobs = [1, 2, 3, 4].map(_ => add_job(ann))
    _ = add_copy(jobs[1], add_disk("X", 1000), 400)
    first = tom.get("/shortfalls?limit=2")
    expect [0, 1].map(at => first.int_at("items.{at}.job_id")) == [1, 3]
    expect tom.get("/shortfalls?limit=2&after={first.text_at("next")}").json_at("items")
      == `[{"job_id":4,"keep_copies":1,"safe_copies":0}]`

    expect ann.client.get("/shortfalls").status() == 403
    for path in ["/jobs", "/jobs/1"] { expect not ann.client.get(path).contains("safe_copies") }
  })
}

test "a repair follows the work, and says what it can't make up" {
  with_server(() => {
    ann = add_person("ann", "customer")
    (a, b, c) = (add_job(ann), add_job_keeping(ann, 3), add_job(ann))
    (x, y, z) = (add_disk("X", 1000), add_disk("Y", 1000), add_disk("Z", 1000))
    (v, w) = (add_disk("V", 1000), add_disk("W", 1000))
    _ = (add_copy(b, x, 400), post_copy(b, y, 400), add_copy(c, z, 700), add_copy(a, v, 100))
    erase(a)
    expect shortfalls() == [(b, 3, 1)]
    to_w = move_step(b, x, w, 400)
    expect_repair(b, [check_step(b, y), to_w], ready: [to_w], missing: 0)

    expect helpers.confirm(manager(), [to_w]).status() == 201
    checks = [check_step(b, y), check_step(b, w)]
    expect_repair(b, checks, ready: [], missing: 0)

    _ = put_keep_copies(manager(), b, 5)
    to_v = move_step(b, x, v, 400)
    expect_repair(b, checks + [to_v], ready: [to_v], missing: 1)
  })
}

test "only an active job has a repair" {
  with_server(() => {
    (ann, tom) = (add_person("ann", "customer"), add_person("tom", "technician").client)
    (erasing, disposed) = (add_job(ann), add_job(ann))
    _ = add_copy(erasing, add_disk("X", 1000), 400)
    expect tom.get("/jobs/{erasing}/repair").body == `{"steps":[],"ready":[],"missing":0}`
    expect tom.get("/jobs/99/repair").status() == 404
    for job in [erasing, disposed] {
      erase(job)
      refused = tom.get("/jobs/{job}/repair")
      expect refused.status() == 409 and refused.text_at("code") == "job_not_active"
    }
  })
}

test "of two repairs that are offered the same room at once, the second goes round it" {
  with_server(() => {
    ann = add_person("ann", "customer")
    (ids, x) = ([add_job_keeping(ann, 2), add_job_keeping(ann, 2)], add_disk("X", 1000))
    (_, roomy) = (add_disk("Y", 400), add_disk("Z", 1000))
    for id in ids { _ = add_copy(id, x, 400) }
    offered = ids.map(id => manager().get("/jobs/{id}/repair").json_at("ready.0"))
    statuses = tasks.map_index(2, i => helpers.confirm(manager(), [offered[i]]).status())
    expect statuses.sorted() == [201, 409]

    second = ids[if statuses[0] == 409 { 0 } else { 1 }]
    move = move_step(second, x, roomy, 400)
    expect_repair(second, [move], ready: [move], missing: 0)
  })
}
