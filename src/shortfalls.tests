import keys
import server/scenarios
import ./helpers {
  add_copy, add_disk, add_job, add_job_keeping, add_person, approve, erase, manager, post_copy,
  put_keep_copies, report, server_keys, with_server,
}

with scenarios
with Keys, keys.KeyChecks = server_keys()

// Each short job's id, how many copies it keeps, and how many are safe.
fn listed() -> List<(Int, Int, Int)> {
  page = manager().get("/shortfalls")
  List.filled_by(page.int_at("items.size"), at => {
    item = "items.{at}"
    (
      page.int_at("{item}.job_id"),
      page.int_at("{item}.keep_copies"),
      page.int_at("{item}.safe_copies"),
    )
  })
}

test "a job is short once a copy that it was counting on fails" {
  with_server(() => {
    b = add_job_keeping(add_person("ann", "customer"), 2)
    disks = ["X", "Y", "Z"].map(label => add_disk(label, 1000))
    copies = disks.map(disk => add_copy(b, disk, 400))
    expect approve(disks[0]).status() == 201 and listed() == []

    _ = report(copies[1], "unusable")
    expect manager().get("/wipes").text_at("items.0.state") == "withdrawn"
    expect listed() == [(b, 2, 1)]
  })
}

test "a job with no verified copy of its full size has none that's safe" {
  with_server(() => {
    ann = add_person("ann", "customer")
    (b, c, x, y) = (add_job(ann), add_job(ann), add_disk("X", 1000), add_disk("Y", 1000))
    (large, _) = (post_copy(c, x, 900).int_at("id"), add_copy(c, y, 1))
    expect listed() == [(b, 1, 0), (c, 1, 0)]

    _ = report(large, "unusable")
    expect listed() == [(b, 1, 0)]
  })
}

test "a disk counts once, and a job that's being erased isn't short" {
  with_server(() => {
    (b, x) = (add_job(add_person("ann", "customer")), add_disk("X", 1000))
    _ = (add_copy(b, x, 400), add_copy(b, x, 400), put_keep_copies(manager(), b, 2))
    expect listed() == [(b, 2, 1)]
    erase(b)
    expect listed() == []
  })
}

test "staff page through the short jobs in order, and customers never see how many copies are safe" {
  with_server(() => {
    (ann, tom) = (add_person("ann", "customer"), add_person("tom", "technician").client)
    jobs = [1, 2, 3, 4].map(_ => add_job(ann))
    _ = add_copy(jobs[1], add_disk("X", 1000), 400)
    first = tom.get("/shortfalls?limit=2")
    expect [0, 1].map(at => first.int_at("items.{at}.job_id")) == [1, 3]
    expect tom.get("/shortfalls?limit=2&after={first.text_at("next")}").json_at("items")
      == `[{"job_id":4,"keep_copies":1,"safe_copies":0}]`

    expect ann.client.get("/shortfalls").status() == 403
    for path in ["/jobs", "/jobs/1"] { expect not ann.client.get(path).contains("safe_copies") }
  })
}
