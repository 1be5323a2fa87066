import server/scenarios
import ./helpers {
  add_copy, add_disk, add_job, add_person, confirm_ready, erase, finish_work, manager, server_keys,
  with_server,
}

with scenarios
with Keys, KeyChecks = server_keys()

// Each of these runs many times, with a different crash or lost message inside `simulate`.
test "whatever fails, a retry records a copy once" {
  set_time_limit(5m)
  with_server(() => {
    (job, disk) = (add_job(add_person("ann", "customer")), add_disk("D-1", 100))
    body = helpers.copy_body(job, disk, 30).finish()
    client = manager().with_header("idempotency-key", "k")
    _ = simulate(() => client.post("/copies", body))
    expect client.post("/copies", body).status() == 201
    expect manager().get("/disks/{disk}").int_at("used_bytes") == 30
  })
}

test "whatever fails, a wipe and its statement are saved together" {
  set_time_limit(5m)
  with_server(() => {
    ann = add_person("ann", "customer")
    (gone, kept, disk) = (add_job(ann), add_job(ann), add_disk("D-1", 100))
    _ = (add_copy(gone, disk, 30), add_copy(kept, disk, 30), add_disk("D-2", 100))
    erase(gone)
    finish_work(confirm_ready(gone))
    wipe = confirm_ready(gone).int_at("wipe_ids.0")
    client = manager().with_header("idempotency-key", "k")
    _ = simulate(() => helpers.post_completion(client, wipe, "D-1"))

    expect helpers.post_completion(client, wipe, "D-1").status() == 200
    expect ann.client.get("/jobs/{gone}/statement").int_at("wiped_copies.size") == 1
    expect manager().get("/copies").int_at("items.size") == 1
  })
}
