import json
import server/scenarios { anonymous }
import ./helpers {
  add_copy, add_disk, add_job, add_person, confirm_ready, erase, finish_work, manager, post_account,
  server_keys, with_server,
}

with scenarios
with Keys, KeyChecks = server_keys()

test "only staff add accounts, and a new token ends the last one" {
  with_server(() => {
    (ann, tom) = (add_person("ann", "customer"), add_person("tom", "technician"))
    expect post_account(anonymous(), "bo", "customer").status() == 401
    expect post_account(ann.client, "bo", "customer").status() == 403
    expect post_account(tom.client, "bo", "customer").status() == 201

    expect manager().post("/accounts/{tom.id}/token", "").status() == 201
    expect post_account(tom.client, "cy", "customer").status() == 401
  })
}

test "a technician can't become a manager" {
  with_server(() => {
    tom = add_person("tom", "technician")
    expect post_account(tom.client, "tom", "manager").status() == 403
    expect tom.client.post("/accounts/1/token", "").status() == 403
  })
}

test "a technician can't give a token, and the one that a manager gave still works" {
  with_server(() => {
    (ann, tom) = (add_person("ann", "customer"), add_person("tom", "technician"))
    for id in [ann.id, tom.id, 99] {
      expect tom.client.post("/accounts/{id}/token", "").status() == 403
    }

    expect ann.client.get("/jobs").status() == 200
  })
}

test "a manager lists every account, and a technician only customers'" {
  with_server(() => {
    (ann, tom) = (add_person("ann", "customer"), add_person("tom", "technician"))
    expect manager().get("/accounts").int_at("items.size") == 3
    expect tom.client.get("/accounts").json_at("items")
      == `[{"id":2,"name":"ann","role":"customer"}]`
    expect ann.client.get("/accounts").status() == 403
  })
}

// Each of these runs many times, with a different crash or lost message inside `simulate`.
test "whatever fails, a retry records a copy once" {
  set_time_limit(5m)
  with_server(() => {
    (job, disk) = (add_job(add_person("ann", "customer")), add_disk("D-1", 100))
    body = json.object().put("job_id", job).put("disk_id", disk).put("bytes", 30).finish()
    client = manager().with_header("idempotency-key", "k")
    _ = simulate(() => client.post("/copies", body))
    expect client.post("/copies", body).status() == 201
    expect manager().get("/disks/{disk}").int_at("used_bytes") == 30
  })
}

test "whatever fails, a wipe and its statement are saved together" {
  set_time_limit(5m)
  with_server(() => {
    ann = add_person("ann", "customer")
    (gone, kept, disk) = (add_job(ann), add_job(ann), add_disk("D-1", 100))
    _ = (add_copy(gone, disk, 30), add_copy(kept, disk, 30), add_disk("D-2", 100))
    erase(gone)
    finish_work(confirm_ready(gone))
    wipe = confirm_ready(gone).int_at("wipe_ids.0")
    client = manager().with_header("idempotency-key", "k")
    _ = simulate(() => helpers.post_completion(client, wipe, "D-1"))

    expect helpers.post_completion(client, wipe, "D-1").status() == 200
    expect ann.client.get("/jobs/{gone}/statement").int_at("wiped_copies.size") == 1
    expect manager().get("/copies").int_at("items.size") == 1
  })
}
