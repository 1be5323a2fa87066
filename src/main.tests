import json
import server/scenarios
import ./helpers {
  add_copy, add_disk, add_job, add_person, confirm_ready, erase, finish_work, manager, server_keys,
  with_server,
}

with scenarios
with Keys, KeyChecks = server_keys()

test "a name, a label, a shelf and a title are limited in characters, and can't be empty" {
  with_server(() => {
    ann = add_person("ann", "customer")
    (disk, letter) = (add_disk("X", 1000), "\u{e9}")
    for (size, is_accepted) in [(100, true), (101, false), (0, false)] {
      (text, status) = (letter.repeat(size), if is_accepted { 201 } else { 400 })
      expect helpers.post_account(manager(), text, "customer").status() == status
      expect helpers.post_disk(text, 1000).status() == status
      expect helpers.post_disk("D-{size}", 1000, shelf: text).status() == status
      expect manager()
          .put("/disks/{disk}/shelf", json.object().put("shelf", text).finish())
          .status()
        == if is_accepted { 200 } else { 400 }
    }

    for (size, status) in [(200, 201), (201, 400), (0, 400)] {
      expect helpers.post_job(ann.id, title: letter.repeat(size)).status() == status
    }
  })
}

test "a filter with an unknown name is ignored, but not an unknown value, or a name in a body" {
  with_server(() => {
    (job, disk) = (add_job(add_person("ann", "customer")), add_disk("X", 1000))
    finish_work(helpers.approve(disk))
    _ = helpers.approve(add_disk("Y", 1000))
    expect helpers.listed("/wipes?state=approved", "id") == ["2"]
    expect helpers.listed("/wipes?status=approved", "id") == ["1", "2"]
    expect manager().get("/wipes?state=aproved").status() == 400

    refused = manager().post("/copies", helpers.copy_body(job, disk, 1).put("fond", true).finish())
    expect refused.status() == 400 and refused.text_at("code") == "unknown_name"
  })
}

test "a request that repeats its idempotency key is done once, and another can't use that key" {
  with_server(() => {
    (b, x) = (add_job(add_person("ann", "customer")), add_disk("X", 1000))
    _ = add_copy(b, x, 400)
    client = manager().with_header("idempotency-key", "k")
    replies =
      [1, 1, 2].map(bytes => client.post("/copies", helpers.copy_body(b, x, bytes).finish()))
    expect replies.map(reply => reply.status()) == [201, 201, 409]
    expect replies[1].body == replies[0].body and replies[2].text_at("code") == "key_reused"
    expect manager().get("/disks/{x}").int_at("used_bytes") == 401
  })
}

// Each of these runs many times, with a different crash or lost message inside `simulate`.
test "whatever fails, a retry records a copy once" {
  set_time_limit(5m)
  with_server(() => {
    (job, disk) = (add_job(add_person("ann", "customer")), add_disk("D-1", 100))
    body = helpers.copy_body(job, disk, 30).finish()
    client = manager().with_header("idempotency-key", "k")
    _ = simulate(() => client.post("/copies", body))
    expect client.post("/copies", body).status() == 201
    expect manager().get("/disks/{disk}").int_at("used_bytes") == 30
  })
}

test "whatever fails, a wipe and its statement are saved together" {
  set_time_limit(5m)
  with_server(() => {
    ann = add_person("ann", "customer")
    (gone, kept, disk) = (add_job(ann), add_job(ann), add_disk("D-1", 100))
    _ = (add_copy(gone, disk, 30), add_copy(kept, disk, 30), add_disk("D-2", 100))
    erase(gone)
    finish_work(confirm_ready(gone))
    wipe = confirm_ready(gone).int_at("wipe_ids.0")
    client = manager().with_header("idempotency-key", "k")
    _ = simulate(() => helpers.post_completion(client, wipe, "D-1"))

    expect helpers.post_completion(client, wipe, "D-1").status() == 200
    expect ann.client.get("/jobs/{gone}/statement").int_at("wiped_copies.size") == 1
    expect manager().get("/copies").int_at("items.size") == 1
  })
}
