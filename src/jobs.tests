import keys
import server/scenarios
import ./helpers {
  add_job, add_person, manager, post_job, server_keys, put_keep_copies, with_server,
}

with scenarios
with Keys, keys.KeyChecks = server_keys()

test "staff see every job, and a customer only their own" {
  with_server(() => {
    (ann, bo) = (add_person("ann", "customer"), add_person("bo", "customer"))
    id = add_job(ann)
    expect add_person("tom", "technician").client.get("/jobs").int_at("items.size") == 1
    expect ann.client.get("/jobs/{id}").int_at("customer_id") == ann.id
    expect bo.client.get("/jobs").int_at("items.size") == 0
    expect bo.client.get("/jobs/{id}").status() == 404
  })
}

test "a job needs a customer, and a retention period that hasn't ended" {
  with_server(() => {
    (ann, tom) = (add_person("ann", "customer"), add_person("tom", "technician"))
    expect post_job(tom.id).status() == 404 and post_job(99).status() == 404
    expect post_job(ann.id, retain_until: "2026-06-01T00:00:00Z").text_at("code")
      == "retention_in_past"
    expect post_job(ann.id, retain_until: "9999-12-31T23:59:59Z").status() == 201
  })
}

test "only a manager changes a retention period" {
  with_server(() => {
    (ann, tom) = (add_person("ann", "customer"), add_person("tom", "technician"))
    (path, body) = ("/jobs/{add_job(ann)}/retention", `{"retain_until":"2031-01-01T00:00:00Z"}`)
    expect ann.client.put(path, body).status() == 403 and tom.client.put(path, body).status() == 403
    expect manager().put(path, body).text_at("retain_until").starts_with("2031-01-01")
    expect manager().put(path, `{"retain_until":"2026-01-01T00:00:00Z"}`).status() == 400
  })
}

test "a job keeps from 1 to 5 copies, and 1 unless it says" {
  with_server(() => {
    ann = add_person("ann", "customer")
    expect post_job(ann.id).int_at("keep_copies") == 1
    for number in 1..=5 {
      expect ann.client.get("/jobs/{helpers.add_job_keeping(ann, number)}").int_at("keep_copies")
        == number
    }

    for number in ["0", "6", "-1", "1.5", "null", "true", `"2"`] {
      body = helpers.job_body(ann.id).raw("keep_copies", number).finish()
      expect (number, manager().post("/jobs", body).status()) == (number, 400)
    }
  })
}

test "only a manager changes how many copies a job keeps, and only while it's active" {
  with_server(() => {
    (ann, tom) = (add_person("ann", "customer"), add_person("tom", "technician"))
    (job, empty) = (add_job(ann), add_job(ann))
    _ = helpers.add_copy(job, helpers.add_disk("X", 1000), 400)
    for other in [ann, tom] { expect put_keep_copies(other.client, job, 2).status() == 403 }
    for number in [0, 6] {
      expect put_keep_copies(manager(), job, number).status() == 400
    }

    expect manager().put("/jobs/{job}/keep_copies", "\{}").status() == 400
    expect put_keep_copies(manager(), 99, 2).status() == 404

    changed = put_keep_copies(manager(), job, 5)
    expect changed.status() == 200 and changed.int_at("keep_copies") == 5
    expect ann.client.get("/jobs/{job}").body == changed.body

    for id in [job, empty] {
      helpers.erase(id)
      refused = put_keep_copies(manager(), id, 2)
      expect refused.status() == 409 and refused.text_at("code") == "job_not_active"
    }
  })
}
