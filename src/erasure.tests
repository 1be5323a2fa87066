import keys
import server/scenarios { becomes_true, day, kill, start, wait }
import ./helpers { add_job, add_person, erase, manager, post_job, server_keys, with_server }

with scenarios
with Keys, keys.KeyChecks = server_keys()

fn reason_of(job: Int) -> Text { manager().get("/jobs/{job}").text_at("erasure_reason") }

fn is_active(job: Int) -> Bool { manager().get("/jobs/{job}").text_at("state") == "active" }

test "a customer has their own job erased, and nobody else's" {
  with_server(() => {
    (ann, bo) = (add_person("ann", "customer"), add_person("bo", "customer"))
    (job, other) = (add_job(ann), add_job(ann))
    expect bo.client.post("/jobs/{job}/erasure", "").status() == 404 and is_active(job)

    first = ann.client.post("/jobs/{job}/erasure", "")
    expect first.text_at("erasure_reason") == "requested"
    expect not is_active(job) and is_active(other)
    expect manager().get("/jobs?state=active").int_at("items.0.id") == other

    wait(10s)
    expect ann.client.post("/jobs/{job}/erasure", "").body == first.body
  })
}

test "an erasure starts when the retention period ends, and no sooner" {
  with_server(() => {
    ann = add_person("ann", "customer")
    job = post_job(ann.id, "2027-03-01T09:10:00Z").int_at("id")
    wait(8m)
    expect is_active(job)
    expect becomes_true(4m, () => not is_active(job))
    expect reason_of(job) == "retention_ended"
  })
}

test "a period that ends while the server is off is noticed, unless it was extended" {
  with_server(() => {
    ann = add_person("ann", "customer")
    ids = [0, 1, 2].map(_ => post_job(ann.id, "2027-03-05T00:00:00Z").int_at("id"))
    (ended, extended, requested) = (ids[0], ids[1], ids[2])
    later = `{"retain_until":"2028-01-01T00:00:00Z"}`
    expect manager().put("/jobs/{extended}/retention", later).status() == 200
    erase(requested)

    kill()
    wait(day * 10)
    start([])
    expect becomes_true(2m, () => not is_active(ended))
    expect is_active(extended) and reason_of(requested) == "requested"
    expect manager().put("/jobs/{ended}/retention", later).text_at("code") == "job_not_active"
  })
}
