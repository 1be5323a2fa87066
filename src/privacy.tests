// Each two_worlds scene is played twice, with something different about Ann's jobs. Bo and a
// stranger then try every route, and have to get the same bytes both times.
import keys
import server/scenarios { anonymous }
import server/two_worlds
import ./helpers {
  Person, add_copy, add_disk, add_job, add_person, approve, erase, finish_work, post_job,
  server_keys, with_server,
}

with scenarios
with Keys, keys.KeyChecks = server_keys()

const job_lists: List<Text> = [
  "/jobs?limit=1", "/jobs?limit=3", "/jobs?state=active&limit=1", "/jobs?state=erasing&limit=1",
  "/jobs?state=disposed&limit=1",
]

// Gives the customer a job in each state. Returns the disk that holds the two that aren't disposed
// of.
fn add_jobs_in_each_state(customer: Person) -> Int {
  (disposed, erasing, active) = (add_job(customer), add_job(customer), add_job(customer))
  disk = add_disk("D-1", 100)
  _ = add_copy(disposed, disk, 10)
  erase(disposed)
  finish_work(approve(disk))
  _ = (add_copy(erasing, disk, 10), add_copy(active, disk, 10))
  erase(erasing)
  disk
}

test "Bo can't tell that Ann has a job, even on his disk" {
  set_time_limit(5m)
  two_worlds.run(with_server, worlds => {
    (ann, bo) = (add_person("ann", "customer"), add_person("bo", "customer"))
    disk = add_jobs_in_each_state(bo)
    _ = worlds.secretly(owner: ann.client, outsiders: [bo.client, anonymous()], () => {
      job = post_job(ann.id)
      _ = add_copy(job.int_at("id"), disk, 30)
      job
    })

    worlds.also_get(job_lists)
  })
}

test "Bo can't tell that Ann's job was erased by the same wipe as his" {
  set_time_limit(5m)
  two_worlds.run(with_server, worlds => {
    (ann, bo) = (add_person("ann", "customer"), add_person("bo", "customer"))
    (hers, his, disk) = (add_job(ann), add_job(bo), add_disk("D-1", 100))
    _ = worlds.secretly(owner: ann.client, outsiders: [bo.client, anonymous()], () => {
      _ = add_copy(hers, disk, 30)
      ann.client.post("/jobs/{hers}/erasure", "")
    })

    _ = add_copy(his, disk, 10)
    expect bo.client.post("/jobs/{his}/erasure", "").status() == 200
    expect bo.client.get("/jobs/{his}/statement").status() == 409
    finish_work(approve(disk))
    worlds.also_get(job_lists)
  })
}

test "Ann's idempotency key neither gives Bo her reply nor stops his own request" {
  with_server(() => {
    (ann, bo) = (add_person("ann", "customer"), add_person("bo", "customer"))
    (hers, his) = (add_job(ann), add_job(bo))
    for key in ["a", "b"] {
      expect ann.client.with_header("idempotency-key", key)
          .post("/jobs/{hers}/erasure", "")
          .status()
        == 200
    }

    expect bo.client.with_header("idempotency-key", "a").post("/jobs/{hers}/erasure", "").status()
      == 404
    expect bo.client.with_header("idempotency-key", "b")
        .post("/jobs/{his}/erasure", "")
        .int_at("id")
      == his
  })
}
