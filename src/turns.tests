import keys
import tasks
import server/scenarios { wait }
import server/test_db
import ./helpers { add_disk, add_person, manager, post_job, server_keys, with_server }

with scenarios
with Keys, keys.KeyChecks = server_keys()

type Writer = technician | manager | customer | retention

test "each kind of writer waits for a change that's under way, and reads don't" {
  writer = each(Writer.all)
  with_server(() => {
    (ann, disk) = (add_person("ann", "customer"), add_disk("X", 1000))
    kept_for = if writer == :retention { 5s } else { 24h }
    job = post_job(ann.id, retain_until: "{Clock.now() + kept_for + 1m}").int_at("id")
    before = shown(job, disk)
    _ = tasks.map_index(2, i => {
      if i == 0 {
        with db.Pool = db.new_pool(), db.Db = test_db.of_scene() {
          db.transaction_no_retry(tx => {
            _ = take_turn(edit tx)
            for _ in 0..(if writer == :retention { 140 } else { 20 }) {
              wait(1s)
              _ = take_turn(edit tx)  // Or the transaction would be ended as idle.
            }

            expect shown(job, disk) == before
          })
        }

        return
      }

      wait(1s)
      match writer {
        :technician => expect helpers.post_copy(job, disk, 1).status() == 201
        :manager => expect helpers.put_retired(manager(), disk, true).status() == 200
        :customer => expect ann.client.post("/jobs/{job}/erasure", "").status() == 200
        :retention => wait(5m)
      }
    })

    expect shown(job, disk) != before
  })
}

fn shown(job: Int, disk: Int) -> Text {
  manager().get("/jobs/{job}").body + manager().get("/disks/{disk}").body
}
