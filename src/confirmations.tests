import json
import keys
import tasks
import server/scenarios { Reply }
import ./helpers {
  add_copy, add_disk, add_job, add_person, approve, confirm_ready, erase, finish_work, manager,
  move_step, post_copy, report, server_keys, with_server,
}

with scenarios
with Keys, keys.KeyChecks = server_keys()

fn confirm_move(job: Int, from: Int, to: Int, bytes: Int) -> Reply {
  helpers.confirm(manager(), [move_step(job, from, to, bytes)])
}

test "a move takes its room when it's confirmed, and counts once it's verified" {
  with_server(() => {
    job = add_job(add_person("ann", "customer"))
    (from, to) = (add_disk("D-1", 100), add_disk("D-2", 100))
    _ = add_copy(job, from, 60)
    moved = confirm_move(job, from, to, 60).int_at("copy_ids.0")
    expect manager().get("/copies?condition=expected").int_at("items.0.moved_from_disk_id") == from
    expect post_copy(job, to, 41).text_at("code") == "no_room"
    expect approve(from).text_at("code") == "last_copy"
    expect approve(to).text_at("code") == "move_under_way"

    _ = report(moved, "verified")
    expect manager().get("/copies?job_id={job}").int_at("items.size") == 2
    expect approve(from).status() == 201
  })
}

test "a move that no longer fits the register is refused" {
  with_server(() => {
    job = add_job(add_person("ann", "customer"))
    (from, to, small) = (add_disk("D-1", 100), add_disk("D-2", 200), add_disk("D-3", 59))
    sealed = add_disk("D-4", 100)
    _ = approve(sealed)
    source = post_copy(job, from, 60).int_at("id")
    expect confirm_move(job, from, to, 60).text_at("code") == "no_source"

    _ = report(source, "verified")
    expect confirm_move(job, from, small, 59).text_at("code") == "no_source"
    expect confirm_move(job, from, small, 60).text_at("code") == "no_room"
    expect confirm_move(job, from, sealed, 60).text_at("code") == "wipe_approved"
    expect confirm_move(job, from, from, 60).text_at("code") == "already_there"
    expect confirm_move(job, from, 99, 60).status() == 404
    expect confirm_move(job, from, to, 60).status() == 201
    expect confirm_move(job, from, to, 60).text_at("code") == "already_there"

    erase(job)
    expect confirm_move(job, from, add_disk("D-5", 100), 60).text_at("code") == "job_not_active"

    _ = report(source + 1, "unusable")
    finish_work(confirm_ready(job))
    expect manager().get("/jobs/{job}").text_at("state") == "disposed"
    expect confirm_move(job, from, to, 60).text_at("code") == "job_not_active"
    expect confirm_move(99, from, to, 60).text_at("code") == "no_source"
  })
}

test "a copy is moved to a disk that only has a smaller one of its job" {
  with_server(() => {
    ann = add_person("ann", "customer")
    (gone, kept) = (add_job(ann), add_job(ann))
    (from, to) = (add_disk("X", 1000), add_disk("Y", 1000))
    _ = (add_copy(gone, from, 100), add_copy(kept, from, 800), add_copy(kept, to, 1))
    erase(gone)
    plan = manager().get("/jobs/{gone}/plan")
    expect plan.json_at("steps") == "[{move_step(kept, from, to, 800)},{helpers.wipe_step(from)}]"
    expect plan.json_at("stuck_disk_ids") == "[]"
    expect confirm_move(kept, from, to, 800).status() == 201
    expect confirm_move(kept, from, to, 800).text_at("code") == "already_there"
  })
}

test "two moves can't take the same room, together or at once" {
  with_server(() => {
    ann = add_person("ann", "customer")
    (jobs, from, to) = ([add_job(ann), add_job(ann)], add_disk("D-1", 200), add_disk("D-2", 100))
    for job in jobs { _ = add_copy(job, from, 60) }
    both = jobs.map(job => move_step(job, from, to, 60))
    expect helpers.confirm(manager(), both).text_at("code") == "no_room"

    statuses = tasks.map_index(2, i => confirm_move(jobs[i], from, to, 60).status())
    expect statuses.sorted() == [201, 409]
    expect manager().get("/disks/{to}").int_at("used_bytes") == 60
  })
}

test "a refusal names the first step that's refused, and the job that a wipe would lose" {
  with_server(() => {
    ann = add_person("ann", "customer")
    jobs = [1, 2, 3, 4].map(_ => add_job(ann))
    (x, y, z) = (add_disk("X", 1000), add_disk("Y", 1000), add_disk("Z", 1000))
    _ = (add_copy(jobs[2], x, 400), add_copy(jobs[2], y, 400), add_copy(jobs[3], x, 400))
    expect helpers.confirm(manager(), [z, x, 99].map(helpers.wipe_step)).text_at("error")
      == "Refused at step 2. Active job 4 has no verified copy as large on a disk that's staying."
    expect approve(99).text_at("error") == "Refused at step 1. There's no such disk."

    move = move_step(jobs[3], x, y, 400)
    expect helpers.confirm(manager(), [helpers.wipe_step(z), move, move]).contains("at step 3.")
    expect post_copy(jobs[0], x, 201).text_at("error")
      == "The disk doesn't have room for that copy."
  })
}

test "a confirmation may have no steps, but none that's a technician's" {
  with_server(() => {
    b = add_job(add_person("ann", "customer"))
    (x, y) = (add_disk("X", 1000), add_disk("Y", 1000))
    _ = add_copy(b, x, 400)
    nothing = helpers.confirm(manager(), [])
    expect nothing.status() == 201 and nothing.body == `{"copy_ids":[],"wipe_ids":[]}`

    finish_wipe = json.object().put("action", "finish_wipe").put("disk_id", x).finish()
    for step in [helpers.check_step(b, x), finish_wipe] {
      expect helpers.confirm(manager(), [helpers.wipe_step(y), step]).status() == 400
    }

    expect helpers.listed("/wipes", "id") == []
  })
}

// The access test can't watch these two routes' rows, since a request to either only works once.
test "a technician can't start a move or a wipe, by a confirmation or by a report" {
  with_server(() => {
    (job, tom) = (add_job(add_person("ann", "customer")), add_person("tom", "technician"))
    (from, to) = (add_disk("D-1", 100), add_disk("D-2", 100))
    check_path = "/copies/{add_copy(job, from, 60)}/check"
    move = move_step(job, from, to, 60)
    expect helpers.confirm(tom.client, [move]).status() == 403
    expect helpers.confirm(tom.client, [helpers.wipe_step(to)]).status() == 403
    expect tom.client.post(check_path, `{"condition":"expected"}`).status() == 400
    expect tom.client.post(check_path, `{"condition":"verified"}`).status() == 200
    expect manager().get("/copies").int_at("items.size") == 1
    expect manager().get("/wipes").int_at("items.size") == 0

    meg = add_person("meg", "manager")
    expect helpers.confirm(meg.client, [move]).status() == 201
    expect manager().get("/copies?condition=expected").int_at("items.0.recorded_by") == meg.id
  })
}
