// No route should be able to break these rules, so the tests send plain SQL.
import keys
import sql
import server/scenarios
import server/test_db
import ./helpers {
  add_copy, add_disk, add_job, add_person, approve, erase, finish_work, server_keys, with_server,
}

with scenarios
with Keys, keys.KeyChecks = server_keys()

// Job 1 is being erased, and job 2 is active. Both are on disk 1, and job 2 is on disk 2 as well.
// Account 1 is a manager, and account 2 a customer.
fn with_shop(scene: fn()) {
  with_server(() => {
    ann = add_person("ann", "customer")
    (gone, kept) = (add_job(ann), add_job(ann))
    (first, second) = (add_disk("D-1", 100), add_disk("D-2", 100))
    _ = (add_copy(gone, first, 30), add_copy(kept, first, 30), add_copy(kept, second, 30))
    erase(gone)
    scene()
  })
}

// Returns why the database refused the statement, or "saved".
fn outcome(statement: Sql) -> Text {
  with db.Pool = db.new_pool(), db.Db = test_db.of_scene() {
    db.transaction(tx => tx.execute(db.unchecked(statement))) catch e { return "{e.detail()}" }
  }

  "saved"
}

test "the database refuses to overfill a disk" {
  with_shop(() => {
    expect outcome("update job_copy set bytes = 70 where id = 1") == "saved"
    expect outcome("update job_copy set bytes = 71 where id = 1").contains("copies_fit_their_disk")
  })
}

test "the database refuses a wipe that's unsafe, or that no manager approved" {
  with_shop(() => {
    expect outcome("insert into wipe (disk_id, approved_by) values (1, 2)")
      .contains("wipe_starts_approved")
    expect outcome("insert into wipe (disk_id, approved_by) values (1, 1)") == "saved"
    expect outcome("insert into wipe (disk_id, approved_by) values (2, 1)")
      .contains("wipe_spares_active_jobs")
    expect outcome("update job_copy set condition = 'unusable' where disk_id = 2")
      .contains("wipe_spares_active_jobs")
  })
}

test "the database refuses a disposal that skips a wipe" {
  with_shop(() => {
    finish_work(approve(add_disk("D-3", 100)))
    expect outcome("update job set state = 'disposed', disposed_at = now() where id = 1")
      .contains("disposed_job_is_wiped")
    expect outcome("delete from job_copy where id = 1").contains("copy_is_never_forgotten")
    expect outcome("update job_copy set wipe_id = 1 where id = 1").contains("copy_ends_by_its_wipe")
  })
}
