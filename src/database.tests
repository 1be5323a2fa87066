// No route should be able to break these rules, so the tests send plain SQL.
import keys
import sql
import server/scenarios
import server/test_db
import ./helpers {
  add_copy, add_disk, add_job, add_person, approve, erase, finish_work, post_copy, report,
  server_keys, with_server, with_upgraded_server,
}

with scenarios
with Keys, keys.KeyChecks = server_keys()

// Job 1 is being erased, and job 2 is active. Both are on disk 1, and job 2 is on disk 2 as well.
// Account 1 is a manager, and account 2 a customer.
fn with_shop(scene: fn()) {
  with_server(() => {
    ann = add_person("ann", "customer")
    (gone, kept) = (add_job(ann), add_job(ann))
    (first, second) = (add_disk("D-1", 100), add_disk("D-2", 100))
    _ = (add_copy(gone, first, 30), add_copy(kept, first, 30), add_copy(kept, second, 30))
    erase(gone)
    scene()
  })
}

// Sends the statements in one transaction. Returns why the database refused it, or "saved".
fn outcome_of_all(statements: [Sql]) -> Text {
  with db.Pool = db.new_pool(), db.Db = test_db.of_scene() {
    db.transaction(tx => {
      for statement in statements { tx.execute(db.unchecked(statement)) }
    }) catch e {
      return "{e.detail()}"
    }
  }

  "saved"
}

fn outcome(statement: Sql) -> Text { outcome_of_all([statement]) }

// These close the approved wipe, and do what goes with that to the copies on disk 1.
const finish_wipe: Sql =
  "update wipe set state = 'done', closed_by = 1, closed_at = now() where state = 'approved'"

const end_copies: Sql =
  "update job_copy set wipe_id = (select max(id) from wipe) where disk_id = 1 and wipe_id is null"

const withdraw_wipe: Sql =
  "update wipe set state = 'withdrawn', closed_by = 1, closed_at = now() where state = 'approved'"

const doubt_copies: Sql = "update job_copy set condition = 'unverified' where disk_id = 1"

test "the database refuses to overfill a disk" {
  with_shop(() => {
    expect outcome("update job_copy set bytes = 70 where id = 1") == "saved"
    expect outcome("update job_copy set bytes = 71 where id = 1").contains("copies_fit_their_disk")
  })
}

test "the database refuses a wipe that's unsafe, or that no manager approved" {
  with_shop(() => {
    expect outcome("insert into wipe (disk_id, approved_by) values (1, 2)")
      .contains("wipe_starts_approved")
    expect outcome("insert into wipe (disk_id, approved_by) values (1, 1)") == "saved"
    expect outcome("insert into wipe (disk_id, approved_by) values (2, 1)")
      .contains("wipe_leaves_enough_spares")
    expect outcome("update job_copy set condition = 'unusable' where disk_id = 2")
      .contains("wipe_leaves_enough_spares")
    expect outcome("update job_copy set bytes = 29 where disk_id = 2")
      .contains("wipe_leaves_enough_spares")
  })
}

test "the database refuses a wipe that has spares on fewer disks than a job keeps" {
  with_shop(() => {
    approval: Sql = "insert into wipe (disk_id, approved_by) values (1, 1)"
    expect outcome("update job set keep_copies = 2") == "saved"
    _ = (
      add_copy(2, 2, 30),
      add_copy(2, add_disk("D-3", 100), 29),
      post_copy(2, 3, 30),
      add_copy(2, 1, 1),
    )
    expect outcome(approval).contains("wipe_leaves_enough_spares")

    _ = add_copy(2, 3, 30)
    expect outcome(approval) == "saved"
    expect outcome("update job set keep_copies = 3").contains("wipe_leaves_enough_spares")
    for number in [0, 6] {
      expect outcome("update job set keep_copies = {number} where id = 1")
        .contains("job_keep_copies_check")
    }
  })
}

test "the database refuses a disposal that skips a wipe" {
  with_shop(() => {
    finish_work(approve(add_disk("D-3", 100)))
    expect outcome("update job set state = 'disposed', disposed_at = now() where id = 1")
      .contains("disposed_job_is_wiped")
    expect outcome("delete from job_copy where id = 1").contains("copy_is_never_forgotten")
    expect outcome("update job_copy set wipe_id = 1 where id = 1").contains("copy_ends_by_its_wipe")
  })
}

test "the database refuses to change a wipe that's closed" {
  closing = each([finish_wipe, end_copies], [withdraw_wipe, doubt_copies])
  with_shop(() => {
    _ = approve(1)
    expect outcome_of_all(closing) == "saved"
    changes: List<Sql> = [
      "update wipe set state = 'approved', closed_by = null, closed_at = null",
      "update wipe set state = 'withdrawn'",
      "update wipe set closed_at = closed_at + interval '1 day'",
    ]
    for change in changes { expect outcome(change).contains("wipe_is_closed_once") }
  })
}

test "the database refuses to turn an approval to another disk or approver" {
  with_shop(() => {
    _ = (approve(add_disk("D-3", 100)), add_disk("D-4", 100))
    changes: List<Sql> = [
      "update wipe set disk_id = 4",
      "update wipe set state = 'done', closed_by = 1, closed_at = now(), disk_id = 4",
      "update wipe set state = 'done', closed_by = 1, closed_at = now(), approved_by = 2",
    ]
    for change in changes { expect outcome(change).contains("wipe_is_closed_once") }
    expect outcome(finish_wipe) == "saved"
  })
}

test "the database refuses a last copy's wipe that's approved and done in one transaction" {
  with_shop(() => {
    finish_work(approve(2))
    approval: Sql = "insert into wipe (disk_id, approved_by) values (1, 1)"
    expect outcome_of_all([approval, finish_wipe, end_copies]).contains("wipe_is_closed_later")
  })
}

test "the database refuses to close a wipe and leave a copy on its disk as it was" {
  with_shop(() => {
    _ = approve(1)
    expect outcome(withdraw_wipe).contains("withdrawn_wipe_leaves_none_verified")
    expect outcome(finish_wipe).contains("done_wipe_ends_every_copy")
    expect outcome_of_all([finish_wipe, "update job_copy set wipe_id = 1 where id = 1"])
      .contains("done_wipe_ends_every_copy")
  })
}

test "the database refuses to end a copy by a wipe that was done before it was recorded" {
  with_shop(() => {
    finish_work(approve(1))
    expect post_copy(1, 1, 5).status() == 201
    expect outcome(end_copies).contains("copy_ends_as_its_wipe_is_done")

    _ = approve(1)
    expect outcome_of_all([finish_wipe, "update job_copy set wipe_id = 1 where id = 4"])
      .contains("copy_ends_as_its_wipe_is_done")
    expect outcome_of_all([finish_wipe, end_copies]) == "saved"
  })
}

fn new_copy(bytes: Int, is_found: Bool = false) -> Sql {
  """
    insert into job_copy (job_id, disk_id, bytes, condition, is_found, recorded_by)
    values (1, 1, {bytes}, 'unverified', {is_found}, 1)
    """
}

test "the database refuses a new copy that's on a sealed disk, or is already wiped" {
  with_shop(() => {
    _ = approve(1)
    expect outcome(new_copy(5)).contains("sealed_disk_takes_no_copy")
    expect outcome_of_all([finish_wipe, new_copy(5), end_copies])
      .contains("sealed_disk_takes_no_copy")

    expect outcome_of_all([finish_wipe, end_copies]) == "saved"
    expect outcome("""
      insert into job_copy (job_id, disk_id, bytes, condition, recorded_by, wipe_id)
      values (1, 1, 5, 'unverified', 1, 1)
      """)
      .contains("copy_starts_unwiped")
    expect outcome(new_copy(5)) == "saved"
  })
}

test "the database lets only found copies take a disk past its capacity" {
  with_shop(() => {
    expect outcome(new_copy(101, is_found: true)).contains("copies_fit_their_disk")
    expect outcome(new_copy(100, is_found: true)) == "saved"
    expect outcome(new_copy(1)).contains("copies_fit_their_disk")
    expect outcome("update job_copy set is_found = true").contains("copy_stays_found_or_not")
  })
}

test "the database refuses a found copy on a sealed disk, unless the approval is withdrawn" {
  with_shop(() => {
    _ = approve(1)
    (found, placed) = (new_copy(5, is_found: true), new_copy(5))
    expect outcome(found).contains("sealed_disk_takes_no_copy")
    expect outcome_of_all([finish_wipe, found, end_copies]).contains("sealed_disk_takes_no_copy")
    expect outcome_of_all([withdraw_wipe, doubt_copies, placed])
      .contains("sealed_disk_takes_no_copy")
    expect outcome_of_all([withdraw_wipe, doubt_copies, found]) == "saved"
  })
}

test "the database refuses to give a copy to another job or disk" {
  with_shop(() => {
    changes: List<Sql> = [
      "update job_copy set job_id = 2 where id = 1",
      "update job_copy set disk_id = 2 where id = 1",
      "update job_copy set moved_from_disk_id = 2 where id = 1",
      "update job_copy set recorded_by = 2 where id = 1",
      "update job_copy set recorded_at = recorded_at - interval '1 day' where id = 1",
    ]
    for change in changes { expect outcome(change).contains("copy_keeps_its_origin") }
  })
}

const confirm_move: Sql = """
  insert into job_copy (job_id, disk_id, bytes, condition, moved_from_disk_id, recorded_by)
  values (2, 3, 30, 'expected', 1, 1)
  """

test "the database refuses a move that no manager confirmed" {
  with_shop(() => {
    expect add_person("tom", "technician").id == 3 and add_disk("D-3", 100) == 3
    expect outcome("""
      insert into job_copy (job_id, disk_id, bytes, condition, moved_from_disk_id, recorded_by)
      values (2, 3, 30, 'expected', 1, 3)
      """)
      .contains("move_is_confirmed_by_a_manager")
    expect outcome("update job_copy set condition = 'expected' where id = 3")
      .contains("copy_never_becomes_expected")
    expect outcome(confirm_move) == "saved"
  })
}

test "the database refuses a move that starts as done, or comes from nowhere" {
  with_shop(() => {
    _ = add_disk("D-3", 100)
    expect outcome("""
      insert into job_copy (job_id, disk_id, bytes, condition, moved_from_disk_id, recorded_by)
      values (2, 3, 30, 'verified', 1, 1)
      """)
      .contains("move_starts_expected")
    expect outcome("""
      insert into job_copy (job_id, disk_id, bytes, condition, recorded_by)
      values (2, 3, 30, 'expected', 1)
      """)
      .contains("move_starts_expected")
  })
}

test "the database refuses a usable copy on a retired disk, and so a move to one" {
  with_shop(() => {
    retire: Sql = "update disk set retired = true where id in (1, 3)"
    write_off: Sql = "update job_copy set condition = 'unusable' where disk_id = 1"
    _ = add_disk("D-3", 100)
    expect outcome(retire).contains("retired_disk_has_no_usable_copy")
    expect outcome_of_all([retire, write_off]) == "saved"
    changes: List<Sql> = [
      "update job_copy set condition = 'verified' where id = 1",
      doubt_copies,
      new_copy(5),
      confirm_move,
    ]
    for change in changes {
      expect outcome(change).contains("retired_disk_has_no_usable_copy")
    }
  })
}

test "the database refuses to store a token for the admin" {
  with_shop(() => {
    expect outcome("update account set token_hash = 'x' where id = 1")
      .contains("admin_has_no_stored_token")
    expect outcome("update account set token_hash = 'x' where id = 2") == "saved"
  })
}

fn start_erasure(reason: Str, by: Int?) -> Sql {
  """
    update job set state = 'erasing', erasure_reason = {reason}, erasure_started_at = now(),
      erasure_started_by = {by}
    where id = 2
    """
}

test "the database refuses a request for erasure that names neither the customer nor a manager" {
  with_shop(() => {
    others: List<Int?> = [add_person("tom", "technician").id, add_person("bo", "customer").id, none]
    for other in others {
      expect outcome(start_erasure("requested", other))
        .contains("erasure_is_by_customer_or_manager")
    }

    expect outcome(start_erasure("retention_ended", 1)).contains("only_a_request_has_a_starter")
    expect outcome(start_erasure("requested", 2)) == "saved"
    expect outcome("update job set erasure_started_by = 1").contains("erasure_keeps_its_starter")
  })
}

// ## Upgrading

const steps_before_found_copies = 28
const steps_before_written_off_copies = 45

// Each job's first copy is on the disk of the same number, and those disks are sealed. Job 1 has
// only a small spare, and another that's sealed. Job 2's is as large, job 3 is being erased, job
// 4's large copy is unusable, and job 5's spares are unverified or wiped.
const shop_with_small_spares: List<Sql> = [
  "insert into account (name, role) values ('ann', 'customer')",
  "insert into disk (label, shelf, capacity_bytes) select 'D-' || n, 'A', 5000 from generate_series(1, 8) n",
  "insert into job (customer_id, title, retain_until) select 2, 'Laptop', '2030-01-01' from generate_series(1, 5)",
  "update job set state = 'erasing', erasure_reason = 'requested', erasure_started_at = now() where id = 3",
  """
    insert into job_copy (job_id, disk_id, bytes, condition, recorded_by, checked_by, checked_at)
    select *, 1, 1, now() from (values
      (1, 1, 900, 'verified'), (1, 6, 900, 'verified'), (1, 7, 899, 'verified'),
      (2, 2, 900, 'verified'), (2, 1, 900, 'verified'), (2, 7, 900, 'verified'),
      (3, 3, 900, 'verified'),
      (4, 4, 900, 'unusable'), (4, 7, 1, 'verified'),
      (5, 5, 900, 'unverified'), (5, 7, 1, 'verified'), (5, 7, 900, 'unverified'),
      (5, 8, 900, 'verified')) copies
    """,
  "insert into wipe (disk_id, approved_by) select id, 1 from disk where id <> 7 order by id",
  """
    with done as (
      update wipe set state = 'done', closed_by = 1, closed_at = now() where disk_id = 8 returning id)
    update job_copy set wipe_id = (select id from done) where disk_id = 8
    """,
]

fn ids(query: Sql) -> Text { test_db.rows(query).map(row => row[0] else "null").join(" ") }

test "upgrading withdraws each approval that relied on a small spare, and no other" {
  with_upgraded_server(steps_before_found_copies, shop_with_small_spares, () => {
    expect helpers.complete(1).text_at("code") == "wipe_withdrawn"
    expect ids("select disk_id from wipe where state = 'withdrawn' order by id") == "1 5 6"
    expect ids("select disk_id from wipe where state = 'approved' order by id") == "2 3 4"
    expect ids("select id from job_copy where condition = 'unverified' order by id")
      == "1 2 5 10 12"
    expect ids(
      "select id from job_copy where checked_by is null and checked_at is null order by id"
    ) == "1 2 5"
  })
}

test "a job from before the upgrade keeps one copy" {
  with_upgraded_server(steps_before_found_copies, shop_with_small_spares, () => {
    expect helpers.manager().get("/jobs/2").int_at("keep_copies") == 1
  })
}

test "a disk from before the upgrade is in service" {
  with_upgraded_server(steps_before_found_copies, shop_with_small_spares, () => {
    expect helpers.manager().get("/disks/7").json_at("retired") == "false"
    expect post_copy(1, 7, 1).status() == 201
  })
}

test "an erasure from before the upgrade can be finished, and names nobody" {
  with_upgraded_server(steps_before_found_copies, shop_with_small_spares, () => {
    erase(3)
    expect helpers.complete(3).status() == 200
    statement = helpers.manager().get("/jobs/3/statement")
    expect statement.status() == 200 and not statement.contains("erasure_started_by")
  })
}

test "a stored label names its own disk in a report, even if it's blank or has a twin" {
  labels: List<Text> = ["WD-7", "WD\u{2011}7", "WD-7 ", "\u{2800}", " ", "\u{200b}"]
  rows: List<Sql> = [
    "insert into disk (label, shelf, capacity_bytes) select unnest({labels}::text[]), 'A', 1000",
  ]
  with_upgraded_server(steps_before_found_copies, rows, () => {
    for at, label in labels {
      expect helpers.manager().get("/disks/{at + 1}").text_at("label") == label
      wipe = approve(at + 1).int_at("wipe_ids.0")
      expect helpers.post_completion(helpers.manager(), wipe, label).status() == 200
    }
  })
}

test "a copy that was written off before the upgrade stays unusable until it's checked" {
  rows: List<Sql> = [
    "insert into account (name, role) values ('ann', 'customer')",
    "insert into disk (label, shelf, capacity_bytes, retired) values ('X', 'A', 1000, true)",
    "insert into job (customer_id, title, retain_until) values (2, 'Laptop', '2030-01-01')",
    """
      insert into job_copy (job_id, disk_id, bytes, condition, recorded_by, checked_by, checked_at)
      values (1, 1, 400, 'unusable', 1, 1, now())
      """,
  ]
  with_upgraded_server(steps_before_written_off_copies, rows, () => {
    expect helpers.put_retired(helpers.manager(), 1, false).status() == 200
    expect ids("select id from job_copy where condition = 'unusable'") == "1"
    expect report(1, "verified").status() == 200 and approve(1).text_at("code") == "last_copy"
  })
}
