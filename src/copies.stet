// Technicians record where each copy of a job is, and what they found when they checked it.
import error
import json { Json }
import sql { Row }
import server/db { Page, Tx }
import server/http { Created }
import server/owned
import server/row
import server/row_ids { Id }
import server/verbs { Verbs }
import ./access { Disks, Login, Manager, Staff }
import ./jobs
import ./register
import ./shelves { ByteCount, Condition, JobCopy, Move }
import ./statements
import ./wipes

pub fn add_routes(edit router: http.Router<Login>) {
  router.change("POST /copies", record_copy)
  router.read("GET /copies", list_copies)
  router.change("POST /copies/:id/check", report_check)
}

pub data Listing is Json, Row {
  id: Int,
  job_id: Int,
  job_state: jobs.State,
  bytes: Int,
  condition: Condition,
  disk_id: Id<Disks>,
  disk_label: Text,
  shelf: Text,
  moved_from_disk_id: Int?,
  recorded_by: Int,  // For a move, the manager who confirmed it.
  recorded_at: Moment,
  checked_by: Int?,
  checked_at: Moment?,
}

fn listings(staff: Staff) -> sql.Rows<Listing> {
  """
    select job_copy.*, job.state as job_state, disk.label as disk_label, disk.shelf
    from {access.copies(staff)}
      join {access.jobs(staff)} on job.id = job_copy.job_id
      join {access.disks(staff)} on disk.id = job_copy.disk_id
    """
}

fn find(staff: Staff, edit tx: Tx, id: Int) -> Listing {
  error.found(tx.find<Listing>(listings(staff), id))
}

data Filter is http.Query {
  job_id: Int? = none,
  disk_id: Int? = none,
  condition: Condition? = none,
}

fn list_copies(staff: Staff, filter: Filter, paging: owned.Wanted<100>) -> Page<Listing> {
  var rows = listings(staff)
  if filter.job_id is some(id) { rows = rows.where("job_id = {id}") }
  if filter.disk_id is some(id) { rows = rows.where("disk_id = {id}") }
  if filter.condition is some(condition) { rows = rows.where("condition = {condition}") }
  db.page<Listing>(rows, "id", paging.page())
}

// A copy that's `found` is on the disk already, even if the register has that as full, sealed
// or retired.
data NewCopy is Json { job_id: Int, disk_id: Int, bytes: ByteCount, found: Bool = false }

// The job needn't be active. A copy that turns up during its erasure has to be wiped too.
fn record_copy(staff: Staff, edit tx: Tx, new: NewCopy) -> Created<Listing> {
  _ = jobs.find(staff, edit tx, new.job_id)

  // If the copy is then refused, this is rolled back.
  if new.found { wipes.unseal(staff, edit tx, new.disk_id) }
  var disk = register.load_disk(staff, edit tx, new.disk_id)
  condition: Condition = if disk.is_retired { :unusable } else { :unverified }
  held = JobCopy { job_id: new.job_id, bytes: new.bytes, condition }
  (if new.found { disk.add_existing(held) } else { disk.add(held) }) catch refusal {
    fail register.refuse(refusal)
  }

  id = row.required(tx.execute_one<Int>("""
    insert into {access.copies(staff)}
      (job_id, disk_id, bytes, condition, is_found, is_written_off, recorded_by)
    values ({new.job_id}, {new.disk_id}, {new.bytes}, {condition}, {new.found}, {disk.is_retired},
      {access.account_id(staff)})
    returning id
    """))
  statements.withdraw(staff, edit tx, new.job_id)
  Created(find(staff, edit tx, id))
}

// Returns the id of the copy that the move is to make.
pub fn save_move(manager: Manager, edit tx: Tx, move: Move) -> Int {
  row.required(tx.execute_one<Int>("""
    insert into {access.copies(manager.staff)}
      (job_id, disk_id, bytes, condition, moved_from_disk_id, recorded_by)
    values ({move.job_id}, {move.to_disk_id}, {move.bytes}, 'expected', {move.from_disk_id},
      {access.account_id(manager.staff)})
    returning id
    """))
}

type Finding = verified | unusable
Finding is Row

data Check is Json { condition: Finding }

// This is also how a move is reported. A copy may be checked again at any time, and the latest
// finding counts.
fn report_check(staff: Staff, edit tx: Tx, id: Int, check: Check) -> Listing {
  held = find(staff, edit tx, id)
  if check.condition == :verified and is_on_retired_disk(staff, edit tx, held) {
    fail register.refuse(:disk_retired)
  }

  tx.must_change("""
    update {access.copies(staff)}
    set condition = {check.condition}, is_written_off = false,
      checked_by = {access.account_id(staff)}, checked_at = now()
    where id = {id}
    """)
  wipes.withdraw_if_unsafe(staff, edit tx, [held.job_id])
  find(staff, edit tx, id)
}

fn is_on_retired_disk(staff: Staff, edit tx: Tx, held: Listing) -> Bool {
  row.required(tx.one<Bool>("select retired from {access.disks(staff)} where id = {held.disk_id}"))
}

// Makes each usable copy on the disk unusable, and each move to it, until they're restored.
pub fn write_off(manager: Manager, edit tx: Tx, disk_id: Int) {
  staff = manager.staff
  job_ids = tx.execute_all<Int>("""
    update {access.copies(staff)}
    set condition = 'unusable', is_written_off = true,
      checked_by = {access.account_id(staff)}, checked_at = now()
    where disk_id = {disk_id} and condition <> 'unusable' returning job_id
    """)
  wipes.withdraw_if_unsafe(staff, edit tx, job_ids)
}

// The disk's written-off copies are protected again, but aren't spares until they've been checked.
pub fn restore(manager: Manager, edit tx: Tx, disk_id: Int) {
  job_ids = tx.execute_all<Int>("""
    update {access.copies(manager.staff)}
    set condition = 'unverified', is_written_off = false, checked_by = null, checked_at = null
    where disk_id = {disk_id} and is_written_off returning job_id
    """)
  wipes.withdraw_if_unsafe(manager.staff, edit tx, job_ids)
}
