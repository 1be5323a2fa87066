// Technicians record where each copy of a job is, and what they found when they checked it.
import error
import json { Json }
import sql { Row }
import server/db { Page, Tx }
import server/http { Created }
import server/owned
import server/row
import server/row_ids { Id }
import server/verbs { Verbs }
import ./access { Disks, Login, Manager, Staff }
import ./jobs
import ./register
import ./retirement
import ./shelves { ByteCount, Condition, JobCopy, Move }
import ./statements
import ./wipes

pub fn add_routes(edit router: http.Router<Login>) {
  router.change("POST /copies", record_copy)
  router.read("GET /copies", list_copies)
  router.change("POST /copies/:id/check", report_check)
}

pub data Listing is Json, Row {
  id: Int,
  job_id: Int,
  job_state: jobs.State,
  bytes: Int,
  condition: Condition,
  disk_id: Id<Disks>,
  disk_label: Text,
  shelf: Text,
  moved_from_disk_id: Int?,
  recorded_by: Int,  // For a move, the manager who confirmed it.
  recorded_at: Moment,
  checked_by: Int?,
  checked_at: Moment?,
}

fn listings(staff: Staff) -> sql.Rows<Listing> {
  """
    select job_copy.*, job.state as job_state, disk.label as disk_label, disk.shelf
    from {access.copies(staff)}
      join {access.jobs(staff)} on job.id = job_copy.job_id
      join {access.disks(staff)} on disk.id = job_copy.disk_id
    """
}

fn find(staff: Staff, edit tx: Tx, id: Int) -> Listing {
  error.found(tx.find<Listing>(listings(staff), id))
}

data Filter is http.Query {
  job_id: Int? = none,
  disk_id: Int? = none,
  condition: Condition? = none,
}

fn list_copies(staff: Staff, filter: Filter, paging: owned.Wanted<100>) -> Page<Listing> {
  var rows = listings(staff)
  if filter.job_id is some(id) { rows = rows.where("job_id = {id}") }
  if filter.disk_id is some(id) { rows = rows.where("disk_id = {id}") }
  if filter.condition is some(condition) { rows = rows.where("condition = {condition}") }
  db.page<Listing>(rows, "id", paging.page())
}

// A copy that's `found` is on the disk already, even if the register has that as full, sealed
// or retired.
data NewCopy is Json { job_id: Int, disk_id: Int, bytes: ByteCount, found: Bool = false }

// How each kind of new copy is stored. One that's found on a retired disk is written off like the
// rest there, so no job counts on it, and it's restored if the disk is put back in service.
table Arrival           | condition: Condition | is_found: Bool | is_written_off: Bool {
  ordinary              | :unverified          | false          | false
  found                 | :unverified          | true           | false
  found_on_retired_disk | :unusable            | true           | true
}

fn NewCopy.held(self, arrival: Arrival) -> JobCopy {
  JobCopy { job_id: @job_id, bytes: @bytes, condition: arrival.condition }
}

// The job needn't be active. A copy that turns up during its erasure has to be wiped too.
fn record_copy(staff: Staff, edit tx: Tx, new: NewCopy) -> Created<Listing> {
  _ = jobs.find(staff, edit tx, new.job_id)
  arrival = if new.found {
    accept_found(staff, edit tx, new)
  } else {
    accept_ordinary(staff, edit tx, new)
  }

  id = row.required(tx.execute_one<Int>("""
    insert into {access.copies(staff)}
      (job_id, disk_id, bytes, condition, is_found, is_written_off, recorded_by)
    values ({new.job_id}, {new.disk_id}, {new.bytes}, {arrival.condition}, {arrival.is_found},
      {arrival.is_written_off}, {access.account_id(staff)})
    returning id
    """))
  statements.withdraw(staff, edit tx, new.job_id)
  Created(find(staff, edit tx, id))
}

fn accept_ordinary(staff: Staff, edit tx: Tx, new: NewCopy) -> Arrival {
  var disk = register.load_disk(staff, edit tx, new.disk_id)
  disk.add(new.held(:ordinary)) catch refusal { fail register.refuse(refusal) }
  :ordinary
}

fn accept_found(staff: Staff, edit tx: Tx, new: NewCopy) -> Arrival {
  wipes.unseal(staff, edit tx, new.disk_id)  // If the copy is then refused, this is rolled back.
  var disk = register.load_disk(staff, edit tx, new.disk_id)
  arrival: Arrival = if disk.is_retired { :found_on_retired_disk } else { :found }
  disk.add_existing(new.held(arrival)) catch refusal { fail register.refuse(refusal) }
  arrival
}

// Returns the id of the copy that the move is to make.
pub fn save_move(manager: Manager, edit tx: Tx, move: Move) -> Int {
  row.required(tx.execute_one<Int>("""
    insert into {access.copies(manager.staff)}
      (job_id, disk_id, bytes, condition, moved_from_disk_id, recorded_by)
    values ({move.job_id}, {move.to_disk_id}, {move.bytes}, 'expected', {move.from_disk_id},
      {access.account_id(manager.staff)})
    returning id
    """))
}

type Finding = verified | unusable
Finding is Row

data Check is Json { condition: Finding }

// This is also how a move is reported. A copy may be checked again at any time, and the latest
// finding counts. It replaces a write-off too, so putting the disk back doesn't undo it.
fn report_check(staff: Staff, edit tx: Tx, id: Int, check: Check) -> Listing {
  held = find(staff, edit tx, id)
  if check.condition == :verified { retirement.check_in_service(staff, edit tx, held.disk_id) }

  tx.must_change("""
    update {access.copies(staff)}
    set condition = {check.condition}, is_written_off = false,
      checked_by = {access.account_id(staff)}, checked_at = now()
    where id = {id}
    """)
  wipes.withdraw_if_unsafe(staff, edit tx, [held.job_id])
  find(staff, edit tx, id)
}
