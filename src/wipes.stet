// A manager approves a wipe, which seals its disk, and a technician then reports it done.
import error
import json { Json }
import sql { Row }
import server/db { Page, Tx }
import server/http
import server/owned
import server/row
import server/verbs { Verbs }
import ./access { Login, Manager, Staff }
import ./labels
import ./register
import ./statements

pub fn add_routes(edit router: http.Router<Login>) {
  router.read("GET /wipes", list_wipes)
  router.change("POST /wipes/:id/withdrawal", withdraw_wipe)

  // A report's label can be as long as its body, and is compared without a pause.
  router.with(
    http.Options { cpu: 2s },
    long => long.change("POST /wipes/:id/completion", complete_wipe),
  )
}

type State = approved | done | withdrawn
State is Json
State is Row

data Wipe is Json, Row {
  id: Int,
  disk_id: Int,
  state: State,
  approved_by: Int,
  approved_at: Moment,
  closed_by: Int?,
  closed_at: Moment?,
}

data Filter is http.Query { disk_id: Int? = none, state: State? = none }

fn list_wipes(staff: Staff, filter: Filter, paging: owned.Wanted<100>) -> Page<Wipe> {
  var rows = access.wipes(staff)
  if filter.disk_id is some(id) { rows = rows.where("disk_id = {id}") }
  if filter.state is some(state) { rows = rows.where("state = {state}") }
  db.page<Wipe>(rows, "id", paging.page())
}

// Returns the wipe's id.
pub fn save_approval(manager: Manager, edit tx: Tx, disk_id: Int) -> Int {
  row.required(tx.execute_one<Int>("""
    insert into {access.wipes(manager.staff)} (disk_id, approved_by)
    values ({disk_id}, {access.account_id(manager.staff)}) returning id
    """))
}

// It's any text, since an older build stored labels that a new disk couldn't have.
data Report is Json { disk_label: Text }

fn complete_wipe(staff: Staff, edit tx: Tx, id: Int, report: http.Later<Report>) -> Wipe {
  approved = find_approved(staff, edit tx, id)
  record_done(staff, edit tx, approved, report.read())
}

fn record_done(staff: Staff, edit tx: Tx, approved: Wipe, report: Report) -> Wipe {
  // A wipe is only recorded as done if the report names its disk.
  claim before close(_, _, ids, _) {
    ids == [approved.id]
      and last labels.has_label(id: approved.disk_id, label: report.disk_label) returned true
  }

  if not labels.has_label(staff, edit tx, approved.disk_id, report.disk_label) {
    fail error.conflict("That isn't the label of this wipe's disk.", code: "wrong_disk")
  }

  wipe = close(staff, edit tx, [approved.id], :done)[0]
  job_ids = tx.execute_all<Int>(
    "update {access.copies(staff)} set wipe_id = {wipe.id} where disk_id = {wipe.disk_id} returning job_id"
  )
  statements.issue_due(edit tx, access.jobs(staff).where("id = any({job_ids})"))
  wipe
}

fn withdraw_wipe(manager: Manager, edit tx: Tx, id: Int) -> Wipe {
  approved = find_approved(manager.staff, edit tx, id)
  withdraw(manager.staff, edit tx, [approved])[0]
}

// An approval relies on copies elsewhere, so a new finding about one of a job's can undo it, and so
// can raising how many the job keeps.
pub fn withdraw_if_unsafe(staff: Staff, edit tx: Tx, job_ids: [Int]) {
  approved = tx.all<Wipe>("""
    select * from {access.wipes(staff)}
    where state = 'approved'
      and disk_id in (select disk_id from {access.copies(staff)} where job_id = any({job_ids}))
    """)
  if approved.is_empty() { return }

  shop = register.load_jobs(staff, edit tx, job_ids)
  unsafe = approved.filter(wipe => shop.lack_of_spares(wipe.disk_id) is not none)
  if not unsafe.is_empty() { _ = withdraw(staff, edit tx, unsafe) }
}

// Withdraws the approval of the disk's wipe, if it has one.
pub fn unseal(staff: Staff, edit tx: Tx, disk_id: Int) {
  approved = tx.one<Wipe>(
    "select * from {access.wipes(staff)} where disk_id = {disk_id} and state = 'approved'"
  ) else return
  _ = withdraw(staff, edit tx, [approved])
}

// A technician may already have begun, so no copy on the disk counts until it's verified again.
fn withdraw(staff: Staff, edit tx: Tx, approved: [Wipe]) -> List<Wipe> {
  tx.execute("""
    update {access.copies(staff)} set condition = 'unverified', checked_by = null, checked_at = null
    where disk_id = any({approved.map(wipe => wipe.disk_id)}) and condition = 'verified'
    """)
  close(staff, edit tx, approved.map(wipe => wipe.id), :withdrawn)
}

// A wipe is closed once, so a late or repeated report can't touch what's on the disk by then.
fn find_approved(staff: Staff, edit tx: Tx, id: Int) -> Wipe {
  wipe = error.found(tx.find<Wipe>(access.wipes(staff), id))
  if wipe.state != :approved {
    fail error.conflict("That wipe is already {wipe.state}.", code: "wipe_{wipe.state}")
  }

  wipe
}

fn close(staff: Staff, edit tx: Tx, ids: [Int], state: State) -> List<Wipe> {
  tx.execute_all<Wipe>("""
    update {access.wipes(staff)}
    set state = {state}, closed_by = {access.account_id(staff)}, closed_at = now()
    where id = any({ids}) returning *
    """)
}
