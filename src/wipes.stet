// A manager approves a wipe, which seals its disk, and a technician then reports it done.
import error
import json { Json }
import sql { Row }
import server/db { Page, Tx }
import server/http
import server/owned
import server/row
import server/verbs { Verbs }
import ./access { Login, Manager, Staff }
import ./register
import ./statements

pub fn add_routes(edit router: http.Router<Login>) {
  router.read("GET /wipes", list_wipes)
  router.change("POST /wipes/:id/completion", complete_wipe)
  router.change("POST /wipes/:id/withdrawal", withdraw_wipe)
}

type State = approved | done | withdrawn
State is Json
State is Row

data Wipe is Json, Row {
  id: Int,
  disk_id: Int,
  state: State,
  approved_by: Int,
  approved_at: Moment,
  closed_by: Int?,
  closed_at: Moment?,
}

data Filter is http.Query { disk_id: Int? = none, state: State? = none }

fn list_wipes(staff: Staff, filter: Filter, paging: owned.Wanted<100>) -> Page<Wipe> {
  var rows = access.wipes(staff)
  if filter.disk_id is some(id) { rows = rows.where("disk_id = {id}") }
  if filter.state is some(state) { rows = rows.where("state = {state}") }
  db.page<Wipe>(rows, "id", paging.page())
}

// Returns the wipe's id.
pub fn save_approval(manager: Manager, edit tx: Tx, disk_id: Int) -> Int {
  row.required(tx.execute_one<Int>("""
    insert into {access.wipes(manager.staff)} (disk_id, approved_by)
    values ({disk_id}, {access.account_id(manager.staff)}) returning id
    """))
}

fn complete_wipe(staff: Staff, edit tx: Tx, id: Int) -> Wipe {
  wipe = close(staff, edit tx, id, :done)
  job_ids = tx.execute_all<Int>(
    "update {access.copies(staff)} set wipe_id = {id} where disk_id = {wipe.disk_id} returning job_id"
  )
  statements.issue_due(edit tx, access.jobs(staff).where("id = any({job_ids})"))
  wipe
}

fn withdraw_wipe(manager: Manager, edit tx: Tx, id: Int) -> Wipe {
  withdraw(manager.staff, edit tx, id)
}

// An approval relies on copies elsewhere, so a new finding about one of a job's can undo it, and so
// can raising how many the job keeps.
pub fn withdraw_if_unsafe(staff: Staff, edit tx: Tx, job_ids: [Int]) {
  approved = tx.all<Wipe>("""
    select * from {access.wipes(staff)}
    where state = 'approved'
      and disk_id in (select disk_id from {access.copies(staff)} where job_id = any({job_ids}))
    """)
  if approved.is_empty() { return }

  shop = register.load_jobs(staff, edit tx, job_ids)
  for wipe in approved {
    if shop.lack_of_spares(wipe.disk_id) is not none { _ = withdraw(staff, edit tx, wipe.id) }
  }
}

// Withdraws the approval of the disk's wipe, if it has one.
pub fn unseal(staff: Staff, edit tx: Tx, disk_id: Int) {
  id = tx.one<Int>(
    "select id from {access.wipes(staff)} where disk_id = {disk_id} and state = 'approved'"
  ) else return
  _ = withdraw(staff, edit tx, id)
}

// A technician may already have begun, so no copy on the disk counts until it's verified again.
fn withdraw(staff: Staff, edit tx: Tx, id: Int) -> Wipe {
  wipe = close(staff, edit tx, id, :withdrawn)
  tx.execute("""
    update {access.copies(staff)} set condition = 'unverified', checked_by = null, checked_at = null
    where disk_id = {wipe.disk_id} and condition = 'verified'
    """)
  wipe
}

// A wipe is closed once, so a late or repeated report can't touch what's on the disk by then.
fn close(staff: Staff, edit tx: Tx, id: Int, state: State) -> Wipe {
  wipe = error.found(tx.find<Wipe>(access.wipes(staff), id))
  if wipe.state != :approved {
    fail error.conflict("That wipe is already {wipe.state}.", code: "wipe_{wipe.state}")
  }

  row.required(tx.execute_one<Wipe>("""
    update {access.wipes(staff)}
    set state = {state}, closed_by = {access.account_id(staff)}, closed_at = now()
    where id = {id} returning *
    """))
}
