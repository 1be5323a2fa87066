// Customers' jobs, how long their files are kept, and in how many copies.
import error
import json { Json }
import sql { Row }
import server/db { Page, Tx }
import server/http { Created }
import server/owned
import server/row
import server/row_ids { Id }
import server/verbs { Verbs }
import ./access { Jobs, Login, Manager, Staff, User }
import ./shelves { KeepCopies }
import ./wipes

pub fn add_routes(edit router: http.Router<Login>) {
  router.change("POST /jobs", record_job)
  router.read("GET /jobs", list_jobs)
  router.query("GET /jobs/:id", show_job)
  router.change("PUT /jobs/:id/retention", set_retention)
  router.change("PUT /jobs/:id/keep_copies", set_keep_copies)
}

pub type State = active | erasing | disposed
pub State is Json
pub State is Row

pub type Reason = requested | retention_ended
pub Reason is Json
pub Reason is Row

pub data Job is Json, Row {
  id: Id<Jobs>,
  customer_id: Int,
  title: Text,
  retain_until: Moment,
  keep_copies: KeepCopies,
  state: State,
  erasure_reason: Reason?,
  erasure_started_at: Moment?,
  erasure_started_by: Int?,  // It's none if retention ended the job, or an older build started it.
  disposed_at: Moment?,
}

data Filter is http.Query { state: State? = none }

fn list_jobs(user: User, filter: Filter, paging: owned.Wanted<100>) -> Page<Job> {
  var rows = access.visible_jobs(user)
  if filter.state is some(state) { rows = rows.where("state = {state}") }
  db.page<Job>(rows, "id", paging.page())
}

fn show_job(user: User, edit tx: Tx, id: Int) -> Job {
  error.found(tx.find<Job>(access.visible_jobs(user), id))
}

pub fn find(staff: Staff, edit tx: Tx, id: Int) -> Job {
  error.found(tx.find<Job>(access.jobs(staff), id))
}

pub fn check_active(staff: Staff, edit tx: Tx, id: Int) {
  if find(staff, edit tx, id).state != :active {
    fail error.conflict("The job's erasure has already started.", code: "job_not_active")
  }
}

type Title = Text where 1 <= it.char_count() <= 200

data NewJob is Json {
  customer_id: Int,
  title: Title,
  retain_until: Moment,
  keep_copies: KeepCopies = 1,
}

fn record_job(staff: Staff, edit tx: Tx, new: NewJob) -> Created<Job> {
  check_retention(edit tx, new.retain_until)
  customers = access.managed_accounts(staff).where("role = 'customer'")
  customer_id = error.found(tx.one<Int>("select id from {customers} where id = {new.customer_id}"))
  Created(row.required(tx.execute_one<Job>("""
    insert into {access.jobs(staff)} (customer_id, title, retain_until, keep_copies)
    values ({customer_id}, {new.title}, {new.retain_until}, {new.keep_copies}) returning *
    """)))
}

data NewRetention is Json { retain_until: Moment }

fn set_retention(manager: Manager, edit tx: Tx, id: Int, new: NewRetention) -> Job {
  check_retention(edit tx, new.retain_until)
  check_active(manager.staff, edit tx, id)
  jobs = access.jobs(manager.staff)
  tx.must_change("update {jobs} set retain_until = {new.retain_until} where id = {id}")
  find(manager.staff, edit tx, id)
}

data NewKeepCopies is Json { keep_copies: KeepCopies }

// This may leave the job short.
fn set_keep_copies(manager: Manager, edit tx: Tx, id: Int, new: NewKeepCopies) -> Job {
  check_active(manager.staff, edit tx, id)
  jobs = access.jobs(manager.staff)
  tx.must_change("update {jobs} set keep_copies = {new.keep_copies} where id = {id}")
  wipes.withdraw_if_unsafe(manager.staff, edit tx, [id])
  find(manager.staff, edit tx, id)
}

// A time in the past is likely a slip, and would start an erasure that can't be called off.
fn check_retention(edit tx: Tx, retain_until: Moment) {
  if retain_until <= row.required(tx.one<Moment>("select now()")) {
    fail error.bad_request("retain_until has to be in the future.", code: "retention_in_past")
  }
}
