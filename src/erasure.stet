// An erasure starts when the customer asks for it, or when the job's retention period ends.
// Its plan is never stored. It's made from the register each time, so it follows whatever happens.
import error
import sql
import server/db { Tx }
import server/http
import server/jobs_sql
import server/verbs { Verbs }
import ./access { CustomerOrManager, Jobs, Login, Staff }
import ./jobs { Job, Reason }
import ./planner { Plan }
import ./register
import ./statements
import ./turns

pub fn add_routes(edit router: http.Router<Login>) {
  router.change("POST /jobs/:id/erasure", request_erasure)
  router.with(http.Options { slow: :finish }, slow => slow.read("GET /jobs/:id/plan", show_plan))
  router.background(watch_retention)
}

// A manager may pass on a request that came by phone or letter. A second request changes nothing.
fn request_erasure(caller: CustomerOrManager, edit tx: Tx, id: Int) -> Job {
  user = caller.user
  if user.staff is some(staff) {
    begin(edit tx, access.jobs(staff).where("id = {id}"), :requested, user.account_id())
  } else {
    begin(edit tx, access.own_jobs(user).where("id = {id}"), :requested, user.account_id())
  }

  error.found(tx.find<Job>(access.visible_jobs(user), id))
}

fn watch_retention() {
  jobs_sql.every("end retention periods", 1m, tx => {
    turn = turns.take_turn(edit tx)
    begin(edit tx, access.jobs_past_retention(turn), :retention_ended, started_by: none)
  })
}

fn begin<W: sql.Ownership>(
  edit tx: Tx,
  wanted: sql.Writable<Jobs, W>,
  reason: Reason,
  started_by: Int?,
) {
  ids = tx.execute_all<Int>("""
    update {wanted} set state = 'erasing', erasure_reason = {reason}, erasure_started_at = now(),
      erasure_started_by = {started_by}
    where state = 'active' returning id
    """)
  statements.issue_due(edit tx, wanted.where("id = any({ids})"))
}

// A job that's on many disks takes seconds to plan, so that's done outside the snapshot.
fn show_plan(staff: Staff, request: http.Request, id: Int) -> Plan {
  (job, shop, begun) = db.snapshot(
    tx => (
      jobs.find(staff, edit tx, id),
      register.load(staff, edit tx, [id]),
      find_begun_disk(staff, edit tx, id),
    )
  )
  match job.state {
    :active => fail error.conflict("The job's erasure hasn't started.", code: "job_active")
    :erasing => request.compute(() => planner.plan(shop, id, begun))
    :disposed => Plan { steps: [], ready: [], stuck_disk_ids: [] }
  }
}

// The disk of the job's that a copy was last moved off, since its erasure started. A move doesn't
// count if its copy is unusable, or is about to be wiped.
fn find_begun_disk(staff: Staff, edit tx: Tx, id: Int) -> Int? {
  copies = access.copies(staff)
  tx.one<Int>("""
    select moved_from_disk_id from {copies}
    where moved_from_disk_id in (select job_copy.disk_id from {copies} where job_copy.job_id = {id})
      and recorded_at >= (select job.erasure_started_at from {access.jobs(staff)} where job.id = {id})
      and condition <> 'unusable'
      and disk_id not in (select wipe.disk_id from {access.wipes(staff)} where wipe.state = 'approved')
    order by id desc limit 1
    """)
}
