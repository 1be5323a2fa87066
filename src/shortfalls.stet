// An active job is short if it has fewer safe copies than it keeps. Like an erasure's plan, its
// repair is never stored.
import json { Json }
import sql { Row }
import server/db { Page }
import server/http
import server/owned
import server/verbs { Verbs }
import ./access { Login, Staff }
import ./jobs
import ./planner { Repair }
import ./register

pub fn add_routes(edit router: http.Router<Login>) {
  router.read("GET /shortfalls", list_shortfalls)
  router.with(
    http.Options { slow: :finish },
    slow => slow.read("GET /jobs/:id/repair", show_repair),
  )
}

// `safe_copies` counts the unsealed disks that have a verified copy of the job's full size, which
// is that of its largest usable one.
data Shortfall is Json, Row { job_id: Int, keep_copies: Int, safe_copies: Int }

fn list_shortfalls(staff: Staff, paging: owned.Wanted<100>) -> Page<Shortfall> {
  (copies, wipes) = (access.copies(staff), access.wipes(staff))
  short: sql.Rows<Shortfall> = """
    select job.id as job_id, job.keep_copies, counted.safe_copies
    from {access.jobs(staff)}, lateral (
      select count(distinct job_copy.disk_id) as safe_copies from {copies}
      where job_copy.job_id = job.id and job_copy.condition = 'verified'
        and job_copy.bytes = (
          select max(job_copy.bytes) from {copies}
          where job_copy.job_id = job.id and job_copy.condition <> 'unusable')
        and job_copy.disk_id not in (select wipe.disk_id from {wipes} where wipe.state = 'approved')
      ) counted
    where job.state = 'active' and counted.safe_copies < job.keep_copies
    """
  db.page<Shortfall>(short, "job_id", paging.page())
}

fn show_repair(staff: Staff, request: http.Request, id: Int) -> Repair {
  shop = db.snapshot(tx => {
    jobs.check_active(staff, edit tx, id)
    register.load(staff, edit tx, [id])
  })

  request.compute(() => planner.repair(shop, id))
}
