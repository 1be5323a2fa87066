// A job is disposed of, and has a statement, once every disk that held it has been wiped.
import error
import json { Json }
import sql { Row }
import server/db { Tx }
import server/http { MaybeStaff, Staff }
import server/verbs { Verbs }
import ./access { Holding, Jobs }
import ./jobs { Job, Reason }

pub fn add_routes(edit router: http.Router<Text>) {
  router.query("GET /jobs/:id/statement", show_statement)
}

// Marks as disposed of those of the jobs that are being erased and have no copy left.
pub fn issue_due<W: sql.Ownership>(edit tx: Tx, jobs: sql.Writable<Jobs, W>) {
  tx.execute("""
    update {access.with_no_copy(jobs)} set state = 'disposed', disposed_at = now()
    where state = 'erasing'
    """)
}

// A copy that turns up later makes the statement untrue, so the job's erasure goes on.
pub fn withdraw(staff: Staff<Text>, edit tx: Tx, job_id: Int) {
  tx.execute("""
    update {access.jobs(staff)} set state = 'erasing', disposed_at = null
    where id = {job_id} and state = 'disposed'
    """)
}

data WipedCopy { disk_label: Text, bytes: Int, recorded_at: Moment, wiped_at: Moment }

data Statement is Json { job: Job, wiped_copies: List<WipedCopy> }

fn show_statement(user: MaybeStaff<Text>, edit tx: Tx, id: Int) -> Statement {
  job = error.found(tx.find<Job>(access.visible_jobs(user), id))
  history = tx.all<Holding>("select * from {access.history(user, id)} holding order by id")
  statement_of(job, history)
    else fail error.conflict("The job hasn't been disposed of yet.", code: "not_disposed")
}

// `history` has every copy that the job has ever had.
fn statement_of(job: Job, history: [Holding]) -> Statement? {
  // There's a statement only if every disk that held the job has been wiped, and it lists them all.
  claim (result is not none)
    == (job.state == :disposed and every held in history { held.wiped_at is not none })
  claim if result is some(statement) {
    statement.job == job
      and statement.wiped_copies.size == history.size
      and every at, held in history {
        statement.wiped_copies[at].disk_label == held.disk_label
          and some(statement.wiped_copies[at].wiped_at) == held.wiped_at
      }
  }

  if job.state != :disposed { return none }
  var wiped_copies = List<WipedCopy>()
  for held in history {
    wiped_copies.push(WipedCopy {
      disk_label: held.disk_label,
      bytes: held.bytes,
      recorded_at: held.recorded_at,
      wiped_at: try held.wiped_at,
    })
  }

  Statement { job, wiped_copies }
}
