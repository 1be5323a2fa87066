// A job is disposed of, and has a statement, once every disk that held it has been wiped.
import error
import json { Json }
import sql { Row }
import server/db { Tx }
import server/http
import server/verbs { Verbs }
import ./access { Holding, Jobs, Login, Staff, User }
import ./jobs { Job, Reason }

pub fn add_routes(edit router: http.Router<Login>) {
  router.query("GET /jobs/:id/statement", show_statement)
}

// Marks as disposed of those of the jobs that are being erased and have no copy left.
pub fn issue_due<W: sql.Ownership>(edit tx: Tx, jobs: sql.Writable<Jobs, W>) {
  tx.execute("""
    update {access.with_no_copy(jobs)} set state = 'disposed', disposed_at = now()
    where state = 'erasing'
    """)
}

// A copy that turns up later makes the statement untrue, so the job's erasure goes on.
pub fn withdraw(staff: Staff, edit tx: Tx, job_id: Int) {
  tx.execute("""
    update {access.jobs(staff)} set state = 'erasing', disposed_at = null
    where id = {job_id} and state = 'disposed'
    """)
}

data WipedCopy { disk_label: Text, bytes: Int, recorded_at: Moment, wiped_at: Moment }

data Statement is Json { job: Job, wiped_copies: List<WipedCopy> }

spec fn is_due(job: Job, history: [Holding]) -> Bool {
  job.state == :disposed and every held in history { held.wiped_at is not none }
}

spec fn Statement.tells(self, job: Job, history: [Holding]) -> Bool {
  @job == job and @wiped_copies.size == history.size and every at, held in history {
    // A new field won't compile until it's listed here.
    WipedCopy { disk_label, bytes, recorded_at, wiped_at } = @wiped_copies[at]
    disk_label == held.disk_label
      and bytes == held.bytes
      and recorded_at == held.recorded_at
      and some(wiped_at) == held.wiped_at
  }
}

fn show_statement(user: User, edit tx: Tx, id: Int) -> Statement {
  // What's sent is the statement of the job that was asked for, as it was read.
  claim if succeeds {
    last read_job(id: id) returned (job, history)
      and is_due(job, history)
      and result.tells(job, history)
  }

  claim every read_job returned found { succeeds == is_due(found.0, found.1) }

  (job, history) = read_job(user, edit tx, id)
  statement_of(job, history)
    else fail error.conflict("The job hasn't been disposed of yet.", code: "not_disposed")
}

// Returns the job, and every copy that it has ever had.
fn read_job(user: User, edit tx: Tx, id: Int) -> (Job, List<Holding>) {
  job = error.found(tx.find<Job>(access.visible_jobs(user), id))
  (job, tx.all<Holding>("select * from {access.history(user, id)} holding order by id"))
}

fn statement_of(job: Job, history: [Holding]) -> Statement? {
  // There's a statement only if every disk that held the job has been wiped, and it lists them all.
  claim (result is not none) == is_due(job, history)
  claim if result is some(statement) { statement.tells(job, history) }

  if job.state != :disposed { return none }
  var wiped_copies = List<WipedCopy>()
  for held in history {
    wiped_copies.push(WipedCopy {
      disk_label: held.disk_label,
      bytes: held.bytes,
      recorded_at: held.recorded_at,
      wiped_at: try held.wiped_at,
    })
  }

  Statement { job, wiped_copies }
}
