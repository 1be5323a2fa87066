// Reads the stored disks and copies into the types that shelves.stet has rules for.
import error { Sentence }
import sql { Row }
import server/db { Tx }
import ./access { Copies, Disks, Jobs, Staff }
import ./shelves { ByteCount, Disk, JobCopy, KeepCopies, Refusal, Shelves }

// Disposed jobs have no copies and pile up for good, so the only ones read are those asked about.
pub fn load(staff: Staff, edit tx: Tx, asked_about: [Int]) -> Shelves {
  (disks, copies) = (access.disks(staff).read_only(), access.copies(staff).read_only())
  jobs = access.jobs(staff).where_any(["state = 'erasing'", "id = any({asked_about})"])
  Shelves(
    read_disks(staff, edit tx, disks, copies),
    read_inactive(edit tx, jobs),
    read_keep_copies(edit tx, access.jobs(staff)),
  )
}

// The shelves as if they held only these jobs, so they say nothing about room.
pub fn load_jobs(staff: Staff, edit tx: Tx, ids: [Int]) -> Shelves {
  copies = access.copies(staff).where("job_id = any({ids})").read_only()
  disks = access.disks(staff).where("id in (select job_copy.disk_id from {copies})").read_only()
  jobs = access.jobs(staff).where("id = any({ids})")
  Shelves(
    read_disks(staff, edit tx, disks, copies),
    read_inactive(edit tx, jobs),
    read_keep_copies(edit tx, jobs),
  )
}

pub fn load_disk(staff: Staff, edit tx: Tx, id: Int) -> Disk {
  disk = access.disks(staff).where("id = {id}").read_only()
  copies = access.copies(staff).where("disk_id = {id}").read_only()
  error.found(read_disks(staff, edit tx, disk, copies).swap_remove(id))
}

fn read_inactive(edit tx: Tx, jobs: sql.Writable<Jobs, sql.Everyone>) -> Set<Int> {
  Set.of(tx.all<Int>("select id from {jobs} where state <> 'active'"))
}

data StoredJob is Row { id: Int, keep_copies: KeepCopies }

fn read_keep_copies(edit tx: Tx, jobs: sql.Writable<Jobs, sql.Everyone>) -> Map<Int, KeepCopies> {
  stored = tx.all<StoredJob>(
    "select id, keep_copies from {jobs} where state = 'active' and keep_copies > 1"
  )
  Map.of(stored, job => (job.id, job.keep_copies))
}

data StoredDisk is Row { id: Int, capacity_bytes: ByteCount, retired: Bool }
data StoredCopy is Row { disk_id: Int, held: JobCopy }

fn read_disks(
  staff: Staff,
  edit tx: Tx,
  disks: sql.Rows<Disks>,
  copies: sql.Rows<Copies>,
) -> Map<Int, Disk> {
  var found = Map<Int, Disk>()
  for stored in tx.all<StoredDisk>("select id, capacity_bytes, retired from {disks} order by id") {
    found[stored.id] = Disk.empty(stored.capacity_bytes, is_retired: stored.retired)
  }

  for stored in tx.all<StoredCopy>(
    "select disk_id, job_id, bytes, condition from {copies} order by id"
  ) {
    edit disk = found.get(stored.disk_id) else panic("a copy is read along with its disk")
    disk.add_existing(stored.held) catch _ {
      panic("a copy is only stored once its disk has accepted it")
    }
  }

  for id in tx.all<Int>("select disk_id from {access.wipes(staff)} where state = 'approved'") {
    if edit found.get(id) is some(disk) { disk.seal() }
  }

  found
}

// Each refusal's code, and its reason.
table explain(refusal: Refusal) -> (Sentence, Sentence) {
  :no_such_disk       => ("no_such_disk", "There's no such disk.")
  :no_room            => ("no_room", "The disk doesn't have room for that copy.")
  :wipe_approved      => ("wipe_approved", "The disk's wipe has been approved, so nothing may be put on it or rely on it.")
  :disk_retired       => ("disk_retired", "The disk is retired, so nothing may be put on it or rely on it.")
  :last_copy(id)      => ("last_copy", "Active job {id} has no verified copy as large on a disk that's staying.")
  :too_few_copies(id) => ("too_few_copies", "Active job {id} would be left with fewer verified copies as large than it keeps.")
  :move_under_way     => ("move_under_way", "A move to the disk has to be reported on before the disk is wiped.")
  :job_not_active     => ("job_not_active", "A job that's being erased, or has been, isn't copied.")
  :no_source          => ("no_source", "The disk has no verified copy of that job and size.")
  :already_there      => ("already_there", "The disk already has a copy of that job that's at least as large.")
}

pub fn refuse(refusal: Refusal, step: Int? = none) -> error.Error {
  status: u16 = if refusal == :no_such_disk { 404 } else { 409 }
  (code, reason) = explain(refusal)
  error.new(
    status,
    if step is some(number) { "Refused at step {number}. {reason}" } else { reason },
    code,
  )
}
