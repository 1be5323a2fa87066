// Reads the stored disks and copies into the types that shelves.stet has rules for.
import error
import sql { Row }
import server/db { Tx }
import ./access { Copies, Disks, Jobs, Staff }
import ./shelves { ByteCount, Disk, JobCopy, Refusal, Shelves }

// Disposed jobs have no copies and pile up for good, so the only ones read are those asked about.
pub fn load(staff: Staff, edit tx: Tx, asked_about: [Int]) -> Shelves {
  (disks, copies) = (access.disks(staff).read_only(), access.copies(staff).read_only())
  jobs = access.jobs(staff).where_any(["state = 'erasing'", "id = any({asked_about})"])
  Shelves(read_disks(staff, edit tx, disks, copies), read_inactive(edit tx, jobs))
}

// The shelves as if they held only this job, so they say nothing about room.
pub fn load_job(staff: Staff, edit tx: Tx, id: Int) -> Shelves {
  copies = access.copies(staff).where("job_id = {id}").read_only()
  disks = access.disks(staff).where("id in (select job_copy.disk_id from {copies})").read_only()
  inactive = read_inactive(edit tx, access.jobs(staff).where("id = {id}"))
  Shelves(read_disks(staff, edit tx, disks, copies), inactive)
}

pub fn load_disk(staff: Staff, edit tx: Tx, id: Int) -> Disk {
  disk = access.disks(staff).where("id = {id}").read_only()
  copies = access.copies(staff).where("disk_id = {id}").read_only()
  error.found(read_disks(staff, edit tx, disk, copies).swap_remove(id))
}

fn read_inactive(edit tx: Tx, jobs: sql.Writable<Jobs, sql.Everyone>) -> Set<Int> {
  Set.of(tx.all<Int>("select id from {jobs} where state <> 'active'"))
}

data StoredDisk is Row { id: Int, capacity_bytes: ByteCount }
data StoredCopy is Row { disk_id: Int, held: JobCopy }

fn read_disks(
  staff: Staff,
  edit tx: Tx,
  disks: sql.Rows<Disks>,
  copies: sql.Rows<Copies>,
) -> Map<Int, Disk> {
  var found = Map<Int, Disk>()
  for stored in tx.all<StoredDisk>("select id, capacity_bytes from {disks} order by id") {
    found[stored.id] = Disk.empty(stored.capacity_bytes)
  }

  for stored in tx.all<StoredCopy>(
    "select disk_id, job_id, bytes, condition from {copies} order by id"
  ) {
    edit disk = found.get(stored.disk_id) else panic("a copy is read along with its disk")
    disk.add_existing(stored.held) catch _ {
      panic("a copy is only stored once its disk has accepted it")
    }
  }

  for id in tx.all<Int>("select disk_id from {access.wipes(staff)} where state = 'approved'") {
    if edit found.get(id) is some(disk) { disk.seal() }
  }

  found
}

pub fn refuse(refusal: Refusal) -> error.Error {
  status: u16 = if refusal == :no_such_disk { 404 } else { 409 }
  error.new(status, "{refusal.message}", code: "{refusal}")
}
