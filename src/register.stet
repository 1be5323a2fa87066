// Reads the stored disks and copies into the types that shelves.stet has rules for.
import error
import server/db { Tx }
import server/http { Staff }
import ./access
import ./shelves { ByteCount, Disk, JobCopy, Refusal }

pub fn load_disk(staff: Staff<Text>, edit tx: Tx, id: Int) -> Disk {
  capacity = tx.one<ByteCount>("select capacity_bytes from {access.disks(staff)} where id = {id}")
  var disk = Disk.empty(error.found(capacity))
  for held in tx.all<JobCopy>("select * from {access.copies(staff)} where disk_id = {id}") {
    disk.add(held) catch _ {
      panic("the database keeps a disk's copies within its capacity")
    }
  }

  disk
}

pub fn refuse(refusal: Refusal) -> error.Error {
  status: u16 = if refusal == :no_such_disk { 404 } else { 409 }
  error.new(status, "{refusal.message}", code: "{refusal}")
}
