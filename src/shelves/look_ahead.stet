// What technicians do once a step is confirmed. The planner looks ahead with these. What really
// happens is saved by copies.stet and wipes.stet.
part of shelves

fn Disk.assume_verified(edit self, job: Int, at_least: ByteCount) {
  for edit held in @copies {
    if held.job_id == job and held.bytes >= at_least and held.condition != :unusable {
      held.condition = :verified
    }
  }
}

pub fn Shelves.assume_verified(edit self, disk_id: Int, job: Int, at_least: ByteCount = 1) {
  require @disks.has(disk_id)

  @disks[disk_id].assume_verified(job, at_least)
}

pub fn Shelves.assume_wiped(edit self, disk_id: Int) {
  require @disks.get(disk_id) is some(disk) and disk.is_sealed

  // Carrying out an approved wipe takes nothing that a job was counting on.
  claim every job: Int, bytes: Int {
    @holds_safely(job, bytes) == (old self).holds_safely(job, bytes)
  }

  claim @disks[disk_id].copies.is_empty() and not @disks[disk_id].is_sealed
  claim @disks[disk_id].capacity == (old @disks)[disk_id].capacity
  claim @disks[disk_id].is_retired == (old @disks)[disk_id].is_retired

  @disks[disk_id] = Disk.empty(@disks[disk_id].capacity, @disks[disk_id].is_retired)
}
