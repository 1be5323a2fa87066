// An index of the disks that each job has been on, so that a wipe needn't look at every copy in the
// shop.
part of shelves

type Whereabouts { disk_ids: Map<Int, List<Int>> = Map() }

spec fn Whereabouts.has(self, job: Int, disk_id: Int) -> Bool {
  @disk_ids.get(job) is some(ids) and ids.has(disk_id)
}

spec fn Whereabouts.covers(self, disk_id: Int, disk: Disk) -> Bool {
  every held in disk.copies { @has(held.job_id, disk_id) }
}

fn Whereabouts.add(edit self, job: Int, disk_id: Int) {
  claim every other: Int, id: Int {
    @has(other, id) == ((old self).has(other, id) or (other == job and id == disk_id))
  }

  @disk_ids.get_or_insert(job, []).push(disk_id)
}

fn Whereabouts.add_disk(edit self, disk_id: Int, disk: Disk) {
  claim @covers(disk_id, disk)
  claim every job: Int, id: Int {
    if (old self).has(job, id) { @has(job, id) }
  }

  for held in disk.copies { @add(held.job_id, disk_id) }
}
