// Counting the disks that a job can rely on: a copy's spares, and the job's safe copies.
part of shelves

spec fn Shelves.holds_safely(self, job: Int, bytes: Int) -> Bool {
  any _, disk in @disks { disk.holds_safely(job, bytes) }
}

// How many disks the job's owner can count on for a copy this large.
spec fn Shelves.safe_holders(self, job: Int, bytes: Int) -> Int {
  @disks.count((_, disk) => disk.holds_safely(job, bytes))
}

// How many disks the job's owner could count on for a copy this large, without the wiped one.
spec fn Shelves.spares(self, wiped: Int, job: Int, bytes: Int) -> Int {
  @disks.count((id, disk) => id != wiped and disk.holds_safely(job, bytes))
}

// This stops once it has found as many as the job keeps.
fn Shelves.count_spares(self, wiped: Int, job: Int, bytes: ByteCount) -> Int {
  claim result == min(@spares(wiped, job, bytes), @copies_to_keep(job))

  wanted = @copies_to_keep(job)
  ids = @whereabouts.disk_ids.get(job) else return 0
  var found = List<Int>()
  for at, id in ids {
    invariant found.size < wanted and found.all_distinct(each => each)
    invariant every each in found { @is_spare(each, wiped, job, bytes) }
    invariant every each in ids[..at] {
      if @is_spare(each, wiped, job, bytes) { found.has(each) }
    }

    disk = @disks.get(id) else continue
    if id != wiped and not disk.is_sealed and disk.has_verified_copy(job, at_least: bytes) {
      found.push_unique(id)
      if found.size == wanted { break }
    }
  }

  proof listed_spares(self, wiped, job, bytes, found)
  found.size
}

spec fn Shelves.is_spare(self, id: Int, wiped: Int, job: Int, bytes: Int) -> Bool {
  id != wiped and @disks.get(id) is some(disk) and disk.holds_safely(job, bytes)
}

// A list of different spares is no longer than their count, and as long if it has them all.
proof fn listed_spares(shop: Shelves, wiped: Int, job: Int, bytes: Int, found: [Int]) {
  require found.all_distinct(id => id), every id in found { shop.is_spare(id, wiped, job, bytes) }
  claim found.size <= shop.spares(wiped, job, bytes)
  claim if every id, _ in shop.disks {
    if shop.is_spare(id, wiped, job, bytes) { found.has(id) }
  } {
    found.size == shop.spares(wiped, job, bytes)
  }

  spec all = shop.disks.keys().filter(id => shop.is_spare(id, wiped, job, bytes))
  prove all.all_distinct(id => id)
  pigeonhole(found, id => id, all)
  if every id in all { found.has(id) } { pigeonhole(all, id => id, found) }
}

// The size of the job's largest usable copy.
pub fn Shelves.full_size(self, job: Int) -> ByteCount? {
  claim every _, disk in @disks {
    every held in disk.copies {
      if held.job_id == job and held.condition != :unusable { held.bytes <= (result else 0) }
    }
  }

  claim if result is some(bytes) {
    any _, disk in @disks {
      any held in disk.copies {
        held.job_id == job and held.condition != :unusable and held.bytes == bytes
      }
    }
  }

  var largest: ByteCount? = none
  for _, disk in @disks {
    for held in disk.copies {
      is_usable = held.job_id == job and held.condition != :unusable
      if is_usable and held.bytes > (largest else 0) { largest = held.bytes }
    }
  }

  largest
}

// How many unsealed disks have a verified copy of the job's full size.
pub fn Shelves.safe_copies(self, job: Int) -> Int {
  claim result == if @full_size(job) is some(bytes) { @safe_holders(job, bytes) } else { 0 }

  bytes = @full_size(job) else return 0
  @disks.count((_, disk) => not disk.is_sealed and disk.has_verified_copy(job, at_least: bytes))
}

spec fn Shelves.protects(self, held: JobCopy) -> Bool {
  held.condition != :unusable and not @inactive.has(held.job_id)
}

// Whether each usable copy of an active job on the disk has as many spares as its job keeps.
spec fn Shelves.can_spare(self, disk_id: Int) -> Bool {
  @disks.get(disk_id) is some(disk) and every held in disk.copies {
    if @protects(held) {
      @spares(disk_id, held.job_id, held.bytes) >= @copies_to_keep(held.job_id)
    }
  }
}

// Whether a usable copy of this active job on the disk has fewer spares than that.
spec fn Shelves.lacks(self, disk_id: Int, job: Int, least: Int) -> Bool {
  @disks.get(disk_id) is some(disk) and any held in disk.copies {
    held.job_id == job and @protects(held) and @spares(disk_id, job, held.bytes) < least
  }
}

// Says why the disk can't be spared. A copy that has no spare outranks one that has too few.
pub fn Shelves.lack_of_spares(self, disk_id: Int) -> Refusal? {
  require @disks.has(disk_id)
  claim (result is none) == @can_spare(disk_id)
  claim result is none or result is some(:last_copy(_) | :too_few_copies(_))
  claim (result is some(:last_copy(_))) == any held in @disks[disk_id].copies {
    @protects(held) and @spares(disk_id, held.job_id, held.bytes) == 0
  }

  // The job that's named caused that refusal.
  claim if result is some(:last_copy(job)) { @lacks(disk_id, job, 1) }
  claim if result is some(:too_few_copies(job)) { @lacks(disk_id, job, @copies_to_keep(job)) }

  var lack: Refusal? = none
  for held in @disks[disk_id].copies {
    if held.condition == :unusable or @inactive.has(held.job_id) { continue }
    spares = @count_spares(disk_id, held.job_id, held.bytes)
    if spares == 0 { return :last_copy(held.job_id) }
    if spares < @copies_to_keep(held.job_id) { lack = :too_few_copies(held.job_id) }
  }

  lack
}
