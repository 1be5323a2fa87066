// One disk, and which copies it can take.
part of shelves

// Only a wipe takes a copy off a disk, so nothing else frees any room.
pub type Disk {
  pub readonly capacity: ByteCount,
  pub readonly copies: List<JobCopy>,
  pub readonly is_sealed: Bool = false,  // Its wipe has been approved, and may happen at any time.
  pub readonly is_retired: Bool,         // It has died, and what's on it is written off.
  used: Int,
}
  claim every held in @copies { held.bytes <= @capacity }
  claim @used == @copies.sum(held => held.bytes)
  claim if @is_retired {
    every held in @copies { held.condition == :unusable }
  }

pub fn Disk.empty(capacity: ByteCount, is_retired: Bool = false) -> Disk {
  Disk { capacity, copies: [], is_retired, used: 0 }
}

// This is negative if more has been found on the disk than it should hold.
pub fn Disk.room(self) -> Int { @capacity - @used }

pub fn Disk.add(edit self, new: JobCopy) {
  claim succeeds
    == (not @is_retired
      and not @is_sealed
      and (old @copies).sum(held => held.bytes) + new.bytes <= @capacity)
  claim @copies == if succeeds { old @copies + [new] } else { old @copies }
  claim @capacity == old @capacity
    and @is_sealed == old @is_sealed
    and @is_retired == old @is_retired

  if @is_retired { fail Refusal.disk_retired }
  if @is_sealed { fail Refusal.wipe_approved }
  if new.bytes > @room() { fail Refusal.no_room }
  @copies.push(new)
  @used += new.bytes
}

// A copy that's already on the disk needs no room, so this alone can take it past its capacity.
pub fn Disk.add_existing(edit self, found: JobCopy) {
  claim succeeds
    == (not @is_sealed
      and (not @is_retired or found.condition == :unusable)
      and found.bytes <= @capacity
      and (old @copies).sum(held => held.bytes) + found.bytes <= Int.max_value())
  claim @copies == if succeeds { old @copies + [found] } else { old @copies }
  claim @capacity == old @capacity
    and @is_sealed == old @is_sealed
    and @is_retired == old @is_retired

  if @is_retired and found.condition != :unusable { fail Refusal.disk_retired }
  if @is_sealed { fail Refusal.wipe_approved }
  if found.bytes > @capacity { fail Refusal.no_room }
  @used = @used.checked_add(found.bytes) else fail Refusal.no_room
  @copies.push(found)
}

pub fn Disk.seal(edit self) { @is_sealed = true }

pub fn Disk.has_usable_copy(self, job: Int, at_least: ByteCount) -> Bool {
  @copies.any(held => held.job_id == job and held.bytes >= at_least and held.condition != :unusable)
}

fn Disk.has_verified_copy(self, job: Int, at_least: ByteCount) -> Bool {
  @copies.any(held => held.job_id == job and held.bytes >= at_least and held.condition == :verified)
}

fn Disk.expects_copy(self) -> Bool { @copies.any(held => held.condition == :expected) }

// Whether the job's owner can count on this disk for a copy that's at least this large.
spec fn Disk.holds_safely(self, job: Int, bytes: Int) -> Bool {
  not @is_sealed and any held in @copies {
    held.job_id == job and held.bytes >= bytes and held.condition == :verified
  }
}

// No job counts on a retired disk, as a spare or for a safe copy.
claim every disk: Disk, job: Int, bytes: Int {
  if disk.is_retired { not disk.holds_safely(job, bytes) }
}
