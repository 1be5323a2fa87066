// When a wipe may be approved, and when a move may start.
part of shelves

// ## Wipes

spec fn Shelves.allows_wipe(self, disk_id: Int) -> Bool {
  @disks.get(disk_id) is some(disk)
    and not disk.is_sealed
    and (every held in disk.copies { held.condition != :expected })
    and @can_spare(disk_id)
}

fn Shelves.approve_wipe(edit self, disk_id: Int) {
  // SPEC.md's own rule: no active job loses its last verified copy, or is left only smaller ones.
  claim every job: Int, bytes: Int {
    if not @inactive.has(job) and (old self).holds_safely(job, bytes) { @holds_safely(job, bytes) }
  }

  // No wipe makes an active job short, or shorter than it was.
  claim every job: Int, bytes: Int {
    if not @inactive.has(job) {
      @safe_holders(job, bytes) >= min((old self).safe_holders(job, bytes), @copies_to_keep(job))
    }
  }

  // A wipe is approved whenever the disk is idle and can be spared, and only then.
  claim succeeds == (old self).allows_wipe(disk_id)
  claim if succeeds {
    (was, now) = ((old @disks)[disk_id], @disks[disk_id])
    now.is_sealed
      and now.copies == was.copies
      and now.capacity == was.capacity
      and now.is_retired == was.is_retired
  } else {
    identical(self, old self)
  }

  claim every id: Int { id == disk_id or @disks.get(id) == (old @disks).get(id) }
  claim identical(@inactive, old @inactive) and identical(@keep_copies, old @keep_copies)

  disk = @disks.get(disk_id) else fail Refusal.no_such_disk
  if disk.is_sealed { fail Refusal.wipe_approved }

  // Otherwise the technician might make the copy after the wipe, and no record of it would be left.
  if disk.expects_copy() { fail Refusal.move_under_way }
  if @lack_of_spares(disk_id) is some(refusal) { fail refusal }
  @disks[disk_id].seal()
}

// ## Moves

pub data Move { job_id: Int, from_disk_id: Int, to_disk_id: Int, bytes: ByteCount }

pub fn Move.copy_in(self, condition: Condition) -> JobCopy {
  JobCopy { job_id: @job_id, bytes: @bytes, condition }
}

spec fn Disk.can_give(self, move: Move) -> Bool {
  not @is_sealed
    and @copies.has(JobCopy { job_id: move.job_id, bytes: move.bytes, condition: :verified })
}

spec fn Disk.can_take(self, move: Move) -> Bool {
  not @is_sealed
    and not @is_retired
    and @copies.sum(held => held.bytes) + move.bytes <= @capacity
    and every held in @copies {
      held.job_id != move.job_id or held.bytes < move.bytes or held.condition == :unusable
    }
}

spec fn Shelves.allows_move(self, move: Move) -> Bool {
  not @inactive.has(move.job_id)
    and @disks.get(move.from_disk_id) is some(source)
    and source.can_give(move)
    and @disks.get(move.to_disk_id) is some(target)
    and target.can_take(move)
}

// A move takes its room at once. The copy that it's made from stays until its own disk is wiped.
fn Shelves.start_move(edit self, move: Move) {
  claim succeeds == (old self).allows_move(move)
  claim if succeeds {
    (was, now) = ((old @disks)[move.to_disk_id], @disks[move.to_disk_id])
    made = JobCopy { job_id: move.job_id, bytes: move.bytes, condition: :expected }
    now.copies == was.copies + [made]
      and now.capacity == was.capacity
      and not now.is_sealed
      and not now.is_retired
  } else {
    identical(self, old self)
  }

  claim every id: Int {
    id == move.to_disk_id or @disks.get(id) == (old @disks).get(id)
  }

  // No move starts for a job that's being erased, or has been.
  claim if succeeds { not @inactive.has(move.job_id) }

  source = @disks.get(move.from_disk_id) else fail Refusal.no_such_disk
  if @inactive.has(move.job_id) { fail Refusal.job_not_active }
  if source.is_sealed { fail Refusal.wipe_approved }
  if not source.copies.has(move.copy_in(:verified)) { fail Refusal.no_source }

  edit target = @disks.get(move.to_disk_id) else fail Refusal.no_such_disk
  if target.has_usable_copy(move.job_id, at_least: move.bytes) { fail Refusal.already_there }
  target.add(move.copy_in(:expected))
  @whereabouts.add(move.job_id, move.to_disk_id)
}
