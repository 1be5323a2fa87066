// What's on the shop's disks, and the rules for changing that. Nothing here uses the database.
part shelves/disk         // One disk's rules.
part shelves/whereabouts  // The index from a job to its disks.
part shelves/spares       // Counting spares and safe copies.
part shelves/steps        // The rules for a wipe and for a move.
part shelves/orders       // Checking what a manager confirms.
part shelves/look_ahead   // What the planner supposes that technicians will do.

import json { Json }
import sql { Row }

// Up to a petabyte, which any reader of JSON can hold exactly.
pub type ByteCount = Int where 1 <= it <= 1_000_000_000_000_000

// How many disks a job is to be kept on.
pub type KeepCopies = Int where 1 <= it <= 5

// An expected copy is a confirmed move's, which no technician has reported on yet.
// An unusable copy is damaged, lost or was never finished. Some of its files may still be there, so
// it takes its room, and has to be wiped like any other.
pub type Condition = expected | unverified | verified | unusable
pub Condition is Json
pub Condition is Row

pub data JobCopy is Row { job_id: Int, bytes: ByteCount, condition: Condition }

pub type Refusal =
  | no_such_disk
  | no_room
  | wipe_approved
  | disk_retired
  | last_copy(job_id: Int)
  | too_few_copies(job_id: Int)
  | move_under_way
  | job_not_active
  | no_source
  | already_there

// A job that has a copy here is active, unless it's in `inactive`.
pub type Shelves {
  pub readonly disks: Map<Int, Disk>,
  pub readonly inactive: Set<Int>,
  pub readonly keep_copies: Map<Int, KeepCopies>,  // A job that isn't listed keeps one.
  whereabouts: Whereabouts,
}
  claim every id, disk in @disks { @whereabouts.covers(id, disk) }

pub fn Shelves.new(
  take disks: Map<Int, Disk>,
  take inactive: Set<Int>,
  take keep_copies: Map<Int, KeepCopies> = Map(),
) -> Shelves {
  var whereabouts = Whereabouts {}
  for id, disk in disks { whereabouts.add_disk(id, disk) }
  Shelves { disks, inactive, keep_copies, whereabouts }
}

pub fn Shelves.copies_to_keep(self, job: Int) -> KeepCopies {
  claim result == if @keep_copies.has(job) { @keep_copies[job] } else { 1 }

  @keep_copies.get(job) else 1
}
