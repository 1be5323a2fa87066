// What's on the shop's disks, and the rules for changing that. Nothing here uses the database.
import json { Json }
import sql { Row }

// Up to a petabyte, which any reader of JSON can hold exactly.
pub type ByteCount = Int where 1 <= it <= 1_000_000_000_000_000

// An unusable copy is damaged, lost or was never finished. Some of its files may still be there, so
// it takes its room, and has to be wiped like any other.
pub type Condition = unverified | verified | unusable
pub Condition is Json
pub Condition is Row

pub data JobCopy is Row { job_id: Int, bytes: ByteCount, condition: Condition }

pub table Refusal | message: Literal {
  no_room         | "The disk doesn't have room for that copy."
}

// Only a wipe takes a copy off a disk, so nothing else frees any room.
pub type Disk { pub readonly capacity: ByteCount, pub readonly copies: List<JobCopy>, used: Int }
  // A disk never holds more than its capacity.
  claim @copies.sum(held => held.bytes) <= @capacity
  claim @used == @copies.sum(held => held.bytes)

pub fn Disk.empty(capacity: ByteCount) -> Disk { Disk { capacity, copies: [], used: 0 } }

pub fn Disk.room(self) -> Int { @capacity - @used }

pub fn Disk.add(edit self, new: JobCopy) {
  claim succeeds == ((old @copies).sum(held => held.bytes) + new.bytes <= @capacity)
  claim @copies == if succeeds { old @copies + [new] } else { old @copies }
  claim @capacity == old @capacity

  if new.bytes > @room() { fail Refusal.no_room }
  @copies.push(new)
  @used += new.bytes
}
