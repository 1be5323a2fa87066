# Notes

## Open questions
None.

## Rules that must always hold
These are in a customer's words. README.md explains the terms.

1. No approved wipe destroys a usable copy of my active job, unless it has spares on `keep_copies`
   different disks. Retiring its disk and putting that back doesn't get round this, except for the
   copies that README.md names under "Upgrading".
2. No disk is given more than it has room for, counting confirmed moves and found copies, and no plan
   or repair would give it more. Only a found copy can take a disk past its capacity.
3. I get a statement of disposal only after every disk that held my job has been wiped, including
   those that it was moved off. Destroying or retiring a disk doesn't count, and nor does a wipe that
   was approved before the copy was recorded or found.
4. Only a manager confirms a move or a wipe, gives a token, retires a disk or puts one back in service.
   Nothing is moved or wiped unless it has been confirmed.
5. Only I or a manager can ask for my job's erasure, and the job names the account that first asked. To
   another customer, my job and its statement look just like ones that don't exist.
6. A sealed disk takes no new copy. A wipe is closed only once. It's only recorded as done if the
   report names its disk, and it then ends every copy there.
7. A token that's been replaced stops working, even for a request that was still arriving.
8. My active job is listed as short exactly when it has fewer safe copies than it keeps. If its
   repair's steps go well, it then lacks exactly `missing` of them.
9. Every copy on a retired disk is unusable, so my job never counts on one. The disk takes no new copy,
   and no move to it is planned or confirmed.
10. Work on other disks doesn't stop a dead disk or copy from being reported.

## Other rules

### Requests
- An account's name, a disk's label and a shelf have 1 to 100 characters, and a job's title 1 to 200.
- An unknown name in a body gets 400. An idempotency key that's used again for a different write gets
  409 `key_reused`, unless the first was refused.

### Jobs
- A retention period has to end in the future when it's set. Its end is noticed within about a
  minute, and the job is active until then.
- A technician who asks for an erasure gets 403, whatever the job's state, and even if there's no
  such job.
- A job that has no copies is disposed of as soon as its erasure starts.
- A copy that's recorded after its job was disposed of withdraws the statement. There's a new one once
  that copy's disk has been wiped.
- A statement's times are the database's. If its clock was set back, a wipe still counts, though it
  may be dated before its copy.

### Disks and copies
- A new disk's label can't be blank or taken. A disk's label and capacity never change.
- A copy that was recorded by mistake can't be struck out, but it can be reported unusable.
- An unusable copy never holds up a wipe, even if it's an active job's last. It takes up room, and
  counts as holding its job, until its disk is wiped.
- A found copy gets `no_room` if its disk's `used_bytes` would pass 2^63 - 1, which is as far as they
  can be counted.
- Retiring a disk leaves its own wipe approved, and its unusable copies with the `checked_by` that
  they had. A copy that's found there has no `checked_by` until someone reports on it.

### Moves and wipes
- To call a move off, report its copy unusable, since some of it may have been written.
- A confirmed move stays `expected` when its job's erasure starts or its source is retired, since it
  may have been made already. In an erasure, its target is then wiped like the job's other disks.
- A move from a disk doesn't hold up that disk's wipe, if the copy has its spares.
- When an approval is withdrawn, the wipe may already have begun, so the disk's verified copies
  become unverified. Its `closed_by` is whoever caused the withdrawal, as by recording a found copy.
- A report of a wipe that's missing or closed is refused for that, even if it has no `disk_label`.

### Plans and repairs
- A plan or a repair takes no room until its moves are confirmed, so two jobs' may offer the same
  room. The second to be confirmed is refused, and that job's next one goes round it.
- A plan only wipes disks that hold its job, and doesn't count on the room that another disk's
  approved wipe will free. A manager may confirm any other move or wipe that's safe.
- A plan gives each of its wipes all the spares that it needs, even for a job that was already short,
  or a copy that's smaller than its job's full size. So it may make copies that don't count as safe. It
  checks copies that are elsewhere before it makes any.
- A plan first clears the disk of its job's that a copy was last moved off since the erasure started,
  unless that leaves more disks stuck. A move doesn't count if its copy is unusable or on a sealed disk.
  Otherwise, if a job that keeps several copies is on a disk that the plan has to wipe, it tries the
  largest disk first, even if another has less to move.
- A plan wipes a retired disk that holds its job, and moves nothing off it first. So put a disk that
  was retired by mistake back in service before its wipe is done.
- A repair only moves to a disk that holds a job being erased if no other will do.
