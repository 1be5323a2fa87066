# Notes

## Open questions
None.

## Rules that must always hold
1. No approved wipe destroys a usable copy of my active job, unless it has *spares* on `keep_copies`
   different disks. A spare is a verified copy, at least as large, on another disk whose own wipe
   isn't approved.
2. No disk is given more than it has room for, counting confirmed moves and found copies. Only a
   found copy, which is there already, can take a disk past its capacity.
3. I get a statement of disposal only after every disk that held my job has been wiped, including
   those that it was moved off. A wipe that was approved before a copy was recorded or found doesn't
   count for it.
4. Nothing is moved or wiped unless a manager has confirmed it.
5. No other customer sees my jobs or my statements, or has my jobs erased. To them, a job of mine
   looks just like one that doesn't exist.
6. A disk takes no new copy while its wipe is approved. A wipe is closed only once, and one that's
   done ends every copy on its disk.
7. A token that's been replaced stops working, even for a request that was still arriving.
8. Only I or a manager can ask for my job's erasure, and the job names the account that first asked.
9. My active job is listed as *short* exactly when fewer than `keep_copies` unsealed disks have a
   verified copy that's as large as its largest usable one.
10. A repair never overfills a disk, and if its steps go well my job lacks exactly `missing` safe
    copies.
11. Only a manager gives a token.
12. Only a wipe disposes of a copy. Destroying or retiring its disk doesn't.
13. No move to a retired disk is ever planned or confirmed, and it takes no new copy.
14. My job never counts on a copy that's on a retired disk. Every copy there is unusable.
15. Only a manager retires a disk or puts it back in service. Wiping it does neither.
16. A wipe is only recorded as done if the report names its disk.
17. Retiring a disk and putting it back never lets my active job's copy be wiped without its spares.
    README.md has the one exception, for copies that an older build wrote off.
18. Work on other disks doesn't stop a dead disk or copy from being reported.

## Other rules
- An active job's only copy is protected even if it's unverified.
- An erasure can't be called off. Its job's confirmed moves stay listed as `expected`, since one may
  be under way, and their disks are then wiped like the rest.
- A copy that was recorded by mistake can't be struck out. It can be reported unusable, and stays
  until its disk is wiped.
- A manager may replace another's token, as that's the way to dismiss someone.
- Tokens that technicians once handed out keep working. A manager replaces any that's in doubt.
- Jobs are numbered in one series, so the gaps between a customer's ids count other customers' jobs.
  A wipe that comes late also hints that its disk was shared. Both are accepted.
- A technician who asks for an erasure gets 403, whatever the job's state, and even if there's no
  such job.
- A wipe's approval is withdrawn at once if a later check, a raised `keep_copies` or another disk's
  retirement leaves an active job's usable copy on its disk with too few spares. Whoever caused that
  is its `closed_by`. One that's withdrawn by an upgrade has the admin, account 1.
- When an approval is withdrawn, the wipe may already have begun, so the disk's verified copies
  become unverified.
- A report of a wipe that's missing or closed is refused for that, even if it has no `disk_label`.
- A move is only made from a verified copy of an active job, and to a disk that has no usable copy of
  it that's at least as large. To call one off, report its copy unusable, since some of it may have
  been written.
- A disk's wipe isn't approved while a move to it hasn't been reported on. A move from it doesn't
  hold it up, if that copy has its spares.
- An unusable copy never holds up a wipe, even if it's an active job's last. It keeps its room, and
  counts as holding its job, until its disk is wiped.
- Retiring a disk leaves its own wipe approved, and its unusable copies with the `checked_by` that
  they had. A move from it stays `expected`, since it may have been made before the disk died.
- A plan wipes a retired disk that holds its job, and moves nothing off it first. So put a disk that
  was retired by mistake back in service before its wipe is done.
- A copy that's found on a retired disk is recorded as `unusable`, and so holds up its job's
  statement. It has no `checked_by` until someone reports on it.
- A plan or a repair takes no room until its moves are confirmed, so two jobs' may offer the same
  room. The second to be confirmed is refused, and that job's next one goes round it.
- A plan gives each of its wipes all the spares that it needs, even for a job that was already short.
  It checks copies that are elsewhere before it makes any, and makes no more than that wipe needs.
- A plan first clears the disk of its job's that a copy was last moved off since the erasure started,
  unless that leaves more disks stuck. A move doesn't count if its copy is unusable or on a sealed disk.
- Otherwise, if a job that keeps several copies is on a disk that a plan has to wipe, the plan tries
  the largest disk first, even if another has less to move.
- A copy that's smaller than its job's full size needs `keep_copies` spares too, so a plan may make
  copies of it that don't count as safe.
- A repair checks full-size copies before it moves any, and does no more of either than is needed. It
  only moves to a disk that holds a job being erased if no other will do.
- A plan only wipes disks that hold its job, and doesn't count on the room that another disk's
  approved wipe will free. A manager may confirm any other move or wipe that's safe.
- A copy that's recorded after its job was disposed of withdraws the statement. There's a new one once
  that copy's disk has been wiped.
- Whoever records a found copy on a sealed disk is its wipe's `closed_by`.
- A found copy gets `no_room` if its disk's `used_bytes` would pass 2^63 - 1, which is as far as they
  can be counted.
- A job that has no copies is disposed of as soon as its erasure starts.
- A retention period has to end in the future when it's set. Its end is noticed within about a
  minute, and the job is active until then.
- Two labels are the same if they differ only in case, extra whitespace, invisible characters or
  Unicode form, or in the look-alikes that README.md lists. A new disk's can't be blank or taken. A
  disk's label and capacity never change.
- A statement's times are the database's. If its clock was set back, a wipe still counts, though it
  may be dated before its copy.
