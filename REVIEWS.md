# Reviews

## 2027-01-08, at 49fc559

There are two bugs. Neither loses data, and nothing that I tried broke SPEC.md's three rules. Below,
disks hold 1000 bytes, copies are verified, A is being erased, and other jobs are active and keep 1,
unless it says otherwise.

### Bugs

**1. Confirming all that's `ready` can leave a plan stuck that wasn't.** C and D keep 2, so D is short.
Record these disks and copies, in this order:

| Disk | Capacity | Copies |
|-|-|-|
| W | 490 | A 60, B 310 |
| X | 150 | A 40 |
| Y | 210 | A 10, C 80 |
| Z | 390 | A 170, C 80, D 110 |

A's plan has 11 steps and no stuck disk. All that's `ready` is C's move from Y to X. Confirm it, report
it verified, and ask again.

- *The right answer* has no stuck disk. README.md says that confirming all that's `ready` doesn't leave
  a plan stuck. In a second such shop, the first plan's 11 steps were all accepted, and A got its
  statement.
- *The program* lists W as stuck. Its first step wipes X, destroying the copy that was just made, and
  its second is the same move again. Doing all that's `ready` each round ends with no steps, W stuck
  and no statement.

Getting stuck is rare: a search with a stand-in for the planner met it once in 1.3 million tight shops.

**2. A crowded disk can't be retired, or have its wipe reported, while a technician works elsewhere.**
Take the shop of test/crowded_disks.py: 18,000 jobs that keep 2, each on disks 1 to 4, with disk 1's
wipe approved. Every 2 s, one technician records and verifies a copy of another job, on a fifth disk.
Retire disk 2, and then report disk 1's wipe done.

- *The right answer* is 200 for both. README.md says that retiring a disk with 18,000 jobs takes 2 to
  4 s, and that other writes wait. It only warns of 503 for a confirmation, which can be sent in parts.
  These can't.
- *The program* gave the retirement 503 after about 19 s, all three times. The disk stayed in service,
  and took a new copy. The report got 503 after 25 to 30 s, both times. Once the technician stopped,
  each got 200 in 2 to 3 s.

It takes a very crowded disk. With 18,000 jobs on two disks and no approved wipe, a retirement got
through in 5 to 7 s beside three technicians.

### For the owner to decide

I saw each of these. They follow README.md and NOTES.md, but could hurt someone.

1. **Putting a disk back in service doesn't protect its copies again.** X has A, and B's only copy, so
   its wipe gets `last_copy`. Retire X by mistake, and put it back. A's plan is now just X's wipe, which
   is accepted with no warning, and B is gone. B's repair doesn't suggest checking the copy. An
   earlier approval also survives this, even when the disk with the spare is retired next. Should
   copies that were only written off have to be checked before the wipe of a disk in service?
2. **A job can lose most of its data without being listed as short.** B has 900 bytes on X and 10 on Y.
   Retire X. B isn't short, and its repair has `missing` 0, since its full size is now 10.
3. **A move from a dead disk is still listed as work to do, and a repair counts on it.** Confirm a move
   of B's only copy, and retire its source. B is short, but its repair says `missing` 0, though there
   may be no copy at all. A move from a disk that has since been wiped stays listed too.
4. **A dead disk holds up a statement for good,** unless someone reports its wipe done. The statement
   then says that it was wiped. Should there be a way to record that a disk was destroyed?
5. **Size is all that's compared.** B has 300 and 400 bytes on X, and 400 on Y. X's wipe is accepted,
   which loses the 300 if those were other files.
6. **Labels that look the same can be two disks.** `WD-7` is accepted again with a non-breaking hyphen
   (U+2011), and a copy on one then passes as the spare for the other's wipe. An en dash gets through
   too, and so does a label that's only a braille blank (U+2800).
7. **A confirmed move can stop fitting.** Confirm a move of 600 bytes to Y, and then find 700 there. The
   move is still listed, and can be verified, with `used_bytes` 1300.
8. **A found copy that's larger than its disk's recorded capacity is refused,** and a capacity can't be
   corrected. If that was mistyped, the copy can't be recorded at its size, and so holds up no statement.
9. **A manager can ask for an erasure in a customer's name,** by replacing their token. The job then
   names the customer as the one who asked.
10. **A stuck plan can name more disks than it has to.** B keeps 2. W (700) has A 100 and B 400, X (800)
    has A 100 and B 500, Y (200) has A 100 and C 100, and Z (400) is empty. The plan leaves W and X
    stuck. Moving B to Z, wiping W, moving C to W and wiping Y leaves only X.

### What else I tried, and found right

- 867 random shops over HTTP, with found, sealed and retired disks' copies, following each plan to its
  end, and 1,078 repairs. I checked spares, shortfalls, `missing` and statements by my own count.
- Strangers, another customer and a technician on most routes. Repeated and reused idempotency keys.
  Odd text, labels, dates, cursors and bodies.
- 150 rounds of wipes, moves, checks, found copies and retirements at once.
- Killing the server during a retirement, and having 18,000 retention periods end while it was down.
- Plans in a full shop of 2,000 disks (0.6 s for a job on 200, and 6 s for one on all), confirming
  18,000 moves, and adding a disk to 50,000.

I didn't try an upgrade from an older build, or two servers on one database.
