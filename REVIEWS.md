# Reviews

## 2027-01-08, at 49fc559

There are two bugs. Neither loses data, and nothing that I tried broke SPEC.md's three rules. Below,
disks hold 1000 bytes, copies are verified, A is being erased, and other jobs are active and keep 1,
unless it says otherwise.

### Bugs

**1. Confirming all that's `ready` can leave a plan stuck that wasn't.** C and D keep 2, so D is short.
Record these disks and copies, in this order:

| Disk | Capacity | Copies |
|-|-|-|
| W | 490 | A 60, B 310 |
| X | 150 | A 40 |
| Y | 210 | A 10, C 80 |
| Z | 390 | A 170, C 80, D 110 |

A's plan has 11 steps and no stuck disk. All that's `ready` is C's move from Y to X. Confirm it, report
it verified, and ask again.

- *The right answer* has no stuck disk. README.md says that confirming all that's `ready` doesn't leave
  a plan stuck. In a second such shop, the first plan's 11 steps were all accepted, and A got its
  statement.
- *The program* lists W as stuck. Its first step wipes X, destroying the copy that was just made, and
  its second is the same move again. Doing all that's `ready` each round ends with no steps, W stuck
  and no statement.

Getting stuck is rare: a search with a stand-in for the planner met it once in 1.3 million tight shops.

**2. A crowded disk can't be retired, or have its wipe reported, while a technician works elsewhere.**
Take the shop of test/crowded_disks.py: 18,000 jobs that keep 2, each on disks 1 to 4, with disk 1's
wipe approved. Every 2 s, one technician records and verifies a copy of another job, on a fifth disk.
Retire disk 2, and then report disk 1's wipe done.

- *The right answer* is 200 for both. README.md says that retiring a disk with 18,000 jobs takes 2 to
  4 s, and that other writes wait. It only warns of 503 for a confirmation, which can be sent in parts.
  These can't.
- *The program* gave the retirement 503 after about 19 s, all three times. The disk stayed in service,
  and took a new copy. The report got 503 after 25 to 30 s, both times. Once the technician stopped,
  each got 200 in 2 to 3 s.

It takes a very crowded disk. With 18,000 jobs on two disks and no approved wipe, a retirement got
through in 5 to 7 s beside three technicians.

### For the owner to decide

I saw each of these. They follow README.md and NOTES.md, but could hurt someone.

1. **Putting a disk back in service doesn't protect its copies again.** X has A, and B's only copy, so
   its wipe gets `last_copy`. Retire X by mistake, and put it back. A's plan is now just X's wipe, which
   is accepted with no warning, and B is gone. B's repair doesn't suggest checking the copy. An
   earlier approval also survives this, even when the disk with the spare is retired next. Should
   copies that were only written off have to be checked before the wipe of a disk in service?
2. **A job can lose most of its data without being listed as short.** B has 900 bytes on X and 10 on Y.
   Retire X. B isn't short, and its repair has `missing` 0, since its full size is now 10.
3. **A move from a dead disk is still listed as work to do, and a repair counts on it.** Confirm a move
   of B's only copy, and retire its source. B is short, but its repair says `missing` 0, though there
   may be no copy at all. A move from a disk that has since been wiped stays listed too.
4. **A dead disk holds up a statement for good,** unless someone reports its wipe done. The statement
   then says that it was wiped. Should there be a way to record that a disk was destroyed?
5. **Size is all that's compared.** B has 300 and 400 bytes on X, and 400 on Y. X's wipe is accepted,
   which loses the 300 if those were other files.
6. **Labels that look the same can be two disks.** `WD-7` is accepted again with a non-breaking hyphen
   (U+2011), and a copy on one then passes as the spare for the other's wipe. An en dash gets through
   too, and so does a label that's only a braille blank (U+2800).
7. **A confirmed move can stop fitting.** Confirm a move of 600 bytes to Y, and then find 700 there. The
   move is still listed, and can be verified, with `used_bytes` 1300.
8. **A found copy that's larger than its disk's recorded capacity is refused,** and a capacity can't be
   corrected. If that was mistyped, the copy can't be recorded at its size, and so holds up no statement.
9. **A manager can ask for an erasure in a customer's name,** by replacing their token. The job then
   names the customer as the one who asked.
10. **A stuck plan can name more disks than it has to.** B keeps 2. W (700) has A 100 and B 400, X (800)
    has A 100 and B 500, Y (200) has A 100 and C 100, and Z (400) is empty. The plan leaves W and X
    stuck. Moving B to Z, wiping W, moving C to W and wiping Y leaves only X.

### What else I tried, and found right

- 867 random shops over HTTP, with found, sealed and retired disks' copies, following each plan to its
  end, and 1,078 repairs. I checked spares, shortfalls, `missing` and statements by my own count.
- Strangers, another customer and a technician on most routes. Repeated and reused idempotency keys.
  Odd text, labels, dates, cursors and bodies.
- 150 rounds of wipes, moves, checks, found copies and retirements at once.
- Killing the server during a retirement, and having 18,000 retention periods end while it was down.
- Plans in a full shop of 2,000 disks (0.6 s for a job on 200, and 6 s for one on all), confirming
  18,000 moves, and adding a disk to 50,000.

I didn't try an upgrade from an older build, or two servers on one database.

## 2027-01-08, at 410e829

This looked where the review above didn't. It found three more bugs, of which the last two are small.
The code hasn't changed, so the two above are still open. Bugs and gaps are numbered on from there,
and the cases have the same defaults.

### Bugs

**3. A dead spare can't be reported while anyone else writes, if 400 approvals rely on it.** Take a
shop of 2,000 disks and 25,000 jobs, each on two neighbouring disks. Add 400 jobs, each with 100 bytes
on a new disk Z, and on its own one of disks 2, 4, … 800. Approve those 400 wipes. Every 2 s, one
technician records and verifies a copy of another job, on another new disk. Retire Z.

- *The right answer* is 200, with all 400 approvals withdrawn. NOTES.md says that they're withdrawn at
  once, and README.md that withdrawing 1,000 takes about 3 s, while other writes wait.
- *The program* gave 503 after 17 to 20 s, both times, and all 400 stayed approved. The first wipe
  could still be reported done, which ended its job's only copy that wasn't on the dead disk, and no
  job was listed as short. Once the technician stopped, the retirement got 200 in 3.5 s.

Two other routes fail in the same way, with one job that's on Z and on all of the sealed disks.
Reporting its copy on Z `unusable` got 503 with 400 approvals, and so did raising its `keep_copies`,
which I tried with 850. That report got through with 200 approvals, and with 850 if the technician
wrote only every 10 s. This looks like bug 2, but needs no crowded disk, so try both after mending one.

**4. A stuck plan can need more empty disks than README.md says.** B and C keep 2, and are short. X has
A 100 and B 600, and Y has A 100 and C 600. Add two empty disks.

- *The right answer,* by README.md, has no stuck disk. It says to add "up to `keep_copies` disks if a
  job is short".
- *The program* leaves Y stuck, and A has no statement at the end of the plan. It takes three empty
  disks, and with four such jobs, five. No plan could do with fewer, so it's the advice that's wrong.

**5. A token is replaced twice under one idempotency key.** Send `POST /accounts/2/token` twice, with
the same `idempotency-key`.

- *The right answer* leaves the first token working. README.md says that such a write is done once,
  and neither it nor NOTES.md makes an exception.
- *The program* returns a second token, and the first then gets 401. A comment in the code says that
  this is meant, so it may be README.md that has to change.

### For the owner to decide

I saw each of these.

11. **A wipe that's reported done by mistake can't be taken back, or traced.** Approve the wipes of
    disk 2 and then disk 1. A technician who has wiped disk 2 sends `POST /wipes/2/completion`, which
    is disk 1's, and A gets a statement. No route then lists what disk 1 held. Recording A's copy as
    found withdraws only A's statement, and B, which was there too, later gets one that counts that
    wipe. Should a report name the disk's label, and should staff see which copies a wipe ended?
12. **Replacing a manager's token doesn't shut them out.** Beforehand they can add another manager, or
    replace a customer's token, and keep the new token. Each still started an erasure afterward.
    `GET /accounts` doesn't say who added an account, or gave it its token.
13. **One mistaken `unusable` lets an active job's only copy be wiped, with no warning.** X has A, and
    B's only copy, which a technician reports unusable. A's plan is then just X's wipe, and neither it
    nor the confirmation mentions B. This is gap 1, but takes no manager's mistake.
14. **A job that's recorded for the wrong customer can't be corrected.** Its real owner gets 404, and
    the other can see it, and start an erasure that can't be called off.
15. **A copy that's recorded against a disposed job by a slip withdraws its statement,** even without
    `found`. The only way back is to wipe that disk, and the new statement says that it held the job.
16. **An upgrade keeps disks that were recorded twice, and doesn't say so.** The build at 1b2f466 takes
    `WD-7` and the same with a trailing space. After the upgrade, a copy on one still passes as the
    spare for the other's wipe.
17. **A misspelt filter is ignored.** `GET /wipes?status=approved` gets 200, and lists finished wipes
    among the ones to do. A misspelt name in a body gets 400.

### What else I tried, and found right

- Upgrading 18 random shops from the builds at 1b2f466, 6642c42 and ed827da, with two servers starting
  at once. Just the unsafe approvals were withdrawn, and statements, tokens and idempotency keys carried
  over. The old builds then refused to start. Upgrading 50,000 copies and 500 approvals took 6 s.
- Two servers on one database, in 378 rounds of six callers at once, with some 2,400 of the database's
  connections cut, some as a commit was answered. Retries by key saved each copy and wipe once, and no
  approval was left without its spares. Five calls got 500 where the rest got 503, all in runs with
  cuts, and their retries were answered.
- Up to 20,000 retention periods ending together while three technicians worked, and one ending while
  the database was out of reach for 100 s.
- A shop of 8,000 disks and 500,000 copies, where a plan takes 1 s, and a confirmation 2 s, or up to 9 s
  beside four technicians. A plan of 20,000 steps. Adding a disk to 50,000 with long Korean labels.
- One job with 5,000 copies on a sealed disk. With 20,000, a check of its spare gets 500 for its CPU
  time, but I don't think that a real shop has such a job.

I didn't try restoring a backup, a pooler, or any Postgres but 15.
