# Recovered Data Disposal

A recovery shop's register of where customers' copies are kept. When a customer asks for a job to be
erased, or its retention period ends, it plans which other jobs' copies have to move and which disks
to wipe. A manager confirms the steps, technicians carry them out, and the customer gets a statement
of disposal. It also lists the jobs that have fewer copies than they should, and plans their repair.
It's an HTTP service on Postgres 14 or later. NOTES.md has its rules and open questions.

## Running it

    stet build
    export ADMIN_TOKEN=$(openssl rand -hex 16)
    kit/bin/with-database tmp/main &

That serves http://127.0.0.1:8080 on a development database, or on the one that DATABASE_URL names.
HOST and PORT change the address. ADMIN_TOKEN signs in as the first manager, account 1, which can't
be given any other token.

Once it's listening, this erases job 1 from a disk that it shares with job 2:

    get() { curl -s "127.0.0.1:8080$1" -H "Authorization: Bearer $ADMIN_TOKEN"; echo; }
    post() { curl -s "127.0.0.1:8080$1" -H "Authorization: Bearer $ADMIN_TOKEN" --json "${2:-}"; echo; }

    post /accounts '{"name": "Ann", "role": "customer"}'
    post /jobs '{"customer_id": 2, "title": "Laptop", "retain_until": "2099-01-01T00:00:00Z"}'
    post /jobs '{"customer_id": 2, "title": "Camera", "retain_until": "2099-01-01T00:00:00Z"}'
    post /disks '{"label": "D-1", "shelf": "A", "capacity_bytes": 1000}'
    post /disks '{"label": "D-2", "shelf": "B", "capacity_bytes": 1000}'
    post /copies '{"job_id": 1, "disk_id": 1, "bytes": 300}'
    post /copies '{"job_id": 2, "disk_id": 1, "bytes": 400}'
    post /copies/2/check '{"condition": "verified"}'

    post /jobs/1/erasure
    get /jobs/1/plan
    post /confirmations '{"steps": [{"action": "move", "job_id": 2, "from_disk_id": 1, "to_disk_id": 2, "bytes": 400}]}'
    post /copies/3/check '{"condition": "verified"}'
    post /confirmations '{"steps": [{"action": "wipe", "disk_id": 1}]}'
    post /wipes/1/completion '{"disk_label": "D-1"}'
    get /jobs/1/statement

To upgrade, stop every older server before starting the new one, which migrates the database. That
withdraws any approval that relied on too small a spare, so look at `GET /wipes` afterward. Jobs that
are already stored keep 1 copy until a manager raises that, and disks from before `retired` are in
service. An older build won't start on that database again.

Copies that an older build wrote off stay `unusable` when their disk is put back in service, since it
stored them just like those that were reported so. They don't hold up a wipe, so check them first.

## Routes

A manager may do all that a technician may. Customers only reach their own jobs.

| Route | Who | What it does |
|-|-|-|
| `GET`, `POST /accounts` | Technician | Lists or adds accounts: `customer`, `technician` or `manager`. A technician only reaches customers' |
| `POST /accounts/:id/token` | Manager | Gives the account a bearer token, and ends its last one |
| `GET`, `POST /disks`, `GET /disks/:id` | Technician | Lists, records or shows disks, with their `used_bytes` and `retired` |
| `PUT /disks/:id/shelf` | Technician | Sets its `shelf` |
| `PUT /disks/:id/retired` | Manager | Retires a disk that has died, with `{"retired": true}`, or puts it back in service |
| `POST /jobs` | Technician | Records a job. Its `keep_copies` is from 1 to 5, and 1 if it's left out |
| `GET /jobs?state=`, `GET /jobs/:id` | Anyone signed in | A job is `active`, `erasing` or `disposed` |
| `PUT /jobs/:id/retention` | Manager | Sets an active job's `retain_until` |
| `PUT /jobs/:id/keep_copies` | Manager | Sets an active job's `keep_copies`, and withdraws each approval that then has too few spares |
| `POST /copies` | Technician | Records a copy, which starts `unverified`. Add `"found": true` for one that's already on the disk |
| `GET /copies?job_id=&disk_id=&condition=` | Technician | Says where copies are, each with its `job_state`. Those that are `expected` are the moves to make, but if one's job is `erasing`, report it `unusable` instead |
| `POST /copies/:id/check` | Technician | Reports a copy or a move as `verified` or `unusable` |
| `POST /jobs/:id/erasure` | Its customer, or a manager | Starts the job's erasure, which can't be called off |
| `GET /jobs/:id/plan` | Technician | Plans what's left of it |
| `GET /shortfalls` | Technician | Lists the short jobs, each with its `job_id`, `keep_copies` and `safe_copies` |
| `GET /jobs/:id/repair` | Technician | Plans how to top up an active job |
| `POST /confirmations` | Manager | Confirms all of `steps` or none, and returns the new `copy_ids` and `wipe_ids` |
| `GET /wipes?disk_id=&state=` | Technician | Those that are `approved` are the wipes to do |
| `POST /wipes/:id/completion` | Technician | Reports a wipe done, with the `disk_label` that's read off the disk. If that isn't its disk's, it gets 409 `wrong_disk` |
| `POST /wipes/:id/withdrawal` | Manager | Takes back a wipe's approval |
| `GET /jobs/:id/statement` | Anyone signed in | Lists each copy that the job had, its disk and when that was wiped |

A job's `erasure_started_by` is the account that first asked. It's absent if retention ended the job,
or if the erasure began before that was recorded.

A manager who replaces an account's token is given the new one, and so can act in the name of anyone
but account 1.

A list has up to 100 `items`, and a `next` to send as `?after=`. A write that's repeated with the same
`idempotency-key` header is done once, except that each request for a token gets a new one.

A step that breaks a rule gets 409, with a `code` such as
`last_copy` or `no_room`, and an `error` that names the first refused step, counting from 1. An
approval can be withdrawn, so look at it again just before wiping.

Writes take turns, in the order that they reach the database, across all servers. So work on other disks
doesn't stop a dead disk or copy from being reported, though that work may wait some seconds for it. A
request has 30 s in all, counting its wait. Reads don't take turns.

Labels are compared when a disk is recorded, and when its wipe is reported. U+2010 to U+2015 and U+2212
then count as `-`, and U+2800 as a space, but a label is shown as it was typed. There are two limits,
and either can let a copy pass as its own spare:

- Other look-alikes, such as O and 0, are different labels.
- Stored disks stay as they are, so one that an older build recorded twice is still two disks. Either
  label will do in a report of either one's wipe.

A wipe may only destroy an active job's usable copy if each of `keep_copies` disks that are staying
has a verified one that's at least as large. It gets `last_copy` if any copy has no such spare, and
otherwise `too_few_copies`. Both name a job that caused it. Size is all that's compared, so record a
job that's split into parts as several jobs.

A found copy is recorded even on a disk that's full, or whose wipe is approved, unless it's larger
than the whole disk. That approval is withdrawn first. The disk's `used_bytes` may pass its capacity,
and until it's wiped it then takes only found copies. Moves that were already confirmed to it stand.

Retiring a disk makes each usable copy on it `unusable`, and each move to it, with that manager as
`checked_by`. An approval that then has too few spares is withdrawn. While it's retired, a new copy on
it, a move to it, or a report that one of its copies is `verified` gets `disk_retired`, and no plan
or repair moves to it. A found copy is still recorded, as `unusable`. The disk still has to be wiped
before a job that it holds gets a statement, and stays retired after that.

When a disk is put back in service, each copy that its retirement wrote off becomes `unverified`, with
no `checked_by`. That includes moves to it, and copies that were found on it meanwhile. One that was
reported unusable, before or during the retirement, stays so. If the disk's approved wipe then has too
few spares, it's withdrawn, with that manager as `closed_by`.

A plan is made afresh each time, so ask again after each round of work. It has:

- `steps`, in order. A manager confirms a `move` or a `wipe`. A `check` asks a technician to report
  on that job's copies on that disk, and a `finish_wipe` to do a wipe that's been approved.
- `ready`, the steps that a manager can confirm now. Send them as they are. Many thousands may get
  413, and others' writes wait for them, so send those in order, a part at a time.
- `stuck_disk_ids`, the disks whose jobs it couldn't give enough spares. Add an empty disk as large as
  the job's largest, or confirm steps of your own. It can take several such disks if a disk is over
  its capacity, or if jobs are short.

Packing is a guess, so a plan can be stuck in a tight shop where there is a way. It tries two orders of
the disks, and packs first the jobs that keep the most copies and then the largest. A plan that isn't
stuck stays so if you take its `steps` in order, or all that's `ready` in each round, and each goes
well. Anything else can leave the next one stuck, such as a failed check, a new copy, another job's
steps, or confirming only some of what's `ready`.

A job's *full size* is that of its largest usable copy, and its `safe_copies` is the number of disks
that are staying and have a verified copy of that size. An active job is *short* if that's below
`keep_copies`. Its repair is also made afresh each time, and has:

- `steps`: checks of its full-size copies, and then moves, no more of either than it needs.
- `ready`, the moves that a manager can confirm now.
- `missing`, how many safe copies it would still lack if every step went well. More disks with room
  would lower that, unless the job has no usable copy at all.

## What's proved, and what isn't

A disk is *sealed* while its wipe is approved. A copy's *spare* is a verified copy of the same job, at
least as large, on another disk that isn't sealed.

These are proved of the register as one request reads it. So they cover a step when it's confirmed,
and not what changes before it's carried out, such as a spare that fails or a disk that's retired.

- A wipe is accepted exactly when its disk isn't sealed, no move to it awaits a report, and each usable
  copy of an active job on it has spares on `keep_copies` disks.
- A move is accepted exactly when its job is active, neither disk is sealed or retired, the source has
  a verified copy of that job and size, and the target has room and no usable copy of the job that's
  at least as large.
- However many steps are confirmed together, each wipe has its spares on disks that none of them
  wipes, and no move is to or from a retired disk. The moves to a disk all fit, counting found copies
  and earlier moves.
- A confirmation tries its steps in order, saves none until all are accepted, and then saves each
  once. A manager's well-formed steps can only be stopped by those rules, a failure of the database,
  or the server's limits.
- A report only closes its wipe once its label has been found to match that wipe's disk's. Reading and
  comparing the labels is only tested.
- A job that the caller can see has a statement exactly when it's marked disposed and each copy in
  its history is marked wiped. The statement lists each, with its disk, its size, and when it was
  recorded and wiped. Finding all of a job's copies is only tested.

The proofs stop at the SQL, since they can't see which rows it reads or writes. So the
database checks these at run time, before each commit, whoever writes:

- No copy is larger than its disk, and each that wasn't found fits beside those recorded before it.
- An active job's usable copy on a sealed disk has a verified one, at least as large, on each of
  `keep_copies` unsealed disks. That number is from 1 to 5.
- A retired disk has no usable copy, and no move to it that's awaiting a report.
- Each new wipe and each new move names a manager as the one who confirmed it.
- A wipe is closed only once, in a later transaction than its approval. If it's done, it ends every
  copy on its disk, and if it's withdrawn, it leaves none there verified.
- A new copy isn't on a sealed disk, or already wiped. A copy keeps its job and its disk, and is
  never deleted.
- A copy is only marked wiped in the transaction that finishes a wipe of its disk, so an earlier wipe
  can't count for it. Every copy of a disposed job is marked wiped.
- An erasure that starts by request names the job's customer or a manager, and keeps that name.
- Account 1 has no stored token.

The rules on how a row is added or changed say nothing of writes from before their migrations ran.
Plans and repairs are checked at run time too: each is played through under the proved rules before
it's sent, so none overfills a disk or moves to a retired one. A repair's `missing` is counted on the
disks as that leaves them.

That no job counts on a copy on a retired disk also rests on a check. Each time the register is read
for a confirmation, a plan or a repair, the request fails if a retired disk has a usable copy. Writing
those copies off is only tested, and checked by the database.

The rest is only tested:

- Reading and saving the register, recording and checking copies (found ones too), retiring disks
  and putting them back, withdrawing approvals, upgrading, retention and marking a job disposed. Besides the scenes,
  src/agreement.tests draws runs of requests, and compares the answers, the saved rows, the listed
  copies and the statements with a plain model's.
- Which jobs are listed as short, and the code, the step and the job that a refusal is sent with.
  Those runs compare these too.
- That a repair wastes no step, and that no checks and moves could leave fewer `missing`.
- Who may do what, on every route, and that each refuses a token that was replaced as it arrived.
- That a label isn't recorded twice. The proofs take two ids to be two disks.
- That a customer's replies, refusals included, are the same whether or not another customer has a
  job, or has one erased, on the same disk. NOTES.md says what a job's id and a wipe's time give away.
- That a plan finishes the job if no job is short, no disk is over its capacity and there's an empty
  one in service that's as large as any. That it makes no more copies than each wipe needs, and that
  following it, with nothing else changing, doesn't leave it stuck.
- Requests that race or crash, and that writes take turns.

The scripts in test/ run the built program with 2,000 disks and 50,000 copies, and with four disks that
each hold 18,000 jobs. A plan takes about 0.05 s, or under 1 s for a job that's on 200 disks. A stuck
one takes several times as long, and can get 504 if the job is on nearly all 2,000. A repair or a page
of shortfalls takes up to 0.1 s.

Confirming 1,000 wipes takes about 1 s, and 18,000 moves about 14 s. Withdrawing 850 approvals takes
about 5 s. Retiring a disk that holds 18,000 jobs, putting it back or reporting its wipe takes 3 to 5 s.
Those times are with three technicians at work on other disks, whose writes wait.
