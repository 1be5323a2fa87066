# Recovered Data Disposal

A data recovery shop leaves working copies of its customers' files on shared disks, and it can only
erase them by wiping a whole disk. This program is the shop's register of where those copies are. When
a customer asks for a job to be erased, or its retention period ends, the program plans which other
jobs' copies have to move and which disks to wipe. A manager confirms the steps, technicians carry them
out, and the customer gets a statement of disposal. The program also lists the jobs that have fewer
copies than they should, and plans their repair.

It's an HTTP service that keeps its data in Postgres 14 or later. NOTES.md lists the rules that must
always hold, and the finer ones that this page leaves out.

## Running it

    stet build
    export ADMIN_TOKEN=$(openssl rand -hex 16)
    kit/bin/with-database tmp/main &

That serves http://127.0.0.1:8080 on a development database, or on the one that DATABASE_URL names.
HOST and PORT change the address. ADMIN_TOKEN signs in as the first manager, account 1, which can't
be given any other token.

## Erasing a job

This example erases Ann's laptop job from a disk that it shares with her camera job. Its ids are those
of an empty database. Run it in the same shell, once the server says that it's listening. It begins
with two functions that send a request as the first manager and print the reply.

    get() { curl -s "127.0.0.1:8080$1" -H "Authorization: Bearer $ADMIN_TOKEN"; echo; }
    post() { curl -s "127.0.0.1:8080$1" -H "Authorization: Bearer $ADMIN_TOKEN" --json "${2:-}"; echo; }

Record the customer, her jobs and two disks. Each reply has the new `id`, so Ann is account 2, the jobs
are 1 and 2, and so are the disks.

    post /accounts '{"name": "Ann", "role": "customer"}'
    post /jobs '{"customer_id": 2, "title": "Laptop", "retain_until": "2099-01-01T00:00:00Z"}'
    post /jobs '{"customer_id": 2, "title": "Camera", "retain_until": "2099-01-01T00:00:00Z"}'
    post /disks '{"label": "D-1", "shelf": "A", "capacity_bytes": 1000}'
    post /disks '{"label": "D-2", "shelf": "B", "capacity_bytes": 1000}'

Record a copy of each job on D-1. Both start as `unverified`. Then report that the camera's, which is
copy 2, has been checked and is good.

    post /copies '{"job_id": 1, "disk_id": 1, "bytes": 300}'
    post /copies '{"job_id": 2, "disk_id": 1, "bytes": 400}'
    post /copies/2/check '{"condition": "verified"}'

Start the laptop's erasure, which makes its `state` `erasing`, and ask for the plan.

    post /jobs/1/erasure
    get /jobs/1/plan

The plan is to move the camera's copy to D-2, and then to wipe D-1. Only the move is ready so far.

```json
{"steps": [{"action": "move", "job_id": 2, "from_disk_id": 1, "to_disk_id": 2, "bytes": 400},
           {"action": "wipe", "disk_id": 1}],
 "ready": [{"action": "move", "job_id": 2, "from_disk_id": 1, "to_disk_id": 2, "bytes": 400}],
 "stuck_disk_ids": []}
```

Confirm the move, which returns `{"copy_ids":[3],"wipe_ids":[]}`. A technician then copies the files,
and reports that the new copy is good.

    post /confirmations '{"steps": [{"action": "move", "job_id": 2, "from_disk_id": 1, "to_disk_id": 2, "bytes": 400}]}'
    post /copies/3/check '{"condition": "verified"}'

Confirm the wipe, which returns `{"copy_ids":[],"wipe_ids":[1]}`. A technician then wipes the disk, and
reports that with the label that they read off it.

    post /confirmations '{"steps": [{"action": "wipe", "disk_id": 1}]}'
    post /wipes/1/completion '{"disk_label": "D-1"}'

The laptop job now has a statement. It shows the `job` as `disposed`, and its `wiped_copies` say that
300 bytes were on D-1, and when that was wiped.

    get /jobs/1/statement

## Terms

- A *job* is one customer's recovered files. It's `active` until its erasure starts, then `erasing`,
  and `disposed` once every disk that held it has been wiped.
- A *copy* of a job is on one disk. It starts as `unverified`, or as `expected` if a confirmed move is
  to make it. A technician reports it `verified` or `unusable`. Any copy that isn't unusable is *usable*.
- A disk is *sealed* while its wipe is approved, since it may then be wiped at any time. Every other
  disk is *unsealed*.
- A copy's *spare* is a verified copy of the same job, at least as large, on another, unsealed disk.
- A job *keeps* from 1 to 5 copies, as its `keep_copies` says.
- A job's *full size* is that of its largest usable copy. Its *safe copies* are the unsealed disks that
  have a verified copy of that size.
- An active job is *short* if it has fewer safe copies than it keeps.

## Routes

A manager may do all that a technician may. Customers only reach their own jobs.

| Route | Who | What it does |
|-|-|-|
| `GET`, `POST /accounts` | Technician | Lists or adds accounts, each a `customer`, `technician` or `manager`. A technician only reaches customers' |
| `POST /accounts/:id/token` | Manager | Gives the account a bearer token, and ends its last one |
| `GET`, `POST /disks`, `GET /disks/:id` | Technician | Lists, records or shows disks, with their `used_bytes` and `retired` |
| `PUT /disks/:id/shelf` | Technician | Sets a disk's `shelf` |
| `PUT /disks/:id/retired` | Manager | Retires a disk that has died, with `{"retired": true}`, or puts it back in service |
| `POST /jobs` | Technician | Records a job. Its `keep_copies` is 1 if it's left out |
| `GET /jobs?state=`, `GET /jobs/:id` | Anyone signed in | Lists or shows jobs |
| `PUT /jobs/:id/retention` | Manager | Sets an active job's `retain_until` |
| `PUT /jobs/:id/keep_copies` | Manager | Sets an active job's `keep_copies` |
| `POST /copies` | Technician | Records a copy |
| `GET /copies?job_id=&disk_id=&condition=` | Technician | Says where copies are, each with its `job_state` |
| `POST /copies/:id/check` | Technician | Reports a copy or a move as `verified` or `unusable` |
| `POST /jobs/:id/erasure` | Its customer, or a manager | Starts the job's erasure, which can't be called off |
| `GET /jobs/:id/plan` | Technician | Plans what's left of the erasure |
| `GET /shortfalls` | Technician | Lists the short jobs, each with its `job_id`, `keep_copies` and `safe_copies` |
| `GET /jobs/:id/repair` | Technician | Plans how to top up an active job |
| `POST /confirmations` | Manager | Confirms all of `steps` or none, and returns the new `copy_ids` and `wipe_ids` |
| `GET /wipes?disk_id=&state=` | Technician | Lists wipes, each `approved`, `done` or `withdrawn` |
| `POST /wipes/:id/completion` | Technician | Reports a wipe done |
| `POST /wipes/:id/withdrawal` | Manager | Takes back a wipe's approval |
| `GET /jobs/:id/statement` | Anyone signed in | Lists each copy that the job had, its disk and when that was wiped |

A list has up to 100 `items`, and a `next` to send as `?after=`. A write that's repeated with the same
`idempotency-key` header is done once, except that each request for a token gets a new one.

Writes take turns, in the order that they reach the database, across all servers. So one may wait some
seconds for another, and a request has 30 s in all. Reads don't take turns.

## How the work goes

### Planning an erasure

A job's `erasure_started_by` is the account that first asked. It's absent if retention ended the job,
or if the erasure began before that was recorded.

A plan is made afresh each time, so ask again after each round of work. It has three parts.

- `steps` are in order. A manager confirms a `move` or a `wipe`. A `check` asks a technician to report
  on that job's copies on that disk, and a `finish_wipe` to do a wipe that's been approved.
- `ready` has the steps that a manager can confirm now. Send them as they are. Many thousands may get
  413, and others' writes wait for them, so send those in order, a part at a time.
- `stuck_disk_ids` names the disks whose jobs it couldn't give enough spares. Add an empty disk as large
  as the job's largest, or confirm steps of your own. It can take several such disks if a disk is over
  its capacity, or if jobs are short.

Packing is a guess, so a plan can be stuck in a tight shop where there is a way. It tries two orders of
the disks, and packs first the jobs that keep the most copies and then the largest. A plan that isn't
stuck stays so if you take its `steps` in order, or all that's `ready` in each round, and each goes
well. Anything else can leave the next one stuck, such as a failed check, a new copy, another job's
steps, or confirming only some of what's `ready`.

### Moving and wiping

A step that breaks a rule gets 409, with a `code` such as `no_room`, and an `error` that names the
first refused step, counting from 1.

A wipe may only destroy an active job's usable copy if that has spares on as many disks as the job
keeps. It gets `last_copy` if any copy has no spare, and otherwise `too_few_copies`. Both name a job
that caused it.

The moves to make are the copies that are `expected`. If one's job is `erasing`, report it `unusable`
instead of making it.

The wipes to do are those that are `approved`. An approval is withdrawn at once if a check, a raised
`keep_copies`, or retiring a disk or putting one back leaves it too few spares. So look at it again just
before wiping. A report whose `disk_label` isn't that of the wipe's disk gets 409 `wrong_disk`.

### Repairing a short job

A repair is also made afresh each time, and has three parts.

- `steps` are checks of the job's full-size copies, and then moves, with no more of either than it needs.
- `ready` has the moves that a manager can confirm now.
- `missing` is how many safe copies the job would still lack if every step went well. More disks with
  room would lower that, unless the job has no usable copy at all.

### Finding a copy that wasn't recorded

Record a copy that's already on its disk with `"found": true`. It's accepted even if the disk is full
or sealed, unless it's larger than the whole disk. A sealed disk's approval is withdrawn first. The
disk's `used_bytes` may pass its capacity, and until it's wiped it then takes only found copies. Moves
that were already confirmed to it stand.

### Retiring a disk

Retiring a disk *writes off* each usable copy on it and each move to it. They become `unusable`, with
that manager as `checked_by`. While the disk is retired, a new copy on it, a move to it, or a report
that one of its copies is `verified` gets `disk_retired`, and no plan or repair moves to it. A found
copy is still recorded, and is written off too. The disk still has to be wiped before a job that it
holds gets a statement, and stays retired after that.

When a disk is put back in service, each copy that was written off becomes `unverified`, with no
`checked_by`. One that was reported unusable, before or during the retirement, stays so.

### Labels

Labels are compared when a disk is recorded, and when its wipe is reported. Case, extra whitespace,
invisible characters and Unicode form make no difference. The dashes U+2010 to U+2015 and U+2212 count
as `-`, and U+2800 as a space. A label is shown as it was typed.

## Limits

- Size is all that's compared between copies, so record a job that's split into parts as several jobs.
- A job's full size falls when its largest copy becomes unusable, so it may lose data without being short.
- Look-alikes that "Labels" doesn't list, such as O and 0, make different labels. So a disk can be
  recorded twice, and a copy on it can then pass as its own spare.
- A job's customer can't be corrected.
- A manager who replaces an account's token is given the new one, and so can act in the name of anyone
  but account 1. Replacing a manager's token doesn't end other accounts' tokens that they took.
- Jobs are numbered in one series, so the gaps between a customer's ids count other customers' jobs. A
  wipe that comes late also hints that its disk was shared.
- A filter with an unknown name is ignored, so `GET /wipes?status=approved` lists every wipe.

## What's proved, and what's only tested

### Proved

These are proved of the register as one request reads it. So they cover a step when it's confirmed,
and not what changes before it's carried out, such as a spare that fails or a disk that's retired.

- A wipe is accepted exactly when its disk is unsealed, no move to it awaits a report, and each usable
  copy of an active job on it has spares on `keep_copies` disks.
- A move is accepted exactly when its job is active, neither disk is sealed or retired, the source has
  a verified copy of that job and size, and the target has room and no usable copy of the job that's
  at least as large.
- However many steps are confirmed together, each wipe has its spares on disks that none of them
  wipes, and no move is to or from a retired disk. The moves to a disk all fit, counting found copies
  and earlier moves.
- A confirmation tries its steps in order, saves none until all are accepted, and then saves each
  once. A manager's well-formed steps can only be stopped by those rules, a failure of the database,
  or the server's limits.
- A report only closes its wipe once its label has been found to match that wipe's disk's. Reading and
  comparing the labels is only tested.
- A job that the caller can see has a statement exactly when it's marked disposed and each copy in
  its history is marked wiped. The statement lists each, with its disk, its size, and when it was
  recorded and wiped. Finding all of a job's copies is only tested.

### Checked as it runs

The proofs stop at the SQL, since they can't see which rows it reads or writes. So the database checks
these before each commit, whoever writes. Its rules on how a row is added or changed say nothing of
writes from before their migrations ran.

- No copy is larger than its disk, and each that wasn't found fits beside those recorded before it.
- An active job's usable copy on a sealed disk has spares on `keep_copies` disks, which is from 1 to 5.
- A retired disk has no usable copy, and no move to it that's awaiting a report.
- Each new wipe and each new move names a manager as the one who confirmed it.
- A wipe is closed only once, in a later transaction than its approval. If it's done, it ends every
  copy on its disk, and if it's withdrawn, it leaves none there verified.
- A new copy isn't on a sealed disk, or already wiped. A copy never changes its job or its disk, and is
  never deleted.
- A copy is only marked wiped in the transaction that finishes a wipe of its disk, so an earlier wipe
  can't count for it. Every copy of a disposed job is marked wiped.
- An erasure that starts by request names the job's customer or a manager, and that name never changes.
- Account 1 has no stored token.

Each plan and repair is played through under the proved rules before it's sent, so none overfills a
disk or moves to a retired one. A repair's `missing` is counted on the disks as that leaves them.

That no job counts on a copy on a retired disk also rests on a check. Each time the register is read
for a confirmation, a plan or a repair, the request fails if a retired disk has a usable copy.

### Only tested

- Tests cover reading and saving the register, recording and checking copies (found ones too), retiring
  disks and putting them back, withdrawing approvals, upgrading, retention and marking a job disposed.
- They cover which jobs are listed as short, and the code, the step and the job that a refusal names.
- src/agreement.tests draws runs of requests, and compares the answers, the saved rows, the listed
  copies, the shortfalls and the statements with a plain model's.
- A repair is tested to waste no step, and to leave as few `missing` as any checks and moves could.
- A plan is tested to finish its job if no job is short, no disk is over its capacity and there's an
  empty one in service that's as large as any. It's tested to make no more copies than each wipe needs,
  and not to get stuck when it's followed with nothing else changing.
- Every route is tested for who may use it, and for refusing a token that was replaced as it arrived.
- That a label isn't recorded twice is only tested. The proofs take two ids to be two disks.
- A customer's replies, refusals included, are tested to be the same whether or not another customer
  has a job, or has one erased, on the same disk. "Limits" says what ids and times give away.
- Tests cover requests that race or crash, and that writes take turns.

`stet prove --thorough` runs the proofs, and `stet test --thorough --scripts` runs all of the tests.

## Speed

The scripts in test/ run the built program with 2,000 disks and 50,000 copies, and with four disks that
each hold 18,000 jobs. A plan takes about 0.05 s, or under 1 s for a job that's on 200 disks. A stuck
one takes several times as long, and can get 504 if the job is on nearly all 2,000. A repair or a page
of shortfalls takes up to 0.1 s.

Confirming 1,000 wipes takes about 1 s, and 18,000 moves about 14 s. Withdrawing 850 approvals takes
about 5 s. Retiring a disk that holds 18,000 jobs, putting it back or reporting its wipe takes 3 to 5 s.
Those times are with three technicians at work on other disks, whose writes wait.

## Upgrading

Stop every older server before starting the new one, which migrates the database. An older build won't
start on that database again. What older builds stored is treated as follows.

- Any approval that relied on too small a spare is withdrawn, with account 1 as its `closed_by`. So look
  at `GET /wipes` afterward.
- Jobs from before `keep_copies` keep 1 copy until a manager raises that, and disks from before
  `retired` are in service.
- Copies that an older build wrote off stay `unusable` when their disk is put back in service, since it
  stored them just like those that were reported so. They don't hold up a wipe, so check them first.
- A disk that an older build recorded twice is still two disks, so a copy on it can pass as its own
  spare. Either label will do in a report of either one's wipe.
