// The register as plain lists, written from SPEC.md, README.md and NOTES.md. agreement.tests
// compares the server with it, so it mustn't use any of the server's code. A row's id is its
// position, counted from 1.

// The refusals are named as the server's codes are.
pub type Refusal =
  | forbidden
  | not_found
  | no_room
  | wipe_approved
  | disk_retired
  | last_copy
  | too_few_copies
  | move_under_way
  | job_not_active
  | no_source
  | already_there
  | wipe_done
  | wipe_withdrawn
  | wrong_disk

pub type Condition = expected | unverified | verified | unusable
pub type WipeState = approved | done | withdrawn
pub type Reason = requested | retention_ended

pub table Person | id: Int {
  admin          | 1
  manager        | 2
  technician     | 3
  ann            | 4
  bo             | 5
}

pub data Job {
  customer: Person,
  keep: Int,
  erased_because: Reason? = none,
  erased_by: Person? = none,
}

pub data Item {
  job: Int,
  disk: Int,
  bytes: Int,
  condition: Condition,
  recorded_by: Person,
  moved_from: Int? = none,
  checked_by: Person? = none,
  is_reported_unusable: Bool = false,  // By its latest check.
  wipe: Int? = none,
}

pub data Wipe {
  disk: Int,
  approved_by: Person,
  state: WipeState = :approved,
  closed_by: Person? = none,
}

pub data Model {
  capacities: List<Int>,
  retired: Set<Int> = Set(),
  jobs: List<Job> = [],
  items: List<Item> = [],
  wipes: List<Wipe> = [],
}

pub data Move { job: Int, from: Int, to: Int, bytes: Int }
pub type Step = move(Move) | wipe(Int)

pub type Request =
  | add_job(customer: Person, keep: Int)
  | set_keep(job: Int, keep: Int)
  | set_retired(disk: Int, retired: Bool)
  | record(job: Int, disk: Int, bytes: Int)
  | find(job: Int, disk: Int, bytes: Int)
  | check(item: Int, finding: Condition)
  | confirm(List<Step>)
  | complete(wipe: Int, named_disk: Int)
  | withdraw(Int)
  | erase(Int)
  | let_expire(Int)

// ## Questions

pub fn Model.on_disk(self, disk: Int) -> List<Item> {
  @items.filter(item => item.disk == disk and item.wipe is none)
}

pub fn Model.history(self, job: Int) -> List<Item> { @items.filter(item => item.job == job) }

pub fn Model.is_active(self, job: Int) -> Bool { @jobs[job - 1].erased_because is none }

pub fn Model.is_disposed(self, job: Int) -> Bool {
  not @is_active(job) and @history(job).all(item => item.wipe is not none)
}

pub fn Model.state_of(self, job: Int) -> Text {
  if @is_active(job) { "active" } else if @is_disposed(job) { "disposed" } else { "erasing" }
}

pub fn Model.is_sealed(self, disk: Int) -> Bool {
  @wipes.any(wipe => wipe.disk == disk and wipe.state == :approved)
}

// An active job that has a usable copy on a sealed disk.
pub fn Model.job_at_risk(self) -> Int? {
  @items.first_where(item => {
    item.wipe is none
      and item.condition != :unusable
      and @is_active(item.job)
      and @is_sealed(item.disk)
  })?.job
}

// The unsealed disks that have a verified copy of the job that's at least this large.
fn Model.safe_holders(self, job: Int, bytes: Int) -> Set<Int> {
  good = @history(job).filter(item => {
    item.wipe is none
      and item.condition == :verified
      and item.bytes >= bytes
      and not @is_sealed(item.disk)
  })

  Set.of(good.map(item => item.disk))
}

fn Model.usable(self, job: Int) -> List<Item> {
  @history(job).filter(item => item.wipe is none and item.condition != :unusable)
}

fn Model.full_size(self, job: Int) -> Int? { @usable(job).map(item => item.bytes).max() }

pub fn Model.safe_copies(self, job: Int) -> Int {
  @safe_holders(job, @full_size(job) else return 0).size
}

// What the job would still lack if every disk that could have a safe copy had one.
pub fn Model.least_missing(self, job: Int) -> Int {
  var lacking = @jobs[job - 1].keep
  bytes = @full_size(job) else return lacking
  for at, capacity in @capacities {
    has_copy = @usable(job).any(item => item.disk == at + 1 and item.bytes == bytes)
    has_room = @on_disk(at + 1).sum(item => item.bytes) + bytes <= capacity
    is_open = not @is_sealed(at + 1) and not @retired.has(at + 1)
    if is_open and (has_copy or has_room) { lacking -= 1 }
  }

  max(lacking, 0)
}

pub fn Model.short_jobs(self) -> List<Int> {
  List
    .filled_by(@jobs.size, at => at + 1)
    .filter(job => @is_active(job) and @safe_copies(job) < @jobs[job - 1].keep)
}

// The active jobs that have a usable copy on the disk with no spare, for `last_copy`, or else with
// fewer than they keep.
pub fn Model.lacking(self, disk: Int, refusal: Refusal) -> List<Int> {
  @on_disk(disk).filter_map(item => {
    if not @is_active(item.job) or item.condition == :unusable { return none }
    least = if refusal == :last_copy { 1 } else { @jobs[item.job - 1].keep }
    if @safe_holders(item.job, item.bytes).count(other => other != disk) < least {
      item.job
    } else {
      none
    }
  })
}

// ## Changes

fn need(holds: Bool, refusal: Refusal) {
  if not holds { fail refusal }
}

pub fn Person.may_send(self, request: Request) -> Bool {
  match request {
    :confirm(_) | :withdraw(_) | :let_expire(_) | :set_keep(_, _) | :set_retired(_, _) =>
      self is :admin | :manager
    :add_job(_, _) | :record(_, _, _) | :find(_, _, _) | :check(_, _) | :complete(_, _) =>
      self is :admin | :manager | :technician
    :erase(_) => self != :technician
  }
}

// Returns the register after the request, or fails with its Refusal.
pub fn Model.after(self, by: Person, request: Request) -> Model {
  need(by.may_send(request), :forbidden)
  var next = copy self
  match request {
    :add_job(customer, keep) => next.jobs.push(Job { customer, keep })
    :set_keep(job, keep) => {
      need(job <= @jobs.size, :not_found)
      need(@is_active(job), :job_not_active)
      next.jobs[job - 1].keep = keep
      next.withdraw_needed(by)
    }
    :set_retired(disk, retired) => {
      need(disk <= @capacities.size, :not_found)
      if retired { next.retire(by, disk) } else { next.put_back(by, disk) }
    }
    :record(job, disk, bytes) => {
      need(job <= @jobs.size, :not_found)
      next.place(Item { job, disk, bytes, condition: :unverified, recorded_by: by })
    }
    :find(job, disk, bytes) =>
      next.find(Item { job, disk, bytes, condition: :unverified, recorded_by: by })
    :check(item, finding) => next.check(by, item, finding)
    :confirm(steps) => for step in steps {
      match step {
        :move(move) => next.start_move(by, move)
        :wipe(disk) => next.approve(by, disk)
      }
    }
    :complete(wipe, named_disk) => {
      next.close(by, wipe, :done)
      need(@wipes[wipe - 1].disk == named_disk, :wrong_disk)
    }
    :withdraw(wipe) => next.close(by, wipe, :withdrawn)
    :erase(job) => {
      need(job <= @jobs.size, :not_found)
      if by is :ann | :bo { need(@jobs[job - 1].customer == by, :not_found) }
      if @is_active(job) {
        next.jobs[job - 1].erased_because = :requested
        next.jobs[job - 1].erased_by = by
      }
    }
    :let_expire(job) => {
      need(job <= @jobs.size, :not_found)
      need(@is_active(job), :job_not_active)
      next.jobs[job - 1].erased_because = :retention_ended
    }
  }

  next
}

fn Model.retire(edit self, by: Person, disk: Int) {
  @retired.add(disk)
  for edit item in @items {
    if item.disk == disk and item.wipe is none and item.condition != :unusable {
      item.condition = :unusable
      item.checked_by = by
    }
  }

  @withdraw_needed(by)
}

fn Model.put_back(edit self, by: Person, disk: Int) {
  if not @retired.has(disk) { return }
  @retired.retain(other => other != disk)
  for edit item in @items {
    if item.disk == disk and item.wipe is none and not item.is_reported_unusable {
      item.condition = :unverified
      item.checked_by = none
    }
  }

  @withdraw_needed(by)
}

fn Model.place(edit self, item: Item) {
  need(item.disk <= @capacities.size, :not_found)
  need(not @retired.has(item.disk), :disk_retired)
  need(not @is_sealed(item.disk), :wipe_approved)
  @items.push(item)
  need(@on_disk(item.disk).sum(held => held.bytes) <= @capacities[item.disk - 1], :no_room)
}

fn Model.find(edit self, item: Item) {
  need(item.job <= @jobs.size and item.disk <= @capacities.size, :not_found)
  need(item.bytes <= @capacities[item.disk - 1], :no_room)
  if @wipes.find_where(wipe => wipe.disk == item.disk and wipe.state == :approved) is some(at) {
    @close(item.recorded_by, at + 1, :withdrawn)
  }

  @items.push(if @retired.has(item.disk) { Item { ..item, condition: :unusable } } else { item })
}

fn Model.check(edit self, by: Person, id: Int, finding: Condition) {
  need(id <= @items.size and @items[id - 1].wipe is none, :not_found)
  need(finding != :verified or not @retired.has(@items[id - 1].disk), :disk_retired)
  @items[id - 1].condition = finding
  @items[id - 1].checked_by = by
  @items[id - 1].is_reported_unusable = finding == :unusable
  @withdraw_needed(by)
}

fn Model.withdraw_needed(edit self, by: Person) {
  for at, wipe in copy @wipes {
    if wipe.state == :approved and not @lacking(wipe.disk, :too_few_copies).is_empty() {
      @close(by, at + 1, :withdrawn)
    }
  }
}

fn Model.start_move(edit self, by: Person, move: Move) {
  Move { job, from, to, bytes } = move
  need(from <= @capacities.size, :not_found)

  // A job that's unknown has no copy, and is refused for that.
  need(job > @jobs.size or @is_active(job), :job_not_active)
  need(not @is_sealed(from), :wipe_approved)
  need(
    @on_disk(from)
      .any(item => item.job == job and item.bytes == bytes and item.condition == :verified),
    :no_source,
  )
  need(
    @on_disk(to).all(item => item.job != job or item.condition == :unusable or item.bytes < bytes),
    :already_there,
  )
  @place(Item { job, disk: to, bytes, condition: :expected, recorded_by: by, moved_from: from })
}

fn Model.approve(edit self, by: Person, disk: Int) {
  need(disk <= @capacities.size, :not_found)
  need(not @is_sealed(disk), :wipe_approved)
  need(@on_disk(disk).all(item => item.condition != :expected), :move_under_way)
  need(@lacking(disk, :last_copy).is_empty(), :last_copy)
  need(@lacking(disk, :too_few_copies).is_empty(), :too_few_copies)
  @wipes.push(Wipe { disk, approved_by: by })
}

fn Model.close(edit self, by: Person, id: Int, state: WipeState) {
  need(id <= @wipes.size, :not_found)
  wipe = @wipes[id - 1]
  need(wipe.state != :done, :wipe_done)
  need(wipe.state != :withdrawn, :wipe_withdrawn)
  @wipes[id - 1] = Wipe { ..wipe, state, closed_by: by }
  for edit item in @items {
    if item.disk != wipe.disk or item.wipe is not none { continue }
    if state == :done {
      item.wipe = id
    } else if item.condition == :verified {
      item.condition = :unverified
      item.checked_by = none
    }
  }
}
