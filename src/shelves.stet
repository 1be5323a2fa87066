// What's on the shop's disks, and the rules for changing that. Nothing here uses the database.
import json { Json }
import sql { Row }

// Up to a petabyte, which any reader of JSON can hold exactly.
pub type ByteCount = Int where 1 <= it <= 1_000_000_000_000_000

// How many disks a job is to be kept on.
pub type KeepCopies = Int where 1 <= it <= 5

// An expected copy is a confirmed move's, which no technician has reported on yet.
// An unusable copy is damaged, lost or was never finished. Some of its files may still be there, so
// it takes its room, and has to be wiped like any other.
pub type Condition = expected | unverified | verified | unusable
pub Condition is Json
pub Condition is Row

pub data JobCopy is Row { job_id: Int, bytes: ByteCount, condition: Condition }

pub type Refusal =
  | no_such_disk
  | no_room
  | wipe_approved
  | disk_retired
  | last_copy(job_id: Int)
  | too_few_copies(job_id: Int)
  | move_under_way
  | job_not_active
  | no_source
  | already_there

// ## One disk

// Only a wipe takes a copy off a disk, so nothing else frees any room.
pub type Disk {
  pub readonly capacity: ByteCount,
  pub readonly copies: List<JobCopy>,
  pub readonly is_sealed: Bool = false,  // Its wipe has been approved, and may happen at any time.
  pub readonly is_retired: Bool,         // It has died, and what's on it is written off.
  used: Int,
}
  claim every held in @copies { held.bytes <= @capacity }
  claim @used == @copies.sum(held => held.bytes)
  claim if @is_retired {
    every held in @copies { held.condition == :unusable }
  }

pub fn Disk.empty(capacity: ByteCount, is_retired: Bool = false) -> Disk {
  Disk { capacity, copies: [], is_retired, used: 0 }
}

// This is negative if more has been found on the disk than it should hold.
pub fn Disk.room(self) -> Int { @capacity - @used }

pub fn Disk.add(edit self, new: JobCopy) {
  claim succeeds
    == (not @is_retired
      and not @is_sealed
      and (old @copies).sum(held => held.bytes) + new.bytes <= @capacity)
  claim @copies == if succeeds { old @copies + [new] } else { old @copies }
  claim @capacity == old @capacity
    and @is_sealed == old @is_sealed
    and @is_retired == old @is_retired

  if @is_retired { fail Refusal.disk_retired }
  if @is_sealed { fail Refusal.wipe_approved }
  if new.bytes > @room() { fail Refusal.no_room }
  @copies.push(new)
  @used += new.bytes
}

// A copy that's already on the disk needs no room, so this alone can take it past its capacity.
pub fn Disk.add_existing(edit self, found: JobCopy) {
  claim succeeds
    == (not @is_sealed
      and (not @is_retired or found.condition == :unusable)
      and found.bytes <= @capacity
      and (old @copies).sum(held => held.bytes) + found.bytes <= Int.max_value())
  claim @copies == if succeeds { old @copies + [found] } else { old @copies }
  claim @capacity == old @capacity
    and @is_sealed == old @is_sealed
    and @is_retired == old @is_retired

  if @is_retired and found.condition != :unusable { fail Refusal.disk_retired }
  if @is_sealed { fail Refusal.wipe_approved }
  if found.bytes > @capacity { fail Refusal.no_room }
  @used = @used.checked_add(found.bytes) else fail Refusal.no_room
  @copies.push(found)
}

pub fn Disk.seal(edit self) { @is_sealed = true }

pub fn Disk.has_usable_copy(self, job: Int, at_least: ByteCount) -> Bool {
  @copies.any(held => held.job_id == job and held.bytes >= at_least and held.condition != :unusable)
}

fn Disk.has_verified_copy(self, job: Int, at_least: ByteCount) -> Bool {
  @copies.any(held => held.job_id == job and held.bytes >= at_least and held.condition == :verified)
}

fn Disk.expects_copy(self) -> Bool { @copies.any(held => held.condition == :expected) }

// Whether the job's owner can count on this disk for a copy that's at least this large.
spec fn Disk.holds_safely(self, job: Int, bytes: Int) -> Bool {
  not @is_sealed and any held in @copies {
    held.job_id == job and held.bytes >= bytes and held.condition == :verified
  }
}

// No job counts on a retired disk, as a spare or for a safe copy.
claim every disk: Disk, job: Int, bytes: Int {
  if disk.is_retired { not disk.holds_safely(job, bytes) }
}

// ## Finding a job's disks

// The disks that each job has been on, so that a wipe needn't look at every copy in the shop.
type Whereabouts { disk_ids: Map<Int, List<Int>> = Map() }

spec fn Whereabouts.has(self, job: Int, disk_id: Int) -> Bool {
  @disk_ids.get(job) is some(ids) and ids.has(disk_id)
}

spec fn Whereabouts.covers(self, disk_id: Int, disk: Disk) -> Bool {
  every held in disk.copies { @has(held.job_id, disk_id) }
}

fn Whereabouts.add(edit self, job: Int, disk_id: Int) {
  claim every other: Int, id: Int {
    @has(other, id) == ((old self).has(other, id) or (other == job and id == disk_id))
  }

  @disk_ids.get_or_insert(job, []).push(disk_id)
}

fn Whereabouts.add_disk(edit self, disk_id: Int, disk: Disk) {
  claim @covers(disk_id, disk)
  claim every job: Int, id: Int {
    if (old self).has(job, id) { @has(job, id) }
  }

  for held in disk.copies { @add(held.job_id, disk_id) }
}

// ## All of the disks

// A job that has a copy here is active, unless it's in `inactive`.
pub type Shelves {
  pub readonly disks: Map<Int, Disk>,
  pub readonly inactive: Set<Int>,
  pub readonly keep_copies: Map<Int, KeepCopies>,  // A job that isn't listed keeps one.
  whereabouts: Whereabouts,
}
  claim every id, disk in @disks { @whereabouts.covers(id, disk) }

pub fn Shelves.new(
  take disks: Map<Int, Disk>,
  take inactive: Set<Int>,
  take keep_copies: Map<Int, KeepCopies> = Map(),
) -> Shelves {
  var whereabouts = Whereabouts {}
  for id, disk in disks { whereabouts.add_disk(id, disk) }
  Shelves { disks, inactive, keep_copies, whereabouts }
}

pub fn Shelves.copies_to_keep(self, job: Int) -> KeepCopies {
  claim result == if @keep_copies.has(job) { @keep_copies[job] } else { 1 }

  @keep_copies.get(job) else 1
}

spec fn Shelves.holds_safely(self, job: Int, bytes: Int) -> Bool {
  any _, disk in @disks { disk.holds_safely(job, bytes) }
}

// How many disks the job's owner can count on for a copy this large.
spec fn Shelves.safe_holders(self, job: Int, bytes: Int) -> Int {
  @disks.count((_, disk) => disk.holds_safely(job, bytes))
}

// How many disks the job's owner could count on for a copy this large, without the wiped one.
spec fn Shelves.spares(self, wiped: Int, job: Int, bytes: Int) -> Int {
  @disks.count((id, disk) => id != wiped and disk.holds_safely(job, bytes))
}

// This stops once it has found as many as the job keeps.
fn Shelves.count_spares(self, wiped: Int, job: Int, bytes: ByteCount) -> Int {
  claim result == min(@spares(wiped, job, bytes), @copies_to_keep(job))

  wanted = @copies_to_keep(job)
  ids = @whereabouts.disk_ids.get(job) else return 0
  var found = List<Int>()
  for at, id in ids {
    invariant found.size < wanted and found.all_distinct(each => each)
    invariant every each in found { @is_spare(each, wiped, job, bytes) }
    invariant every each in ids[..at] {
      if @is_spare(each, wiped, job, bytes) { found.has(each) }
    }

    disk = @disks.get(id) else continue
    if id != wiped and not disk.is_sealed and disk.has_verified_copy(job, at_least: bytes) {
      found.push_unique(id)
      if found.size == wanted { break }
    }
  }

  proof listed_spares(self, wiped, job, bytes, found)
  found.size
}

spec fn Shelves.is_spare(self, id: Int, wiped: Int, job: Int, bytes: Int) -> Bool {
  id != wiped and @disks.get(id) is some(disk) and disk.holds_safely(job, bytes)
}

// A list of different spares is no longer than their count, and as long if it has them all.
proof fn listed_spares(shop: Shelves, wiped: Int, job: Int, bytes: Int, found: [Int]) {
  require found.all_distinct(id => id), every id in found { shop.is_spare(id, wiped, job, bytes) }
  claim found.size <= shop.spares(wiped, job, bytes)
  claim if every id, _ in shop.disks {
    if shop.is_spare(id, wiped, job, bytes) { found.has(id) }
  } {
    found.size == shop.spares(wiped, job, bytes)
  }

  spec all = shop.disks.keys().filter(id => shop.is_spare(id, wiped, job, bytes))
  prove all.all_distinct(id => id)
  pigeonhole(found, id => id, all)
  if every id in all { found.has(id) } { pigeonhole(all, id => id, found) }
}

// The size of the job's largest usable copy.
pub fn Shelves.full_size(self, job: Int) -> ByteCount? {
  claim every _, disk in @disks {
    every held in disk.copies {
      if held.job_id == job and held.condition != :unusable { held.bytes <= (result else 0) }
    }
  }

  claim if result is some(bytes) {
    any _, disk in @disks {
      any held in disk.copies {
        held.job_id == job and held.condition != :unusable and held.bytes == bytes
      }
    }
  }

  var largest: ByteCount? = none
  for _, disk in @disks {
    for held in disk.copies {
      is_usable = held.job_id == job and held.condition != :unusable
      if is_usable and held.bytes > (largest else 0) { largest = held.bytes }
    }
  }

  largest
}

// How many unsealed disks have a verified copy of the job's full size.
pub fn Shelves.safe_copies(self, job: Int) -> Int {
  claim result == if @full_size(job) is some(bytes) { @safe_holders(job, bytes) } else { 0 }

  bytes = @full_size(job) else return 0
  @disks.count((_, disk) => not disk.is_sealed and disk.has_verified_copy(job, at_least: bytes))
}

spec fn Shelves.protects(self, held: JobCopy) -> Bool {
  held.condition != :unusable and not @inactive.has(held.job_id)
}

// Whether each usable copy of an active job on the disk has as many spares as its job keeps.
spec fn Shelves.can_spare(self, disk_id: Int) -> Bool {
  @disks.get(disk_id) is some(disk) and every held in disk.copies {
    if @protects(held) {
      @spares(disk_id, held.job_id, held.bytes) >= @copies_to_keep(held.job_id)
    }
  }
}

// Whether a usable copy of this active job on the disk has fewer spares than that.
spec fn Shelves.lacks(self, disk_id: Int, job: Int, least: Int) -> Bool {
  @disks.get(disk_id) is some(disk) and any held in disk.copies {
    held.job_id == job and @protects(held) and @spares(disk_id, job, held.bytes) < least
  }
}

// Says why the disk can't be spared. A copy that has no spare outranks one that has too few.
pub fn Shelves.lack_of_spares(self, disk_id: Int) -> Refusal? {
  require @disks.has(disk_id)
  claim (result is none) == @can_spare(disk_id)
  claim result is none or result is some(:last_copy(_) | :too_few_copies(_))
  claim (result is some(:last_copy(_))) == any held in @disks[disk_id].copies {
    @protects(held) and @spares(disk_id, held.job_id, held.bytes) == 0
  }

  // The job that's named caused that refusal.
  claim if result is some(:last_copy(job)) { @lacks(disk_id, job, 1) }
  claim if result is some(:too_few_copies(job)) { @lacks(disk_id, job, @copies_to_keep(job)) }

  var lack: Refusal? = none
  for held in @disks[disk_id].copies {
    if held.condition == :unusable or @inactive.has(held.job_id) { continue }
    spares = @count_spares(disk_id, held.job_id, held.bytes)
    if spares == 0 { return :last_copy(held.job_id) }
    if spares < @copies_to_keep(held.job_id) { lack = :too_few_copies(held.job_id) }
  }

  lack
}

spec fn Shelves.allows_wipe(self, disk_id: Int) -> Bool {
  @disks.get(disk_id) is some(disk)
    and not disk.is_sealed
    and (every held in disk.copies { held.condition != :expected })
    and @can_spare(disk_id)
}

fn Shelves.approve_wipe(edit self, disk_id: Int) {
  // SPEC.md's own rule: no active job loses its last verified copy, or is left only smaller ones.
  claim every job: Int, bytes: Int {
    if not @inactive.has(job) and (old self).holds_safely(job, bytes) { @holds_safely(job, bytes) }
  }

  // No wipe makes an active job short, or shorter than it was.
  claim every job: Int, bytes: Int {
    if not @inactive.has(job) {
      @safe_holders(job, bytes) >= min((old self).safe_holders(job, bytes), @copies_to_keep(job))
    }
  }

  // A wipe is approved whenever the disk is idle and can be spared, and only then.
  claim succeeds == (old self).allows_wipe(disk_id)
  claim if succeeds {
    (was, now) = ((old @disks)[disk_id], @disks[disk_id])
    now.is_sealed
      and now.copies == was.copies
      and now.capacity == was.capacity
      and now.is_retired == was.is_retired
  } else {
    identical(self, old self)
  }

  claim every id: Int { id == disk_id or @disks.get(id) == (old @disks).get(id) }
  claim identical(@inactive, old @inactive) and identical(@keep_copies, old @keep_copies)

  disk = @disks.get(disk_id) else fail Refusal.no_such_disk
  if disk.is_sealed { fail Refusal.wipe_approved }

  // Otherwise the technician might make the copy after the wipe, and no record of it would be left.
  if disk.expects_copy() { fail Refusal.move_under_way }
  if @lack_of_spares(disk_id) is some(refusal) { fail refusal }
  @disks[disk_id].seal()
}

pub data Move { job_id: Int, from_disk_id: Int, to_disk_id: Int, bytes: ByteCount }

pub fn Move.copy_in(self, condition: Condition) -> JobCopy {
  JobCopy { job_id: @job_id, bytes: @bytes, condition }
}

spec fn Disk.can_give(self, move: Move) -> Bool {
  not @is_sealed
    and @copies.has(JobCopy { job_id: move.job_id, bytes: move.bytes, condition: :verified })
}

spec fn Disk.can_take(self, move: Move) -> Bool {
  not @is_sealed
    and not @is_retired
    and @copies.sum(held => held.bytes) + move.bytes <= @capacity
    and every held in @copies {
      held.job_id != move.job_id or held.bytes < move.bytes or held.condition == :unusable
    }
}

spec fn Shelves.allows_move(self, move: Move) -> Bool {
  not @inactive.has(move.job_id)
    and @disks.get(move.from_disk_id) is some(source)
    and source.can_give(move)
    and @disks.get(move.to_disk_id) is some(target)
    and target.can_take(move)
}

// A move takes its room at once. The copy that it's made from stays until its own disk is wiped.
fn Shelves.start_move(edit self, move: Move) {
  claim succeeds == (old self).allows_move(move)
  claim if succeeds {
    (was, now) = ((old @disks)[move.to_disk_id], @disks[move.to_disk_id])
    made = JobCopy { job_id: move.job_id, bytes: move.bytes, condition: :expected }
    now.copies == was.copies + [made]
      and now.capacity == was.capacity
      and not now.is_sealed
      and not now.is_retired
  } else {
    identical(self, old self)
  }

  claim every id: Int {
    id == move.to_disk_id or @disks.get(id) == (old @disks).get(id)
  }

  // No move starts for a job that's being erased, or has been.
  claim if succeeds { not @inactive.has(move.job_id) }

  source = @disks.get(move.from_disk_id) else fail Refusal.no_such_disk
  if @inactive.has(move.job_id) { fail Refusal.job_not_active }
  if source.is_sealed { fail Refusal.wipe_approved }
  if not source.copies.has(move.copy_in(:verified)) { fail Refusal.no_source }

  edit target = @disks.get(move.to_disk_id) else fail Refusal.no_such_disk
  if target.has_usable_copy(move.job_id, at_least: move.bytes) { fail Refusal.already_there }
  target.add(move.copy_in(:expected))
  @whereabouts.add(move.job_id, move.to_disk_id)
}

// ## What a manager confirms

pub data Wipe { disk_id: Int }

pub type Order = move(Move) | wipe(Wipe)
pub Order is Json { tag = :member("action") }

spec fn Shelves.is_in_service(self, disk_id: Int) -> Bool {
  @disks.get(disk_id) is some(disk) and not disk.is_retired
}

pub fn Shelves.confirm(edit self, order: Order) {
  // No step makes an active job short, or shorter than it was.
  claim every job: Int, bytes: Int {
    if not @inactive.has(job) {
      @safe_holders(job, bytes) >= min((old self).safe_holders(job, bytes), @copies_to_keep(job))
    }
  }

  // Each copy that a wipe will destroy has its spares, and no step takes a copy off the register.
  claim every id, was in old @disks {
    every held in was.copies {
      @disks[id].copies.has(held)
        and if succeeds and order == :wipe(Wipe { disk_id: id }) and @protects(held) {
          @safe_holders(held.job_id, held.bytes) >= @copies_to_keep(held.job_id)
        }
    }
  }

  // No step retires a disk or puts one back in service, and no move uses one that's retired.
  claim every id: Int { @is_in_service(id) == (old self).is_in_service(id) }
  claim if succeeds and order is :move(move) {
    @is_in_service(move.to_disk_id) and @is_in_service(move.from_disk_id)
  }

  claim identical(@inactive, old @inactive) and identical(@keep_copies, old @keep_copies)
  claim succeeds == match order {
    :move(move) => (old self).allows_move(move)
    :wipe(wipe) => (old self).allows_wipe(wipe.disk_id)
  }

  match order {
    :move(move) => @start_move(move)
    :wipe(wipe) => @approve_wipe(wipe.disk_id)
  }
}

spec fn Order.bytes_to(self, disk_id: Int) -> Int {
  if self is :move(move) and move.to_disk_id == disk_id { move.bytes } else { 0 }
}

spec fn Shelves.safe_holders_beyond(self, orders: [Order], job: Int, bytes: Int) -> Int {
  @disks.count(
    (id, disk) => disk.holds_safely(job, bytes) and not orders.has(:wipe(Wipe { disk_id: id }))
  )
}

pub data RefusedStep { number: Int, refusal: Refusal }  // Steps are counted from 1.

// Fails unless each of the orders is safe once those before it have been confirmed.
pub fn check_orders(take shop: Shelves, orders: [Order]) {
  // The rules are asked about each order in turn, and nothing else refuses one.
  claim before Shelves.confirm(_, order) { orders.get(Shelves.confirm.calls.size) == some(order) }
  claim succeeds == (Shelves.confirm never failed)
  claim if succeeds { Shelves.confirm.calls.size == orders.size }

  // Each is tried on the shelves as the one before left them.
  claim before Shelves.confirm(tried, _) {
    if Shelves.confirm.calls.size == 0 {
      identical(tried, shop)
    } else {
      last Shelves.confirm(left, _) returned _ and identical(tried, left)
    }
  }

  // Each usable copy of an active job that the orders wipe has verified ones, at least as large, on
  // as many unsealed disks as its job keeps, and none of the orders wipes those.
  claim every id, disk in shop.disks {
    every held in disk.copies {
      if succeeds and orders.has(:wipe(Wipe { disk_id: id })) and shop.protects(held) {
        shop.safe_holders_beyond(orders, held.job_id, held.bytes)
          >= shop.copies_to_keep(held.job_id)
      }
    }
  }

  // No move is to a retired disk, or from one, whatever steps came before it.
  claim every order in orders {
    if succeeds and order is :move(move) {
      shop.is_in_service(move.to_disk_id) and shop.is_in_service(move.from_disk_id)
    }
  }

  // A refusal names the step that the rules refused.
  claim if fails RefusedStep { number, .. } { number == Shelves.confirm.calls.size }

  // All of the moves to a disk fit beside what it holds, found copies included.
  claim if succeeds {
    every id, disk in shop.disks {
      arriving = orders.sum(order => order.bytes_to(id))
      arriving == 0 or disk.copies.sum(held => held.bytes) + arriving <= disk.capacity
    }
  }

  spec start = shop
  for at, order in orders {
    invariant Shelves.confirm.calls.size == at
    invariant identical(shop.inactive, start.inactive)
      and identical(shop.keep_copies, start.keep_copies)
    invariant every id: Int { shop.disks.has(id) == start.disks.has(id) }
    invariant every id: Int { shop.is_in_service(id) == start.is_in_service(id) }
    invariant every each in orders[..at] {
      if each is :move(move) {
        start.is_in_service(move.to_disk_id) and start.is_in_service(move.from_disk_id)
      }
    }

    invariant every id, was in start.disks {
      shop.disks[id].capacity == was.capacity
        and shop.disks[id].used == was.used + orders[..at].sum(each => each.bytes_to(id))
        and (shop.disks[id].used == was.used or shop.disks[id].used <= was.capacity)
    }

    invariant every id, disk in shop.disks {
      every job: Int, bytes: Int {
        if disk.holds_safely(job, bytes) {
          start.disks[id].holds_safely(job, bytes)
            and not orders[..at].has(:wipe(Wipe { disk_id: id }))
        }
      }
    }

    invariant every id, was in start.disks {
      every held in was.copies {
        shop.disks[id].copies.has(held)
          and if orders[..at].has(:wipe(Wipe { disk_id: id })) and start.protects(held) {
            shop.safe_holders(held.job_id, held.bytes) >= start.copies_to_keep(held.job_id)
          }
      }
    }

    shop.confirm(order) catch refusal { fail RefusedStep { number: at + 1, refusal } }
  }

  prove every job: Int, bytes: Int {
    shop.safe_holders(job, bytes) <= start.safe_holders_beyond(orders, job, bytes)
  }
}

// ## What technicians then do
// The planner looks ahead with these. What really happens is saved by copies.stet and wipes.stet.

fn Disk.assume_verified(edit self, job: Int, at_least: ByteCount) {
  for edit held in @copies {
    if held.job_id == job and held.bytes >= at_least and held.condition != :unusable {
      held.condition = :verified
    }
  }
}

pub fn Shelves.assume_verified(edit self, disk_id: Int, job: Int, at_least: ByteCount = 1) {
  require @disks.has(disk_id)

  @disks[disk_id].assume_verified(job, at_least)
}

pub fn Shelves.assume_wiped(edit self, disk_id: Int) {
  require @disks.get(disk_id) is some(disk) and disk.is_sealed

  // Carrying out an approved wipe takes nothing that a job was counting on.
  claim every job: Int, bytes: Int {
    @holds_safely(job, bytes) == (old self).holds_safely(job, bytes)
  }

  claim @disks[disk_id].copies.is_empty() and not @disks[disk_id].is_sealed
  claim @disks[disk_id].capacity == (old @disks)[disk_id].capacity
  claim @disks[disk_id].is_retired == (old @disks)[disk_id].is_retired

  @disks[disk_id] = Disk.empty(@disks[disk_id].capacity, @disks[disk_id].is_retired)
}
