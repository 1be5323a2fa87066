import random { Rng }
import ./shelves { ByteCount, Condition, Disk, JobCopy, KeepCopies }

const gone = 0       // The job that's planned for.
const also_gone = 9  // Another that's being erased.

fn held(job_id: Int, bytes: ByteCount, condition: Condition = :verified) -> JobCopy {
  JobCopy { job_id, bytes, condition }
}

fn disk(capacity: ByteCount, copies: [JobCopy]) -> Disk {
  var made = Disk.empty(capacity)
  for each in copies { made.add_existing(each) }
  made
}

// The disk as it's read once it has been retired.
fn retired(was: Disk) -> Disk {
  var made = Disk.empty(was.capacity, is_retired: true)
  for each in was.copies { made.add_existing(JobCopy { ..each, condition: :unusable }) }
  made
}

// Disks are numbered from 1. `keeps` is for jobs 1, 2 and so on, and the rest keep one copy.
fn shop_of(disks: [Disk], keeps: [KeepCopies] = []) -> Shelves {
  var numbered = Map<Int, Disk>()
  for at, each in disks { numbered[at + 1] = each }
  var keep_copies = Map<Int, KeepCopies>()
  for at, keep in keeps { keep_copies[at + 1] = keep }
  Shelves(numbered, Set.of([gone, also_gone]), keep_copies)
}

fn words(step: Step) -> Text {
  match step {
    :check(check) => "check {check.job_id} on {check.disk_id}"
    :move(move) => "move {move.job_id} from {move.from_disk_id} to {move.to_disk_id}"
    :wipe(wipe) => "wipe {wipe.disk_id}"
    :finish_wipe(wipe) => "finish {wipe.disk_id}"
  }
}

// Confirms the order, and keeps track of the disk that the server would say was begun.
fn confirm(edit shop: Shelves, edit begun: Int?, order: Order) {
  shop.confirm(order)
  if order is :move(move) { begun = move.from_disk_id }
}

fn planned(disks: [Disk], keeps: [KeepCopies] = []) -> Text {
  plan(shop_of(disks, keeps), gone).steps.map(words).join(", ")
}

test "only the jobs that have no other copy are moved" {
  shared_disk = disk(100, [
    held(gone, 10),
    held(1, 10),
    held(2, 10),
    held(3, 10),
    held(4, 10, :unusable),
    held(also_gone, 10),
  ])
  expect planned([shared_disk, disk(100, [held(2, 10), held(3, 10, :unverified)])])
    == "check 3 on 2, move 1 from 1 to 2, wipe 1"
}

test "an unverified copy is checked before it's moved, and doesn't hold up other moves" {
  disks = [disk(100, [held(gone, 10), held(1, 20, :unverified), held(2, 10)]), disk(100, [])]
  expect planned(disks) == "check 1 on 1, move 1 from 1 to 2, move 2 from 1 to 2, wipe 1"
  expect plan(shop_of(disks), gone).ready is [:move(Move { job_id: 2, .. })]
}

test "large copies are placed first, each in the tightest room" {
  full = disk(110, [held(gone, 10), held(1, 30), held(2, 30), held(3, 40)])
  expect planned([full, disk(60, []), disk(40, [])])
    == "move 3 from 1 to 3, move 1 from 1 to 2, move 2 from 1 to 2, wipe 1"
}

test "a wiped disk takes the next one's copies" {
  large = disk(100, [held(gone, 10), held(1, 90)])
  small = disk(100, [held(gone, 80), held(2, 20)])
  expect planned([large, small, disk(20, [])])
    == "move 2 from 2 to 3, wipe 2, move 1 from 1 to 2, wipe 1"
}

test "a small disk's copies don't take the only room that a large one's fit in" {
  small = disk(500, [held(gone, 10), held(1, 400)])
  large = disk(4000, [held(gone, 10), held(2, 3700)])
  expect planned([small, large, disk(4000, [])])
    == "move 2 from 2 to 3, wipe 2, move 1 from 1 to 2, wipe 1"
}

test "a disk that's due for a wipe only takes a copy if no other can" {
  (first, second) =
    (disk(50, [held(gone, 10), held(1, 10)]), disk(50, [held(gone, 10), held(2, 20)]))
  expect planned([first, second, disk(900, [])]).starts_with("move 1 from 1 to 3")
  expect planned([first, second])
    == "move 1 from 1 to 2, wipe 1, move 2 from 2 to 1, move 1 from 2 to 1, wipe 2"
}

test "a job whose only copies are on two of the disks is moved once" {
  twin = disk(100, [held(gone, 10), held(1, 10)])
  expect planned([twin, twin]) == "wipe 1, move 1 from 2 to 1, wipe 2"
  expect plan(shop_of([twin, twin]), gone).ready == [Order.wipe(Wipe { disk_id: 1 })]
}

test "a move isn't ready ahead of its turn if the next plan would then be stuck" {
  var shop = shop_of([
    disk(12, [held(gone, 1)]),
    disk(20, [held(gone, 1), held(1, 8), held(2, 4), held(3, 3)]),
    disk(14, []),
    disk(29, [held(gone, 4), held(4, 9), held(5, 14)]),
  ])
  first = plan(shop, gone)
  expect first.stuck_disk_ids == [] and not first.ready.is_empty()
  var begun: Int? = none
  for order in first.ready { confirm(edit shop, edit begun, order) }
  expect plan(shop, gone, begun).stuck_disk_ids == []
}

test "work that's under way is finished first" {
  var sealed = disk(100, [held(gone, 10)])
  sealed.seal()
  receiving = disk(100, [held(gone, 10), held(1, 10, :expected)])
  expect planned([receiving, sealed, disk(10, [held(1, 10)])]) == "finish 2, check 1 on 1, wipe 1"
}

test "without room, a plan does what it can and names the rest" {
  disks = [disk(100, [held(gone, 10), held(1, 90)]), disk(89, [held(gone, 10, :unusable)])]
  expect planned(disks) == "wipe 2"
  expect plan(shop_of(disks), gone).stuck_disk_ids == [1]
}

test "a job's largest copy on the disk is the one that's moved, even if it has to be checked" {
  mixed = disk(100, [held(gone, 10), held(1, 20), held(1, 30, :unverified), held(1, 40, :unusable)])
  disks = [mixed, disk(100, [held(1, 29)])]
  expect planned(disks) == "check 1 on 1, move 1 from 1 to 2, wipe 1"
  expect plan(shop_of(disks), gone).steps[1] is :move(Move { bytes: 30, .. })
  expect planned(disks + [disk(30, [held(1, 30, :unverified)])]) == "check 1 on 3, wipe 1"
}

test "a move doesn't stand in for the report on a smaller one to the same disk" {
  first = disk(100, [held(gone, 80), held(1, 20)])
  second = disk(100, [held(gone, 10), held(1, 5, :expected), held(2, 30)])
  expect planned([first, second]).starts_with("move 1 from 1 to 2, wipe 1, check 1 on 2")
}

test "nothing is moved to a disk that's over its capacity, until it has been wiped" {
  first = disk(100, [held(gone, 10), held(1, 1)])
  expect planned([first, disk(100, [held(2, 60), held(3, 60)])]) == ""
  expect planned([first, disk(100, [held(gone, 60), held(gone, 60)])])
    == "wipe 2, move 1 from 1 to 2, wipe 1"
}

test "a disk that's over its capacity may need two of its size to clear it" {
  (over, empty) = (disk(100, [held(gone, 10), held(1, 70), held(2, 60)]), disk(100, []))
  expect plan(shop_of([over, empty]), gone).stuck_disk_ids == [1]
  expect planned([over, empty, empty]) == "move 1 from 1 to 2, move 2 from 1 to 3, wipe 1"
}

test "a retired disk is wiped with nothing moved off it, and takes nothing before or after that" {
  (first, dead) =
    (disk(100, [held(gone, 10), held(1, 40)]), retired(disk(500, [held(gone, 10), held(2, 10)])))
  expect planned([first, dead]) == "wipe 2"
  expect plan(shop_of([first, dead]), gone).stuck_disk_ids == [1]
  expect planned([first, dead, disk(900, [])]) == "wipe 2, move 1 from 1 to 3, wipe 1"
}

expect planned([]) == ""

// ## Jobs that keep several copies

test "a job's second copy is replaced before each wipe, and never on the disk that has the other" {
  twin = disk(1000, [held(gone, 100), held(1, 400)])
  expect planned([twin, twin, disk(1000, [])], [2])
    == "move 1 from 1 to 3, wipe 1, move 1 from 2 to 1, wipe 2"
  expect planned([twin, twin], [2]) == ""
  expect plan(shop_of([twin, twin], [2]), gone).stuck_disk_ids == [1, 2]
}

test "a job that was already short gets all of its spares" {
  (only, empty) = (disk(1000, [held(gone, 100), held(1, 400)]), disk(1000, []))
  expect planned([only, empty, empty], [2]) == "move 1 from 1 to 2, move 1 from 1 to 3, wipe 1"
  expect plan(shop_of([only, empty, empty], [2]), gone).ready is [:move(_), :move(_)]
  expect plan(shop_of([only, empty], [2]), gone).stuck_disk_ids == [1]
}

test "copies that are elsewhere are checked before any is made, and no more than the wipe needs" {
  disks = [
    disk(100, [held(gone, 10), held(1, 20)]),
    disk(100, [held(1, 20, :unverified), held(1, 20, :unverified)]),
    disk(100, [held(1, 20, :expected)]),
    disk(100, [held(1, 20), held(1, 30, :unverified)]),
    disk(100, [held(1, 19), held(1, 20, :unusable)]),
    disk(100, []),
  ]
  expect planned(disks, [1]) == "wipe 1"
  expect planned(disks, [2]) == "check 1 on 2, wipe 1"
  expect planned(disks, [4]) == "check 1 on 2, check 1 on 3, move 1 from 1 to 5, wipe 1"
}

test "a job that keeps several copies is placed before a larger one takes a disk that it needs" {
  crowded = disk(1000, [held(gone, 100), held(1, 400), held(2, 500)])
  expect planned([crowded, disk(1000, [held(1, 400)]), disk(500, [])], [2])
    == "move 1 from 1 to 3, move 2 from 1 to 2, wipe 1"
}

test "one empty disk is enough even if the steps are confirmed one at a time" {
  disks = [
    disk(11, [held(gone, 1), held(3, 3), held(8, 7)]),
    disk(43, [held(gone, 1), held(3, 3), held(4, 12), held(5, 7), held(6, 13), held(8, 7)]),
    disk(24, [held(gone, 1), held(2, 13), held(3, 3), held(5, 7)]),
    disk(50, [held(gone, 1), held(1, 2), held(4, 12), held(5, 7), held(6, 13), held(7, 15)]),
    disk(50, []),
  ]
  expect_to_finish(shop_of(disks, [1, 1, 3, 2, 3, 2, 1, 2]), most_at_once: 1)
}

test "a disk is stuck if there's more to move off it than an Int can count" {
  vast = 1_000_000_000_000_000
  crammed = disk(vast, List.filled_by(2000, at => held(at, vast)))
  expect plan(shop_of([crammed], List.filled(2000, KeepCopies(5))), gone).stuck_disk_ids == [1]
}

// ## Generated shops
// There are few jobs and small disks, so that jobs share disks and room runs short.

type SomeJob = Int where 0 <= it <= 4
type Small = Int where 1 <= it <= 6

data SampleCopy { job: SomeJob, bytes: Small, condition: Condition }

type SampleCopies = List<SampleCopy> where it.size <= 5

// Found copies can leave a disk less than no room.
data SampleDisk {
  copies: SampleCopies,
  room: Int where -4 <= it <= 8,
  wants_wipe: Bool,
  wear: Int where 0 <= it <= 3,  // At 3 it's retired, so that most disks are in service.
}

type Sample = List<SampleDisk> where it.size <= 6

type SampleKeeps = List<KeepCopies> where it.size <= 3

// Job 4 stands for the other one that's being erased.
fn shop_from(sample: [SampleDisk], keeps: [KeepCopies] = []) -> Shelves {
  disks = sample.map(each => {
    copies = each.copies.map(
      one => held(if one.job == 4 { also_gone } else { one.job }, one.bytes, one.condition)
    )
    least = copies.map(one => one.bytes).max() else 1
    made = disk(max(copies.sum(one => one.bytes) + each.room, least), copies)
    if each.wear == 3 { retired(made) } else { made }
  })

  var shop = shop_of(disks, keeps)
  for at, each in sample {
    if each.wants_wipe {
      shop.confirm(:wipe(Wipe { disk_id: at + 1 })) catch _ {}
    }
  }

  shop
}

// The model is a list of what's where. It uses none of the rules in shelves.stet.
data Item { disk_id: Int, job: Int, bytes: Int, condition: Condition }

fn items_in(shop: Shelves) -> List<Item> {
  var items = List<Item>()
  for disk_id, each in shop.disks {
    for one in each.copies {
      items.push(Item { disk_id, job: one.job_id, bytes: one.bytes, condition: one.condition })
    }
  }

  items
}

// How many other disks have a copy as large, in one of these conditions.
fn count_spares(items: [Item], lost: Item, conditions: [Condition] = [:verified]) -> Int {
  spares = items.filter(item => {
    item.job == lost.job
      and item.bytes >= lost.bytes
      and item.disk_id != lost.disk_id
      and conditions.has(item.condition)
  })

  Set.of(spares.map(item => item.disk_id)).size
}

test "a plan loses no job, overfills no disk and leaves the job only where it says" (
  sample: Sample,
  drawn: SampleKeeps,
  begun: Small?,
) {
  keeps = if each(false, true) { drawn[..] } else { [] }
  shop = shop_from(sample, keeps)
  var items = items_in(shop)
  made = plan(shop, gone, begun)
  for step in made.steps {
    match step {
      :check(check) => for edit item in items {
        is_meant = item.disk_id == check.disk_id and item.job == check.job_id
        if is_meant and item.condition != :unusable { item.condition = :verified }
      }
      :move(move) => {
        source = Item {
          disk_id: move.from_disk_id,
          job: move.job_id,
          bytes: move.bytes,
          condition: :verified,
        }

        expect items.has(source) and 1 <= move.job_id <= 3
        expect not shop.disks[move.to_disk_id].is_retired

        // A copy is only made if those elsewhere have all been checked, and are too few.
        expect count_spares(items, source, [:verified, :unverified, :expected])
          == count_spares(items, source)
        expect count_spares(items, source) < (keeps.get(move.job_id - 1) else 1)
        items.push(Item { ..source, disk_id: move.to_disk_id })
        expect items.filter(item => item.disk_id == move.to_disk_id).sum(item => item.bytes)
          <= shop.disks[move.to_disk_id].capacity
      }
      :wipe(wipe) | :finish_wipe(wipe) => {
        lost = items.filter(item => item.disk_id == wipe.disk_id)
        items.retain(item => item.disk_id != wipe.disk_id)
        expect lost.any(item => item.job == gone) and lost.all(item => item.condition != :expected)
        for item in lost {
          if 1 <= item.job <= 3 and item.condition != :unusable {
            expect count_spares(items, item) >= (keeps.get(item.job - 1) else 1)
          }
        }
      }
    }
  }

  expect Set.of(made.stuck_disk_ids)
    == Set.of(items.filter(item => item.job == gone).map(item => item.disk_id))
}

test "one large empty disk is always enough" (sample: Sample) {
  var disks = copy shop_from(sample).disks
  disks[99] = disk(1000, [])
  expect plan(Shelves(disks, Set.of([gone, also_gone])), gone).stuck_disk_ids.is_empty()
}

test "as many large empty disks as any job keeps are enough, even if it's short" (
  sample: Sample,
  keeps: SampleKeeps,
) {
  empty = List.filled(keeps.max() else 1, disk(1000, []))
  shop = shop_of(shop_from(sample, keeps).disks.values() + empty, keeps)
  expect plan(shop, gone).stuck_disk_ids.is_empty()
}

// The shop asks for a new plan after each thing that it does. `choices` says who acts next.
test "doing whatever is ready finishes a plan that wasn't stuck" (
  sample: Sample,
  drawn: SampleKeeps,
  choices: List<Bool>,
) {
  var shop = shop_from(sample, if each(false, true) { drawn[..] } else { [] })
  if not plan(shop, gone).stuck_disk_ids.is_empty() { return }
  var begun: Int? = none
  for turn in 0..200 {
    made = plan(shop, gone, begun)
    expect made.stuck_disk_ids.is_empty()
    first = made.steps.first() else return
    is_managers_turn = first is :move(_) | :wipe(_) or choices.get(turn) == some(true)
    if is_managers_turn and made.ready.first() is some(order) {
      confirm(edit shop, edit begun, order)
    } else {
      expect first is :check(_) | :finish_wipe(_)
      rehearse(edit shop, first)
    }
  }

  expect false
}

// ## Crowded shops
// Above, a job nearly always has a spare copy. Here most have to move, and disks differ in size.

fn crowded_disks(edit rng: Rng) -> List<Disk> {
  last_job = if rng.chance(0.7) { 40 } else { 13 }  // With few jobs, each has copies of many sizes.
  List.filled_by(rng.between(2, 5), _ => {
    var made = Disk.empty(rng.between(2, 40))
    if rng.chance(0.6) { made.add(held(gone, 1)) }
    for _ in 0..rng.below(7) {
      condition: Condition = if rng.chance(0.8) { :verified } else { Condition.all[rng.below(4)] }
      one = held(rng.between(also_gone, last_job), rng.between(1, 15), condition)
      if one.bytes <= made.room() { made.add(one) }
    }

    made
  })
}

test "an empty disk as large as any other is always enough" (seed: u64) {
  var rng = random.new(seed)
  for _ in 0..100 {
    disks = crowded_disks(edit rng)
    spare = disk(disks.map(each => each.capacity).max() else panic("a shop has disks"), [])
    expect plan(shop_of(disks + [spare]), gone).stuck_disk_ids == []
  }
}

test "an empty disk as large as any in service is enough, however large the retired ones" (
  seed: u64,
) {
  var rng = random.new(seed)
  for _ in 0..100 {
    (disks, dead) = (crowded_disks(edit rng), crowded_disks(edit rng).map(retired))
    spare = disk(disks.map(each => each.capacity).max() else panic("a shop has disks"), [])
    expect plan(shop_of(dead + disks + [spare]), gone).stuck_disk_ids == []
  }
}

test "a disk isn't stuck if its active copies fit another, at the start or once that's wiped" (
  seed: u64,
) {
  var rng = random.new(seed)
  for _ in 0..100 {
    shop = shop_of(crowded_disks(edit rng))
    made = plan(shop, gone)
    for stuck in made.stuck_disk_ids {
      needed = shop.disks[stuck].copies
        .filter(one => one.condition != :unusable and not shop.inactive.has(one.job_id))
        .sum(one => one.bytes)
      arriving = made.steps.sum(step => {
        if step is :move(move) and move.to_disk_id == stuck { move.bytes } else { 0 }
      })

      for disk_id, other in shop.disks {
        if disk_id != stuck { expect other.room() < needed }
        if made.steps.has(:wipe(Wipe { disk_id })) { expect other.capacity < needed + arriving }
      }
    }
  }
}

// Confirms what's ready, and asks again, until the job is gone.
fn expect_to_finish(take shop: Shelves, most_at_once: Size = 1000) {
  var begun: Int? = none
  loop {
    made = plan(shop, gone, begun)
    expect made.stuck_disk_ids == []
    first = made.steps.first() else return
    for order in made.ready.first_items(most_at_once) { confirm(edit shop, edit begun, order) }
    if made.ready.is_empty() { rehearse(edit shop, first) }
  }
}

test "confirming all that's ready never leaves a plan stuck that wasn't" (seed: u64) {
  var rng = random.new(seed)
  for _ in 0..100 {
    disks = crowded_disks(edit rng)
    keeps = List.filled_by(40, _ => KeepCopies(if rng.chance(0.6) { 1 } else { rng.between(2, 3) }))
    for shop in [shop_of(disks), shop_of(disks, keeps)] {
      if plan(shop, gone).stuck_disk_ids.is_empty() { expect_to_finish(shop) }
    }
  }
}

// Each job has a verified copy of its full size on as many disks as it keeps, and may have others.
fn disks_with_none_short(edit rng: Rng, keeps: [KeepCopies]) -> List<Disk> {
  var contents = List.filled(rng.between(5, 7), List<JobCopy>())
  for edit copies in contents {
    if rng.chance(0.7) { copies.push(held(gone, 1)) }
  }

  for at, keep in keeps {
    bytes = rng.between(1, 15)
    rng.shuffle(edit contents)
    for edit copies in contents[..keep] { copies.push(held(at + 1, bytes)) }
    if rng.chance(0.3) {
      other = held(at + 1, rng.between(1, bytes), Condition.all[rng.below(4)])
      contents[rng.below(contents.size)].push(other)
    }
  }

  contents.map(copies => disk(copies.sum(one => one.bytes) + rng.between(1, 8), copies))
}

test "if no job is short, an empty disk as large as any other is enough to finish" (seed: u64) {
  var rng = random.new(seed)
  for _ in 0..10 {
    keeps = List.filled_by(rng.between(1, 8), _ => KeepCopies(rng.between(1, 5)))
    disks = disks_with_none_short(edit rng, keeps)
    spare = disk(disks.map(each => each.capacity).max() else panic("a shop has disks"), [])
    expect_to_finish(shop_of(disks + [spare], keeps), most_at_once: rng.between(1, 8))
  }
}

// ## Tight shops

// The job is on nearly every disk, so copies have to wait on disks that are still to be wiped.
fn tight_shop(edit rng: Rng) -> Shelves {
  sizes = List.filled_by(rng.between(2, 6), _ => ByteCount(rng.between(5, 30)))
  disks = List.filled_by(rng.between(3, 6), _ => {
    var copies = List<JobCopy>()
    if rng.chance(0.9) { copies.push(held(gone, rng.between(1, 17))) }
    for at, bytes in sizes {
      condition: Condition = if rng.chance(0.8) { :verified } else { Condition.all[rng.below(4)] }
      if rng.chance(0.35) { copies.push(held(at + 1, bytes, condition)) }
    }

    disk(copies.sum(one => one.bytes) + rng.between(1, 25), copies)
  })

  shop_of(disks, sizes.map(_ => KeepCopies(rng.between(1, 2))))
}

test "after any number of a plan's steps, the next isn't stuck and doesn't abandon a move" (
  seed: u64,
) {
  var rng = random.new(seed)
  for _ in 0..50 {
    var shop = tight_shop(edit rng)
    first = plan(shop, gone)
    if not first.stuck_disk_ids.is_empty() { continue }
    expect_to_finish(shop)
    var begun: Int? = none
    for step in first.steps {
      rehearse(edit shop, step)
      if step is :move(move) { begun = move.from_disk_id }
      next = plan(shop, gone, begun)
      expect next.stuck_disk_ids == []
      if step is :move(move) {
        wiped = next.steps.filter_map(each => if each is :wipe(wipe) { wipe.disk_id } else { none })
        expect wiped[0] == move.from_disk_id
      }
    }
  }
}

test "a plan is no more stuck for a disk's having been begun, whichever that is" (seed: u64) {
  var rng = random.new(seed)
  for _ in 0..50 {
    shop = tight_shop(edit rng)
    most = plan(shop, gone).stuck_disk_ids.size
    for begun, _ in shop.disks { expect plan(shop, gone, begun).stuck_disk_ids.size <= most }
  }
}

// ## Repairs

fn repaired(disks: [Disk], keep: KeepCopies) -> Text {
  made = repair(shop_of(disks, [keep]), 1)
  "{made.steps.map(words).join(", ")}; {made.ready.size} ready, {made.missing} missing"
}

test "a repair checks before it moves, and only goes to a disk that's due for a wipe if it must" {
  disks = [
    disk(1000, [held(1, 400, :unverified)]),
    disk(1000, [held(1, 400, :expected), held(1, 400)]),
    disk(500, [held(gone, 100, :unusable)]),
    disk(1000, [held(1, 399), held(1, 200, :unusable)]),
    disk(399, []),
  ]
  expect repaired(disks, 1) == "; 0 ready, 0 missing"
  expect repaired(disks, 2) == "check 1 on 1; 0 ready, 0 missing"
  expect repaired(disks, 3) == "check 1 on 1, move 1 from 2 to 4; 1 ready, 0 missing"
  expect repaired(disks, 5)
    == "check 1 on 1, move 1 from 2 to 4, move 1 from 2 to 3; 2 ready, 1 missing"
}

test "a repair's move waits for the check of the only copy that it could be made from" {
  disks = [disk(1000, [held(1, 900, :unverified)]), disk(1000, [held(1, 1)])]
  expect repaired(disks, 2) == "check 1 on 1, move 1 from 1 to 2; 0 ready, 0 missing"
}

test "a repair overfills no disk, wastes no step, and leaves as few missing as it says and as can be" (
  sample: Sample,
  keep: KeepCopies,
) {
  shop = shop_from(sample, [keep])
  made = repair(shop, 1)
  usable = items_in(shop).filter(item => item.job == 1 and item.condition != :unusable)
  bytes = usable.map(item => item.bytes).max() else {
    expect made == Repair { steps: [], ready: [], missing: keep }
    return
  }

  open =
    shop.disks.keys().filter(id => not shop.disks[id].is_sealed and not shop.disks[id].is_retired)
  full = usable.filter(item => item.bytes == bytes and open.has(item.disk_id))
  holders = Set.of(full.map(item => item.disk_id))
  safe_now = Set.of(full.filter(item => item.condition == :verified).map(item => item.disk_id))
  targets = open.filter(id => {
    not holders.has(id)
      and shop.disks[id].copies.sum(one => one.bytes) + bytes <= shop.disks[id].capacity
  })

  due = Set.of(
    items_in(shop)
      .filter(item => item.job == gone or item.job == also_gone)
      .map(item => item.disk_id)
  )
  var safe = copy safe_now, moves = List<Order>()
  for step in made.steps {
    expect safe.size < keep
    match step {
      :check(check) =>
        expect check.job_id == 1 and holders.has(check.disk_id) and safe.add(check.disk_id)
      :move(move) => {
        expect move.job_id == 1 and move.bytes == bytes and safe.has(move.from_disk_id)
        expect safe.has_all(holders) and targets.has(move.to_disk_id) and safe.add(move.to_disk_id)
        if due.has(move.to_disk_id) { expect targets.all(id => due.has(id) or safe.has(id)) }
        moves.push(:move(move))
      }
      :wipe(_) | :finish_wipe(_) => expect false
    }
  }

  expect made.missing == max(keep - safe.size, 0)
  expect made.missing == max(keep - holders.size - targets.size, 0)
  expect made.ready == if safe_now.is_empty() { [] } else { moves }
}
