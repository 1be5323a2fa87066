import random { Rng }
import ./shelves { ByteCount, Condition, Disk }

const gone = 0       // The job that's planned for.
const also_gone = 9  // Another that's being erased.

fn held(job_id: Int, bytes: ByteCount, condition: Condition = :verified) -> JobCopy {
  JobCopy { job_id, bytes, condition }
}

fn disk(capacity: ByteCount, copies: [JobCopy]) -> Disk {
  var made = Disk.empty(capacity)
  for each in copies { made.add_existing(each) }
  made
}

// Disks are numbered from 1.
fn shop_of(disks: [Disk]) -> Shelves {
  var numbered = Map<Int, Disk>()
  for at, each in disks { numbered[at + 1] = each }
  Shelves(numbered, Set.of([gone, also_gone]))
}

fn words(step: Step) -> Text {
  match step {
    :check(check) => "check {check.job_id} on {check.disk_id}"
    :move(move) => "move {move.job_id} from {move.from_disk_id} to {move.to_disk_id}"
    :wipe(wipe) => "wipe {wipe.disk_id}"
    :finish_wipe(wipe) => "finish {wipe.disk_id}"
  }
}

fn planned(disks: [Disk]) -> Text { plan(shop_of(disks), gone).steps.map(words).join(", ") }

test "only the jobs that have no other copy are moved" {
  shared_disk = disk(100, [
    held(gone, 10),
    held(1, 10),
    held(2, 10),
    held(3, 10),
    held(4, 10, :unusable),
    held(also_gone, 10),
  ])
  expect planned([shared_disk, disk(100, [held(2, 10), held(3, 10, :unverified)])])
    == "check 3 on 2, move 1 from 1 to 2, wipe 1"
}

test "an unverified copy is checked before it's moved, and doesn't hold up other moves" {
  disks = [disk(100, [held(gone, 10), held(1, 20, :unverified), held(2, 10)]), disk(100, [])]
  expect planned(disks) == "check 1 on 1, move 1 from 1 to 2, move 2 from 1 to 2, wipe 1"
  expect plan(shop_of(disks), gone).ready is [:move(Move { job_id: 2, .. })]
}

test "large copies are placed first, each in the tightest room" {
  full = disk(110, [held(gone, 10), held(1, 30), held(2, 30), held(3, 40)])
  expect planned([full, disk(60, []), disk(40, [])])
    == "move 3 from 1 to 3, move 1 from 1 to 2, move 2 from 1 to 2, wipe 1"
}

test "a wiped disk takes the next one's copies" {
  large = disk(100, [held(gone, 10), held(1, 90)])
  small = disk(100, [held(gone, 80), held(2, 20)])
  expect planned([large, small, disk(20, [])])
    == "move 2 from 2 to 3, wipe 2, move 1 from 1 to 2, wipe 1"
}

test "a small disk's copies don't take the only room that a large one's fit in" {
  small = disk(500, [held(gone, 10), held(1, 400)])
  large = disk(4000, [held(gone, 10), held(2, 3700)])
  expect planned([small, large, disk(4000, [])])
    == "move 2 from 2 to 3, wipe 2, move 1 from 1 to 2, wipe 1"
}

test "a disk that's due for a wipe only takes a copy if no other can" {
  (first, second) =
    (disk(50, [held(gone, 10), held(1, 10)]), disk(50, [held(gone, 10), held(2, 20)]))
  expect planned([first, second, disk(900, [])]).starts_with("move 1 from 1 to 3")
  expect planned([first, second])
    == "move 1 from 1 to 2, wipe 1, move 2 from 2 to 1, move 1 from 2 to 1, wipe 2"
}

test "a job whose only copies are on two of the disks is moved once" {
  twin = disk(100, [held(gone, 10), held(1, 10)])
  expect planned([twin, twin]) == "wipe 1, move 1 from 2 to 1, wipe 2"
  expect plan(shop_of([twin, twin]), gone).ready == [Order.wipe(Wipe { disk_id: 1 })]
}

test "a move isn't ready ahead of its turn if the next plan would then be stuck" {
  var shop = shop_of([
    disk(12, [held(gone, 1)]),
    disk(20, [held(gone, 1), held(1, 8), held(2, 4), held(3, 3)]),
    disk(14, []),
    disk(29, [held(gone, 4), held(4, 9), held(5, 14)]),
  ])
  first = plan(shop, gone)
  expect first.stuck_disk_ids == [] and not first.ready.is_empty()
  for order in first.ready { shop.confirm(order) }
  expect plan(shop, gone).stuck_disk_ids == []
}

test "work that's under way is finished first" {
  var sealed = disk(100, [held(gone, 10)])
  sealed.seal()
  receiving = disk(100, [held(gone, 10), held(1, 10, :expected)])
  expect planned([receiving, sealed, disk(10, [held(1, 10)])]) == "finish 2, check 1 on 1, wipe 1"
}

test "without room, a plan does what it can and names the rest" {
  disks = [disk(100, [held(gone, 10), held(1, 90)]), disk(89, [held(gone, 10, :unusable)])]
  expect planned(disks) == "wipe 2"
  expect plan(shop_of(disks), gone).stuck_disk_ids == [1]
}

test "a job's largest copy on the disk is the one that's moved, even if it has to be checked" {
  mixed = disk(100, [held(gone, 10), held(1, 20), held(1, 30, :unverified), held(1, 40, :unusable)])
  disks = [mixed, disk(100, [held(1, 29)])]
  expect planned(disks) == "check 1 on 1, move 1 from 1 to 2, wipe 1"
  expect plan(shop_of(disks), gone).steps[1] is :move(Move { bytes: 30, .. })
  expect planned(disks + [disk(30, [held(1, 30, :unverified)])]) == "check 1 on 3, wipe 1"
}

test "a move doesn't stand in for the report on a smaller one to the same disk" {
  first = disk(100, [held(gone, 80), held(1, 20)])
  second = disk(100, [held(gone, 10), held(1, 5, :expected), held(2, 30)])
  expect planned([first, second]).starts_with("move 1 from 1 to 2, wipe 1, check 1 on 2")
}

test "nothing is moved to a disk that's over its capacity, until it has been wiped" {
  first = disk(100, [held(gone, 10), held(1, 1)])
  expect planned([first, disk(100, [held(2, 60), held(3, 60)])]) == ""
  expect planned([first, disk(100, [held(gone, 60), held(gone, 60)])])
    == "wipe 2, move 1 from 1 to 2, wipe 1"
}

test "a disk that's over its capacity may need two of its size to clear it" {
  (over, empty) = (disk(100, [held(gone, 10), held(1, 70), held(2, 60)]), disk(100, []))
  expect plan(shop_of([over, empty]), gone).stuck_disk_ids == [1]
  expect planned([over, empty, empty]) == "move 1 from 1 to 2, move 2 from 1 to 3, wipe 1"
}

expect planned([]) == ""

// ## Generated shops
// There are few jobs and small disks, so that jobs share disks and room runs short.

type SomeJob = Int where 0 <= it <= 4
type Small = Int where 1 <= it <= 6

data SampleCopy { job: SomeJob, bytes: Small, condition: Condition }

type SampleCopies = List<SampleCopy> where it.size <= 5

// Found copies can leave a disk less than no room.
data SampleDisk { copies: SampleCopies, room: Int where -4 <= it <= 8, wants_wipe: Bool }

type Sample = List<SampleDisk> where it.size <= 6

// Job 4 stands for the other one that's being erased.
fn shop_from(sample: [SampleDisk]) -> Shelves {
  var shop = shop_of(sample.map(each => {
    copies = each.copies.map(
      one => held(if one.job == 4 { also_gone } else { one.job }, one.bytes, one.condition)
    )
    least = copies.map(one => one.bytes).max() else 1
    disk(max(copies.sum(one => one.bytes) + each.room, least), copies)
  }))

  for at, each in sample {
    if each.wants_wipe {
      shop.confirm(:wipe(Wipe { disk_id: at + 1 })) catch _ {}
    }
  }

  shop
}

// The model is a list of what's where. It uses none of the rules in shelves.stet.
data Item { disk_id: Int, job: Int, bytes: Int, condition: Condition }

fn has_spare(items: [Item], lost: Item) -> Bool {
  items.any(
    item => item.job == lost.job and item.bytes >= lost.bytes and item.condition == :verified
  )
}

test "a plan loses no job, overfills no disk and leaves the job only where it says" (
  sample: Sample,
) {
  shop = shop_from(sample)
  var items = List<Item>()
  for disk_id, each in shop.disks {
    for one in each.copies {
      items.push(Item { disk_id, job: one.job_id, bytes: one.bytes, condition: one.condition })
    }
  }

  made = plan(shop, gone)
  for step in made.steps {
    match step {
      :check(check) => for edit item in items {
        is_meant = item.disk_id == check.disk_id and item.job == check.job_id
        if is_meant and item.condition != :unusable { item.condition = :verified }
      }
      :move(move) => {
        source = Item {
          disk_id: move.from_disk_id,
          job: move.job_id,
          bytes: move.bytes,
          condition: :verified,
        }

        expect items.has(source) and 1 <= move.job_id <= 3
        items.push(Item { ..source, disk_id: move.to_disk_id })
        expect items.filter(item => item.disk_id == move.to_disk_id).sum(item => item.bytes)
          <= shop.disks[move.to_disk_id].capacity
      }
      :wipe(wipe) | :finish_wipe(wipe) => {
        lost = items.filter(item => item.disk_id == wipe.disk_id)
        items.retain(item => item.disk_id != wipe.disk_id)
        expect lost.any(item => item.job == gone) and lost.all(item => item.condition != :expected)
        for item in lost {
          if 1 <= item.job <= 3 and item.condition != :unusable { expect has_spare(items, item) }
        }
      }
    }
  }

  expect Set.of(made.stuck_disk_ids)
    == Set.of(items.filter(item => item.job == gone).map(item => item.disk_id))
}

test "one large empty disk is always enough" (sample: Sample) {
  var disks = copy shop_from(sample).disks
  disks[99] = disk(1000, [])
  expect plan(Shelves(disks, Set.of([gone, also_gone])), gone).stuck_disk_ids.is_empty()
}

// The shop asks for a new plan after each thing that it does. `choices` says who acts next.
test "doing whatever is ready finishes a plan that wasn't stuck" (
  sample: Sample,
  choices: List<Bool>,
) {
  var shop = shop_from(sample)
  if not plan(shop, gone).stuck_disk_ids.is_empty() { return }
  for turn in 0..200 {
    made = plan(shop, gone)
    expect made.stuck_disk_ids.is_empty()
    first = made.steps.first() else return
    is_managers_turn = first is :move(_) | :wipe(_) or choices.get(turn) == some(true)
    if is_managers_turn and made.ready.first() is some(order) {
      shop.confirm(order)
    } else {
      expect first is :check(_) | :finish_wipe(_)
      rehearse(edit shop, first)
    }
  }

  expect false
}

// ## Crowded shops
// Above, a job nearly always has a spare copy. Here most have to move, and disks differ in size.

fn crowded_disks(edit rng: Rng) -> List<Disk> {
  last_job = if rng.chance(0.7) { 40 } else { 13 }  // With few jobs, each has copies of many sizes.
  List.filled_by(rng.between(2, 5), _ => {
    var made = Disk.empty(rng.between(2, 40))
    if rng.chance(0.6) { made.add(held(gone, 1)) }
    for _ in 0..rng.below(7) {
      condition: Condition = if rng.chance(0.8) { :verified } else { Condition.all[rng.below(4)] }
      one = held(rng.between(also_gone, last_job), rng.between(1, 15), condition)
      if one.bytes <= made.room() { made.add(one) }
    }

    made
  })
}

test "an empty disk as large as any other is always enough" (seed: u64) {
  var rng = random.new(seed)
  for _ in 0..100 {
    disks = crowded_disks(edit rng)
    spare = disk(disks.map(each => each.capacity).max() else panic("a shop has disks"), [])
    expect plan(shop_of(disks + [spare]), gone).stuck_disk_ids == []
  }
}

test "a disk isn't stuck if its active copies fit another, at the start or once that's wiped" (
  seed: u64,
) {
  var rng = random.new(seed)
  for _ in 0..100 {
    shop = shop_of(crowded_disks(edit rng))
    made = plan(shop, gone)
    for stuck in made.stuck_disk_ids {
      needed = shop.disks[stuck].copies
        .filter(one => one.condition != :unusable and not shop.inactive.has(one.job_id))
        .sum(one => one.bytes)
      arriving = made.steps.sum(step => {
        if step is :move(move) and move.to_disk_id == stuck { move.bytes } else { 0 }
      })

      for disk_id, other in shop.disks {
        if disk_id != stuck { expect other.room() < needed }
        if made.steps.has(:wipe(Wipe { disk_id })) { expect other.capacity < needed + arriving }
      }
    }
  }
}

test "confirming all that's ready never leaves a plan stuck that wasn't" (seed: u64) {
  var rng = random.new(seed)
  for _ in 0..100 {
    var shop = shop_of(crowded_disks(edit rng)), made = plan(shop, gone)
    if not made.stuck_disk_ids.is_empty() { continue }
    while made.steps.first() is some(first) {
      for order in made.ready { shop.confirm(order) }
      if made.ready.is_empty() { rehearse(edit shop, first) }
      made = plan(shop, gone)
      expect made.stuck_disk_ids == []
    }
  }
}
