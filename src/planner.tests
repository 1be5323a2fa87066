import ./shelves { ByteCount, Condition, Disk }

const gone = 0       // The job that's planned for.
const also_gone = 9  // Another that's being erased.

fn held(job_id: Int, bytes: ByteCount, condition: Condition = :verified) -> JobCopy {
  JobCopy { job_id, bytes, condition }
}

fn disk(capacity: ByteCount, copies: [JobCopy]) -> Disk {
  var made = Disk.empty(capacity)
  for each in copies { made.add(each) }
  made
}

// Disks are numbered from 1.
fn shop_of(disks: [Disk]) -> Shelves {
  var numbered = Map<Int, Disk>()
  for at, each in disks { numbered[at + 1] = each }
  Shelves(numbered, Set.of([gone, also_gone]))
}

fn words(step: Step) -> Text {
  match step {
    :check(check) => "check {check.job_id} on {check.disk_id}"
    :move(move) => "move {move.job_id} from {move.from_disk_id} to {move.to_disk_id}"
    :wipe(wipe) => "wipe {wipe.disk_id}"
    :finish_wipe(wipe) => "finish {wipe.disk_id}"
  }
}

fn planned(disks: [Disk]) -> Text { plan(shop_of(disks), gone).steps.map(words).join(", ") }

test "only the jobs that have no other copy are moved" {
  shared_disk = disk(100, [
    held(gone, 10),
    held(1, 10),
    held(2, 10),
    held(3, 10),
    held(4, 10, :unusable),
    held(also_gone, 10),
  ])
  expect planned([shared_disk, disk(100, [held(2, 10), held(3, 10, :unverified)])])
    == "check 3 on 2, move 1 from 1 to 2, wipe 1"
}

test "an unverified copy is checked before it's moved, and doesn't hold up other moves" {
  disks = [disk(100, [held(gone, 10), held(1, 20, :unverified), held(2, 10)]), disk(100, [])]
  expect planned(disks) == "check 1 on 1, move 1 from 1 to 2, move 2 from 1 to 2, wipe 1"
  expect plan(shop_of(disks), gone).ready is [:move(Move { job_id: 2, .. })]
}

test "large copies are placed first, each in the tightest room" {
  full = disk(110, [held(gone, 10), held(1, 30), held(2, 30), held(3, 40)])
  expect planned([full, disk(60, []), disk(40, [])])
    == "move 3 from 1 to 3, move 1 from 1 to 2, move 2 from 1 to 2, wipe 1"
}

test "a wiped disk takes the next one's copies" {
  large = disk(100, [held(gone, 10), held(1, 90)])
  small = disk(100, [held(gone, 80), held(2, 20)])
  expect planned([large, small, disk(20, [])])
    == "move 2 from 2 to 3, wipe 2, move 1 from 1 to 2, wipe 1"
}

test "a disk that's due for a wipe only takes a copy if no other can" {
  (first, second) =
    (disk(50, [held(gone, 10), held(1, 10)]), disk(50, [held(gone, 10), held(2, 20)]))
  expect planned([first, second, disk(900, [])]).starts_with("move 1 from 1 to 3")
  expect planned([first, second])
    == "move 1 from 1 to 2, wipe 1, move 2 from 2 to 1, move 1 from 2 to 1, wipe 2"
}

test "a job whose only copies are on two of the disks is moved once" {
  twin = disk(100, [held(gone, 10), held(1, 10)])
  expect planned([twin, twin]) == "wipe 1, move 1 from 2 to 1, wipe 2"
  expect plan(shop_of([twin, twin]), gone).ready == [Order.wipe(Wipe { disk_id: 1 })]
}

test "work that's under way is finished first" {
  var sealed = disk(100, [held(gone, 10)])
  sealed.seal()
  receiving = disk(100, [held(gone, 10), held(1, 10, :expected)])
  expect planned([receiving, sealed, disk(10, [held(1, 10)])]) == "finish 2, check 1 on 1, wipe 1"
}

test "without room, a plan does what it can and names the rest" {
  disks = [disk(100, [held(gone, 10), held(1, 90)]), disk(89, [held(gone, 10, :unusable)])]
  expect planned(disks) == "wipe 2"
  expect plan(shop_of(disks), gone).stuck_disk_ids == [1]
}

expect planned([]) == ""
