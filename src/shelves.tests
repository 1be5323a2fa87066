fn copy_of(job_id: Int, condition: Condition = :verified) -> JobCopy {
  JobCopy { job_id, bytes: 10, condition }
}

// Disks are numbered from 1, and each has room for three copies. Job 0 is being erased.
fn shelves_of(contents: [List<JobCopy>], keep_copies: [(Int, KeepCopies)] = []) -> Shelves {
  var disks = Map<Int, Disk>()
  for at, copies in contents {
    var disk = Disk.empty(30)
    for held in copies { disk.add(held) }
    disks[at + 1] = disk
  }

  Shelves(disks, Set.of([0]), Map.of_pairs(keep_copies))
}

test "an active job's copy may only be wiped if it has a verified one on another disk" {
  (here, there) = (each(Condition.verified, Condition.unverified), each(Condition.all))
  var shelves = shelves_of([[copy_of(0), copy_of(1, here)], [copy_of(1, there)]])
  if there == :verified {
    shelves.approve_wipe(1)
  } else {
    expect shelves.approve_wipe(1) fails :last_copy(1)
  }
}

test "a second copy on the same disk doesn't count" {
  var shelves = shelves_of([[copy_of(1), copy_of(1)]])
  expect shelves.approve_wipe(1) fails :last_copy(1)
}

test "two wipes can't each rely on the other's copy" {
  var shelves = shelves_of([[copy_of(1)], [copy_of(1)]])
  shelves.approve_wipe(1)
  expect shelves.approve_wipe(2) fails :last_copy(1)
  expect shelves.approve_wipe(1) fails :wipe_approved
}

test "neither an unusable copy nor one that's being erased holds up a wipe" {
  var shelves = shelves_of([[copy_of(0), copy_of(1, :unusable)]])
  shelves.approve_wipe(1)
  expect shelves.approve_wipe(2) fails :no_such_disk
}

test "a wipe needs spares on as many disks as the job keeps, and each disk counts once" {
  (keep, others) = (each(1..=5), each(1..=6))
  twice = [copy_of(1), copy_of(1)]
  var shelves = shelves_of(List.filled(1 + others, twice[..]), [(1, keep)])
  if others >= keep {
    shelves.approve_wipe(1)
  } else {
    expect shelves.approve_wipe(1) fails :too_few_copies(1)
  }
}

test "a wipe can't take a spare that an approved one needs" {
  var shelves = shelves_of([[copy_of(1)], [copy_of(1)], [copy_of(1)]], [(1, 2)])
  shelves.approve_wipe(1)
  expect shelves.approve_wipe(2) fails :too_few_copies(1)
}

test "a job that has no spare is named, and not one that has too few" {
  (first, second) = each((1, 2), (2, 1))
  var shelves = shelves_of([[copy_of(first), copy_of(second)], [copy_of(1)]], [(1, 2), (2, 2)])
  expect shelves.approve_wipe(1) fails :last_copy(2)
}

const first_to_second = Move { job_id: 1, from_disk_id: 1, to_disk_id: 2, bytes: 10 }

test "a move is only made from a verified copy" {
  source = each(Condition.all)
  var shelves = shelves_of([[copy_of(1, source)], []])
  if source == :verified {
    shelves.start_move(first_to_second)
    expect shelves.disks[2].copies == [copy_of(1, :expected)]
  } else {
    expect shelves.start_move(first_to_second) fails :no_source
  }
}

test "a move isn't made from a disk that may be wiped at any time" {
  var shelves = shelves_of([[copy_of(1)], [], [copy_of(1)]])
  shelves.approve_wipe(1)
  expect shelves.start_move(first_to_second) fails :wipe_approved
}

test "a move that failed can be tried again on the same disk, into its last room" {
  var shelves = shelves_of([[copy_of(1)], [copy_of(1, :unusable), copy_of(2)]])
  shelves.start_move(first_to_second)
  expect shelves.disks[2].room() == 0
}

test "a retired disk takes no move, even once it has been wiped" {
  var disks = copy shelves_of([[copy_of(1)]]).disks
  disks[2] = Disk.empty(30, is_retired: true)
  var shelves = Shelves(disks, Set())
  expect shelves.start_move(first_to_second) fails :disk_retired

  shelves.approve_wipe(2)
  shelves.assume_wiped(2)
  expect shelves.start_move(first_to_second) fails :disk_retired
}

test "a retired disk takes no new copy, and only holds unusable ones" {
  held = copy_of(1, each(Condition.all))
  var disk = Disk.empty(30, is_retired: true)
  expect disk.add(held) fails :disk_retired
  if held.condition == :unusable {
    disk.add_existing(held)
  } else {
    expect disk.add_existing(held) fails :disk_retired
  }
}

test "a found copy is refused if the disk's total could no longer be counted" {
  vast = JobCopy { job_id: 1, bytes: 1_000_000_000_000_000, condition: :unverified }
  var disk = Disk.empty(vast.bytes)
  for _ in 0..9223 { disk.add_existing(vast) }
  expect disk.add_existing(vast) fails :no_room
}
