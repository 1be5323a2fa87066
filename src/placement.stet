// Chooses the copies that a job will rely on as spares, and the disks that take its new ones. Plans
// and repairs both choose this way.
import ./shelves { JobCopy, KeepCopies, Move, Shelves }

// ## Copies that a job has

pub data Place { disk_id: Int, held: JobCopy }

// Each active job's usable copies, apart from those on sealed disks, with the oldest disk first.
pub fn places_by_job(shop: Shelves) -> Map<Int, List<Place>> {
  var places = Map<Int, List<Place>>()
  for disk_id, disk in shop.disks {
    if disk.is_sealed { continue }
    for held in disk.copies {
      if held.condition == :unusable or shop.inactive.has(held.job_id) { continue }
      places.get_or_insert(held.job_id, []).push(Place { disk_id, held })
    }
  }

  places
}

// Of the copies that are large enough and on an allowed disk, a verified one is best, then the
// largest, and then the first.
pub fn best_copy(copies: [Place], at_least: Int, is_allowed: fn(Int) -> Bool) -> Place? {
  var best: Place? = none
  for place in copies {
    if place.held.bytes < at_least or not is_allowed(place.disk_id) { continue }
    if best is some(rival) and place.rank() <= rival.rank() { continue }
    best = place
  }

  best
}

fn Place.rank(self) -> (Bool, Int) { (@held.condition == :verified, @held.bytes) }

// Returns up to `wanted` copies, best first, each on its own disk. One that has to be checked will
// do, since a check takes no room and so is better than a move.
pub fn choose_spares(
  copies: [Place],
  at_least: Int,
  wanted: KeepCopies,
  apart_from_disk_id: Int? = none,
) -> List<Place> {
  var spares = List<Place>()
  while spares.size < wanted {
    spare = best_copy(copies, at_least, id => {
      some(id) != apart_from_disk_id and not spares.any(chosen => chosen.disk_id == id)
    }) else break

    spares.push(spare)
  }

  spares
}

// ## Room for more

// A copy that's wanted on more disks than have it.
pub data Need { source: Place, wanted: KeepCopies, spares: List<Place> }

pub fn Need.move_count(self) -> Int { @wanted - @spares.size }

// A disk is due for a wipe if it holds any job that's being erased.
pub data Space { disk_id: Int, room: Int, is_due: Bool }

pub fn spaces_in(shop: Shelves) -> List<Space> {
  shop.disks.filter_map((disk_id, disk) => {
    if disk.is_sealed or disk.is_retired { return none }
    Space {
      disk_id,
      room: disk.room(),
      is_due: disk.copies.any(held => shop.inactive.has(held.job_id)),
    }
  })
}

// Makes as many of the moves as there's room for. Each goes where it leaves the least room, and
// only to a disk that's due for a wipe if no other will do.
pub fn place_copies(edit spaces: [Space], need: Need) -> List<Move> {
  JobCopy { job_id, bytes, .. } = need.source.held
  var moves = List<Move>(), taken = need.spares.map(spare => spare.disk_id)
  while moves.size < need.move_count() {
    at = spaces.find_min_by(space => (not space.suits(bytes, taken), space.is_due, space.room))
      else break
    edit space = spaces[at]
    if not space.suits(bytes, taken) { break }
    space.room -= bytes
    taken.push(space.disk_id)
    moves.push(Move { job_id, from_disk_id: need.source.disk_id, to_disk_id: space.disk_id, bytes })
  }

  moves
}

fn Space.suits(self, bytes: Int, taken: [Int]) -> Bool {
  @room >= bytes and not taken.has(@disk_id)
}
