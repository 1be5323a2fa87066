// Works out the steps that take one job off every disk. It clears and wipes one disk at a time, so
// that a wiped disk can take the next one's copies, unless it's retired. It also plans the repair
// of a job that's short.
//
// The choices here are heuristics. Each step is tried on a copy of the shelves, under the rules
// that its confirmation will meet, so a mistake here is a panic and never an unsafe plan.
import json { Json }
import ./placement {
  Need, Place, Space, best_copy, choose_spares, place_copies, places_by_job, spaces_in,
}
import ./shelves { Move, Order, Shelves, Wipe }

// A technician reports on the job's copies on the disk that are expected or unverified.
pub data Check { job_id: Int, disk_id: Int }

// The check that a copy needs before it can be relied on.
fn check_of(place: Place) -> Check? {
  if place.held.condition == :verified { return none }
  Check { job_id: place.held.job_id, disk_id: place.disk_id }
}

// A `finish_wipe` has been approved already.
pub type Step = check(Check) | move(Move) | wipe(Wipe) | finish_wipe(Wipe)
pub Step is Json { tag = :member("action") }

pub data Plan is Json {
  steps: List<Step>,
  ready: List<Order>,         // The steps that a manager can confirm now.
  stuck_disk_ids: List<Int>,  // These still hold the job afterward, for want of room elsewhere.
}

// `begun` is the disk of the job's that a copy was last moved off.
pub fn plan(shop: Shelves, job: Int, begun: Int? = none) -> Plan {
  require shop.inactive.has(job)

  Schedule { steps, stuck_disk_ids } = schedule(shop, job, begun)
  var confirmed = copy shop
  (in_turn, early) = confirm_ready(edit confirmed, steps)

  // A move that's confirmed early changes how the next plan packs those that it passed.
  may_go_early = early.last() is some(:move(move))
    and stuck_disk_ids.size >= schedule(confirmed, job, move.from_disk_id).stuck_disk_ids.size
  Plan { steps, ready: if may_go_early { in_turn + early } else { in_turn }, stuck_disk_ids }
}

data Schedule { steps: List<Step>, stuck_disk_ids: List<Int> }

// A disk's moves can make another look easier to clear, which would waste them and may lead
// nowhere. Going on with the same disk finds the rest of the plan that they came from.
fn schedule(shop: Shelves, job: Int, begun: Int?) -> Schedule {
  resumed = resume(shop, job, begun) else return schedule_afresh(shop, job)
  if resumed.stuck_disk_ids.is_empty() { return resumed }
  afresh = schedule_afresh(shop, job)
  if afresh.stuck_disk_ids.size < resumed.stuck_disk_ids.size { afresh } else { resumed }
}

// Finishes the job's approved wipes, and then clears the disk that was begun, if it can.
fn resume(shop: Shelves, job: Int, begun: Int?) -> Schedule? {
  holding = disks_holding(shop, job)
  disk_id = try holding.first_where(id => some(id) == begun and not shop.disks[id].is_sealed)
  finishes =
    holding.filter(id => shop.disks[id].is_sealed).map(id => Step.finish_wipe(Wipe { disk_id: id }))
  var after = copy shop
  rehearse_all(edit after, finishes)
  stage = try clear_first([clearing_of(after, places_by_job(after), disk_id)], spaces_in(after))
  rehearse_all(edit after, stage)
  rest = schedule_afresh(after, job)
  Schedule { steps: finishes + stage + rest.steps, stuck_disk_ids: rest.stuck_disk_ids }
}

// Which disk is cleared first. Starting with the least to move saves work, but can use up room that
// a larger disk needs. Once the largest is wiped, each of the rest fits on the one before it.
type Priority = least_to_move | largest_disk

// Copies that can't share a disk are harder to pack, so an easier order may stop working when only
// some of its moves have been confirmed. Where there are such copies, the largest disk goes first.
fn schedule_afresh(shop: Shelves, job: Int) -> Schedule {
  keeps_several = disks_holding(shop, job).any(id => {
    shop.disks[id].copies.any(held => shop.copies_to_keep(held.job_id) > 1)
  })

  order: [Priority; 2] = if keeps_several {
    [:largest_disk, :least_to_move]
  } else {
    [:least_to_move, :largest_disk]
  }

  first = schedule_by(shop, job, order[0])
  if first.stuck_disk_ids.is_empty() { first } else { schedule_by(shop, job, order[1]) }
}

fn schedule_by(take shop: Shelves, job: Int, priority: Priority) -> Schedule {
  var steps = List<Step>()
  while next_stage(shop, job, priority) is some(stage) {
    rehearse_all(edit shop, stage)
    steps.extend(stage)
  }

  Schedule { steps, stuck_disk_ids: disks_holding(shop, job) }
}

fn disks_holding(shop: Shelves, job: Int) -> List<Int> {
  shop.disks.keys().filter(id => shop.disks[id].copies.any(held => held.job_id == job))
}

fn rehearse_all(edit shop: Shelves, steps: [Step]) {
  for step in steps {
    rehearse(edit shop, step) catch _ { panic("the planner only proposes safe steps") }
  }
}

// Takes a step, supposing that the technician's part goes well.
fn rehearse(edit shop: Shelves, step: Step) {
  match step {
    :check(check) => shop.assume_verified(check.disk_id, check.job_id)
    :move(move) => {
      shop.confirm(:move(move))

      // The target may have smaller copies of the job, and nobody has checked those.
      shop.assume_verified(move.to_disk_id, move.job_id, at_least: move.bytes)
    }
    :wipe(wipe) => {
      shop.confirm(:wipe(wipe))
      shop.assume_wiped(wipe.disk_id)
    }
    :finish_wipe(wipe) => shop.assume_wiped(wipe.disk_id)
  }
}

// Confirms what it can now. Returns the orders up to the first that has to wait, and those after
// it. Whatever follows a wipe may rely on it, so nothing is ready beyond a wipe that has to wait.
fn confirm_ready(edit shop: Shelves, steps: [Step]) -> (List<Order>, List<Order>) {
  var in_turn = List<Order>(), early = List<Order>(), has_skipped = false
  for step in steps {
    order: Order = match step {
      :move(move) => :move(move)
      :wipe(wipe) => :wipe(wipe)
      :check(_) | :finish_wipe(_) => continue
    }

    shop.confirm(order) catch _ {
      if order is :wipe(_) { break }
      has_skipped = true
      continue
    }

    if has_skipped { early.push(order) } else { in_turn.push(order) }
  }

  (in_turn, early)
}

// ## Clearing one disk

// The steps up to the next wipe. It's none once the job is gone, or if no disk of its can be
// cleared.
fn next_stage(shop: Shelves, job: Int, priority: Priority) -> List<Step>? {
  holding = disks_holding(shop, job)
  if holding.first_where(id => shop.disks[id].is_sealed) is some(disk_id) {
    return [:finish_wipe(Wipe { disk_id })]
  }

  places = places_by_job(shop)
  clearings = holding
    .map(id => clearing_of(shop, places, id))
    .sorted_by(
      clearing => clearing.to_move.sum(need => i128(need.source.held.bytes) * need.move_count())
    )

  anywhere = spaces_in(shop)
  match priority {
    // A copy that's moved to a disk which is due for a wipe has to move again, so that comes last.
    :least_to_move => clear_first(clearings, anywhere.filter(space => not space.is_due))
      else clear_first(clearings, anywhere)
    :largest_disk =>
      clear_first(clearings.sorted_by(clearing => -shop.disks[clearing.disk_id].capacity), anywhere)
  }
}

// The steps for the first of the disks that there's room to clear.
fn clear_first(clearings: [Clearing], spaces: [Space]) -> List<Step>? {
  for clearing in clearings {
    moves = pack(clearing, spaces) else continue
    return clearing.checks.map(check => Step.check(check))
      + moves.map(move => Step.move(move))
      + [Step.wipe(Wipe { disk_id: clearing.disk_id })]
  }

  none
}

// What has to be done before a disk can be wiped.
data Clearing { disk_id: Int, checks: List<Check>, to_move: List<Need> }

fn clearing_of(shop: Shelves, places: Map<Int, List<Place>>, disk_id: Int) -> Clearing {
  var checks = Set<Check>(), to_move = List<Need>()
  var largest = Map<Int, Int>()  // By job. A spare for its largest copy here will do for the rest.
  for held in shop.disks[disk_id].copies {
    if held.condition == :expected { checks.add(Check { job_id: held.job_id, disk_id }) }
    if held.condition != :unusable {
      largest[held.job_id] = max(largest.get(held.job_id) else 0, held.bytes)
    }
  }

  for job_id, bytes in largest {
    copies = places.get(job_id) else continue
    wanted = shop.copies_to_keep(job_id)
    spares = choose_spares(copies, bytes, wanted, apart_from_disk_id: disk_id)
    for spare in spares {
      if check_of(spare) is some(check) { checks.add(check) }
    }

    if spares.size == wanted { continue }
    source = best_copy(copies, bytes, id => id == disk_id) else panic("its copy here is listed")
    if check_of(source) is some(check) { checks.add(check) }
    to_move.push(Need { source, wanted, spares })
  }

  Clearing { disk_id, checks: checks.keys(), to_move }
}

// Jobs that keep the most copies go first, since they have the least choice of disks. Among those
// that keep as many, it takes the largest copy first.
fn pack(clearing: Clearing, offered: [Space]) -> List<Move>? {
  var spaces = offered.filter(space => space.disk_id != clearing.disk_id)
  var moves = List<Move>()
  for need in clearing.to_move.sorted_by(need => (-need.wanted, -need.source.held.bytes)) {
    placed = place_copies(edit spaces, need)
    if placed.size < need.move_count() { return none }
    moves.extend(placed)
  }

  moves
}

// ## Repairing a job

pub data Repair is Json {
  steps: List<Step>,   // Checks, and then moves.
  ready: List<Order>,  // The moves that a manager can confirm now.
  missing: Int,        // How many safe copies the job still lacks if every step goes well.
}

pub fn repair(shop: Shelves, job: Int) -> Repair {
  require not shop.inactive.has(job)

  steps = repair_steps(shop, job)
  var repaired = copy shop, confirmed = copy shop
  rehearse_all(edit repaired, steps)
  (in_turn, early) = confirm_ready(edit confirmed, steps)
  missing = max(shop.copies_to_keep(job) - repaired.safe_copies(job), 0)
  Repair { steps, ready: in_turn + early, missing }
}

fn repair_steps(shop: Shelves, job: Int) -> List<Step> {
  bytes = shop.full_size(job) else return []
  places = places_by_job(shop)
  wanted = shop.copies_to_keep(job)
  spares = choose_spares(places.get(job) else return [], bytes, wanted)
  source = spares.first() else return []
  var spaces = spaces_in(shop)
  moves = place_copies(edit spaces, Need { source, wanted, spares })
  spares.filter_map(check_of).map(check => Step.check(check)) + moves.map(move => Step.move(move))
}
