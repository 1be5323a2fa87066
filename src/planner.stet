// Works out the steps that take one job off every disk. It clears and wipes one disk at a time, so
// that a wiped disk can take the next one's copies, unless it's retired. It also plans the repair
// of a job that's short.
//
// The choices here are heuristics. Each step is tried on a copy of the shelves, under the rules
// that its confirmation will meet, so a mistake here is a panic and never an unsafe plan.
import json { Json }
import ./placement {
  Need, Place, Space, best_copy, choose_spares, place_copies, places_by_job, spaces_in,
}
import ./shelves { Move, Order, Shelves, Wipe }

// A technician reports on the job's copies on the disk that are expected or unverified.
pub data Check { job_id: Int, disk_id: Int }

// The check that a copy needs before it can be relied on.
fn check_of(place: Place) -> Check? {
  if place.held.condition == :verified { return none }
  Check { job_id: place.held.job_id, disk_id: place.disk_id }
}

// A `finish_wipe` has been approved already.
pub type Step = check(Check) | move(Move) | wipe(Wipe) | finish_wipe(Wipe)
pub Step is Json { tag = :member("action") }

fn steps_of(checks: [Check], moves: [Move]) -> List<Step> {
  checks.map(check => Step.check(check)) + moves.map(move => Step.move(move))
}

pub data Plan is Json {
  steps: List<Step>,
  ready: List<Order>,         // The steps that a manager can confirm now.
  stuck_disk_ids: List<Int>,  // These still hold the job afterward, for want of room elsewhere.
}

// `begun` is the disk of the job's that a copy was last moved off.
pub fn plan(shop: Shelves, job: Int, begun: Int? = none) -> Plan {
  require shop.inactive.has(job)

  Schedule { steps, stuck_disk_ids } = schedule(shop, job, begun)
  Plan { steps, ready: ready_in_plan(shop, job, steps, stuck_disk_ids.size), stuck_disk_ids }
}

// ## Which disk goes next

data Schedule { steps: List<Step>, stuck_disk_ids: List<Int> }

// The disk that was begun goes first, unless starting afresh leaves fewer stuck. Its moves can make
// another disk look easier to clear, which would waste them and may lead nowhere.
fn schedule(shop: Shelves, job: Int, begun: Int?) -> Schedule {
  disk_id = begun else return schedule_afresh(shop, job)
  var draft = Draft(shop, job)
  if not draft.wipe_next(:only(disk_id)) { return schedule_afresh(shop, job) }

  rest = schedule_afresh(draft.shop, job)
  resumed = Schedule { steps: draft.steps + rest.steps, stuck_disk_ids: rest.stuck_disk_ids }
  if resumed.stuck_disk_ids.is_empty() { return resumed }
  afresh = schedule_afresh(shop, job)
  if afresh.stuck_disk_ids.size < resumed.stuck_disk_ids.size { afresh } else { resumed }
}

// Starting with the least to move saves work, but can use up room that a larger disk needs. Once
// the largest is wiped, each of the rest fits on the one before it. So if one order is stuck, the
// other is used.
//
// Copies that can't share a disk are harder to pack, so the easier order may stop working when only
// some of its moves have been confirmed. Where there are such copies, the largest disk goes first.
fn schedule_afresh(shop: Shelves, job: Int) -> Schedule {
  keeps_several = disks_holding(shop, job).any(id => {
    shop.disks[id].copies.any(held => shop.copies_to_keep(held.job_id) > 1)
  })

  choices: [Choice; 2] = if keeps_several {
    [:largest_disk, :least_to_move]
  } else {
    [:least_to_move, :largest_disk]
  }

  first = Draft(shop, job).wipe_all(choices[0])
  if first.stuck_disk_ids.is_empty() { first } else { Draft(shop, job).wipe_all(choices[1]) }
}

fn disks_holding(shop: Shelves, job: Int) -> List<Int> {
  shop.disks.keys().filter(id => shop.disks[id].copies.any(held => held.job_id == job))
}

// The steps so far, the shelves as those would leave them, and the disks that would still hold the
// job.
type Draft { steps: List<Step>, shop: Shelves, disks_left: List<Int> }

// Every draft begins by finishing those of the job's wipes that are already approved.
fn Draft.new(take shop: Shelves, job: Int) -> Draft {
  holding = disks_holding(shop, job)
  disks_left = holding.filter(id => not shop.disks[id].is_sealed)
  steps =
    holding.filter(id => shop.disks[id].is_sealed).map(id => Step.finish_wipe(Wipe { disk_id: id }))
  rehearse_all(edit shop, steps)
  Draft { steps, shop, disks_left }
}

type Choice = only(disk_id: Int) | least_to_move | largest_disk

// Clears and wipes the disk that's chosen from those that there's room to clear. Returns false if
// there's none.
fn Draft.wipe_next(edit self, choice: Choice) -> Bool {
  candidates = @disks_left.filter(id => choice is not :only(_) or choice == :only(id))
  if candidates.is_empty() { return false }

  places = places_by_job(@shop)
  clearings =
    candidates.map(id => clearing_of(@shop, places, id)).sorted_by(each => each.bytes_to_move())
  anywhere = spaces_in(@shop)
  chosen = match choice {
    :only(_) => clear_first(clearings, anywhere)
    // A copy that's moved to a disk which is due for a wipe has to move again, so that comes last.
    :least_to_move => clear_first(clearings, anywhere.filter(space => not space.is_due))
      else clear_first(clearings, anywhere)
    :largest_disk =>
      clear_first(clearings.sorted_by(each => -@shop.disks[each.disk_id].capacity), anywhere)
  }

  stage = chosen else return false
  rehearse_all(edit @shop, stage.steps)
  @steps.extend(stage.steps)
  @disks_left.retain(id => id != stage.disk_id)
  true
}

fn Draft.wipe_all(take self, choice: Choice) -> Schedule {
  while @wipe_next(choice) {}
  Schedule { steps: @steps, stuck_disk_ids: @disks_left }
}

// ## Clearing one disk

// What has to be done before a disk can be wiped.
data Clearing { disk_id: Int, checks: List<Check>, to_move: List<Need> }

fn Clearing.bytes_to_move(self) -> i128 {
  @to_move.sum(need => i128(need.source.held.bytes) * need.move_count())
}

fn clearing_of(shop: Shelves, places: Map<Int, List<Place>>, disk_id: Int) -> Clearing {
  var checks = Set<Check>(), to_move = List<Need>()
  var largest = Map<Int, Int>()  // By job. A spare for its largest copy here will do for the rest.
  for held in shop.disks[disk_id].copies {
    if held.condition == :expected { checks.add(Check { job_id: held.job_id, disk_id }) }
    if held.condition != :unusable {
      largest[held.job_id] = max(largest.get(held.job_id) else 0, held.bytes)
    }
  }

  for job_id, bytes in largest {
    copies = places.get(job_id) else continue
    wanted = shop.copies_to_keep(job_id)
    spares = choose_spares(copies, bytes, wanted, apart_from_disk_id: disk_id)
    for spare in spares {
      if check_of(spare) is some(check) { checks.add(check) }
    }

    if spares.size == wanted { continue }
    source = best_copy(copies, bytes, id => id == disk_id) else panic("its copy here is listed")
    if check_of(source) is some(check) { checks.add(check) }
    to_move.push(Need { source, wanted, spares })
  }

  Clearing { disk_id, checks: checks.keys(), to_move }
}

// The steps that clear a disk, and then its wipe.
data Stage { disk_id: Int, steps: List<Step> }

// The stage for the first of the disks that there's room to clear.
fn clear_first(clearings: [Clearing], spaces: [Space]) -> Stage? {
  for clearing in clearings {
    moves = pack(clearing, spaces) else continue
    wipe = Step.wipe(Wipe { disk_id: clearing.disk_id })
    return Stage { disk_id: clearing.disk_id, steps: steps_of(clearing.checks, moves) + [wipe] }
  }

  none
}

// Jobs that keep the most copies go first, since they have the least choice of disks. Among those
// that keep as many, it takes the largest copy first.
fn pack(clearing: Clearing, offered: [Space]) -> List<Move>? {
  var spaces = offered.filter(space => space.disk_id != clearing.disk_id)
  var moves = List<Move>()
  for need in clearing.to_move.sorted_by(need => (-need.wanted, -need.source.held.bytes)) {
    placed = place_copies(edit spaces, need)
    if placed.size < need.move_count() { return none }
    moves.extend(placed)
  }

  moves
}

// ## Repairing a job

pub data Repair is Json {
  steps: List<Step>,   // Checks, and then moves.
  ready: List<Order>,  // The moves that a manager can confirm now.
  missing: Int,        // How many safe copies the job still lacks if every step goes well.
}

pub fn repair(shop: Shelves, job: Int) -> Repair {
  require not shop.inactive.has(job)

  steps = repair_steps(shop, job)
  var repaired = copy shop
  rehearse_all(edit repaired, steps)
  missing = max(shop.copies_to_keep(job) - repaired.safe_copies(job), 0)
  Repair { steps, ready: ready_in_repair(shop, steps), missing }
}

fn repair_steps(shop: Shelves, job: Int) -> List<Step> {
  bytes = shop.full_size(job) else return []
  places = places_by_job(shop)
  wanted = shop.copies_to_keep(job)
  spares = choose_spares(places.get(job) else return [], bytes, wanted)
  source = spares.first() else return []
  var spaces = spaces_in(shop)
  moves = place_copies(edit spaces, Need { source, wanted, spares })
  steps_of(spares.filter_map(check_of), moves)
}

// ## What a manager can confirm now

// The orders that the rules accept before a technician has done anything.
data Accepted {
  in_turn: List<Order>,  // Those up to the first that has to wait.
  early: List<Order>,    // Those that come after one that has to wait.
  shop: Shelves,         // The shelves once all of them are confirmed.
}

// Whatever follows a wipe may rely on it, so nothing is accepted beyond a wipe that has to wait.
fn accepted_now(take shop: Shelves, steps: [Step]) -> Accepted {
  var in_turn = List<Order>(), early = List<Order>(), has_skipped = false
  for step in steps {
    order: Order = match step {
      :move(move) => :move(move)
      :wipe(wipe) => :wipe(wipe)
      :check(_) | :finish_wipe(_) => continue
    }

    shop.confirm(order) catch _ {
      if order is :wipe(_) { break }
      has_skipped = true
      continue
    }

    if has_skipped { early.push(order) } else { in_turn.push(order) }
  }

  Accepted { in_turn, early, shop }
}

// A move that's confirmed early changes how the next plan packs those that it passed. So early
// moves are only ready if that plan would have no more disks stuck than this one.
fn ready_in_plan(shop: Shelves, job: Int, steps: [Step], stuck_count: Int) -> List<Order> {
  accepted = accepted_now(shop, steps)
  may_go_early = accepted.early.last() is some(:move(move))
    and schedule(accepted.shop, job, move.from_disk_id).stuck_disk_ids.size <= stuck_count
  if may_go_early { accepted.in_turn + accepted.early } else { accepted.in_turn }
}

fn ready_in_repair(shop: Shelves, steps: [Step]) -> List<Order> {
  accepted = accepted_now(shop, steps)
  accepted.in_turn + accepted.early
}

// ## Trying steps out

fn rehearse_all(edit shop: Shelves, steps: [Step]) {
  for step in steps {
    rehearse(edit shop, step) catch _ { panic("the planner only proposes safe steps") }
  }
}

// Takes a step, supposing that the technician's part goes well.
fn rehearse(edit shop: Shelves, step: Step) {
  match step {
    :check(check) => shop.assume_verified(check.disk_id, check.job_id)
    :move(move) => {
      shop.confirm(:move(move))

      // The target may have smaller copies of the job, and nobody has checked those.
      shop.assume_verified(move.to_disk_id, move.job_id, at_least: move.bytes)
    }
    :wipe(wipe) => {
      shop.confirm(:wipe(wipe))
      shop.assume_wiped(wipe.disk_id)
    }
    :finish_wipe(wipe) => shop.assume_wiped(wipe.disk_id)
  }
}
