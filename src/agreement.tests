// Sends drawn runs of requests to the server and to the model in model.tests. After each request,
// their answers, their rows and their statements have to agree.
import json
import keys
import random { Rng }
import sql
import server/scenarios { Reply, TestClient, kill, start, wait }
import server/test_db
import ./helpers {
  add_disk, add_person, copy_body, job_body, manager, move_step, server_keys, wipe_step,
  with_server,
}
import ./model { Model, Move, Person, Refusal, Request, Step }

with scenarios
with Keys, keys.KeyChecks = server_keys()

// ## Drawing requests
// Most are about rows that they could work on, or a run would be little but refusals.

// This may be one past the last.
fn any_id(edit rng: Rng, count: Size) -> Int {
  if rng.chance(0.04) { count + 1 } else { rng.between(1, max(count, 1)) }
}

fn likely_id<T>(edit rng: Rng, rows: [T], suits: fn(T) -> Bool) -> Int {
  var ids = List<Int>()
  for at, row in rows {
    if suits(row) { ids.push(at + 1) }
  }

  if rng.chance(0.85) and rng.choice(ids) is some(id) { id } else { any_id(edit rng, rows.size) }
}

fn draw_step(edit rng: Rng, shop: Model) -> Step {
  disk = any_id(edit rng, shop.capacities.size)
  id = likely_id(edit rng, shop.items, item => item.wipe is none and item.condition == :verified)
  if rng.chance(0.5) and shop.items.get(id - 1) is some(item) {
    :move(Move { job: item.job, from: item.disk, to: disk, bytes: item.bytes })
  } else {
    :wipe(disk)
  }
}

fn draw_keep(edit rng: Rng) -> Int {
  if rng.chance(0.9) { rng.between(1, 2) } else { rng.between(3, 5) }
}

fn draw_request(edit rng: Rng, shop: Model) -> Request {
  if shop.jobs.count(job => job.erased_because is none) < 3 {
    return :add_job(if rng.chance(0.5) { :ann } else { :bo }, draw_keep(edit rng))
  }

  // These chances are rare, so they're taken when they come.
  if rng.choice(spared_disks(shop)) is some(disk) and rng.chance(0.5) {
    return :confirm([:wipe(disk)])
  }

  if shop.job_at_risk() is some(at_risk) and rng.chance(0.3) {
    return draw_threat(edit rng, shop, at_risk)
  }

  job = likely_id(edit rng, shop.jobs, each => each.erased_because is none)
  wipe = likely_id(edit rng, shop.wipes, each => each.state == :approved)
  good = likely_id(edit rng, shop.items, item => item.wipe is none and item.condition == :verified)
  doubtful =
    likely_id(edit rng, shop.items, item => item.wipe is none and item.condition != :verified)
  match rng.below(143) {
    0..=17 => :record(job, any_id(edit rng, shop.capacities.size), rng.between(1, 3))
    18..=37 => :check(doubtful, :verified)
    38..=45 => :check(good, :unusable)
    46..=65 => :confirm([draw_step(edit rng, shop)])
    66..=75 => :confirm(List.filled_by(rng.below(4), _ => draw_step(edit rng, shop)))
    76..=81 => :confirm(ready_steps(edit rng, shop))
    82..=91 => :complete(wipe, draw_named_disk(edit rng, shop, wipe))
    92..=94 => :withdraw(wipe)
    95..=98 => :erase(job)
    99 => :let_expire(job)
    100..=105 => :set_keep(shop.job_at_risk() else job, draw_keep(edit rng))
    106..=109 => :confirm(repair_steps(edit rng, shop))
    110..=115 => draw_retirement(edit rng, shop)
    116..=135 => draw_spare(edit rng, shop) else :check(doubtful, :verified)
    else => draw_find(edit rng, shop)
  }
}

// The disks that have an active job's usable copy, and aren't sealed though they could be spared.
fn spared_disks(shop: Model) -> List<Int> {
  needed = shop.items.filter(
    item => item.wipe is none and item.condition != :unusable and shop.is_active(item.job)
  )
  Set.of(needed.map(item => item.disk)).keys().filter(disk => {
    not shop.is_sealed(disk) and shop.lacking(disk, :too_few_copies).is_empty()
  })
}

// A step toward a spare for the disk that lacks the fewest.
fn draw_spare(edit rng: Rng, shop: Model) -> Request? {
  usable = shop.items.filter(item => item.wipe is none and item.condition != :unusable)
  lacking = usable.filter(item => shop.lacking(item.disk, :too_few_copies).has(item.job))
  held = try lacking.min_by(item => (shop.lacking(item.disk, :too_few_copies).size, -item.bytes))
  at = shop.items.find_where(item => {
    item.job == held.job and item.wipe is none and item.condition is :unverified | :expected
  }) else return :find(held.job, any_id(edit rng, shop.capacities.size), held.bytes)

  :check(at + 1, :verified)
}

// Something that may leave an approved wipe with too few of the job's spares.
fn draw_threat(edit rng: Rng, shop: Model, job: Int) -> Request {
  spare = shop.items.find_where(item => {
    item.job == job
      and item.wipe is none
      and item.condition == :verified
      and not shop.is_sealed(item.disk)
  }) else panic("an approved wipe has its spares")

  match rng.below(3) {
    0 => :set_keep(job, min(shop.jobs[job - 1].keep + 1, 5))
    1 => :check(spare + 1, :unusable)
    else => :set_retired(shop.items[spare].disk, true)
  }
}

// The disk whose label a report of the wipe has, which is usually the right one.
fn draw_named_disk(edit rng: Rng, shop: Model, wipe: Int) -> Int {
  if rng.chance(0.8) and shop.wipes.get(wipe - 1) is some(meant) { return meant.disk }
  any_id(edit rng, shop.capacities.size)
}

// Most disks are soon put back in service, or a run would be left with none.
fn draw_retirement(edit rng: Rng, shop: Model) -> Request {
  if rng.chance(0.8) and rng.choice(shop.retired.keys()) is some(retired) {
    if not shop.is_sealed(retired) and rng.chance(0.3) { return :confirm([:wipe(retired)]) }
    return :set_retired(retired, false)
  }

  // One that an approval may be relying on, if there's any.
  at_risk = shop.job_at_risk()
  held = shop.items.filter(item => item.wipe is none and some(item.job) == at_risk)
  disk = rng.choice(held)?.disk else any_id(edit rng, shop.capacities.size)
  :set_retired(disk, rng.chance(0.85))
}

// It's of a job in any state, and may be larger than its disk.
fn draw_find(edit rng: Rng, shop: Model) -> Request {
  most = if rng.chance(0.7) { 3 } else { 11 }
  :find(
    any_id(edit rng, shop.jobs.size),
    any_id(edit rng, shop.capacities.size),
    rng.between(1, most),
  )
}

// What the server's plan for one of the erasures has ready, which the model has to accept.
fn ready_steps(edit rng: Rng, shop: Model) -> List<Step> {
  left = shop.items.filter(item => item.wipe is none and not shop.is_active(item.job))
  chosen = rng.choice(left) else return []
  ready_in(json.parse(manager().get("/jobs/{chosen.job}/plan").body), shop)
}

// The same for the repair of a job that's short.
fn repair_steps(edit rng: Rng, shop: Model) -> List<Step> {
  job = rng.choice(shop.short_jobs()) else return []
  repair = json.parse(manager().get("/jobs/{job}/repair").body)
  expect repair.at("missing").int() == shop.least_missing(job)
  ready_in(repair, shop)
}

fn ready_in(plan: json.Doc, shop: Model) -> List<Step> {
  var steps = List<Step>()
  for step in plan.at("ready").items() {
    steps.push(
      if step.at("action").text() == "wipe" {
        :wipe(step.at("disk_id").int())
      } else {
        :move(Move {
          job: step.at("job_id").int(),
          from: step.at("from_disk_id").int(),
          to: step.at("to_disk_id").int(),
          bytes: step.at("bytes").int(),
        })
      }
    )
  }

  expect shop.after(:manager, :confirm(steps)) succeeds
  steps
}

fn draw_sender(edit rng: Rng, request: Request) -> Person {
  is_anyone = rng.chance(0.1)
  rng.choice(Person.all.filter(person => is_anyone or person.may_send(request)))
    else panic("a manager may send anything")
}

// ## Sending them

fn step_json(step: Step) -> Text {
  match step {
    :move(move) => move_step(move.job, move.from, move.to, move.bytes)
    :wipe(disk) => wipe_step(disk)
  }
}

fn send(by: TestClient, request: Request) -> Reply {
  match request {
    :add_job(customer, keep) =>
      by.post("/jobs", job_body(customer.id).put("keep_copies", keep).finish())
    :set_keep(job, keep) => helpers.put_keep_copies(by, job, keep)
    :set_retired(disk, retired) => helpers.put_retired(by, disk, retired)
    :record(job, disk, bytes) => by.post("/copies", copy_body(job, disk, bytes).finish())
    :find(job, disk, bytes) =>
      by.post("/copies", copy_body(job, disk, bytes).put("found", true).finish())
    :check(item, finding) => helpers.post_check(by, item, finding.name)
    :confirm(steps) => helpers.confirm(by, steps.map(step_json))
    :complete(wipe, named_disk) => helpers.post_completion(by, wipe, "D-{named_disk}")
    :withdraw(wipe) => by.post("/wipes/{wipe}/withdrawal", "")
    :erase(job) => by.post("/jobs/{job}/erasure", "")
    :let_expire(job) => {
      body = json.object().put("retain_until", "{Clock.now() + 10s}")
      reply = by.put("/jobs/{job}/retention", body.finish())
      wait(90s)
      reply
    }
  }
}

fn expect_refusal(reply: Reply, refusal: Refusal) {
  match refusal {
    :forbidden => expect reply.status() == 403
    :not_found => expect reply.status() == 404
    else => expect reply.status() == 409 and reply.text_at("code") == refusal.name
  }
}

// Its message names the first step that's refused, and a job that a wipe leaves too few spares.
fn expect_named_cause(shop: Model, steps: [Step], reply: Reply) {
  var next = copy shop
  for at, step in steps {
    next = next.after(:manager, :confirm([step])) catch refusal {
      message = reply.text_at("error")
      expect message.contains("step {at + 1}.")
      if step is :wipe(disk) and refusal is :last_copy | :too_few_copies {
        expect next.lacking(disk, refusal).any(job => message.contains("job {job} "))
      }

      return
    }
  }
}

// ## Comparing

fn saved(query: Sql) -> List<Text> {
  test_db.rows(query).map(row => row.map(cell => cell else "0").join(" "))
}

// A null is written as 0.
fn expect_same_rows(shop: Model) {
  expect saved("""
    select job_id, disk_id, bytes, condition, recorded_by, moved_from_disk_id, checked_by, wipe_id
    from job_copy order by id
    """)
    == shop.items.map(item => {
      "{item.job} {item.disk} {item.bytes} {item.condition} {item.recorded_by.id} "
        + "{item.moved_from else 0} {item.checked_by?.id else 0} {item.wipe else 0}"
    })

  expect saved("select disk_id, state, approved_by, closed_by from wipe order by id")
    == shop.wipes.map(
      wipe => "{wipe.disk} {wipe.state} {wipe.approved_by.id} {wipe.closed_by?.id else 0}"
    )
  expect saved("select keep_copies from job order by id") == shop.jobs.map(job => "{job.keep}")
  expect saved("select customer_id, state, erasure_reason, erasure_started_by from job order by id")
    == List.filled_by(shop.jobs.size, at => {
      job = shop.jobs[at]
      reason = job.erased_because else return "{job.customer.id} active 0 0"
      "{job.customer.id} {shop.state_of(at + 1)} {reason} {job.erased_by?.id else 0}"
    })
}

fn expect_same_statement(shop: Model, job: Int, customer: TestClient) {
  statement = customer.get("/jobs/{job}/statement")
  expect statement.status() == if shop.is_disposed(job) { 200 } else { 409 }
  if statement.status() != 200 { return }
  listed = List.filled_by(statement.int_at("wiped_copies.size"), at => {
    line = "wiped_copies.{at}"
    (statement.text_at("{line}.disk_label"), statement.int_at("{line}.bytes"))
  })

  expect listed == shop.history(job).map(item => ("D-{item.disk}", item.bytes))
}

fn expect_same_copy(shop: Model, shown: json.Node) {
  item = shop.items[shown.at("id").int() - 1]
  expect shown.at("job_id").int() == item.job
    and shown.at("condition").text() == item.condition.name
  expect shown.at("job_state").opt_text() == some(shop.state_of(item.job))
}

fn expect_same_shortfalls(shop: Model) {
  page = json.parse(manager().get("/shortfalls").body)
  var listed = List<(Int, Int, Int)>()
  for shown in page.at("items").items() {
    listed.push(
      (shown.at("job_id").int(), shown.at("keep_copies").int(), shown.at("safe_copies").int())
    )
  }

  expect listed
    == shop.short_jobs().map(job => (job, shop.jobs[job - 1].keep, shop.safe_copies(job)))
}

// Asks about the disks and the copies, and about each job that has changed since `before`.
fn expect_same_replies(before: Model, now: Model, clients: [TestClient]) {
  disks = manager().get("/disks")
  for at in 0..now.capacities.size {
    expect disks.int_at("items.{at}.used_bytes") == now.on_disk(at + 1).sum(item => item.bytes)
    expect disks.json_at("items.{at}.retired") == "{now.retired.has(at + 1)}"
  }

  listed = json.parse(manager().get("/copies").body)
  for shown in listed.at("items").items() { expect_same_copy(now, shown) }

  for at, job in now.jobs {
    if before.jobs.get(at) != some(job) or before.history(at + 1) != now.history(at + 1) {
      expect_same_statement(now, at + 1, clients[Int(job.customer)])
    }
  }
}

// The model might share a mistake with the server, so this looks for the harm itself.
fn expect_nothing_lost(before: Model, now: Model) {
  for at, item in before.items {
    was_destroyed = item.wipe is none and now.items[at].wipe is not none
    was_given_up = item.is_reported_unusable or before.retired.has(item.disk)
    if was_destroyed and not was_given_up and now.is_active(item.job) {
      left = now.history(item.job).filter(
        other => other.bytes >= item.bytes and other.condition == :verified and other.wipe is none
      )
      expect Set.of(left.map(other => other.disk)).size >= now.jobs[item.job - 1].keep
    }
  }
}

// No move overfills its target, and no approval that's older than a copy is left to end it.
fn expect_safe_arrivals(before: Model, now: Model) {
  for item in now.items[before.items.size..] {
    expect now.wipes.all(wipe => wipe.disk != item.disk or wipe.state != :approved)
    if item.moved_from is not none {
      expect now.on_disk(item.disk).sum(held => held.bytes) <= now.capacities[item.disk - 1]
    }
  }
}

// Nothing on a retired disk is usable, so no move to one is under way and no job counts on one.
fn expect_nothing_on_retired_disks(now: Model) {
  for disk in now.retired {
    expect now.on_disk(disk).all(item => item.condition == :unusable)
  }
}

// Whatever the register said of the disk, a report that could be true leaves its job no statement.
fn expect_no_false_statement(shop: Model, by: Person, request: Request) {
  :find(job, disk, bytes) = request else return
  capacity = shop.capacities.get(disk - 1) else return
  if by.may_send(request) and job <= shop.jobs.size and bytes <= capacity {
    expect manager().get("/jobs/{job}/statement").status() == 409
  }
}

// What a run has met with.
data Coverage {
  refusals: Set<Refusal> = Set(),
  withdrawing: List<Request> = [],  // The requests that withdrew an approval.
}

fn withdrawals(shop: Model) -> Int { shop.wipes.count(wipe => wipe.state == :withdrawn) }

// Returns the register at the end. Disks are few and small, so that room runs short and they're
// used again.
fn compare_run(seed: u64, length: Size) -> (Model, Coverage) {
  roles = ["manager", "technician", "customer", "customer"]
  clients = [manager()] + roles.map(role => add_person(role, role).client)
  var rng = random.new(seed), shop = Model { capacities: [4, 6, 8, 10] }, met = Coverage {}
  for at, capacity in shop.capacities { _ = add_disk("D-{at + 1}", capacity) }

  for turn in 0..length {
    if turn == length / 2 {
      kill()
      start([])
    }

    request = draw_request(edit rng, shop)
    by = draw_sender(edit rng, request)
    reply = send(clients[Int(by)], request)
    expect_no_false_statement(shop, by, request)
    next = shop.after(by, request) catch refusal {
      expect_refusal(reply, refusal)
      if request is :confirm(steps) and refusal != :forbidden {
        expect_named_cause(shop, steps, reply)
      }

      expect_same_rows(shop)
      met.refusals.add(refusal)
      continue
    }

    adds_rows = request is :add_job(_, _) | :record(_, _, _) | :find(_, _, _) | :confirm(_)
    expect reply.status() == if adds_rows { 201 } else { 200 }

    if request is :record(_, _, _) | :find(_, _, _) | :check(_, _) {
      expect_same_copy(next, json.parse(reply.body).root())
    }

    expect_same_rows(next)
    expect_same_replies(shop, next, clients)
    expect_same_shortfalls(next)
    expect_nothing_lost(shop, next)
    expect_safe_arrivals(shop, next)
    expect_nothing_on_retired_disks(next)
    if withdrawals(next) > withdrawals(shop) { met.withdrawing.push(request) }
    shop = next
  }

  expect_same_replies(Model { capacities: [] }, shop, clients)
  (shop, met)
}

test "the server agrees with a plain model, on any run of requests" (seed: u64) {
  set_time_limit(5m)
  with_server(() => { _ = compare_run(seed, 60) })
}

test "the server agrees with a plain model, on a long run that meets every refusal" {
  set_time_limit(5m)
  with_server(() => {
    (shop, met) = compare_run(11, 900)
    expect met.refusals == Set.of(Refusal.all)
    expect met.withdrawing.any(request => request is :check(_, _))
    expect met.withdrawing.any(request => request is :find(_, _, _))
    expect met.withdrawing.any(request => request is :set_keep(_, _))
    expect met.withdrawing.any(request => request is :set_retired(_, true))
    expect met.withdrawing.any(request => request is :set_retired(_, false))
    expect shop.wipes.any(wipe => wipe.state == :withdrawn and wipe.closed_by == some(:technician))
    expect shop.items.any(item => item.moved_from is not none and shop.is_disposed(item.job))
    expect shop.jobs.any(job => job.erased_because == some(:retention_ended))
  })
}
