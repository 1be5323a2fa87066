// What the scenes share. A scene runs the real server beside an empty database, on a simulated
// network and clock.
import json
import keys { FakeKeys }
import sql
import server/db { Schema }
import server/scenarios { Reply, TestClient, as_user }
import server/test_db
import ./database
import ./main as server

const admin_token: Str = "the admin's token for tests"

// The test database accepts any client, so its password is empty.
pub fn server_keys() -> FakeKeys {
  FakeKeys.with_keys([("DATABASE_URL", "".bytes), ("ADMIN_TOKEN", admin_token.bytes)])
}

pub fn with_server(scene: fn()) { test_db.run(server.main, database.Migrations.steps, scene) }

// The rows are stored after only the first of the migrations, and the server then runs the rest.
pub fn with_upgraded_server(old_steps: Size, rows: [Sql], scene: fn()) {
  test_db.run(server.main, database.Migrations.steps[..old_steps], inserts: rows, scene)
}

pub fn with_token(name: Str, token: Str) -> TestClient {
  as_user(name).with_header("authorization", "Bearer {token}")
}

pub fn manager() -> TestClient { with_token("admin", admin_token) }

pub data Person { id: Int, client: TestClient }

pub fn post_account(by: TestClient, name: Str, role: Str) -> Reply {
  by.post("/accounts", json.object().put("name", name).put("role", role).finish())
}

pub fn add_person(name: Str, role: Str) -> Person {
  id = post_account(manager(), name, role).int_at("id")
  token = manager().post("/accounts/{id}/token", "").text_at("token")
  Person { id, client: with_token(name, token) }
}

pub fn post_disk(label: Str, capacity: Int, shelf: Str = "A") -> Reply {
  body = json.object().put("label", label).put("shelf", shelf).put("capacity_bytes", capacity)
  manager().post("/disks", body.finish())
}

pub fn add_disk(label: Str, capacity: Int) -> Int { post_disk(label, capacity).int_at("id") }

pub fn put_retired(by: TestClient, disk: Int, retired: Bool) -> Reply {
  by.put("/disks/{disk}/retired", json.object().put("retired", retired).finish())
}

const usual_title: Str = "Laptop"

// A scene begins on 2027-03-01, so this is years away.
const distant: Str = "2030-01-01T00:00:00Z"

// It's left open, so that a test can add `keep_copies`.
pub fn job_body(
  customer_id: Int,
  title: Str = usual_title,
  retain_until: Str = distant,
) -> json.Writer {
  json.object()
    .put("customer_id", customer_id)
    .put("title", title)
    .put("retain_until", retain_until)
}

pub fn post_job(customer_id: Int, title: Str = usual_title, retain_until: Str = distant) -> Reply {
  manager().post("/jobs", job_body(customer_id, title, retain_until).finish())
}

pub fn add_job(customer: Person) -> Int { post_job(customer.id).int_at("id") }

pub fn add_job_keeping(customer: Person, number: Int) -> Int {
  manager().post("/jobs", job_body(customer.id).put("keep_copies", number).finish()).int_at("id")
}

pub fn put_keep_copies(by: TestClient, job: Int, number: Int) -> Reply {
  by.put("/jobs/{job}/keep_copies", json.object().put("keep_copies", number).finish())
}

pub fn erase(job: Int) {
  expect manager().post("/jobs/{job}/erasure", "").status() == 200
}

// It's left open, so that a test can add `found`.
pub fn copy_body(job: Int, disk: Int, bytes: Int) -> json.Writer {
  json.object().put("job_id", job).put("disk_id", disk).put("bytes", bytes)
}

pub fn post_copy(job: Int, disk: Int, bytes: Int) -> Reply {
  manager().post("/copies", copy_body(job, disk, bytes).finish())
}

pub fn post_found(job: Int, disk: Int, bytes: Int) -> Reply {
  manager().post("/copies", copy_body(job, disk, bytes).put("found", true).finish())
}

pub fn post_check(by: TestClient, copy_id: Int, condition: Str) -> Reply {
  by.post("/copies/{copy_id}/check", json.object().put("condition", condition).finish())
}

pub fn report(copy_id: Int, condition: Str) -> Reply { post_check(manager(), copy_id, condition) }

// Records a copy, and reports it verified.
pub fn add_copy(job: Int, disk: Int, bytes: Int) -> Int {
  report(post_copy(job, disk, bytes).int_at("id"), "verified").int_at("id")
}

pub fn check_step(job: Int, disk: Int) -> Text {
  json.object().put("action", "check").put("job_id", job).put("disk_id", disk).finish()
}

pub fn wipe_step(disk: Int) -> Text {
  json.object().put("action", "wipe").put("disk_id", disk).finish()
}

pub fn confirm(by: TestClient, steps: [Text]) -> Reply {
  by.post("/confirmations", "\{\"steps\":[{steps.join(",")}]}")
}

pub fn approve(disk: Int) -> Reply { confirm(manager(), [wipe_step(disk)]) }

pub fn post_completion(by: TestClient, wipe: Int, disk_label: Str) -> Reply {
  by.post("/wipes/{wipe}/completion", json.object().put("disk_label", disk_label).finish())
}

// Reports the wipe done, with the right label.
pub fn complete(wipe: Int) -> Reply {
  rows =
    test_db.rows("select label from disk join wipe on disk_id = disk.id where wipe.id = {wipe}")
  post_completion(manager(), wipe, rows[0][0] else panic("every disk has a label"))
}

pub fn move_step(job: Int, from: Int, to: Int, bytes: Int) -> Text {
  step = json.object().put("action", "move").put("job_id", job)
  step.put("from_disk_id", from).put("to_disk_id", to).put("bytes", bytes).finish()
}

pub fn confirm_ready(job: Int) -> Reply {
  ready = manager().get("/jobs/{job}/plan").json_at("ready")
  manager().post("/confirmations", "\{\"steps\":{ready}}")
}

// Does the technician's part of the steps that were confirmed.
pub fn finish_work(confirmed: Reply) {
  for at in 0..confirmed.int_at("copy_ids.size") {
    expect report(confirmed.int_at("copy_ids.{at}"), "verified").status() == 200
  }

  for at in 0..confirmed.int_at("wipe_ids.size") {
    expect complete(confirmed.int_at("wipe_ids.{at}")).status() == 200
  }
}

// One field of each item that a manager is shown.
pub fn listed(path: Str, field: Str) -> List<Text> {
  page = manager().get(path)
  List.filled_by(page.int_at("items.size"), at => page.text_at("items.{at}.{field}"))
}
