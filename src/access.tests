// These find each route by themselves, so they cover any that's added.
import keys
import server/access_test { Customer }
import server/request_search
import server/scenarios
import server/test_db
import ./helpers {
  add_copy, add_disk, add_person, approve, erase, finish_work, manager, post_job, server_keys,
  with_server,
}

with scenarios
with Keys, keys.KeyChecks = server_keys()

// The customer has a job that's disposed of, one whose wipe is approved, and an active one.
fn set_up_customer(name: Str) -> Customer {
  (customer, technician) = (add_person(name, "customer"), add_person("tech", "technician").client)
  jobs =
    ["old", "leaving", "kept"].map(title => post_job(customer.id, "{name}'s {title}").int_at("id"))
  disks = [1, 2].map(n => add_disk("D-{customer.id}-{n}", 4))
  for job in jobs { _ = add_copy(job, disks[0], 1) }
  _ = manager().put("/jobs/{jobs[2]}/retention", `{"retain_until":"2031-01-01T00:00:00Z"}`)
  _ = helpers.put_keep_copies(manager(), jobs[2], 1)
  _ = helpers.put_retired(manager(), add_disk("D-{customer.id}-dead", 4), true)
  _ = customer.client.get("/jobs?after={customer.client.get("/jobs?limit=1").text_at("next")}")

  erase(jobs[0])
  moves = jobs[1..].map(job => helpers.move_step(job, disks[0], disks[1], 1))
  finish_work(helpers.confirm(manager(), moves))
  finish_work(approve(disks[0]))

  _ = add_copy(jobs[2], disks[0], 1)
  erase(jobs[1])
  expect approve(disks[1]).status() == 201
  Customer {
    people: [customer.client],
    staff: [manager(), technician],
    staff_only: [
      "/accounts/*", "/disks/*", "/copies/*", "/wipes/*", "/confirmations", "POST /jobs",
      "/jobs/:id/plan", "/jobs/:id/retention", "/jobs/:id/keep_copies", "/shortfalls",
      "/jobs/:id/repair",
    ],
    refused: [
      (technician, "/accounts/:id/token"),
      (technician, "/disks/:id/retired"),
      (technician, "/confirmations"),
      (technician, "/wipes/:id/withdrawal"),
      (technician, "/jobs/:id/retention"),
      (technician, "/jobs/:id/keep_copies"),
      (technician, "/jobs/:id/erasure"),
    ],
    never_changes: [
      ([technician], "select id from wipe"),
      ([technician], "select id from disk where retired"),
      (
        [technician],
        "select id from job_copy where (moved_from_disk_id is not null or condition = 'expected')",
      ),
      ([technician], "select id, role, token_hash::text from account where role <> 'customer'"),
      ([technician], "select id, token_hash::text from account where token_hash is not null"),
      ([customer.client], "select wipe::text from wipe"),
      ([customer.client], "select job_copy::text from job_copy"),
    ],
  }
}

test "each route keeps customers apart, and each role to its own work" {
  set_time_limit(5m)
  access_test.run(with_server, set_up_customer, read_rows: test_db.rows)
}

fn set_up_everyone(name: Str) -> Customer {
  customer = set_up_customer(name)
  Customer { people: customer.staff + customer.people }
}

test "no run of requests breaks a rule of the database's, or gets a 500" (
  seed: request_search.Seed,
) {
  set_time_limit(5m)
  request_search.run(with_server, seed, set_up_everyone, requests: 250)
}
