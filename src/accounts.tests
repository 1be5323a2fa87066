import keys
import tasks
import server/scenarios { Reply, fill_in_path, served_routes, wait }
import ./helpers { Person, add_person, manager, server_keys, with_server }

with scenarios
with Keys, keys.KeyChecks = server_keys()

// The request's headers arrive before its sender's token is replaced, and its body ends afterward.
fn send_across_replacement(sender: Person, method: Str, path: Str) -> Reply {
  replies = tasks.map_index(2, i => {
    if i == 0 {
      return sender.client.with_slow_body(1s).call(method, path, `{        }`)
    }

    wait(300ms)
    manager().post("/accounts/{sender.id}/token", "")
  })

  expect replies[1].status() == 201
  replies[0]
}

test "a dismissed manager can't get a new token by a request that they kept open" {
  with_server(() => {
    meg = add_person("meg", "manager")
    expect send_across_replacement(meg, "POST", "/accounts/{meg.id}/token").status() == 401
  })
}

test "no route serves a request whose token was replaced while it was arriving" {
  with_server(() => {
    for (method, pattern) in served_routes() {
      if pattern == "/healthz" { continue }
      for path in fill_in_path(pattern, ["2"]) {
        reply = send_across_replacement(add_person("meg", "manager"), method, path)
        expect (method, path, reply.status()) == (method, path, 401)
      }
    }
  })
}

test "the admin's account isn't given a second token" {
  with_server(() => {
    refused = add_person("meg", "manager").client.post("/accounts/1/token", "")
    expect refused.status() == 409 and refused.text_at("code") == "token_is_a_setting"
  })
}
