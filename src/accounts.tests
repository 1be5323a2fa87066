import keys
import tasks
import server/scenarios { Reply, anonymous, fill_in_path, served_routes, wait }
import ./helpers { Person, add_person, manager, post_account, server_keys, with_server }

with scenarios
with Keys, keys.KeyChecks = server_keys()

test "only staff add accounts, and a new token ends the last one" {
  with_server(() => {
    (ann, tom) = (add_person("ann", "customer"), add_person("tom", "technician"))
    expect post_account(anonymous(), "bo", "customer").status() == 401
    expect post_account(ann.client, "bo", "customer").status() == 403
    expect post_account(tom.client, "bo", "customer").status() == 201

    expect manager().post("/accounts/{tom.id}/token", "").status() == 201
    expect post_account(tom.client, "cy", "customer").status() == 401
  })
}

test "each request for a token gets a new one, even if it repeats an idempotency key" {
  with_server(() => {
    ann = add_person("ann", "customer")
    client = manager().with_header("idempotency-key", "k")
    replies = [1, 2].map(_ => client.post("/accounts/{ann.id}/token", ""))
    expect replies.map(reply => reply.status()) == [201, 201]
    holders = replies.map(reply => helpers.with_token("ann", reply.text_at("token")))
    expect holders.map(holder => holder.get("/jobs").status()) == [401, 200]
  })
}

test "a technician can't become a manager" {
  with_server(() => {
    tom = add_person("tom", "technician")
    expect post_account(tom.client, "tom", "manager").status() == 403
    expect tom.client.post("/accounts/1/token", "").status() == 403
  })
}

test "a technician can't give a token, and the one that a manager gave still works" {
  with_server(() => {
    (ann, tom) = (add_person("ann", "customer"), add_person("tom", "technician"))
    for id in [ann.id, tom.id, 99] {
      expect tom.client.post("/accounts/{id}/token", "").status() == 403
    }

    expect ann.client.get("/jobs").status() == 200
  })
}

test "a manager lists every account, and a technician only customers'" {
  with_server(() => {
    (ann, tom) = (add_person("ann", "customer"), add_person("tom", "technician"))
    expect manager().get("/accounts").int_at("items.size") == 3
    expect tom.client.get("/accounts").json_at("items")
      == `[{"id":2,"name":"ann","role":"customer"}]`
    expect ann.client.get("/accounts").status() == 403
  })
}

test "the admin's account isn't given a second token" {
  with_server(() => {
    refused = add_person("meg", "manager").client.post("/accounts/1/token", "")
    expect refused.status() == 409 and refused.text_at("code") == "token_is_a_setting"
  })
}

// ## Replacing a token while a request is arriving

// The request's headers arrive before its sender's token is replaced, and its body ends afterward.
fn send_across_replacement(sender: Person, method: Str, path: Str) -> Reply {
  replies = tasks.map_index(2, i => {
    if i == 0 {
      return sender.client.with_slow_body(1s).call(method, path, `{        }`)
    }

    wait(300ms)
    manager().post("/accounts/{sender.id}/token", "")
  })

  expect replies[1].status() == 201
  replies[0]
}

test "a dismissed manager can't get a new token by a request that they kept open" {
  with_server(() => {
    meg = add_person("meg", "manager")
    expect send_across_replacement(meg, "POST", "/accounts/{meg.id}/token").status() == 401
  })
}

test "no route serves a request whose token was replaced while it was arriving" {
  with_server(() => {
    for (method, pattern) in served_routes() {
      if pattern == "/healthz" { continue }
      for path in fill_in_path(pattern, ["2"]) {
        reply = send_across_replacement(add_person("meg", "manager"), method, path)
        expect (method, path, reply.status()) == (method, path, 401)
      }
    }
  })
}
