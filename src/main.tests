import server/scenarios { anonymous }
import ./helpers { add_person, manager, post_account, server_keys, with_server }

with scenarios
with Keys, KeyChecks = server_keys()

test "only staff add accounts, and a new token ends the last one" {
  with_server(() => {
    (ann, tom) = (add_person("ann", "customer"), add_person("tom", "technician"))
    expect post_account(anonymous(), "bo", "customer").status() == 401
    expect post_account(ann.client, "bo", "customer").status() == 403
    expect post_account(tom.client, "bo", "customer").status() == 201

    expect manager().post("/accounts/{tom.id}/token", "").status() == 201
    expect post_account(tom.client, "cy", "customer").status() == 401
  })
}

test "a technician can't become a manager" {
  with_server(() => {
    (ann, tom) = (add_person("ann", "customer"), add_person("tom", "technician"))
    expect post_account(tom.client, "tom", "manager").status() == 403
    expect tom.client.post("/accounts/1/token", "").status() == 404
    expect tom.client.post("/accounts/{ann.id}/token", "").status() == 201
  })
}
