import keys
import tasks
import server/scenarios
import ./helpers { add_disk, add_person, manager, post_disk, server_keys, with_server }

with scenarios
with Keys, keys.KeyChecks = server_keys()

test "a disk is recorded, and can change shelves" {
  with_server(() => {
    tom = add_person("tom", "technician").client
    id = add_disk("D-1", 100)
    expect tom.put("/disks/{id}/shelf", `{"shelf":"vault"}`).status() == 200
    expect tom.get("/disks/{id}").text_at("shelf") == "vault"
    expect tom.get("/disks").int_at("items.0.capacity_bytes") == 100
    expect tom.put("/disks/99/shelf", `{"shelf":"vault"}`).status() == 404
  })
}

test "a disk needs a capacity and a label of its own" {
  with_server(() => {
    _ = add_disk("D-1", 100)
    expect post_disk("d-1", 100).text_at("code") == "label_taken"
    expect post_disk("", 100).status() == 400
    expect post_disk("D-2", 0).status() == 400
    expect post_disk("D-2", 1_000_000_000_000_001).status() == 400
    expect manager().get("/disks").int_at("items.size") == 1
  })
}

test "when three technicians record one disk at once, it's recorded once" {
  with_server(() => {
    statuses = tasks.map_index(3, i => post_disk("D-1" + " ".repeat(i), 100).status())
    expect statuses.sorted() == [201, 409, 409]
  })
}
