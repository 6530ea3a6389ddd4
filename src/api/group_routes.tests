import tasks
import server/scenarios { anonymous }
import /src/scene { credentials, named, signed_in, signed_up, with_server }

with scenarios

test "an administrator fills, empties and deletes a group" {
  with_server(() => {
    (root, ann) = (signed_in("root"), signed_up("ann"))
    expect root.post("/groups", `{"name":"eng"}`).status() == 201
    for _ in 0..2 {
      expect root.put("/groups/eng/members/ann", "").status() == 204
    }

    expect root.put("/groups/eng/members/root", "").status() == 204
    expect root.delete("/groups/eng/members/root").status() == 204
    expect root.put("/groups/eng/members/nobody", "").status() == 404
    expect root.put("/groups/ops/members/ann", "").status() == 404
    expect ann.get("/groups").json_at("items") == `["eng"]`
    expect ann.get("/groups/eng/members").json_at("items") == `[{"name":"ann","kind":"person"}]`

    expect root.delete("/groups/eng").status() == 204
    expect ann.get("/groups/eng/members").status() == 404
    expect root.post("/groups", `{"name":"eng"}`).status() == 201
    expect ann.get("/groups/eng/members").json_at("items") == "[]"
  })
}

test "a person and a group can't share a name" {
  with_server(() => {
    root = signed_in("root")
    expect root.post("/groups", `{"name":"root"}`).status() == 409
    expect root.post("/groups", `{"name":"eng"}`).status() == 201
    expect root.post("/groups", `{"name":"eng"}`).status() == 409
    expect anonymous().post("/join", credentials("eng")).status() == 409
  })
}

test "a member changes groups only while they're an administrator" {
  with_server(() => {
    (root, ann) = (signed_in("root"), signed_up("ann"))
    expect ann.post("/groups", `{"name":"eng"}`).status() == 403
    expect root.put("/admins/ann", "").status() == 204
    expect ann.post("/groups", `{"name":"eng"}`).status() == 201
    expect ann.delete("/admins/root").status() == 403
    expect root.delete("/admins/ann").status() == 204
    expect ann.delete("/groups/eng").status() == 403
  })
}

test "when two groups are put inside each other at once, only one goes in" {
  with_server(() => {
    root = signed_in("root")
    for name in ["a", "b"] { _ = root.post("/groups", named(name)) }
    paths = ["/groups/a/members/b", "/groups/b/members/a"]
    statuses = simulate(only: [], () => tasks.map_index(2, i => root.put(paths[i], "").status()))
    expect statuses.sorted() == [204, 409]
  })
}
