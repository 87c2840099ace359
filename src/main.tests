// These tests run the real server on a simulated network, disk and clock.
import json
import tasks
import server/access_test { Customer }
import server/request_search
import server/scenarios { Reply, TestClient, anonymous, as_user, kill, start }

fn with_server(scene: fn()) {
  scenarios.run(main, settings: ["ADMIN_NAME=root", "ADMIN_PASSWORD=root password"], scene)
}

fn sign_up(name: Str) -> TestClient {
  as_user(name).with_login(anonymous().post("/join", "name={name}&password={name}+password", :form))
}

fn log_in(name: Str) -> TestClient {
  as_user(name)
    .with_login(anonymous().post("/login", "name={name}&password={name}+password", :form))
}

fn create_group(client: TestClient, name: Str, lead: Str) -> Reply {
  client.post("/groups", json.object().put("name", name).put("lead", lead).finish())
}

// Makes the group aero, and returns its lead Ann and its engineer Eve.
fn set_up_aero() -> (TestClient, TestClient) {
  (ann, eve) = (sign_up("ann"), sign_up("eve"))
  expect create_group(log_in("root"), "aero", "ann").status() == 201
  expect ann.put("/groups/aero/members/eve", `{"role":"engineer"}`).status() == 204
  (ann, eve)
}

test "only an admin creates a group, and its name stays taken after a crash" with scenarios {
  with_server(() => {
    (admin, ann) = (log_in("root"), sign_up("ann"))
    expect create_group(ann, "aero", "ann").status() == 403
    expect create_group(admin, "aero", "nobody").status() == 404
    for name in ["", "..", "a/b", "Aero", "a".repeat(101)] {
      expect create_group(admin, name, "ann").status() == 400
    }

    expect create_group(admin, "aero", "ann").status() == 201
    kill()
    start([])
    expect create_group(admin, "aero", "root").text_at("error") == "taken"
  })
}

test "a lead adds and removes members, but can't leave the group without a lead" with scenarios {
  with_server(() => {
    (ann, eve) = set_up_aero()
    expect eve.get("/groups/aero/members").json_at("members")
      == `[{"name":"ann","role":"lead"},{"name":"eve","role":"engineer"}]`
    expect log_in("root").get("/groups/aero/members").status() == 404
    expect eve.put("/groups/aero/members/eve", `{"role":"lead"}`).status() == 403
    expect ann.put("/groups/aero/members/ann", `{"role":"engineer"}`).text_at("error")
      == "last_lead"
    expect ann.delete("/groups/aero/members/ann").text_at("error") == "last_lead"
    expect ann.delete("/groups/aero/members/eve").status() == 204
    expect eve.get("/groups/aero/members").status() == 404
  })
}

test "when two leads remove each other at once, one stays" with scenarios {
  with_server(() => {
    (ann, eve) = set_up_aero()
    expect ann.put("/groups/aero/members/eve", `{"role":"lead"}`).status() == 204
    statuses = simulate(only: [], () => tasks.map_index(2, i => {
      (lead, other) = if i == 0 { (ann, "eve") } else { (eve, "ann") }
      lead.delete("/groups/aero/members/{other}").status()
    }))

    expect statuses.sorted() == [204, 404]
  })
}

test "a member creates runs, and lists them in pages" with scenarios {
  with_server(() => {
    (ann, eve) = set_up_aero()
    expect eve.post("/groups/aero/runs", `{"name":"wing"}`).status() == 201
    expect eve.post("/groups/aero/runs", `{"name":"tail"}`).status() == 201
    expect ann.post("/groups/aero/runs", `{"name":"wing"}`).text_at("error") == "taken"
    expect ann.get("/groups/aero/runs/wing").int_at("stored_bytes") == 0
    expect ann.get("/groups/aero/runs/nose").status() == 404

    first = ann.get("/groups/aero/runs?limit=1")
    expect first.text_at("runs.0.name") == "tail"
    second = ann.get("/groups/aero/runs?from={first.text_at("next")}")
    expect second.text_at("runs.0.name") == "wing" and second.json_at("next") == "null"
  })
}

// Creates one group. The next two tests find each route by themselves.
fn set_up_customer(name: Str) -> Customer {
  (admin, lead) = (log_in("root"), sign_up(name))
  expect create_group(admin, name, name).status() == 201
  group = "/groups/{name}"
  (engineer, spare) = (sign_up("{name}-engineer"), sign_up("{name}-spare"))
  expect lead.put("{group}/members/{name}-engineer", `{"role":"engineer"}`).status() == 204
  expect lead.put("{group}/members/{name}-spare", `{"role":"lead"}`).status() == 204
  expect engineer.post("{group}/runs", json.object().put("name", "{name}-wing").finish()).status()
    == 201

  Customer {
    people: [lead, engineer],
    staff: [admin],
    staff_only: ["POST /groups"],
    refused: [(engineer, "PUT DELETE /groups/:group/members/*")],
    leavers: [(spare, lead.new_request("DELETE", "{group}/members/{name}-spare", ""))],
  }
}

test "each route keeps groups apart" with scenarios {
  set_time_limit(5m)

  // Accounts belong to the whole service, so a lead may add someone who is also in another group.
  access_test.run(with_server, set_up_customer, [
    :shared_input("PUT /groups/:group/members/:name", "name"),
  ])
}

// This sends thousands of generated requests, and fails if one breaks a rule in state.stet, causes
// a panic or gets a 500.
test "no sequence of requests breaks a rule" (seed: request_search.Seed) with scenarios {
  request_search.run(with_server, seed, set_up_customer)
}
