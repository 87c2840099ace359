// These tests run the real server on a simulated network, disk and clock.
import json
import server/access_test { Customer }
import server/request_search
import server/scenarios { Reply, TestClient, anonymous, as_user, kill, start }

fn with_server(scene: fn()) {
  scenarios.run(main, settings: ["ADMIN_NAME=root", "ADMIN_PASSWORD=root password"], scene)
}

fn sign_up(name: Str) -> TestClient {
  as_user(name).with_login(anonymous().post("/join", "name={name}&password={name}+password", :form))
}

fn log_in(name: Str) -> TestClient {
  as_user(name)
    .with_login(anonymous().post("/login", "name={name}&password={name}+password", :form))
}

fn create_group(client: TestClient, name: Str, lead: Str) -> Reply {
  client.post("/groups", json.object().put("name", name).put("lead", lead).finish())
}

test "only an admin creates a group, and its name stays taken after a crash" with scenarios {
  with_server(() => {
    (admin, ann) = (log_in("root"), sign_up("ann"))
    expect create_group(ann, "aero", "ann").status() == 403
    expect create_group(admin, "aero", "nobody").status() == 404
    for name in ["", "..", "a/b", "Aero", "a".repeat(101)] {
      expect create_group(admin, name, "ann").status() == 400
    }

    expect create_group(admin, "aero", "ann").status() == 201
    kill()
    start([])
    expect create_group(admin, "aero", "root").text_at("error") == "taken"
  })
}

// Creates one group. The next two tests find each route by themselves.
fn set_up_customer(name: Str) -> Customer {
  (admin, lead) = (log_in("root"), sign_up(name))
  expect create_group(admin, name, name).status() == 201
  Customer { people: [lead], staff: [admin], staff_only: ["POST /groups"] }
}

test "each route keeps groups apart" with scenarios {
  set_time_limit(5m)
  access_test.run(with_server, set_up_customer)
}

// This sends thousands of generated requests, and fails if one breaks a rule in state.stet, causes
// a panic or gets a 500.
test "no sequence of requests breaks a rule" (seed: request_search.Seed) with scenarios {
  request_search.run(with_server, seed, set_up_customer)
}
