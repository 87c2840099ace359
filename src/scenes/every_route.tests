// Tests that find each route by themselves, so they cover a new one with no change here.
import json
import server/access_test { Customer }
import server/request_search
import server/scenarios
import server/two_worlds
import ../main { with_server }
import ./helpers {
  create_group, create_key, create_run, discard, job_with, log_in, propose, revoke_key, set_budget,
  set_limit, set_pin, sign_up, upload, wing,
}

// Creates one group, with something for each route to work on.
fn set_up_customer(name: Str) -> Customer {
  (admin, lead) = (log_in("root"), sign_up(name))
  expect create_group(admin, name, name).status() == 201
  group = "/groups/{name}"
  (engineer, spare) = (sign_up("{name}-engineer"), sign_up("{name}-spare"))
  expect lead.put("{group}/members/{name}-engineer", `{"role":"engineer"}`).status() == 204
  expect lead.put("{group}/members/{name}-spare", `{"role":"lead"}`).status() == 204
  expect create_run(engineer, name, "{name}-wing").status() == 201
  run = "{group}/runs/{name}-wing"
  for step in 1..=4 {
    expect upload(engineer, run, step, step, "{name}'s airflow").status() == 201
  }

  expect discard(lead, run, 3).status() == 200
  expect upload(engineer, run, 3, 3, "{name}'s AIRFLOW").status() == 201
  for is_pinned in [true, false] { expect set_pin(engineer, run, 1, is_pinned).status() == 200 }
  origin = json.object().put("run", "{name}-wing").put("step", 2)
  flap = json.object().put("name", "{name}-flap").object("origin", origin)
  expect engineer.post("{group}/runs", flap.finish()).status() == 201
  set_budget(lead, run, 1_000)
  expect set_limit(lead, run, 2).status() == 200
  expect propose(lead, run, 3 * "{name}'s airflow".size).status() == 201
  job = job_with(create_key(lead, name))

  Customer {
    people: [lead, engineer, job],
    staff: [admin],
    staff_only: ["POST /groups"],
    refused: [
      (engineer, "PUT DELETE /groups/:group/members/*"),
      (engineer, "POST /groups/:group/runs/:run/proposal/*"),
      (engineer, "PUT DELETE /groups/:group/runs/:run/auto-thin"),
      (engineer, "DELETE /groups/:group/runs/:run/checkpoints/:step"),
    ],
    leavers: [(spare, lead.new_request("DELETE", "{group}/members/{name}-spare", ""))],
  }
}

test "each route keeps groups apart" with scenarios {
  set_time_limit(5m)

  // Accounts belong to the whole service, so a lead may add someone who is also in another group.
  access_test.run(with_server, set_up_customer, [
    :shared_input("PUT /groups/:group/members/:name", "name"),
  ])
}

// The scene is run with and without aero's run, and everything that an outsider is sent has to be
// the same. Bo leads another group, which has a run of the same name.
test "nobody outside a group can tell that it has a run" with scenarios {
  set_time_limit(5m)

  two_worlds.run(with_server, worlds => {
    (admin, ann, bo) = (log_in("root"), sign_up("ann"), sign_up("bo"))
    expect create_group(admin, "aero", "ann").status() == 201
    expect create_group(admin, "hydro", "bo").status() == 201
    own_wing = "/groups/hydro/runs/wing"
    expect create_run(bo, "hydro", "wing").status() == 201

    // A new server's first upload takes longer, which would shift the date on later replies.
    expect upload(bo, own_wing, 0, 0, "a").status() == 201
    _ = worlds.secretly(owner: ann, outsiders: [bo, admin], () => {
      expect create_run(ann, "aero", "wing").status() == 201
      expect upload(ann, wing, 1, 1, "a").status() == 201
      propose(ann, wing, 1)
    })

    expect upload(bo, own_wing, 1, 1, "a").status() == 201
    expect upload(bo, own_wing, 2, 2, "a").status() == 201
    expect discard(bo, own_wing, 1).status() == 200
    expect propose(bo, own_wing, 2).status() == 201
    expect bo.put("/groups/hydro/members/ann", `{"role":"engineer"}`).status() == 204
    expect bo.delete("/groups/hydro/members/ann").status() == 204
    expect create_key(bo, "bo").status() == 201
    revoke_key(bo)
  })
}

// This sends thousands of generated requests, and fails if one breaks a rule in state_rules.stet,
// causes a panic or gets a 500.
test "no sequence of requests breaks a rule" (seed: request_search.Seed) with scenarios {
  request_search.run(with_server, seed, set_up_customer)
}
