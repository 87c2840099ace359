// What the scenes share. A helper that returns a `Reply` leaves it to the scene to judge. The
// others fail the scene unless their requests succeed.
import json
import server/scenarios { Reply, TestClient, anonymous, as_user, write_bytes }
import ../main { with_server }

// ## Accounts and groups

pub fn sign_up(name: Str) -> TestClient {
  as_user(name).with_login(anonymous().post("/join", "name={name}&password={name}+password", :form))
}

pub fn log_in(name: Str) -> TestClient {
  as_user(name)
    .with_login(anonymous().post("/login", "name={name}&password={name}+password", :form))
}

pub fn create_key(client: TestClient, name: Str) -> Reply {
  client.post("/keys", "label={name}&password={name}+password", :form)
}

// Revokes this member's only key.
pub fn revoke_key(client: TestClient) {
  expect client.delete("/keys/{client.get("/keys").text_at("keys.0.id")}").status() == 204
}

pub fn job_with(key: Reply) -> TestClient {
  as_user("job").with_header("authorization", "Bearer {key.text_at("key")}")
}

pub fn create_group(client: TestClient, name: Str, lead: Str) -> Reply {
  client.post("/groups", json.object().put("name", name).put("lead", lead).finish())
}

pub fn set_role(lead: TestClient, name: Str, role: Str) {
  body = json.object().put("role", role).finish()
  expect lead.put("/groups/aero/members/{name}", body).status() == 204
}

pub fn remove_member(lead: TestClient, name: Str) {
  expect lead.delete("/groups/aero/members/{name}").status() == 204
}

// ## Requests about any run

pub fn create_run(client: TestClient, group: Str, name: Str) -> Reply {
  client.post("/groups/{group}/runs", json.object().put("name", name).finish())
}

pub fn branch(client: TestClient, name: Str, parent: Str, step: Int) -> Reply {
  origin = json.object().put("run", parent).put("step", step)
  client.post(
    "/groups/aero/runs",
    json.object().put("name", name).object("origin", origin).finish(),
  )
}

pub fn upload(client: TestClient, run: Str, step: Int, seconds: Int, contents: [u8]) -> Reply {
  client.call_with_bytes("PUT", "{run}/checkpoints/{step}?compute_seconds={seconds}", contents)
}

pub fn set_pin(client: TestClient, run: Str, step: Int, is_pinned: Bool) -> Reply {
  client.patch("{run}/checkpoints/{step}", json.object().put("is_pinned", is_pinned).finish())
}

pub fn discard(client: TestClient, run: Str, step: Int) -> Reply {
  client.delete("{run}/checkpoints/{step}")
}

pub fn propose(client: TestClient, run: Str, budget_bytes: Int) -> Reply {
  client.post("{run}/proposal", json.object().put("budget_bytes", budget_bytes).finish())
}

pub fn accept(client: TestClient, run: Str, proposal: Reply) -> Reply {
  client.post("{run}/proposal/{proposal.text_at("id")}/accept", "")
}

// Proposes a budget, and accepts the proposal.
pub fn set_budget(lead: TestClient, run: Str, budget_bytes: Int) {
  expect accept(lead, run, propose(lead, run, budget_bytes)).status() == 200
}

pub fn set_limit(client: TestClient, run: Str, seconds: Int) -> Reply {
  client.put("{run}/auto-thin", json.object().put("max_recompute_seconds", seconds).finish())
}

// Returns the run and the step of the checkpoint to resume from, and the seconds to catch up.
pub fn ask_for(client: TestClient, run: Str, step: Int) -> (Text, Int, Int) {
  reply = client.get("/groups/aero/runs/{run}/steps/{step}")
  (
    reply.text_at("checkpoint.run"),
    reply.int_at("checkpoint.step"),
    reply.int_at("recompute_seconds"),
  )
}

// ## Reading replies

// Returns a refusal's status and its code.
pub fn refusal_in(reply: Reply) -> (Int, Text) { (reply.status(), reply.text_at("error")) }

// Returns the steps that a stored upload discarded, and the longest recomputation that it left.
pub fn displaced_by(reply: Reply) -> (List<Int>, Int?) {
  expect reply.status() == 201
  (
    json.decode<List<Int>>(reply.json_at("discarded")),
    json.decode<Int?>(reply.json_at("worst_recompute_seconds")),
  )
}

// ## The group aero and its run wing

pub const wing = "/groups/aero/runs/wing"
pub const flap = "/groups/aero/runs/flap"  // for the scenes that branch from wing

// Sample runs, as each checkpoint's step and computing time.
pub const four_steps = [(0, 0), (10, 100), (20, 130), (30, 300)]
pub const five_steps = [(0, 0), (10, 100), (20, 130), (30, 300), (40, 400)]
pub const seven_even_steps = List.filled_by(7, i => (100 * i, 60 * i))

// Makes the group aero, and returns its lead Ann and its engineer Eve.
pub fn set_up_aero() -> (TestClient, TestClient) {
  (ann, eve) = (sign_up("ann"), sign_up("eve"))
  expect create_group(log_in("root"), "aero", "ann").status() == 201
  set_role(ann, "eve", "engineer")
  (ann, eve)
}

// Like `set_up_aero`, but Eve also makes the run wing, and uploads these steps to it. If there's a
// budget, Ann then sets it.
pub fn set_up_wing(steps: [(Int, Int)] = [], budget: Int? = none) -> (TestClient, TestClient) {
  (ann, eve) = set_up_aero()
  expect create_run(eve, "aero", "wing").status() == 201
  fill_wing(eve, steps)
  if budget is some(bytes) { set_budget(ann, wing, bytes) }
  (ann, eve)
}

pub fn fill_wing(client: TestClient, steps: [(Int, Int)]) {
  for (step, seconds) in steps { expect upload_step(client, step, seconds).status() == 201 }
}

// The sample file for a step below 1,000.
pub fn ten_bytes(step: Int) -> Text { "airflow{step.zero_pad(3)}" }

// Uploads the step's sample file to wing.
pub fn upload_step(client: TestClient, step: Int, seconds: Int) -> Reply {
  upload(client, wing, step, seconds, ten_bytes(step))
}

// Returns those of a sample's steps that can be downloaded from wing, and checks what they hold.
// The others have to get 410.
pub fn downloadable(client: TestClient, steps: [(Int, Int)]) -> List<Int> {
  steps.map(((step, _)) => step).filter(step => {
    reply = client.get("{wing}/checkpoints/{step}")
    if reply.status() == 410 { return false }
    expect reply.body == ten_bytes(step)
    true
  })
}

// Returns the steps that one reading of wing's list shows as stored.
pub fn listed_files(client: TestClient) -> List<Int> {
  listed = client.get("{wing}/checkpoints")
  List
    .filled_by(listed.int_at("checkpoints.size"), at => "checkpoints.{at}")
    .filter(item => listed.json_at("{item}.bytes") != "null")
    .map(item => listed.int_at("{item}.step"))
}

// Returns all that a member is shown of wing.
pub fn wing_as_shown(client: TestClient) -> List<Text> {
  ["", "/checkpoints", "/proposal"].map(path => client.get("{wing}{path}").body)
}

// ## An upload that's sent in pieces

// Sends just the headers of an upload.
pub fn begin_upload(key: Reply, size_header: Str, step: Int = 40, seconds: Int = 400) -> Text {
  send(
    "PUT {wing}/checkpoints/{step}?compute_seconds={seconds} HTTP/1.1\r\nhost: 127.0.0.1\r\n"
      + "authorization: Bearer {key.text_at("key")}\r\n{size_header}\r\n\r\n"
  )
}

// Sends more of the job's request, and returns whatever the server answers within a second.
pub fn send(text: Str) -> Text { write_bytes("job", text, 1s).bytes().utf8_lossy() }

// Like `refusal_in`, for what `send` or `begin_upload` returns.
pub fn raw_refusal_in(response: Str) -> (Int, Text) {
  (head, body) = response.cut_text("\r\n\r\n")
  status = head.strip_prefix("HTTP/1.1 ")?.first_bytes(3).to_int() else panic("it has no status")
  (status, json.parse(body else panic("it has no body")).at("error").text())
}

// Runs the scene with Ann and Eve, once half of step 40 has been sent to a run that thins itself.
pub fn with_half_an_upload(scene: fn(TestClient, TestClient)) {
  with_server(() => {
    (ann, eve) = set_up_wing(four_steps, budget: 40)
    expect set_limit(ann, wing, 1_000).status() == 200
    expect begin_upload(create_key(eve, "eve"), "content-length: 10") == ""
    expect send("12345") == ""
    scene(ann, eve)
  })
}
