// Compares the server with a plain model. This covers what the proofs leave out: what each route
// does with its inputs and puts in its reply, and that valid requests are accepted.
import json
import server/scenarios { Reply, TestClient, power_loss, start }
import ../history
import ../main { with_server }
import ./helpers {
  accept, branch, create_group, create_run, discard, displaced_by, log_in, propose, refusal_in,
  set_limit, set_pin, sign_up, upload, wing,
}

type Group = aero | hydro
type RunName = wing | flap | slat
type Few = Int where 0 <= it <= 7

// The run that an action is for. Both groups use the same names.
data Target { group: Group, name: RunName }

type Action =
  | upload(Few, Few, Few)  // the step, how early it's reached, and the size less one
  | pin(Few, Bool)
  | branch(RunName, Few)
  | thin(Few)
  | auto_thin(Few?)
  | discard(Few)

type Actions = List<(Target, Action)> where it.size <= 24

// `bytes` is none once the file is discarded.
data ModelStep {
  seconds: Int,
  bytes: Int?,
  is_pinned: Bool = false,
  is_branch_point: Bool = false,
  discarded_for: Int? = none,
}

data ModelRun {
  steps: Map<Int, ModelStep> = Map(),
  origin: (RunName, Int)? = none,
  budget: Int? = none,
  limit: Int? = none,
  bad_files: List<(Int, Text)> = [],  // the step and the contents of each that a lead discarded
}

fn ModelRun.total(self) -> Int { @steps.values().sum(each => each.bytes else 0) }

fn ModelRun.stored(self) -> List<Int> {
  @steps.keys().filter(step => @steps[step].bytes is not none).sorted()
}

type Model = Map<Target, ModelRun>

fn Target.path(self) -> Text { "/groups/{@group.name}/runs/{@name.name}" }

// The run or ancestor that computed this step.
fn model_owner(model: Model, target: Target, step: Int) -> Target {
  (parent, start) = model[target].origin else return target
  if step > start { target } else { model_owner(model, Target { ..target, name: parent }, step) }
}

fn model_past(model: Model, target: Target, step: Int) -> ModelStep? {
  model[model_owner(model, target, step)].steps.get(step)
}

// The status that a pin or a branch is refused with, if any.
fn model_refusal(model: Model, target: Target, step: Int) -> Int? {
  found = model.get(target)?.steps.get(step) else return 404
  if found.bytes is none { 410 } else { none }
}

// The status that an upload is refused with whatever its size, if any.
fn model_upload_refusal(model: Model, target: Target, step: Int, seconds: Int) -> Int? {
  run = model.get(target) else return 404
  if run.origin is some((_, start)) {
    if step <= start or seconds < (model_past(model, target, start)?.seconds else 0) { return 409 }
  }

  for other, earlier in run.steps {
    if other == step and (earlier.bytes is not none or earlier.seconds != seconds) { return 409 }

    if other < step and earlier.seconds > seconds { return 409 }
    if other > step and earlier.seconds < seconds { return 409 }
  }

  none
}

// Returns the bytes and the longest recomputation if just these steps are retained, or none if they
// leave out one that always stays.
fn model_outcome(run: ModelRun, retain: [Int]) -> (Int, Int)? {
  steps = run.steps.keys().sorted()
  var bytes = 0, longest = 0, resumes_at = 0
  for step in steps {
    saved = run.steps[step]
    if retain.has(step) {
      bytes += try saved.bytes
      resumes_at = saved.seconds
    } else if step == steps.first()
        or step == steps.last()
        or saved.is_pinned
        or saved.is_branch_point {
      return none
    }

    longest = max(longest, saved.seconds - resumes_at)
  }

  (bytes, longest)
}

// Tries every choice within the budget, and returns the shortest longest recomputation.
fn model_best(run: ModelRun, budget: Int) -> Int? {
  stored = run.stored()
  outcomes = List
    .filled_by(256, bits => stored.filter(step => ((bits >> step) & 1) == 1))
    .filter_map(retain => model_outcome(run, retain))
  outcomes.filter(outcome => outcome.0 <= budget).map(outcome => outcome.1).min()
}

fn upload_both(
  lead: TestClient,
  edit model: Model,
  target: Target,
  step: Int,
  seconds: Int,
  bytes: Int,
) {
  contents = contents_of(target, step, bytes)
  reply = upload(lead, target.path(), step, seconds, contents)
  if model_upload_refusal(model, target, step, seconds) is some(status) {
    expect reply.status() == status
    return
  }

  if model[target].bad_files.has((step, contents)) {
    expect refusal_in(reply) == (409, "discarded_file")
    return
  }

  var run = copy model[target]
  run.steps[step] = ModelStep { seconds, bytes, is_pinned: true }
  discarded = judge_discards(run, reply) else return
  model[target].steps[step] = ModelStep { seconds, bytes }
  for other in discarded {
    model[target].steps[other].bytes = none
    model[target].steps[other].discarded_for = step
  }
}

// Checks an upload's reply against a run that has it pinned. Choices can tie, so this returns the
// server's discards once it has found them right, or none if it rightly refused.
fn judge_discards(run: ModelRun, reply: Reply) -> List<Int>? {
  budget = run.budget else history.max_number
  if run.total() <= budget {
    expect displaced_by(reply) == ([], none)
    return []
  }

  (some(limit), some(best)) = (run.limit, model_best(run, budget)) else {
    expect refusal_in(reply) == (409, "over_budget")
    return none
  }

  if best > limit {
    expect refusal_in(reply) == (409, "over_recompute_limit") and reply.contains(" {best} seconds")
    return none
  }

  (discarded, worst) = displaced_by(reply)
  expect discarded == run.stored().filter(step => discarded.has(step))
  (bytes, longest) = model_outcome(run, run.stored().filter(step => not discarded.has(step)))
    else panic("it discarded a file that must stay")
  expect bytes <= budget and longest == best and worst == best
  for step in discarded {
    expect run.steps[step].bytes is some(more) and bytes + more > budget
  }

  discarded
}

fn thin_both(lead: TestClient, edit model: Model, target: Target, budget: Int) {
  reply = propose(lead, target.path(), budget)
  run = model.get(target) else {
    expect reply.status() == 404
    return
  }

  best = model_best(run, budget) else {
    expect reply.status() == 422
    return
  }

  retain = json.decode<List<Int>>(reply.json_at("retain"))
  discard = run.stored().filter(step => not retain.has(step))
  expect reply.json_at("discard") == json.encode(discard)
  expect model_outcome(run, retain) == (reply.int_at("retained_bytes"), best)
  expect reply.int_at("worst_recompute_seconds") == best
    and reply.int_at("retained_bytes") <= budget
  expect accept(lead, target.path(), reply).status() == 200
  for step in discard { model[target].steps[step].bytes = none }
  model[target].budget = budget
}

fn discard_both(lead: TestClient, edit model: Model, target: Target, step: Int) {
  reply = discard(lead, target.path(), step)
  if model_refusal(model, target, step) is some(status) {
    expect reply.status() == status
    return
  }

  others = model[target].stored().filter(other => other != step)
  if model_outcome(model[target], others) is none {
    expect refusal_in(reply) == (409, "must_stay")
  } else {
    expect reply.status() == 200
    bytes = model[target].steps[step].bytes.take() else panic("it wasn't refused with 410")
    model[target].bad_files.push((step, contents_of(target, step, bytes)))
  }
}

fn contents_of(target: Target, step: Int, bytes: Int) -> Text {
  "{step}{target.name.name}{target.group.name}".first_bytes(bytes)
}

fn act_on_both(lead: TestClient, edit model: Model, target: Target, action: Action) {
  match action {
    :upload(step, early, size) => {
      upload_both(lead, edit model, target, step, 2 * step + 7 - early, size + 1)
    }
    :pin(step, is_pinned) => {
      refusal = model_refusal(model, target, step)
      expect set_pin(lead, target.path(), step, is_pinned).status() == (refusal else 200)
      if refusal is none { model[target].steps[step].is_pinned = is_pinned }
    }
    :branch(name, step) => {
      child = Target { ..target, name }
      refusal = if model.has(child) { some(409) } else { model_refusal(model, target, step) }
      origin = json.object().put("run", target.name.name).put("step", step)
      body = json.object().put("name", name.name).object("origin", origin).finish()
      expect lead.post("/groups/{target.group.name}/runs", body).status() == (refusal else 201)
      if refusal is not none { return }
      model[target].steps[step].is_branch_point = true
      model[child] = ModelRun { origin: (target.name, step) }
    }
    :thin(size) => thin_both(lead, edit model, target, 5 * size)
    :discard(step) => discard_both(lead, edit model, target, step)
    :auto_thin(limit) => {
      reply = if limit is some(seconds) {
        set_limit(lead, target.path(), seconds)
      } else {
        lead.delete("{target.path()}/auto-thin")
      }

      if not model.has(target) {
        expect reply.status() == 404
      } else if limit is not none and model[target].budget is none {
        expect refusal_in(reply) == (409, "no_budget")
      } else {
        expect reply.status() == 200
        model[target].limit = limit
      }
    }
  }
}

// Lists the run's checkpoints, asks for every step, and follows each answer to its file.
fn compare_run(lead: TestClient, model: Model, target: Target) {
  shown = lead.get(target.path())
  expect shown.int_at("stored_bytes") == model[target].total()
  expect shown.json_at("budget_bytes") == json.encode(model[target].budget)
  expect shown.json_at("max_recompute_seconds") == json.encode(model[target].limit)

  listed = lead.get("{target.path()}/checkpoints")
  expect listed.int_at("checkpoints.size") == model[target].steps.size
  for at, step in model[target].steps.keys().sorted() {
    saved = model[target].steps[step]
    expect listed.int_at("checkpoints.{at}.step") == step
    expect listed.json_at("checkpoints.{at}.is_pinned") == "{saved.is_pinned}"
    expect listed.json_at("checkpoints.{at}.is_branch_point") == "{saved.is_branch_point}"
    expect listed.json_at("checkpoints.{at}.discarded_for") == json.encode(saved.discarded_for)
  }

  var nearest: (Int, Int, Int)? = none
  for step in 0..8 {
    past = model_past(model, target, step)
    if past is some(saved) and saved.bytes is some(bytes) { nearest = (step, saved.seconds, bytes) }
    reply = lead.get("{target.path()}/steps/{step}")
    (from, seconds, bytes) = nearest else {
      expect reply.status() == 404
      continue
    }

    owner = model_owner(model, target, from)
    expect reply.text_at("checkpoint.run") == owner.name.name
      and reply.int_at("checkpoint.step") == from
    expect lead.get(reply.text_at("checkpoint.path")).body == contents_of(owner, from, bytes)
    expect reply.json_at("is_exact") == "{past is not none}"
    if past is some(saved) {
      expect reply.int_at("recompute_seconds") == saved.seconds - seconds
    }
  }
}

fn compare_with_model(actions: [(Target, Action)]) {
  (admin, leads) = (log_in("root"), [sign_up("aero"), sign_up("hydro")])
  var model = Model()
  for group in Group.all {
    (lead, first) = (leads[Int(group)], Target { group, name: :wing })
    expect create_group(admin, group.name, group.name).status() == 201
    expect create_run(lead, group.name, "wing").status() == 201
    model[first] = ModelRun {}

    // Generated actions would seldom build this much to work on.
    for step in 1..=5 {
      act_on_both(lead, edit model, first, :upload(step, 3 + Int(group), step % 3))
    }

    act_on_both(lead, edit model, first, :branch(:flap, 3))
    act_on_both(lead, edit model, first, :pin(4, group == :hydro))
  }

  for (target, action) in actions {
    act_on_both(leads[Int(target.group)], edit model, target, action)
  }

  power_loss()
  start([])
  for target, _ in model { compare_run(leads[Int(target.group)], model, target) }
}

test "the server agrees with a plain model" (actions: Actions) with scenarios {
  set_time_limit(120s)

  with_server(() => compare_with_model(actions))
}

// Generated actions seldom leave a run both full and allowed to thin itself. This sends one every
// step at every size, out of order, so that most uploads restore a step that another displaced.
test "a run that thins itself agrees with the model" with scenarios {
  set_time_limit(120s)

  run = Target { group: :aero, name: :wing }
  (budget, limit) = (each(2, 3, 4), each(2, 4, 7))
  var actions: List<(Target, Action)> = [(run, :thin(budget)), (run, :auto_thin(limit))]
  for i in 0..64 { actions.push((run, :upload(3 * i % 8, 3, (i + i / 8) % 8))) }
  with_server(() => compare_with_model(actions))
}

test "a run that thins itself between a lead's discards agrees with the model" with scenarios {
  set_time_limit(120s)

  run = Target { group: each(Group.all), name: :wing }
  var actions: List<(Target, Action)> = [(run, :thin(3)), (run, :auto_thin(each(2, 7)))]
  for i in 0..32 {
    actions.push((run, :upload(3 * i % 8, 3, i % 5)))
    if i % 3 != 0 { actions.push((run, :discard(5 * i % 8))) }
  }

  with_server(() => compare_with_model(actions))
}

type Turn = first_file | second_file | discard | thin
type Turns = List<(Group, Turn)> where it.size <= 24

// Generated actions seldom send one step the same bytes twice.
test "a step that keeps losing its file agrees with the model" (turns: Turns) with scenarios {
  set_time_limit(120s)

  var actions = List<(Target, Action)>()
  for (group, turn) in turns {
    run = Target { group, name: :wing }
    match turn {
      :first_file => actions.push((run, :upload(2, 3 + Int(group), 2)))
      :second_file => actions.push((run, :upload(2, 3 + Int(group), 3)))
      :discard => actions.push((run, :discard(2)))
      :thin => actions += [(run, :thin(2)), (run, :thin(7))]
    }
  }

  with_server(() => compare_with_model(actions))
}

test "a branch of a branch resumes from the right run once all three are thinned" with scenarios {
  [root, child, grandchild] =
    RunName.all.map(name => Target { group: :aero, name }) else panic("there are three")
  with_server(() => compare_with_model([
    (child, :upload(4, 0, 0)),
    (child, :upload(5, 0, 7)),
    (child, :upload(6, 0, 0)),
    (child, :branch(:slat, 6)),
    (grandchild, :upload(7, 0, 1)),
    (root, :thin(1)),
    (root, :thin(2)),
    (child, :thin(1)),
    (grandchild, :thin(1)),
    (root, :upload(2, 3, 0)),
  ]))
}

// No claim says that a pin lasts until someone takes it off.
test "a pin outlasts a branch, an upload, another pin and a thinning" with scenarios {
  run = Target { group: :aero, name: :wing }
  with_server(() => compare_with_model([
    (run, :upload(6, 0, 0)),
    (run, :pin(2, true)),
    (run, :pin(6, true)),
    (run, :branch(:slat, 2)),
    (run, :upload(7, 0, 0)),
    (run, :pin(4, false)),
    (run, :thin(2)),
  ]))
}
