// These tests break each rule in state_rules.stet on purpose. The routes never do, so nothing else
// would notice if a rule were weakened or removed.

import server/attachments { fake_file }

const wing: RunKey = ("aero", "wing")

fn checkpoint_at(compute_seconds: Seconds, contents: Str = "data") -> Checkpoint {
  Checkpoint { run: wing, compute_seconds, file: fake_file(contents) }
}

fn branch_from(step: Step) -> Run { Run { origin: Origin { run: "wing", step } } }

fn proposal_to_discard(discard: [Step]) -> Proposal {
  Proposal {
    id: "p",
    budget_bytes: 100,
    retained_bytes: 0,
    worst_recompute_seconds: 0,
    retain: [],
    discard,
  }
}

fn set_budget(edit state: State, budget_bytes: ByteCount) {
  state.runs.put(wing, Run { ..state.run(wing), budget_bytes })
}

fn set_limit(edit state: State, seconds: Seconds?) {
  state.runs.put(wing, Run { ..state.run(wing), max_recompute_seconds: seconds })
}

fn drop_files(edit state: State, steps: [Step]) {
  for step in steps {
    state.put_checkpoint(step, Checkpoint { ..checkpoint_at(10 * step), file: none })
  }
}

fn mark_as_bad(edit state: State, step: Step, contents: Str = "data") {
  state.bad_files.put(file_key(wing, step, fake_file(contents)), contents.size)
}

fn discard_by_name(edit state: State, step: Step) {
  drop_files(edit state, [step])
  mark_as_bad(edit state, step)
}

// Discards this step, and sets the budget that was proposed, as accepting does.
fn discard(edit state: State, step: Step) {
  drop_files(edit state, [step])
  set_budget(edit state, 100)
}

// Ann leads the group aero, and Eve is an engineer in it. Its run wing has steps 10 to 50, which
// took ten seconds each. The run slat branches from step 30, and step 40 is pinned. A
// faulty proposal would discard the first, last and pinned steps along with step 20, but not 25.
fn sample_state() -> State {
  var state = State {}
  state.roles.put(("aero", "ann"), :lead)
  state.roles.put(("aero", "eve"), :engineer)
  state.runs.put(wing, Run {})
  for step in [10, 20, 25, 30, 40, 50] {
    plain = checkpoint_at(10 * step)
    state.put_checkpoint(step, Checkpoint {
      ..plain,
      is_branch_point: step == 30,
      is_pinned: step == 40,
    })
  }

  state.runs.put(("aero", "slat"), branch_from(30))
  state.proposals.put(wing, proposal_to_discard([10, 20, 40, 50]))
  state
}

// Returns the name of the rule that `user_id` would break by making this edit to the sample.
fn broken_rule(user_id: Str, make_edit: fn(edit State)) -> Text? {
  broken_rule_from(sample_state(), user_id, make_edit)
}

fn broken_rule_from(before: State, user_id: Str, make_edit: fn(edit State)) -> Text? {
  role = if user_id == "root" { admin_role } else { 0 }
  var after = copy before, tx = saved_state.fake_tx(user_id, Moment.epoch(), role)
  make_edit(edit after)
  saved_state.run_rules(before, after, edit tx)
  tx.broken_rule.map(failure => "{failure.text()}")
}

test "an admin creates a group, and then only its leads set roles" {
  rule = "an admin creates a group, and then only its leads set roles"
  expect broken_rule("root", state => state.roles.put(("hydro", "bo"), :lead)) is none
  expect broken_rule("bo", state => state.roles.put(("hydro", "bo"), :lead)) == rule
  expect broken_rule("root", state => state.roles.put(("aero", "root"), :lead)) == rule
  expect broken_rule("ann", state => state.roles.put(("aero", "eve"), :lead)) is none
  expect broken_rule("eve", state => state.roles.put(("aero", "eve"), :lead)) == rule
}

test "a group always has a lead" {
  expect broken_rule("ann", state => state.roles.remove(("aero", "ann")))
    == "a group always has a lead"
}

test "only a group's members change its runs" {
  rule = "only a group's members change its runs"
  expect broken_rule("eve", state => state.runs.put(("aero", "tail"), Run {})) is none
  expect broken_rule("bo", state => state.runs.put(("aero", "tail"), Run {})) == rule
  expect broken_rule("bo", state => state.proposals.remove(wing)) == rule
}

test "a checkpoint is never altered or forgotten" {
  rule = "a checkpoint is never altered or forgotten"
  expect broken_rule("ann", state => state.put_checkpoint(20, checkpoint_at(201))) == rule
  expect broken_rule("ann", state => state.put_checkpoint(20, checkpoint_at(200, "else"))) == rule
  expect broken_rule("ann", state => state.checkpoints.remove(step_key(wing, 20))) == rule
}

test "computing time never goes back" {
  seconds = each(399, 400, 500, 501)
  broken = broken_rule("eve", state => state.put_checkpoint(45, checkpoint_at(seconds)))
  expect broken == if 400 <= seconds <= 500 { none } else { "computing time never goes back" }
}

test "a run's total is the size of its files" {
  rule = "a run's total is the size of its files"
  expect broken_rule("eve", state => state.checkpoints.put(step_key(wing, 60), checkpoint_at(600)))
    == rule
  expect broken_rule("eve", state => state.runs.put(wing, Run {})) == rule
}

test "a branch's origin is marked for good" {
  rule = "a branch's origin is marked for good"
  expect broken_rule("eve", state => state.runs.put(("aero", "flap"), branch_from(30))) is none
  expect broken_rule("eve", state => state.runs.put(("aero", "flap"), branch_from(20))) == rule
  expect broken_rule("eve", state => state.runs.put(("aero", "slat"), Run {})) == rule
  expect broken_rule("eve", state => state.runs.remove(("aero", "slat"))) == rule
  expect broken_rule("eve", state => state.put_checkpoint(30, checkpoint_at(300))) == rule
}

test "a proposal is a lead's, and closes when a checkpoint changes" {
  rule = "a proposal is a lead's, and closes when a checkpoint changes"
  expect broken_rule("ann", state => state.proposals.put(wing, proposal_to_discard([]))) is none
  expect broken_rule("eve", state => state.proposals.put(wing, proposal_to_discard([]))) == rule
  expect broken_rule(
    "eve",
    state => _ = state.checkpoints.update(step_key(wing, 20), row => row.is_pinned = true),
  ) == rule
}

test "only a lead sets a budget, and as proposed" {
  rule = "only a lead sets a budget, and as proposed"
  expect broken_rule("ann", state => set_budget(edit state, 100)) is none
  expect broken_rule("ann", state => set_budget(edit state, 101)) == rule
  expect broken_rule("eve", state => set_budget(edit state, 100)) == rule
}

test "only a lead sets auto-thin, on a run with a budget" {
  rule = "only a lead sets auto-thin, on a run with a budget"
  expect broken_rule("ann", state => set_limit(edit state, 60)) == rule

  var before = sample_state()
  set_budget(edit before, 100)
  expect broken_rule_from(before, "ann", state => set_limit(edit state, 60)) is none
  expect broken_rule_from(before, "eve", state => set_limit(edit state, 60)) == rule

  set_limit(edit before, 60)
  expect broken_rule_from(before, "eve", state => set_limit(edit state, 61)) == rule
  expect broken_rule_from(before, "eve", state => set_limit(edit state, none)) == rule
}

test "a file is discarded only as a lead accepted or allowed" {
  rule = "a file is discarded only as a lead accepted or allowed"
  expect broken_rule("ann", state => discard(edit state, 20)) is none
  expect broken_rule("ann", state => discard(edit state, 25)) == rule

  // Here the budget isn't set, so the proposal hasn't been accepted.
  var before = sample_state()
  before.proposals.put(wing, proposal_to_discard([20, 25]))
  expect broken_rule_from(before, "ann", state => drop_files(edit state, [20, 25])) == rule
}

test "a lead may discard one file that no proposal lists, if it's marked and nothing else changes" {
  (before, rule) =
    (nearly_full_state(none), "a file is discarded only as a lead accepted or allowed")
  expect broken_rule_from(before, "ann", state => discard_by_name(edit state, 25)) is none
  expect broken_rule_from(before, "ann", state => drop_files(edit state, [25])) == rule
  expect broken_rule_from(before, "eve", state => drop_files(edit state, [25])) == rule

  broken = broken_rule_from(before, "ann", state => {
    discard_by_name(edit state, 25)
    match each(0..4) {
      0 => drop_files(edit state, [20])
      1 => state.put_checkpoint(60, checkpoint_at(600))
      2 => set_budget(edit state, 100)
      else => set_limit(edit state, 60)
    }
  })

  expect broken == rule
}

test "an engineer can't discard a file, even if the run already has the proposed budget" {
  var before = sample_state()
  set_budget(edit before, 100)
  expect broken_rule_from(before, "ann", state => discard(edit state, 20)) is none
  expect broken_rule_from(before, "eve", state => discard(edit state, 20))
    == "a file is discarded only as a lead accepted or allowed"
}

test "a change can't both unpin a checkpoint and discard it" {
  rule = "pinned and branching checkpoints stay"
  expect broken_rule("ann", state => discard(edit state, 40)) == rule
  expect broken_rule("ann", state => discard_by_name(edit state, 40)) == rule
}

test "a run's first and last checkpoints stay" {
  (step, rule) = (each(10, 50), "a run's first and last checkpoints stay")
  expect broken_rule("ann", state => discard(edit state, step)) == rule
  expect broken_rule("ann", state => discard_by_name(edit state, step)) == rule
}

// The sample's run has a byte of room, and this setting for auto-thin.
fn nearly_full_state(limit: Seconds?) -> State {
  var state = sample_state()
  set_budget(edit state, state.run(wing).stored_bytes + 1)
  set_limit(edit state, limit)
  state
}

// Discards a step to make room for another, as an upload does.
fn displace(edit state: State, step: Step, uploaded: Step, contents: Str = "data") {
  state.put_checkpoint(step, Checkpoint {
    ..checkpoint_at(10 * step),
    file: none,
    discarded_for: uploaded,
  })

  state.put_checkpoint(uploaded, checkpoint_at(10 * uploaded, contents))
}

test "a file is displaced only by a new upload that needs the room, with auto-thin on" {
  rule = "a file is discarded only as a lead accepted or allowed"
  (on, off) = (nearly_full_state(1_000), nearly_full_state(none))
  expect broken_rule_from(on, "eve", state => displace(edit state, 20, 60, "ab")) is none
  expect broken_rule_from(on, "eve", state => displace(edit state, 20, 60, "a")) == rule
  expect broken_rule_from(on, "eve", state => displace(edit state, 20, 50)) == rule
  expect broken_rule_from(off, "ann", state => displace(edit state, 20, 60)) == rule
}

test "an upload displaces an end only by going past it, and never displaces a pin" {
  (before, rule) = (nearly_full_state(1_000), "a run's first and last checkpoints stay")
  expect broken_rule_from(before, "eve", state => displace(edit state, 10, 5)) is none
  expect broken_rule_from(before, "eve", state => displace(edit state, 50, 60)) is none
  expect broken_rule_from(before, "eve", state => displace(edit state, 10, 60)) == rule
  expect broken_rule_from(before, "eve", state => displace(edit state, 50, 45)) == rule
  expect broken_rule_from(before, "eve", state => displace(edit state, 40, 60))
    == "pinned and branching checkpoints stay"
}

// A lead has discarded the sample's step 25 by name.
fn state_with_bad_file() -> State {
  var state = sample_state()
  discard_by_name(edit state, 25)
  state
}

test "only a lead's discard marks a file as bad, for good" {
  rule = "only a lead's discard marks a file as bad, for good"
  expect broken_rule("eve", state => discard_by_name(edit state, 25)) == rule
  expect broken_rule("ann", state => mark_as_bad(edit state, 25)) == rule

  before = state_with_bad_file()
  expect broken_rule_from(before, "ann", state => mark_as_bad(edit state, 25, "good")) == rule
  expect broken_rule_from(before, "ann", state => state.bad_files.clear()) == rule
}

test "a bad file never comes back" {
  (step, contents) = (each(25, 26), each("data", "good"))
  broken = broken_rule_from(state_with_bad_file(), each("ann", "eve"), state => {
    state.put_checkpoint(step, checkpoint_at(250, contents))
  })

  is_bad = step == 25 and contents == "data"
  expect broken == if is_bad { "a bad file never comes back" } else { none }
}
