// These tests run the real server on a simulated network, disk and clock.
import tasks
import server/scenarios {
  becomes_true, count_files_containing, kill, power_loss, set_disk_fault, start, wait,
}
import ./scenes/helpers {
  accept, ask_for, begin_upload, branch, create_group, create_key, create_run, discard,
  displaced_by, five_steps, job_with, listed_files, log_in, propose, raw_refusal_in, refusal_in,
  send, set_budget, set_limit, set_pin, set_up_wing, sign_up, ten_bytes, upload, upload_step, wing,
  wing_as_shown,
}

const admin_settings = ["ADMIN_NAME=root", "ADMIN_PASSWORD=root password"]

pub fn with_server(scene: fn()) { scenarios.run(main, settings: admin_settings, scene) }

// Like `with_server`, but each group may store only this many bytes.
pub fn with_quota(bytes: Int, scene: fn()) {
  quota = "GROUP_QUOTA_BYTES={bytes}"
  scenarios.run(main, settings: admin_settings + [quota[..]], scene)
}

const scaled_count = 100

// A thinning is one change, however long the run. This scales the store's limit on a change down to
// a run of `scaled_count`, and then halves it to leave a margin.
fn serve_scaled_down() -> u8 {
  share = store_limits.max_change_bytes * scaled_count / checkpoints.max_checkpoints_per_run
  serve(saved_state.Options { ..store_limits, max_change_bytes: share / 2 }) catch _ { return 1 }
  0
}

test "the store has room for the largest thinning" with scenarios {
  scenarios.run(serve_scaled_down, settings: admin_settings, () => {
    (lead, name) = (log_in("root"), "a".repeat(100))
    expect create_group(lead, name, "root").status() == 201
    expect create_run(lead, name, name).status() == 201
    run = "/groups/{name}/runs/{name}"
    for i in 0..scaled_count + 2 {
      large = history.max_number - i
      expect upload(lead, run, large, large, "a").status() == 201
    }

    if each(true, false) {
      set_budget(lead, run, 2)
    } else {
      set_budget(lead, run, scaled_count + 2)
      expect set_limit(lead, run, history.max_number).status() == 200
      (job, first) = (lead.with_header("idempotency-key", "first"), history.max_number / 2)
      expect upload(job, run, first, 0, "a".repeat(scaled_count + 1)).int_at("discarded.size")
        == scaled_count + 1
    }
  })
}

// ## A lead discards a bad checkpoint

test "a lead discards a file, and nobody is sent to it again" with scenarios {
  with_server(() => {
    (ann, eve) = set_up_wing(five_steps)
    reply = discard(ann, wing, 20)
    expect reply.status() == 200
    expect reply.int_at("step") == 20 and reply.int_at("compute_seconds") == 130
    for field in ["bytes", "sha256", "discarded_for"] { expect reply.json_at(field) == "null" }

    if each(false, true) {
      power_loss()
      start([])
    }

    expect eve.get("{wing}/checkpoints").json_at("checkpoints.2") == reply.body
    expect listed_files(eve) == [0, 10, 30, 40]
    run = eve.get(wing)
    expect run.int_at("stored_bytes") == 40 and run.json_at("budget_bytes") == "null"
    expect eve.get("{wing}/checkpoints/20").status() == 410
    for (step, seconds, is_exact) in [(20, 30, true), (25, 115, false)] {
      expect ask_for(eve, "wing", step) == ("wing", 10, seconds)
      expect eve.get("{wing}/steps/{step}").json_at("is_exact") == "{is_exact}"
    }

    expect becomes_true(1m, () => count_files_containing(ten_bytes(20)) == 0)
  })
}

test "only a lead discards a file, never with a key, and a refusal changes nothing" with scenarios {
  with_server(() => {
    (ann, eve) = set_up_wing(five_steps)
    expect propose(ann, wing, 40).status() == 201
    shown = wing_as_shown(eve)
    expect discard(eve, wing, 20).status() == 403
    expect discard(sign_up("bo"), wing, 20).status() == 404
    expect discard(log_in("root"), wing, 20).status() == 404
    expect discard(job_with(create_key(ann, "ann")), wing, 20).status() == 401
    expect refusal_in(discard(ann, wing, 25)) == (404, "not_found")
    expect wing_as_shown(eve) == shown and eve.get(wing).int_at("stored_bytes") == 50
  })
}

test "a lead can't discard the first, last, pinned or branching checkpoints" with scenarios {
  with_server(() => {
    (ann, eve) = set_up_wing(five_steps)
    expect set_pin(eve, wing, 10, true).status() == 200
    expect branch(eve, "flap", "wing", 30).status() == 201
    flap = "/groups/aero/runs/flap"
    for step in [31, 32] { expect upload(eve, flap, step, 300, "flap").status() == 201 }
    expect propose(ann, wing, 40).status() == 201
    shown = wing_as_shown(eve)
    for step in [0, 10, 30, 40] {
      expect refusal_in(discard(ann, wing, step)) == (409, "must_stay")
    }

    // A branch has ends of its own, and none of its parent's files.
    for step in [31, 32] {
      expect refusal_in(discard(ann, flap, step)) == (409, "must_stay")
    }

    for step in [20, 30] {
      expect refusal_in(discard(ann, flap, step)) == (404, "not_found")
    }

    expect wing_as_shown(eve) == shown

    expect set_pin(ann, wing, 10, false).status() == 200
    expect upload_step(eve, 50, 450).status() == 201
    for step in [10, 20, 40] { expect discard(ann, wing, step).status() == 200 }
    expect listed_files(eve) == [0, 30, 50]
    expect ask_for(eve, "flap", 20) == ("wing", 0, 130)
  })
}

test "a bad file can be replaced, and a repeat of its discard leaves the new one" with scenarios {
  with_server(() => {
    (ann, eve) = set_up_wing(five_steps)
    etag = eve.get("{wing}/checkpoints/20").header("etag")
    retrying = ann.with_header("idempotency-key", "discard-20")
    first = discard(retrying, wing, 20)
    expect first.status() == 200
    expect refusal_in(discard(ann, wing, 20)) == (410, "discarded")
    expect refusal_in(upload(eve, wing, 20, 131, "good airflow")) == (409, "time_differs")
    expect upload(eve, wing, 20, 130, "good airflow").status() == 201

    repeat = discard(retrying, wing, 20)
    expect repeat.status() == 200 and repeat.body == first.body
    expect eve.get("{wing}/checkpoints/20").body == "good airflow"
    expect eve.get(wing).int_at("stored_bytes") == 52

    // Someone who has half of the bad file isn't sent the other half of the good one.
    resuming = eve.with_header("range", "bytes=5-").with_header("if-range", etag)
    expect resuming.get("{wing}/checkpoints/20").body == "good airflow"
  })
}

test "a discard closes the proposal, and its step counts in the next" with scenarios {
  with_server(() => {
    (ann, _) = set_up_wing(five_steps)
    closed = propose(ann, wing, 40)
    expect discard(ann, wing, 10).status() == 200
    expect refusal_in(accept(ann, wing, closed)) == (409, "not_open")

    proposal = propose(ann, wing, 30)
    expect proposal.json_at("retain") == "[0,30,40]" and proposal.json_at("discard") == "[20]"
    expect proposal.int_at("worst_recompute_seconds") == 130
  })
}

test "auto-thin's limit doesn't bind a discard, but binds later uploads that need room"
    with scenarios {
  with_server(() => {
    (ann, eve) = set_up_wing(five_steps)
    set_budget(ann, wing, 50)
    expect set_limit(ann, wing, 60).status() == 200
    expect discard(ann, wing, 30).status() == 200
    run = eve.get(wing)
    expect run.int_at("budget_bytes") == 50 and run.int_at("max_recompute_seconds") == 60

    expect displaced_by(upload_step(eve, 50, 450)) == ([], none)
    refusal = upload_step(eve, 60, 500)
    expect refusal_in(refusal) == (409, "over_recompute_limit")
    expect refusal.text_at("message").contains(" 170 seconds")

    // The lead can either raise the limit or restore the step.
    if each(true, false) {
      expect set_limit(ann, wing, 170).status() == 200
      expect displaced_by(upload_step(eve, 60, 500)) is ([_], some(170))
    } else {
      expect displaced_by(upload(ann, wing, 30, 300, "good bytes")) == ([20], 30)
      expect displaced_by(upload_step(eve, 60, 500)) == ([50], 50)
    }
  })
}

test "a discard leaves other files that have the same contents" with scenarios {
  with_server(() => {
    (ann, eve) = set_up_wing(five_steps)
    expect upload(eve, wing, 25, 200, ten_bytes(20)).status() == 201
    expect discard(ann, wing, 20).status() == 200
    wait(1m)
    expect eve.get("{wing}/checkpoints/25").body == ten_bytes(20)
  })
}

test "a discard that races with a pin or a branch either wins or is refused" with scenarios {
  with_server(() => {
    (ann, eve) = set_up_wing(five_steps)
    statuses = simulate(only: [], () => tasks.map_index(3, i => match i {
      0 => discard(ann, wing, 20).status()
      1 => set_pin(eve, wing, 20, true).status()
      else => branch(eve, "flap", "wing", 20).status()
    }))

    expect (statuses, listed_files(eve).has(20)) is ([200, 410, 410], false)
      | ([409, 200, 201], true)
  })
}

test "of two discards and a thinning that race for a file, just one gets it" with scenarios {
  with_server(() => {
    (ann, eve) = set_up_wing(five_steps)
    proposal = propose(ann, wing, 40)
    statuses = simulate(only: [], () => tasks.map_index(3, i => {
      if i == 0 { accept(ann, wing, proposal).status() } else { discard(ann, wing, 20).status() }
    }))

    expect statuses is [200, 410, 410] | [409, 200, 410] | [409, 410, 200]
    expect listed_files(eve) == [0, 10, 30, 40] and eve.get(wing).int_at("stored_bytes") == 40
  })
}

test "a download that races with a discard is whole or refused, and a later one is refused"
    with scenarios {
  with_server(() => {
    (ann, eve) = set_up_wing(five_steps)
    replies = simulate(only: [], () => tasks.map_index(2, i => {
      if i == 0 { expect discard(ann, wing, 20).status() == 200 }
      eve.get("{wing}/checkpoints/20")
    }))

    expect replies[0].status() == 410
    expect replies[1].status() == 410 or replies[1].body == ten_bytes(20)
  })
}

test "a discard that's refused for a full disk changes nothing" with scenarios {
  with_server(() => {
    (ann, eve) = set_up_wing(five_steps)
    expect propose(ann, wing, 40).status() == 201
    shown = wing_as_shown(eve)
    set_disk_fault(:full)
    expect discard(ann, wing, 20).status() == 507
    set_disk_fault(:ok)
    wait(1m)
    expect wing_as_shown(eve) == shown and eve.get("{wing}/checkpoints/20").body == ten_bytes(20)
  })
}

test "whatever fails, an acknowledged discard lasts, and no other file goes" with scenarios {
  with_server(() => {
    (ann, eve) = set_up_wing(five_steps)
    retrying = ann.with_header("idempotency-key", "discard-20")
    reply = simulate(() => {
      sent = discard(retrying, wing, 20)
      wait(1s)  // The server deletes the file in this time.
      sent
    })

    kept = listed_files(eve)
    expect kept == [0, 10, 30, 40] or (kept.size == 5 and reply.end is not :status(200))
    expect ask_for(eve, "wing", 20).1 == if kept.has(20) { 20 } else { 10 }
    for step in kept {
      expect eve.get("{wing}/checkpoints/{step}").body == ten_bytes(step)
    }

    expect discard(retrying, wing, 20).status() == 200
    expect eve.get("{wing}/checkpoints/20").status() == 410
    expect becomes_true(5m, () => count_files_containing(ten_bytes(20)) == 0)
  })
}

// ## A bad file stays out

test "a step refuses every file that a lead has discarded from it" with scenarios {
  with_server(() => {
    (ann, eve) = set_up_wing(five_steps)
    (a, b) = ("bad file A", "bad file B")
    expect begin_upload(create_key(eve, "eve"), "content-length: 10", step: 25, seconds: 200) == ""
    expect upload(eve, wing, 25, 200, a).status() == 201
    expect discard(ann, wing, 25).status() == 200
    expect raw_refusal_in(send(a)) == (409, "discarded_file")
    expect ask_for(eve, "wing", 25) == ("wing", 20, 70)
    expect eve.get("{wing}/steps/25").json_at("is_exact") == "true"

    kill()
    start([])
    expect refusal_in(upload(eve, wing, 25, 200, a)) == (409, "discarded_file")
    expect refusal_in(upload(eve, wing, 25, 201, a)) == (409, "time_differs")
    expect upload(eve, wing, 26, 210, a).status() == 201
    expect branch(eve, "flap", "wing", 20).status() == 201
    expect upload(eve, "/groups/aero/runs/flap", 25, 200, a).status() == 201

    expect upload(eve, wing, 25, 200, b).status() == 201
    expect refusal_in(upload(eve, wing, 25, 200, a)) == (409, "already_stored")
    expect discard(ann, wing, 25).status() == 200
    for bad in [a, b] {
      expect refusal_in(upload(ann, wing, 25, 200, bad)) == (409, "discarded_file")
    }

    expect becomes_true(1m, () => count_files_containing(b) == 0)
  })
}

test "a thinned file may come back, and a bad one displaces nothing" with scenarios {
  with_server(() => {
    (ann, eve) = set_up_wing(five_steps)
    for budget in [30, 50] { set_budget(ann, wing, budget) }

    expect set_limit(ann, wing, 1_000).status() == 200
    expect upload_step(eve, 10, 100).status() == 201 and upload_step(eve, 20, 130).status() == 201
    expect discard(ann, wing, 20).status() == 200
    expect upload_step(eve, 50, 450).status() == 201
    expect propose(ann, wing, 40).status() == 201
    shown = wing_as_shown(eve)
    expect refusal_in(upload_step(eve, 20, 130)) == (409, "discarded_file")
    expect wing_as_shown(eve) == shown and listed_files(eve) == [0, 10, 30, 40, 50]
  })
}

test "a bad file is refused as such even if there's no room for it" with scenarios {
  with_quota(50, () => {
    (ann, eve) = set_up_wing(five_steps)
    expect discard(ann, wing, 20).status() == 200
    expect upload_step(eve, 50, 450).status() == 201
    expect refusal_in(upload_step(eve, 20, 130)) == (409, "discarded_file")

    set_budget(ann, wing, 50)
    code = each("over_budget", "over_recompute_limit")
    if code == "over_recompute_limit" { expect set_limit(ann, wing, 0).status() == 200 }
    expect refusal_in(upload_step(eve, 20, 130)) == (409, "discarded_file")
    expect refusal_in(upload(eve, wing, 20, 130, "good bytes")) == (409, code)

    // A file of another size is still refused before it's sent.
    key = create_key(eve, "eve")
    expect raw_refusal_in(begin_upload(key, "content-length: 9", step: 20, seconds: 130))
      == (409, code)
  })
}

test "a repeat of a bad file's upload gets its first reply, and stores nothing" with scenarios {
  with_server(() => {
    (ann, eve) = set_up_wing(five_steps)
    retrying = eve.with_header("idempotency-key", "step-25")
    first = upload_step(retrying, 25, 200)
    expect discard(ann, wing, 25).status() == 200
    repeat = upload_step(retrying, 25, 200)
    expect repeat.status() == 201 and repeat.body == first.body
    expect eve.get("{wing}/checkpoints/25").status() == 410
  })
}

test "a download that races with a bad file's replacement gets one whole file, or 410"
    with scenarios {
  with_server(() => {
    (ann, eve) = set_up_wing(five_steps)
    replies = simulate(only: [], () => tasks.map_index(2, i => {
      if i == 0 {
        expect discard(ann, wing, 20).status() == 200
        expect upload(ann, wing, 20, 130, "good bytes").status() == 201
      }

      eve.get("{wing}/checkpoints/20")
    }))

    expect replies[0].body == "good bytes"
    expect replies[1].status() == 410
      or replies[1].body == ten_bytes(20)
      or replies[1].body == "good bytes"
  })
}

test "whatever fails, a bad file stays out once its discard is acknowledged" with scenarios {
  with_server(() => {
    (ann, eve) = set_up_wing(five_steps)
    replies = simulate(() => tasks.map_index(2, i => {
      if i == 0 { discard(ann, wing, 20) } else { upload_step(eve, 20, 130) }
    }))

    is_stored = listed_files(eve).has(20)
    expect not (is_stored and replies[0].end is :status(200))
    expect refusal_in(upload_step(eve, 20, 130))
      == (409, if is_stored { "already_stored" } else { "discarded_file" })
  })
}
