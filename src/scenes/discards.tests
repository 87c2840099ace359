// Scenes in which a lead discards a file by name. bad_files.tests has what its step takes
// afterward.
import tasks
import server/scenarios {
  becomes_true, count_files_containing, power_loss, set_disk_fault, start, wait,
}
import ../main { with_server }
import ./helpers {
  accept, ask_for, branch, create_key, discard, displaced_by, five_steps, flap, job_with,
  listed_files, log_in, propose, refusal_in, set_budget, set_limit, set_pin, set_up_wing, sign_up,
  ten_bytes, upload, upload_step, wing, wing_as_shown,
}

test "a lead discards a file, and nobody is sent to it again" with scenarios {
  with_server(() => {
    (ann, eve) = set_up_wing(five_steps)
    reply = discard(ann, wing, 20)
    expect reply.status() == 200
    expect reply.int_at("step") == 20 and reply.int_at("compute_seconds") == 130
    for field in ["bytes", "sha256", "discarded_for"] { expect reply.json_at(field) == "null" }

    if each(false, true) {
      power_loss()
      start([])
    }

    expect eve.get("{wing}/checkpoints").json_at("checkpoints.2") == reply.body
    expect listed_files(eve) == [0, 10, 30, 40]
    run = eve.get(wing)
    expect run.int_at("stored_bytes") == 40 and run.json_at("budget_bytes") == "null"
    expect eve.get("{wing}/checkpoints/20").status() == 410
    for (step, seconds, is_exact) in [(20, 30, true), (25, 115, false)] {
      expect ask_for(eve, "wing", step) == ("wing", 10, seconds)
      expect eve.get("{wing}/steps/{step}").json_at("is_exact") == "{is_exact}"
    }

    expect becomes_true(1m, () => count_files_containing(ten_bytes(20)) == 0)
  })
}

test "only a lead discards a file, never with a key, and a refusal changes nothing" with scenarios {
  with_server(() => {
    (ann, eve) = set_up_wing(five_steps)
    expect propose(ann, wing, 40).status() == 201
    shown = wing_as_shown(eve)
    expect discard(eve, wing, 20).status() == 403
    expect discard(sign_up("bo"), wing, 20).status() == 404
    expect discard(log_in("root"), wing, 20).status() == 404
    expect discard(job_with(create_key(ann, "ann")), wing, 20).status() == 401
    expect refusal_in(discard(ann, wing, 25)) == (404, "not_found")
    expect wing_as_shown(eve) == shown and eve.get(wing).int_at("stored_bytes") == 50
  })
}

test "a lead can't discard the first, last, pinned or branching checkpoints" with scenarios {
  with_server(() => {
    (ann, eve) = set_up_wing(five_steps)
    expect set_pin(eve, wing, 10, true).status() == 200
    expect branch(eve, "flap", "wing", 30).status() == 201
    for step in [31, 32] { expect upload(eve, flap, step, 300, "flap").status() == 201 }
    expect propose(ann, wing, 40).status() == 201
    shown = wing_as_shown(eve)
    for step in [0, 10, 30, 40] {
      expect refusal_in(discard(ann, wing, step)) == (409, "must_stay")
    }

    // A branch has ends of its own, and none of its parent's files.
    for step in [31, 32] {
      expect refusal_in(discard(ann, flap, step)) == (409, "must_stay")
    }

    for step in [20, 30] {
      expect refusal_in(discard(ann, flap, step)) == (404, "not_found")
    }

    expect wing_as_shown(eve) == shown

    expect set_pin(ann, wing, 10, false).status() == 200
    expect upload_step(eve, 50, 450).status() == 201
    for step in [10, 20, 40] { expect discard(ann, wing, step).status() == 200 }
    expect listed_files(eve) == [0, 30, 50]
    expect ask_for(eve, "flap", 20) == ("wing", 0, 130)
  })
}

test "a discard closes the proposal, and its step counts in the next" with scenarios {
  with_server(() => {
    (ann, _) = set_up_wing(five_steps)
    closed = propose(ann, wing, 40)
    expect discard(ann, wing, 10).status() == 200
    expect refusal_in(accept(ann, wing, closed)) == (409, "not_open")

    proposal = propose(ann, wing, 30)
    expect proposal.json_at("retain") == "[0,30,40]" and proposal.json_at("discard") == "[20]"
    expect proposal.int_at("worst_recompute_seconds") == 130
  })
}

test "auto-thin's limit doesn't bind a discard, but binds later uploads that need room"
    with scenarios {
  with_server(() => {
    (ann, eve) = set_up_wing(five_steps)
    set_budget(ann, wing, 50)
    expect set_limit(ann, wing, 60).status() == 200
    expect discard(ann, wing, 30).status() == 200
    run = eve.get(wing)
    expect run.int_at("budget_bytes") == 50 and run.int_at("max_recompute_seconds") == 60

    expect displaced_by(upload_step(eve, 50, 450)) == ([], none)
    refusal = upload_step(eve, 60, 500)
    expect refusal_in(refusal) == (409, "over_recompute_limit")
    expect refusal.text_at("message").contains(" 170 seconds")

    // The lead can either raise the limit or restore the step.
    if each(true, false) {
      expect set_limit(ann, wing, 170).status() == 200
      expect displaced_by(upload_step(eve, 60, 500)) is ([_], some(170))
    } else {
      expect displaced_by(upload(ann, wing, 30, 300, "good bytes")) == ([20], 30)
      expect displaced_by(upload_step(eve, 60, 500)) == ([50], 50)
    }
  })
}

test "a discard leaves other files that have the same contents" with scenarios {
  with_server(() => {
    (ann, eve) = set_up_wing(five_steps)
    expect upload(eve, wing, 25, 200, ten_bytes(20)).status() == 201
    expect discard(ann, wing, 20).status() == 200
    wait(1m)
    expect eve.get("{wing}/checkpoints/25").body == ten_bytes(20)
  })
}

// ## Races and faults

test "a discard that races with a pin or a branch either wins or is refused" with scenarios {
  with_server(() => {
    (ann, eve) = set_up_wing(five_steps)
    statuses = simulate(only: [], () => tasks.map_index(3, i => match i {
      0 => discard(ann, wing, 20).status()
      1 => set_pin(eve, wing, 20, true).status()
      else => branch(eve, "flap", "wing", 20).status()
    }))

    expect (statuses, listed_files(eve).has(20)) is ([200, 410, 410], false)
      | ([409, 200, 201], true)
  })
}

test "of two discards and a thinning that race for a file, just one gets it" with scenarios {
  with_server(() => {
    (ann, eve) = set_up_wing(five_steps)
    proposal = propose(ann, wing, 40)
    statuses = simulate(only: [], () => tasks.map_index(3, i => {
      if i == 0 { accept(ann, wing, proposal).status() } else { discard(ann, wing, 20).status() }
    }))

    expect statuses is [200, 410, 410] | [409, 200, 410] | [409, 410, 200]
    expect listed_files(eve) == [0, 10, 30, 40] and eve.get(wing).int_at("stored_bytes") == 40
  })
}

test "a download that races with a discard is whole or refused, and a later one is refused"
    with scenarios {
  with_server(() => {
    (ann, eve) = set_up_wing(five_steps)
    replies = simulate(only: [], () => tasks.map_index(2, i => {
      if i == 0 { expect discard(ann, wing, 20).status() == 200 }
      eve.get("{wing}/checkpoints/20")
    }))

    expect replies[0].status() == 410
    expect replies[1].status() == 410 or replies[1].body == ten_bytes(20)
  })
}

test "a discard that's refused for a full disk changes nothing" with scenarios {
  with_server(() => {
    (ann, eve) = set_up_wing(five_steps)
    expect propose(ann, wing, 40).status() == 201
    shown = wing_as_shown(eve)
    set_disk_fault(:full)
    expect discard(ann, wing, 20).status() == 507
    set_disk_fault(:ok)
    wait(1m)
    expect wing_as_shown(eve) == shown and eve.get("{wing}/checkpoints/20").body == ten_bytes(20)
  })
}

test "whatever fails, an acknowledged discard lasts, and no other file goes" with scenarios {
  with_server(() => {
    (ann, eve) = set_up_wing(five_steps)
    retrying = ann.with_header("idempotency-key", "discard-20")
    reply = simulate(() => {
      sent = discard(retrying, wing, 20)
      wait(1s)  // The server deletes the file in this time.
      sent
    })

    kept = listed_files(eve)
    expect kept == [0, 10, 30, 40] or (kept.size == 5 and reply.end is not :status(200))
    expect ask_for(eve, "wing", 20).1 == if kept.has(20) { 20 } else { 10 }
    for step in kept {
      expect eve.get("{wing}/checkpoints/{step}").body == ten_bytes(step)
    }

    expect discard(retrying, wing, 20).status() == 200
    expect eve.get("{wing}/checkpoints/20").status() == 410
    expect becomes_true(5m, () => count_files_containing(ten_bytes(20)) == 0)
  })
}
