// Scenes about a run that thins itself as its job uploads.
import tasks
import server/scenarios {
  becomes_true, close, consistently, count_files_containing, kill, power_loss, start, wait,
}
import ../history
import ../main { with_server }
import ./helpers {
  accept, ask_for, begin_upload, branch, create_key, create_run, displaced_by, four_steps, job_with,
  listed_files, propose, raw_refusal_in, refusal_in, remove_member, send, set_budget, set_limit,
  set_pin, set_role, set_up_wing, sign_up, ten_bytes, upload, upload_step, wing,
  with_half_an_upload,
}

// ## The setting

test "only a lead turns auto-thin on or off, and never with a key" with scenarios {
  with_server(() => {
    (ann, eve) = set_up_wing(four_steps, budget: 40)
    expect set_limit(ann, wing, 100).int_at("max_recompute_seconds") == 100
    for (client, status) in [
      (eve, 403),
      (sign_up("bo"), 404),
      (job_with(create_key(ann, "ann")), 401),
    ] {
      expect set_limit(client, wing, 5).status() == status
      expect client.delete("{wing}/auto-thin").status() == status
    }

    expect eve.get("/groups/aero/runs").int_at("runs.0.max_recompute_seconds") == 100
    for _ in 0..2 {
      off = ann.delete("{wing}/auto-thin")
      expect off.status() == 200 and off.json_at("max_recompute_seconds") == "null"
    }
  })
}

test "auto-thin needs a budget, and a limit from 0 to 10^15" with scenarios {
  with_server(() => {
    (ann, _) = set_up_wing(four_steps, budget: 40)
    for seconds in [0, history.max_number] { expect set_limit(ann, wing, seconds).status() == 200 }
    for seconds in [-1, history.max_number + 1] {
      expect set_limit(ann, wing, seconds).status() == 400
    }

    for body in [`{}`, `{"max_recompute_seconds":null}`, `{"max_recompute_seconds":1.5}`] {
      expect ann.put("{wing}/auto-thin", body).status() == 400
    }

    expect create_run(ann, "aero", "tail").json_at("max_recompute_seconds") == "null"
    expect refusal_in(set_limit(ann, "/groups/aero/runs/tail", 100)) == (409, "no_budget")
    expect ann.delete("/groups/aero/runs/tail/auto-thin").status() == 200
  })
}

test "auto-thin leaves a proposal open, and outlasts it, its lead and a restart" with scenarios {
  with_server(() => {
    (ann, eve) = set_up_wing(four_steps, budget: 40)
    proposal = propose(ann, wing, 50)
    expect set_limit(ann, wing, 7).status() == 200
    expect ann.delete("{wing}/auto-thin").status() == 200
    expect set_limit(ann, wing, 0).int_at("stored_bytes") == 40
    expect accept(ann, wing, proposal).int_at("max_recompute_seconds") == 0

    set_role(ann, "eve", "lead")
    remove_member(eve, "ann")
    power_loss()
    start([])
    expect eve.get(wing).int_at("max_recompute_seconds") == 0

    // An upload that fits isn't held to the limit.
    expect displaced_by(upload_step(eve, 40, 400)) == ([], none)
  })
}

// ## What an upload displaces

test "a run thins itself as its job uploads, within the lead's limit" with scenarios {
  with_server(() => {
    (ann, eve) = set_up_wing(four_steps, budget: 40)
    job = job_with(create_key(eve, "eve"))
    expect refusal_in(upload_step(job, 40, 400)) == (409, "over_budget")
    expect set_limit(ann, wing, 100).status() == 200
    expect displaced_by(upload_step(job, 40, 400)) == ([20], 30)
    expect eve.get(wing).int_at("stored_bytes") == 40
    expect eve.get("{wing}/checkpoints").int_at("checkpoints.2.discarded_for") == 40
    expect eve.get("{wing}/checkpoints/20").status() == 410
    expect ask_for(eve, "wing", 20) == ("wing", 10, 30)
    expect becomes_true(1m, () => count_files_containing(ten_bytes(20)) == 0)

    // This just meets the limit, and its repeat discards nothing more.
    kill()
    start([])
    retrying = job.with_header("idempotency-key", "step-50")
    first = upload_step(retrying, 50, 450)
    expect displaced_by(first) == ([40], 100)
    expect upload_step(retrying, 50, 450).body == first.body
    expect listed_files(eve) == [0, 10, 30, 50]

    listed = eve.get("{wing}/checkpoints").body
    refusal = upload_step(job, 60, 600)
    expect refusal_in(refusal) == (409, "over_recompute_limit")
    expect refusal.text_at("message").contains(" 130 seconds")
    expect eve.get("{wing}/checkpoints").body == listed
    expect set_pin(eve, wing, 10, true).json_at("discarded_for") == "null"
    expect set_limit(ann, wing, 150).status() == 200
    expect displaced_by(upload_step(job, 60, 600)) == ([50], 150)

    // A restored step is kept, though it's the cheapest to lose, until a later upload displaces it.
    expect set_limit(ann, wing, 1_000).status() == 200
    expect displaced_by(upload_step(job, 20, 130)) == ([30], 320)
    expect eve.get("{wing}/checkpoints/20").body == ten_bytes(20)
    restored = eve.get("{wing}/checkpoints")
    expect restored.json_at("checkpoints.2.is_pinned") == "false"
    expect restored.json_at("checkpoints.2.discarded_for") == "null"
    expect restored.int_at("checkpoints.3.discarded_for") == 20
    expect displaced_by(upload_step(job, 40, 400)) == ([20], 200)
  })
}

test "an upload never displaces a branch point, and a branch starts with auto-thin off"
    with scenarios {
  with_server(() => {
    (ann, eve) = set_up_wing(four_steps, budget: 40)
    expect set_limit(ann, wing, 1_000).status() == 200
    expect branch(eve, "flap", "wing", 20).json_at("max_recompute_seconds") == "null"
    expect refusal_in(upload(eve, wing, 40, 400, "a".repeat(21))) == (409, "over_budget")
    expect listed_files(eve) == [0, 10, 20, 30]
    expect displaced_by(upload(eve, wing, 40, 400, "a".repeat(20))) == ([10, 30], 170)
  })
}

test "an upload that thins closes the proposal, and a proposal's discards name no upload"
    with scenarios {
  with_server(() => {
    (ann, eve) = set_up_wing(four_steps, budget: 40)
    expect set_limit(ann, wing, 30).status() == 200
    proposal = propose(ann, wing, 20)
    expect displaced_by(upload_step(eve, 40, 400)) == ([20], 30)
    expect refusal_in(accept(ann, wing, proposal)) == (409, "not_open")

    set_budget(ann, wing, 20)
    listed = eve.get("{wing}/checkpoints")
    expect List.filled_by(5, at => listed.json_at("checkpoints.{at}.discarded_for"))
      == ["null", "null", "40", "null", "null"]
  })
}

// ## When an upload is judged

test "a refusal comes before the body if its size is declared, and otherwise after" with scenarios {
  with_server(() => {
    (ann, eve) = set_up_wing(four_steps, budget: 40)
    expect set_limit(ann, wing, 29).status() == 200
    key = create_key(eve, "eve")
    (bytes, code) = each((31, "over_budget"), (10, "over_recompute_limit"))
    if each(true, false) {
      expect raw_refusal_in(begin_upload(key, "content-length: {bytes}")) == (409, code)
    } else {
      expect begin_upload(key, "transfer-encoding: chunked") == ""
      expect raw_refusal_in(send("{bytes.hex(2)}\r\n{"a".repeat(bytes)}\r\n0\r\n\r\n"))
        == (409, code)
    }

    expect listed_files(eve) == [0, 10, 20, 30]
  })
}

test "a pin that's set during an upload changes what it displaces" with scenarios {
  with_half_an_upload((_, eve) => {
    expect set_pin(eve, wing, 20, true).status() == 200
    expect send("67890").contains(`"discarded":[10],"worst_recompute_seconds":100}`)
    expect listed_files(eve) == [0, 20, 30, 40]
  })
}

test "an upload goes by the setting as it is when it finishes" with scenarios {
  with_half_an_upload((ann, eve) => {
    if each(true, false) {
      expect ann.delete("{wing}/auto-thin").status() == 200
      expect raw_refusal_in(send("67890")) == (409, "over_budget")
    } else {
      expect set_limit(ann, wing, 29).status() == 200
      expect raw_refusal_in(send("67890")) == (409, "over_recompute_limit")
    }

    expect listed_files(eve) == [0, 10, 20, 30]
  })
}

test "an upload that's cut off discards nothing" with scenarios {
  with_half_an_upload((_, eve) => {
    close("job")
    expect consistently(2m, () => listed_files(eve) == [0, 10, 20, 30])
  })
}

// ## Races and faults

test "uploads that race with each other and a pin keep the budget and what must stay"
    with scenarios {
  with_server(() => {
    (ann, eve) = set_up_wing(four_steps, budget: 40)
    expect set_limit(ann, wing, 1_000).status() == 200
    replies = simulate(only: [], () => tasks.map_index(3, i => match i {
      0 => upload_step(eve, 40, 400)
      1 => upload_step(eve, 50, 450)
      else => set_pin(ann, wing, 20, true)
    }))

    kept = listed_files(eve)
    expect (replies[2].status(), kept.has(20)) is (200, true) | (410, false)
    expect kept is [0, _, _, 50] and eve.get(wing).int_at("stored_bytes") == 40
    discarded = displaced_by(replies[0]).0 + displaced_by(replies[1]).0
    expect (kept + discarded).sorted() == [0, 10, 20, 30, 40, 50]
  })
}

test "a reader never finds an upload's thinning half done" with scenarios {
  with_server(() => {
    (ann, eve) = set_up_wing(four_steps, budget: 40)
    expect set_limit(ann, wing, 1_000).status() == 200
    seen = simulate(only: [], () => tasks.map_index(2, i => {
      if i == 0 { expect upload_step(eve, 40, 400).status() == 201 }
      listed_files(ann)
    }))

    expect seen[0] == [0, 10, 30, 40] and seen[1] is [0, 10, 20, 30] | [0, 10, 30, 40]
  })
}

test "whatever fails, an upload and its discards are saved together, and just once" with scenarios {
  with_server(() => {
    (ann, eve) = set_up_wing(four_steps, budget: 40)
    expect set_limit(ann, wing, 1_000).status() == 200
    job = eve.with_header("idempotency-key", "step-40")
    reply = simulate(() => {
      sent = upload_step(job, 40, 400)
      wait(1s)  // The server deletes the displaced file in this time.
      sent
    })

    kept = listed_files(eve)
    expect kept == [0, 10, 30, 40] or (kept == [0, 10, 20, 30] and reply.end is not :status(201))
    for step in kept {
      expect eve.get("{wing}/checkpoints/{step}").body == ten_bytes(step)
    }

    expect displaced_by(upload_step(job, 40, 400)) == ([20], 30)
    expect listed_files(eve) == [0, 10, 30, 40]
  })
}
