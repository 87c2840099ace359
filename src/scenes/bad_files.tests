// Scenes about a step whose file a lead has discarded. It takes a good copy, but never the bad one.
import tasks
import server/scenarios { becomes_true, count_files_containing, kill, start }
import ../main { with_quota, with_server }
import ./helpers {
  ask_for, begin_upload, branch, create_key, discard, five_steps, flap, listed_files, propose,
  raw_refusal_in, refusal_in, send, set_budget, set_limit, set_up_wing, ten_bytes, upload,
  upload_step, wing, wing_as_shown,
}

test "a bad file can be replaced, and a repeat of its discard leaves the new one" with scenarios {
  with_server(() => {
    (ann, eve) = set_up_wing(five_steps)
    etag = eve.get("{wing}/checkpoints/20").header("etag")
    retrying = ann.with_header("idempotency-key", "discard-20")
    first = discard(retrying, wing, 20)
    expect first.status() == 200
    expect refusal_in(discard(ann, wing, 20)) == (410, "discarded")
    expect refusal_in(upload(eve, wing, 20, 131, "good airflow")) == (409, "time_differs")
    expect upload(eve, wing, 20, 130, "good airflow").status() == 201

    repeat = discard(retrying, wing, 20)
    expect repeat.status() == 200 and repeat.body == first.body
    expect eve.get("{wing}/checkpoints/20").body == "good airflow"
    expect eve.get(wing).int_at("stored_bytes") == 52

    // Someone who has half of the bad file isn't sent the other half of the good one.
    resuming = eve.with_header("range", "bytes=5-").with_header("if-range", etag)
    expect resuming.get("{wing}/checkpoints/20").body == "good airflow"
  })
}

test "a step refuses every file that a lead has discarded from it" with scenarios {
  with_server(() => {
    (ann, eve) = set_up_wing(five_steps)
    (a, b) = ("bad file A", "bad file B")
    expect begin_upload(create_key(eve, "eve"), "content-length: 10", step: 25, seconds: 200) == ""
    expect upload(eve, wing, 25, 200, a).status() == 201
    expect discard(ann, wing, 25).status() == 200
    expect raw_refusal_in(send(a)) == (409, "discarded_file")
    expect ask_for(eve, "wing", 25) == ("wing", 20, 70)
    expect eve.get("{wing}/steps/25").json_at("is_exact") == "true"

    kill()
    start([])
    expect refusal_in(upload(eve, wing, 25, 200, a)) == (409, "discarded_file")
    expect refusal_in(upload(eve, wing, 25, 201, a)) == (409, "time_differs")
    expect upload(eve, wing, 26, 210, a).status() == 201
    expect branch(eve, "flap", "wing", 20).status() == 201
    expect upload(eve, flap, 25, 200, a).status() == 201

    expect upload(eve, wing, 25, 200, b).status() == 201
    expect refusal_in(upload(eve, wing, 25, 200, a)) == (409, "already_stored")
    expect discard(ann, wing, 25).status() == 200
    for bad in [a, b] {
      expect refusal_in(upload(ann, wing, 25, 200, bad)) == (409, "discarded_file")
    }

    expect becomes_true(1m, () => count_files_containing(b) == 0)
  })
}

test "a thinned file may come back, and a bad one displaces nothing" with scenarios {
  with_server(() => {
    (ann, eve) = set_up_wing(five_steps)
    for budget in [30, 50] { set_budget(ann, wing, budget) }

    expect set_limit(ann, wing, 1_000).status() == 200
    expect upload_step(eve, 10, 100).status() == 201 and upload_step(eve, 20, 130).status() == 201
    expect discard(ann, wing, 20).status() == 200
    expect upload_step(eve, 50, 450).status() == 201
    expect propose(ann, wing, 40).status() == 201
    shown = wing_as_shown(eve)
    expect refusal_in(upload_step(eve, 20, 130)) == (409, "discarded_file")
    expect wing_as_shown(eve) == shown and listed_files(eve) == [0, 10, 30, 40, 50]
  })
}

test "a bad file is refused as such even if there's no room for it" with scenarios {
  with_quota(50, () => {
    (ann, eve) = set_up_wing(five_steps)
    expect discard(ann, wing, 20).status() == 200
    expect upload_step(eve, 50, 450).status() == 201
    expect refusal_in(upload_step(eve, 20, 130)) == (409, "discarded_file")

    set_budget(ann, wing, 50)
    code = each("over_budget", "over_recompute_limit")
    if code == "over_recompute_limit" { expect set_limit(ann, wing, 0).status() == 200 }
    expect refusal_in(upload_step(eve, 20, 130)) == (409, "discarded_file")
    expect refusal_in(upload(eve, wing, 20, 130, "good bytes")) == (409, code)

    // A file of another size is still refused before it's sent.
    key = create_key(eve, "eve")
    expect raw_refusal_in(begin_upload(key, "content-length: 9", step: 20, seconds: 130))
      == (409, code)
  })
}

test "a repeat of a bad file's upload gets its first reply, and stores nothing" with scenarios {
  with_server(() => {
    (ann, eve) = set_up_wing(five_steps)
    retrying = eve.with_header("idempotency-key", "step-25")
    first = upload_step(retrying, 25, 200)
    expect discard(ann, wing, 25).status() == 200
    repeat = upload_step(retrying, 25, 200)
    expect repeat.status() == 201 and repeat.body == first.body
    expect eve.get("{wing}/checkpoints/25").status() == 410
  })
}

// ## Races and faults

test "a download that races with a bad file's replacement gets one whole file, or 410"
    with scenarios {
  with_server(() => {
    (ann, eve) = set_up_wing(five_steps)
    replies = simulate(only: [], () => tasks.map_index(2, i => {
      if i == 0 {
        expect discard(ann, wing, 20).status() == 200
        expect upload(ann, wing, 20, 130, "good bytes").status() == 201
      }

      eve.get("{wing}/checkpoints/20")
    }))

    expect replies[0].body == "good bytes"
    expect replies[1].status() == 410
      or replies[1].body == ten_bytes(20)
      or replies[1].body == "good bytes"
  })
}

test "whatever fails, a bad file stays out once its discard is acknowledged" with scenarios {
  with_server(() => {
    (ann, eve) = set_up_wing(five_steps)
    replies = simulate(() => tasks.map_index(2, i => {
      if i == 0 { discard(ann, wing, 20) } else { upload_step(eve, 20, 130) }
    }))

    is_stored = listed_files(eve).has(20)
    expect not (is_stored and replies[0].end is :status(200))
    expect refusal_in(upload_step(eve, 20, 130))
      == (409, if is_stored { "already_stored" } else { "discarded_file" })
  })
}
