// Scenes about runs, and about uploading, listing, pinning and branching from their checkpoints.
import tasks
import server/scenarios { Reply, power_loss, start }
import ../main { with_server }
import ./helpers {
  branch, create_run, discard, downloadable, five_steps, flap, refusal_in, set_budget, set_pin,
  set_up_aero, set_up_wing, seven_even_steps, upload, upload_step, wing,
}

// Returns the steps on a page of checkpoints.
fn steps_in(page: Reply) -> List<Int> {
  List.filled_by(page.int_at("checkpoints.size"), at => page.int_at("checkpoints.{at}.step"))
}

// ## Runs and branches

test "a member creates runs, and lists them in pages" with scenarios {
  with_server(() => {
    (ann, eve) = set_up_aero()
    expect create_run(eve, "aero", "wing").status() == 201
    expect create_run(eve, "aero", "tail").status() == 201
    expect refusal_in(create_run(ann, "aero", "wing")) == (409, "taken")
    expect ann.get("/groups/aero/runs/wing").int_at("stored_bytes") == 0
    expect ann.get("/groups/aero/runs/nose").status() == 404

    first = ann.get("/groups/aero/runs?limit=1")
    expect first.text_at("runs.0.name") == "tail"
    second = ann.get("/groups/aero/runs?from={first.text_at("next")}")
    expect second.text_at("runs.0.name") == "wing" and second.json_at("next") == "null"
  })
}

test "a branch goes on from the step and the time of a stored checkpoint" with scenarios {
  with_server(() => {
    (_, eve) = set_up_wing()
    expect upload(eve, wing, 5, 50, "a").status() == 201
    expect branch(eve, "flap", "wing", 6).status() == 404
    expect branch(eve, "flap", "flap", 5).status() == 404
    expect branch(eve, "flap", "wing", 5).json_at("origin") == `{"run":"wing","step":5}`
    expect eve.get("{wing}/checkpoints").json_at("checkpoints.0.is_branch_point") == "true"

    expect refusal_in(upload(eve, flap, 5, 50, "b")) == (409, "out_of_order")
    expect refusal_in(upload(eve, flap, 6, 49, "b")) == (409, "out_of_order")
    expect upload(eve, flap, 6, 50, "b").status() == 201
  })
}

// ## Uploads

test "a checkpoint comes back byte for byte after a power failure" with scenarios {
  with_server(() => {
    (ann, eve) = set_up_wing()
    contents = List.filled_by(70_000, i => u8(i % 256))
    expect upload(eve, wing, 100, 60, contents).int_at("bytes") == 70_000
    expect refusal_in(upload(eve, wing, 100, 60, "other")) == (409, "already_stored")

    power_loss()
    start([])
    expect ann.get("{wing}/checkpoints/100").bytes() == contents
    expect ann.get("{wing}/checkpoints/99").status() == 404
    expect ann.get(wing).int_at("stored_bytes") == 70_000
  })
}

test "steps may arrive in any order, but their computing time can't go back" with scenarios {
  with_server(() => {
    (_, eve) = set_up_wing()
    for step in [300, 9, 100] { expect upload(eve, wing, step, step, "a").status() == 201 }
    for seconds in [99, 301] {
      expect refusal_in(upload(eve, wing, 200, seconds, "a")) == (409, "out_of_order")
    }

    expect upload(eve, wing, 200, -1, "a").status() == 400
    expect upload(eve, wing, -1, 0, "a").status() == 404
    expect upload(eve, wing, 200, 100, "a").status() == 201
    expect steps_in(eve.get("{wing}/checkpoints")) == [9, 100, 200, 300]
  })
}

test "an empty checkpoint is refused" with scenarios {
  with_server(() => {
    (_, eve) = set_up_wing()
    expect refusal_in(upload(eve, wing, 1, 1, "")) == (400, "empty")
    expect eve.get("{wing}/checkpoints").int_at("checkpoints.size") == 0
  })
}

test "a discarded step can be uploaded again, with the time that it had" with scenarios {
  with_server(() => {
    (ann, eve) = set_up_wing(seven_even_steps)
    for budget in [20, 30] { set_budget(ann, wing, budget) }

    expect refusal_in(upload_step(eve, 100, 61)) == (409, "time_differs")
    expect upload_step(eve, 100, 60).status() == 201
    expect downloadable(eve, seven_even_steps) == [0, 100, 600]
  })
}

test "of two uploads that contradict each other, only one is stored" with scenarios {
  with_server(() => {
    (_, eve) = set_up_wing()
    statuses =
      simulate(only: [], () => tasks.map_index(2, i => upload(eve, wing, i, 9 - i, "a").status()))
    expect statuses.sorted() == [201, 409]
  })
}

test "whatever fails, an acknowledged checkpoint is kept, and a retry stores it once"
    with scenarios {
  with_server(() => {
    (_, eve) = set_up_wing()
    clients = List.filled_by(2, i => eve.with_header("idempotency-key", "key-{i}"))
    replies = simulate(() => tasks.map_index(2, i => upload(clients[i], wing, i, i, "step {i}")))
    for i, reply in replies {
      if reply.end is :status(201) { expect eve.get("{wing}/checkpoints/{i}").body == "step {i}" }
      expect upload(clients[i], wing, i, i, "step {i}").status() == 201
      expect eve.get("{wing}/checkpoints/{i}").body == "step {i}"
    }

    expect eve.get(wing).int_at("stored_bytes") == 12
  })
}

// ## Pins and lists

test "a member pins and unpins a checkpoint" with scenarios {
  with_server(() => {
    (ann, eve) = set_up_wing()
    expect set_pin(eve, wing, 5, true).status() == 404
    expect upload(eve, wing, 5, 50, "a").json_at("is_pinned") == "false"
    for is_pinned in [true, false] {
      expect set_pin(eve, wing, 5, is_pinned).status() == 200
      expect ann.get("{wing}/checkpoints").json_at("checkpoints.0.is_pinned") == "{is_pinned}"
    }
  })
}

test "checkpoints are listed in pages, with the discarded ones among them" with scenarios {
  with_server(() => {
    (ann, eve) = set_up_wing(five_steps)
    expect discard(ann, wing, 20).status() == 200
    first = eve.get("{wing}/checkpoints?limit=2")
    second = eve.get("{wing}/checkpoints?limit=2&from={first.text_at("next")}")
    third = eve.get("{wing}/checkpoints?limit=2&from={second.text_at("next")}")
    expect steps_in(first) == [0, 10] and steps_in(second) == [20, 30] and steps_in(third) == [40]
    expect second.json_at("checkpoints.0.bytes") == "null" and third.json_at("next") == "null"

    for (limit, status) in [(1_000, 200), (0, 400), (1_001, 400)] {
      expect eve.get("{wing}/checkpoints?limit={limit}").status() == status
    }
  })
}
