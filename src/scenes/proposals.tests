// Scenes in which a lead sets a run's budget, by asking for a proposal and accepting it.
import tasks
import server/scenarios { becomes_true, count_files_containing }
import ../main { with_server }
import ./helpers {
  accept, branch, downloadable, five_steps, flap, propose, refusal_in, set_budget, set_pin,
  set_role, set_up_wing, seven_even_steps, sign_up, ten_bytes, upload, wing,
}

test "files are deleted only once a lead accepts the proposal" with scenarios {
  with_server(() => {
    (ann, eve) = set_up_wing(seven_even_steps)
    expect propose(eve, wing, 35).status() == 403
    proposal = propose(ann, wing, 35)
    expect proposal.json_at("retain") == "[0,300,600]"
    expect proposal.json_at("discard") == "[100,200,400,500]"
    expect proposal.int_at("retained_bytes") == 30
    expect proposal.int_at("worst_recompute_seconds") == 120
    expect eve.get("{wing}/proposal").body == proposal.body
    expect accept(eve, wing, proposal).status() == 403
    expect downloadable(eve, seven_even_steps).size == 7
      and eve.get(wing).json_at("budget_bytes") == "null"

    run = accept(ann, wing, proposal)
    expect run.int_at("budget_bytes") == 35 and run.int_at("stored_bytes") == 30
    expect downloadable(eve, seven_even_steps) == [0, 300, 600]
    expect becomes_true(1m, () => count_files_containing("airflow") == 3)
    expect eve.get("{wing}/proposal").status() == 404
    expect set_pin(eve, wing, 100, true).status() == 410
    expect branch(eve, "flap", "wing", 100).status() == 410
  })
}

test "a budget too small for the first, last, pinned and branching checkpoints is refused"
    with scenarios {
  with_server(() => {
    (ann, eve) = set_up_wing(seven_even_steps)
    expect set_pin(eve, wing, 100, true).status() == 200
    expect branch(eve, "flap", "wing", 500).status() == 201
    refusal = propose(ann, wing, 39)
    expect refusal_in(refusal) == (422, "budget_too_small") and refusal.contains("need 40 bytes")
    set_budget(ann, wing, 40)
    expect downloadable(eve, seven_even_steps) == [0, 100, 500, 600]
  })
}

test "a proposal can't be accepted once it's replaced or its run has changed" with scenarios {
  with_server(() => {
    (ann, eve) = set_up_wing(seven_even_steps)
    proposal = propose(ann, wing, 30)
    changed = match each(0..4) {
      0 => propose(ann, wing, 20)
      1 => upload(eve, wing, 700, 420, "more")
      2 => set_pin(eve, wing, 100, true)
      else => branch(eve, "flap", "wing", 100)
    }

    expect changed.status() < 300
    expect refusal_in(accept(ann, wing, proposal)) == (409, "not_open")
    expect downloadable(eve, seven_even_steps).size == 7
  })
}

test "requests that change none of its run's checkpoints leave a proposal open" with scenarios {
  with_server(() => {
    (ann, eve) = set_up_wing(five_steps)
    expect branch(eve, "flap", "wing", 20).status() == 201
    proposal = propose(ann, wing, 40)
    expect proposal.json_at("retain") == "[0,20,30,40]"
    expect proposal.int_at("worst_recompute_seconds") == 100

    expect branch(eve, "slat", "wing", 20).status() == 201
    expect set_pin(eve, wing, 10, false).status() == 200
    expect upload(eve, flap, 25, 200, ten_bytes(25)).status() == 201
    expect accept(ann, wing, proposal).status() == 200
    expect refusal_in(accept(ann, wing, proposal)) == (409, "not_open")
  })
}

test "a branch's budget counts only its own files" with scenarios {
  with_server(() => {
    (ann, eve) = set_up_wing(five_steps)
    expect branch(eve, "flap", "wing", 20).status() == 201
    for (step, seconds) in [(30, 200), (40, 260), (50, 330)] {
      expect upload(eve, flap, step, seconds, ten_bytes(step)).status() == 201
    }

    expect refusal_in(propose(ann, flap, 19)) == (422, "budget_too_small")
    proposal = propose(ann, flap, 20)
    expect proposal.json_at("retain") == "[30,50]"
    expect proposal.int_at("worst_recompute_seconds") == 60
    expect accept(ann, flap, proposal).status() == 200
    expect eve.get(wing).int_at("stored_bytes") == 50
  })
}

test "a proposal outlasts its maker's role, and only a lead can then accept it" with scenarios {
  with_server(() => {
    (ann, eve) = set_up_wing(five_steps)
    cy = sign_up("cy")
    set_role(ann, "cy", "lead")
    proposal = propose(cy, wing, 30)
    set_role(ann, "cy", "engineer")
    expect refusal_in(accept(cy, wing, proposal)) == (403, "not_a_lead")
    expect accept(ann, wing, proposal).status() == 200
    expect downloadable(eve, five_steps) == [0, 30, 40]
  })
}

// ## Races and faults

test "a pin or a branch that races with a thinning either keeps its file or is refused"
    with scenarios {
  with_server(() => {
    (ann, eve) = set_up_wing(seven_even_steps)
    proposal = propose(ann, wing, 30)
    statuses = simulate(only: [], () => tasks.map_index(3, i => match i {
      0 => accept(ann, wing, proposal).status()
      1 => set_pin(eve, wing, 100, true).status()
      else => branch(eve, "flap", "wing", 200).status()
    }))

    expect (statuses, downloadable(eve, seven_even_steps).size) is ([200, 410, 410], 3)
      | ([409, 200, 201], 7)
  })
}

test "a download that races with a thinning gets the whole file, or is told that it's gone"
    with scenarios {
  with_server(() => {
    (ann, eve) = set_up_wing(seven_even_steps)
    proposal = propose(ann, wing, 30)
    replies = simulate(only: [], () => tasks.map_index(2, i => {
      if i == 0 { accept(ann, wing, proposal) } else { eve.get("{wing}/checkpoints/100") }
    }))

    expect replies[0].status() == 200
    expect replies[1].status() == 410 or replies[1].body == ten_bytes(100)
  })
}

test "uploads never take a run over its budget, even at the same time" with scenarios {
  with_server(() => {
    (ann, eve) = set_up_wing()
    set_budget(ann, wing, 10)
    statuses =
      simulate(only: [], () => tasks.map_index(3, i => upload(eve, wing, i, i, "12345").status()))
    expect statuses.sorted() == [201, 201, 409]
    expect refusal_in(upload(eve, wing, 3, 3, "a")) == (409, "over_budget")
    set_budget(ann, wing, 11)
    expect upload(eve, wing, 3, 3, "a").status() == 201
  })
}

test "whatever fails, a thinning is done whole or not at all" with scenarios {
  with_server(() => {
    (ann, eve) = set_up_wing(seven_even_steps)
    proposal = propose(ann, wing, 30)
    reply = simulate(() => accept(ann, wing, proposal))
    if reply.end is :status(200) or eve.get(wing).json_at("budget_bytes") != "null" {
      expect downloadable(eve, seven_even_steps) == [0, 300, 600]
    } else {
      expect downloadable(eve, seven_even_steps).size == 7
    }
  })
}
