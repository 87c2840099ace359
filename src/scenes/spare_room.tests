// Scenes about how a thinning spreads its spare room. src/thinning.tests tries many more runs.
import json
import server/scenarios
import ../main { with_server }
import ./helpers {
  accept, ask_for, discard, displaced_by, fill_wing, propose, set_budget, set_limit, set_up_wing,
  upload, wing,
}

test "a proposal and an upload both spread spare room over the run" with scenarios {
  set_time_limit(120s)

  with_server(() => {
    (ann, eve) = set_up_wing(List.filled_by(101, step => (step, 60 * step)))
    (discarded, worst) = if each(true, false) {
      proposal = propose(ann, wing, 610)
      steps = json.decode<List<Int>>(proposal.json_at("discard"))
      expect steps.all(step => step % 2 == 1)
      (steps, some(proposal.int_at("worst_recompute_seconds")))
    } else {
      set_budget(ann, wing, 1_010)
      expect set_limit(ann, wing, 60).status() == 200
      displaced_by(upload(eve, wing, 101, 6_060, "a".repeat(400)))
    }

    expect discarded.size == 40 and worst == 60
    for first in 0..=100 {
      expect discarded.count(step => first <= step < first + 11) < 6
    }
  })
}

test "one costly step doesn't leave the rest of a run without files" with scenarios {
  set_time_limit(120s)

  with_server(() => {
    (ann, eve) = set_up_wing([(0, 0)])
    fill_wing(eve, List.filled_by(601, i => (1 + i, 36_000 + 60 * i)))
    set_budget(ann, wing, 3_020)
    expect discard(ann, wing, 1).status() == 200

    proposal = propose(ann, wing, 1_520)
    retained = json.decode<List<Int>>(proposal.json_at("retain"))
    expect retained.size == 152 and [0, 3, 601].all(step => retained.has(step))
    expect proposal.int_at("worst_recompute_seconds") == 36_060
    expect accept(ann, wing, proposal).status() == 200
    for step in 3..=601 { expect ask_for(eve, "wing", step).2 <= 300 }
  })
}
